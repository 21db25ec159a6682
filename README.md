# nightcalls

A Stet package that keeps only the patches of time and pitch that rise above a marsh's background noise, so that a field recorder lasts the season.

It turns sound into a grid of time and pitch, tracks the background in each of 64 bands, and joins the louder cells into padded patches. It stores rounded coefficients for those, and a rough level for everything else. When the night's store is full, the patches with the lowest scores are evicted. Playback puts each kept call back at its true time.

## Using it
Add this folder to your program with `stet add DIR marsh/nightcalls`.

```stet
import marsh/nightcalls { Night, Pitches, Recorder, Settings }

fn main() {
  var recorder = Recorder.new(Settings {
    start: Clock.now(),
    sample_rate: 16_000,
    length: 12h,
    store_bytes: 4_000_000,
    favored: [Pitches { low_hz: 900, high_hz: 1500, weight: 10 }],
  })

  // Feed mono, 16-bit samples as they arrive. These are a beep between two silent seconds.
  silence = List.filled(16_000, i16(0))
  beep = List.filled_by(4000, i => if i % 16 < 8 { i16(900) } else { i16(-900) })
  for piece in [silence, beep, silence] { recorder.feed(piece) }
  saved = recorder.finish().to_bytes()  // This is never over store_bytes.

  night = Night.from_bytes(saved)
  for patch in night.patches() {
    sound = night.play(patch.first_sample, patch.end_sample)
    Console.print("{patch.start}: {sound.size} samples, score {patch.score}")
  }

  for hour in night.hours() { Console.print("{hour.start}: {hour.dropped} dropped") }
}
```

| Call | What it does |
|-|-|
| `Recorder.new(settings)` | Starts a night, or fails and names the setting that's out of range. |
| `recorder.feed(samples)` | Takes a piece of any size. It refuses one that's longer than `samples_left()`. Feed zeros in place of any samples that were lost, or later times will be early. |
| `recorder.finish()` | Ends the night. To save what you have and go on, use `(copy recorder).finish()`. |
| `night.to_bytes()`, `Night.from_bytes(saved)` | Save and load, as FORMAT.md describes. The package reads and writes no files itself. |
| `night.patches()`, `night.hours()` | List the kept patches, and how many were kept and dropped in each UTC hour. |
| `night.play(first, end)` | Rebuilds those samples, with noise at the stored levels around the calls. Add `:silence` for the calls alone. `night.sample_at(time)` finds a sample by the clock. |

A frame's score is its greatest rise over the background, in tenths of a decibel, times the mean weight of its loud pitches. A patch has the score of its best frame. Pitches that aren't favored weigh 1.

By default, a cell is loud at 9 dB over the background, and is padded by 50 ms and 100 Hz. A sound is cut into patches of at most 10 s, and becomes the background if it goes on for 30 s with hardly a pause. So raise `steady_after` if your frogs hold an unbroken chorus. src/settings.stet describes each setting.

## The demo
    stet build demo/main.stet -o tmp/demo && tmp/demo tmp/pond

This records a minute of a made-up marsh (1.9 MB) into 6,000 bytes. Every faint bullfrog call is kept, and most of the louder crickets and peepers are dropped. Compare heard.wav with rebuilt.wav and calls.wav in tmp/pond.

## Speed
bench/main.stet gave these for 12 hours at 48 kHz (4.1 GB) and a 16 MB store, on one core with AVX-512. The memory is the whole benchmark's peak, including its input and the loaded night.

| Night | Recording | Playing it all | Saved | Memory |
|-|-|-|-|-|
| Calm | 3.5 s | 2.6 s | 46 KB | 13 MB |
| Busy, with 44,000 patches | 3.8 s | 2.8 s | 16 MB | 54 MB |
| A storm, with every cell in a patch | 16 s | 2.8 s | 16 MB | 42 MB |

## What's proved
These hold for every call that returns.
- A saved night is never larger than `store_bytes`, whatever the settings and the sound (proved.stet).
- The store holds each patch just as it was offered, with its time, or not at all.
- A new patch only displaces patches with lower scores, and the lowest go first. It's kept exactly when it fits beside those that it may not displace, and otherwise nothing is evicted. Nothing is dropped while there's room.
- Each patch that's offered to the store is either kept, or counted once in the hour when it starts.
- A sample's time is right to the microsecond, and leads back to that sample.

## What's only tested
- Finding and scoring the calls. The transform is compared with the textbook's formula, and the joining with a flood fill.
- That a patch holds its own cells to within half a rounding step, and plays back at the very sample where it was heard, even 13 hours in.
- That each patch reaches the store, and that the store's patches and counts reach the saved night.
- That a saved night reads back as it was, and a damaged one is refused.

All the test sounds are made up, so try the defaults on a recording of your own pond. Indexes and sums that aren't proved safe are checked at run time.
