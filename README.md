# nightcalls

This Stet package lets a field recorder beside a pond last the season. It keeps only the patches of time and pitch that rise above the marsh's background noise, and a rough level for everything else. Each night has to fit in a store of a fixed size, so the least valuable patches are dropped and counted. Playback puts each kept call back at its true time.

It can also count the calls of frogs that you name, and save field notes with the night. Your program feeds it samples and gets bytes back, since the package reads and writes no files itself.

## Recording a night
These commands start a program that uses the package, where DIR is this folder.

    stet new pond tool empty
    cd pond
    stet add DIR marsh/nightcalls

Put this in its src/main.stet.

```stet
import math { tau }
import random
import time
import marsh/nightcalls { Night, Recorder, Settings, Target }

const rate = 16_000

// Makes up 6 s of hiss, in which a frog calls after 2 s and a louder cricket after 4 s.
fn pond_sound() -> List<i16> {
  var rng = random.new(1)
  List.filled_by(6 * rate, i => {
    seconds = F64(i) / F64(rate)
    calls = 300.0 * call(seconds - 2.0, 1300.0) + 3000.0 * call(seconds - 4.0, 4550.0)
    i16((30.0 * rng.normal() + calls).round().to_int_clamped(-32_768, 32_767))
  })
}

// A tone that swells and fades over half a second.
fn call(seconds: F64, hz: F64) -> F64 {
  if 0.0 <= seconds < 0.5 { (tau * seconds).sin() * (tau * hz * seconds).sin() } else { 0.0 }
}

fn main() {
  var recorder = Recorder.new(Settings {
    start: time.parse("2027-05-14T21:00:00Z") else panic("that time is valid"),
    sample_rate: rate,
    length: 12h,
    store_bytes: 4_000_000,
    targets: [Target { name: "frog", low_hz: 1200, high_hz: 1400, shortest: 300ms, longest: 1s }],
  })

  // Feed mono, 16-bit samples as they arrive.
  recorder.add_note("Mill Pond, north bank")
  for piece in pond_sound().chunks(1024) { recorder.feed(piece) }
  saved = recorder.finish().to_bytes()  // This is never over store_bytes.
  Console.print("Saved {saved.size} bytes.")

  night = Night.from_bytes(saved)
  for note in night.notes() { Console.print("{note.time}: {note.text}") }
  for patch in night.patches() {
    sound = night.play(patch.first_sample, patch.end_sample)
    Console.print("{patch.start}: {sound.size} samples from {patch.low_hz} to {patch.high_hz} Hz")
    Console.print("  score {patch.score}, targets {patch.targets}")
  }

  for hour in night.hours() {
    Console.print("The hour from {hour.start}: {hour.kept} kept, {hour.dropped} dropped")
    for i, name in night.targets() { Console.print("  likely calls of {name}: {hour.matches[i]}") }
  }
}
```

Then `stet run src/main.stet` prints this.

```text
Saved 845 bytes.
2027-05-14T21:00:00.000Z: Mill Pond, north bank
2027-05-14T21:00:01.920Z: 10752 samples from 1000 to 1625 Hz
  score 35329, targets ["frog"]
2027-05-14T21:00:03.904Z: 11264 samples from 4250 to 4750 Hz
  score 557, targets []
The hour from 2027-05-14T21:00:00.000Z: 2 kept, 0 dropped
  likely calls of frog: 1
```

The hiss isn't kept, so 192,000 bytes of sound became 845. Each call is one patch, which is a little longer and wider than the call because it's padded. The cricket is louder, but the frog is a target and scores far more, so a full store would drop the cricket first.

src/settings.stet describes each setting, and these are the calls that you'll need.

| Call | What it does |
|-|-|
| `Recorder.new(settings)` | Starts a night, or fails and names the setting that's out of range. |
| `recorder.feed(samples)` | Takes a piece of any size. It refuses one that's longer than `samples_left()`. Feed zeros in place of any samples that were lost, or later times will be early. |
| `recorder.add_note(text)` | Writes a text of 1 to 200 bytes into the night, at the count of samples fed so far. A refusal says why, and changes nothing. |
| `recorder.finish()` | Ends the night. To save what you have and go on, use `(copy recorder).finish()`. |
| `night.to_bytes()`, `Night.from_bytes(saved)` | Save and load a night, as FORMAT.md describes. |
| `night.patches()`, `night.hours()` | List the kept patches, and how many were kept and dropped in each UTC hour. |
| `night.targets()` | Names the targets. Each hour's `matches` has a count for each of those, and each patch's `targets` names the ones that are in it. |
| `night.notes()` | Lists the notes in the order they were added, each with its `text`, `sample` and `time`. |
| `night.play(first, end)` | Rebuilds those samples, with noise at the stored levels around the calls. Add `:silence` for the calls alone. `night.sample_at(time)` finds a sample by the clock. |

### The demo
To hear what's kept, run this in the package's own folder.

    stet build demo/main.stet -o tmp/demo && tmp/demo tmp/pond

This records a minute of a made-up marsh (1.9 MB) into 6,000 bytes. Every faint bullfrog call is kept, and most of the louder crickets and peepers are dropped. Compare heard.wav with rebuilt.wav and calls.wav in tmp/pond.

## How it hears
The recorder turns the sound into a grid of time and pitch.
- A *frame* is one step in time. Frames are 512 samples apart, which is 32 ms at 16,000 samples a second.
- A *band* is one of 64 equal ranges of pitch, up to half the sample rate. So it's 125 Hz wide at 16,000 samples a second, and 375 Hz at 48,000.
- A *cell* is one band of one frame.
- The *background* is the usual noise in each band, which the recorder follows all night. A cell's *rise* is how far it's above that, and it's *loud* if that's past the *threshold*, which is 9 dB by default.
- A *patch* is a group of loud cells and their padding, which is 50 ms and 100 Hz by default. The recorder *cuts* a patch out of the sound, and the store then keeps or drops it whole.

So a patch isn't always one animal. Calls whose padding touches share a patch, and a sound with widely spaced overtones has one for each. A long sound is cut into patches of about 10 s at most.

### Scores
When the store is full, the patches with the lowest scores are evicted. To favor some pitches, give them a weight, as in `favored: [Pitches { low_hz: 900, high_hz: 1500, weight: 10 }]`. All other pitches weigh 1.

A frame's score is its greatest rise, in tenths of a decibel, times the mean weight of its loud pitches. A patch has the score of its best frame.

A call that *stands clear* is also scored by itself, and its frame takes the highest score, so a frog keeps its favor beside a louder animal. It stands clear if it rises at least 9 dB past the threshold, and a band that isn't loud lies between it and each other sound. A fainter or closer call still shares its neighbor's weight, and another animal's overtone in a favored range is favored.

### Weather and other noise
A sound becomes the background if it goes on for 30 s (`steady_after`) with hardly a pause. So raise that setting if your frogs hold an unbroken chorus, though one that builds up slowly is the background from the start.

Rain doesn't wait that long. Noise that rises in at least three quarters of the bands, and stays up for 2 s (or 30 frames, if that's longer), is the background from then on, whatever `steady_after` is. Its start may still be a patch, which takes in any call at that time that isn't a target's match (see below). Later calls get their own patches, and are scored against the new noise. A real call that's so broad and so long is cut short too. The same goes for wind, with or without a low-cut filter of up to 300 Hz, and an unbroken call in the lowest band that starts with it may be cut short.

Around the calls, playback fills in noise from the *levels*, which are one rough strength for each band in each minute (`level_every`). A noise that fills under a quarter of that minute, such as thunder, raises the rest by 3 dB at most. Any of it that's in no patch plays as plain background.

A steady mains buzz is background like any hum, at up to 96,000 samples a second. Above that, a harsh one's pulses can each be loud, so it may be kept all night and hide calls.

**A deep rumble, or a hum with many lost samples, can fill the store with patches.** Steady noise that's much narrower than a band may leave faint patches too.

NOTES.md has the finer rules.

## Targets
A *target* is a kind of call to listen for. The settings may list up to 16, each with a name, a range of pitches, and a shortest and a longest call. src/targets.stet describes the rest. `Recorder.new` refuses a bad one, and says which it is and why.

Each target listens by itself. A *stretch* runs from one frame with a loud cell in its bands to the last such frame, across pauses no longer than `longest_pause` (100 ms). A frame counts as 512 samples, and it's *narrow* if it has such a cell, and no run of loud bands that overlaps the target's is wider than `widest_hz` (2,000). A stretch is a *match* if it lasts from `shortest` to `longest`, and at least `share` (75) percent of its frames are narrow.

- **A match is counted** in the UTC hour of its first frame, whether it's kept or dropped. The store sets aside 8 bytes for each target in each hour, and room for the names.
- **A match is cut out.** Its cells are the target's bands from its first frame to its last, with the usual padding. They're a patch of their own, even inside a truck's roar, and only join other matches.
- **Its patch lists the target,** and earns its greatest rise in the target's bands, in the match's narrow frames, in tenths of a decibel, times the target's `weight` (100). It scores the most that any of its targets earns, or its usual score if that's more.

### What fools the count
A match is only a likely call, since any narrow sound of the right pitch and length is one. So listen to some of the patches before you trust a count. Calls that overlap each other, or a longer sound in their bands, can be missed, so a count of 0 doesn't show that a pond is clear. Only the loud part of a call is timed, so a faint one seems shorter than it is.

These fool the count too:
- A trill's pauses count against `share`, most of all at higher rates. Seven-pulse trills at 48 kHz gave no matches at 75, and all 20 at 40.
- Raindrops on the housing never become background, and hide calls from the count. A lower `share` helps with that too, but lets drizzle pass for frogs.
- A very near or clipped call can be too wide to match.
- Gusts, beating pumps, and a tone that's chopped by lost samples can be counted as frogs.
- A coarse microphone whose samples are mostly zeros can have its noise kept for a minute or so.

## Field notes
A note can be added at any point until the night is finished, and doesn't change how the sound is heard. There's no set number of them, but they come out of `store_bytes`. Each takes its text's bytes and 9 more, and the first takes another 8.

So in a full store, **a note evicts the patches with the lowest scores** until it fits, and they're counted as dropped. It's refused with `:no_room` only if it wouldn't fit even with no patches. The other refusals are `:empty` and `:too_long`.

Versions from before notes can't load a night that has any.

## Speed
These commands time 12 hours of sound at 48 kHz (4.1 GB), in a 16 MB store and with 0 targets. For the table's other rows, put `busy` or `storm` in place of `calm`.

    stet build bench/main.stet -o tmp/bench
    tmp/bench calm 12 0

The times are from one core with AVX-512, and vary with the machine. The memory is the whole benchmark's peak, including its input and the loaded night. It isn't printed, so run the command under `/usr/bin/time -v` to see it.

| Night | Recording | Playing it all | Saved | Memory |
|-|-|-|-|-|
| Calm | 8.0 s | 4.1 s | 46 KB | 13 MB |
| Busy, with 44,000 patches | 9.7 s | 4.5 s | 16 MB | 54 MB |
| A storm, with every cell in a patch | 20 s | 3.4 s | 16 MB | 43 MB |

With 16 targets, recording takes up to about 15% longer.

## What's proved
`stet prove --thorough` checks these proofs, and `stet test --thorough --scripts` runs the tests.

The rules for recording hold for any settings, sound and notes, fed in pieces of any size. They share these gaps:
- **It isn't proved that a call is heard.** The rules start from the cells that the recorder marks as loud. Marking the right ones is only tested, and so is the sound that a patch holds.
- Turning the threshold, the padding, the weights and the targets' limits into frames, bands and scores is only tested.
- `Recorder.new`, `feed`, `add_note`, `finish` and `to_bytes` aren't proved free of panics, so the rules are about calls that return.

**The store.** The claims are in proved.stet, src/laws.stet, src/recorder.stet and src/store.stet.
- A saved night is never larger than `store_bytes`. Patches may use all that's left after the header, the checksum, the names, the notes, and the levels and counts for the whole `length`.
- Each patch that's cut is either kept whole and listed once by `patches()`, or counted once as dropped by `hours()`, in the UTC hour when it starts.
- A patch is only evicted by a note, or by a new patch with a higher score. The lowest scores go first.
- A patch is kept if there's room for it and all the night's other patches that score at least as much. So nothing is dropped if the whole night fits. Otherwise a large patch may be dropped while weaker ones stay, and some room may go unused.

**Patches and times.** The claims are in src/laws.stet, src/recorder.stet and src/score.stet.
- Each loud cell is within the times and pitches of a patch that's cut.
- Each frame is made from the right samples, and `patches()` gives just the samples that a patch's frames cover, and their times to the microsecond.
- The night has the start and the sample rate that were chosen, and as many samples as were fed. `sample_at` leads from a sample's time back to that sample.
- A call that stands clear isn't marked down by a louder sound. That's proved for scoring one frame of one patch: it scores at least what the call earns alone, and at least what all its loud cells earn together. Picking out those cells, what they earn, and giving a patch the score of its best frame are only tested.

**Targets.** The claims are in src/laws.stet, src/recorder.stet and src/matches.stet.
- The matches are just the stretches of loud cells that fit their targets, as src/likeness.stet defines them.
- `hours()` counts each match once, for its target and in its hour, however small the store. `targets()` gives the names that were chosen.
- Each of a match's cells is within the times and pitches of a patch that's cut. A match's patch is cut from matches' cells alone, and is no longer or wider than they are. Which targets it lists, and what they earn it, are only tested.

**Notes.** The claims are in proved.stet and src/recorder.stet.
- The saved night lists just the notes that were accepted, in order. Each has its text, the count of samples fed before it, and that sample's time to the microsecond.
- A note is refused just when it's empty, is over 200 bytes, or wouldn't fit even with no patches. A refusal changes nothing.
- Adding a note takes room from the patches, and may evict some, but changes nothing else in the recorder. That the rest of the night is then heard the same is only tested.

**Saving and playing.** The claims are in src/saving.stet and src/night.stet.
- A saved night always loads, and is equal to the night that was saved.
- `from_bytes` never panics or hangs, whatever it's given. If it succeeds, the bytes are exactly that night's saved form, checksum included.
- On any night, recorded or loaded, `patches()`, `hours()`, `targets()`, `notes()` and `play` never panic. `play` refuses just the stretches that run backward or outside the night, and otherwise returns as many samples as were asked for. What they sound like is only tested.

None of this covers running out of memory.

## What's only tested
Tests check each of these on many sounds, but none is proved.
- Calls are found, padded and scored rightly. The transform is compared with the textbook's formula, the joining with a flood fill, and a whole recorder with a plain cutter that holds all the sound at once.
- A frog's call is a match, and a chirp, a long tone or a splash isn't. No cell is in two patches.
- A favored frog keeps its score beside louder calls, and splashes and a neighbor's leaks rank below it.
- Hiss, wind and hum aren't kept and don't hide a call, even where samples are lost or the night begins with zeros. NOTES.md and the warnings above give the limits of that.
- A mains buzz isn't kept and doesn't hide a call, at up to 96 kHz. A frog that pulses as fast is still a call, until `steady_after`.
- Broad noise stops being kept within 3 s of becoming steady, whether it began with a jump, a swell, thunder or a lull, and even through a low-cut filter. Calls in its first seconds are still kept.
- Fair settings are accepted and take effect, bad targets are refused, and recording doesn't panic on odd ones.
- A patch holds its own cells to within half a rounding step, and its pitches are listed rightly in hertz.
- Every kept patch plays back at the very sample where it was heard, even 13 hours in. Playback is compared with a plain player that unpacks the whole night.
- A call in a kept patch plays at its own strength after loud rain, even in the band of a call that began in the rain.
- The background plays at its own level and pitch, and a passing noise doesn't raise it.
- Nights that earlier versions saved still list and sound the same.
- The checksum notices a flipped bit, or a night that's cut short.

All the test sounds are made up, so try the defaults on a recording of your own pond.

## What's checked at run time
While a night is recorded or saved, any index, sum or conversion that isn't proved safe is checked, and would panic if it failed. That includes that each score and level is finite, that each coefficient is under 2^20, that a patch's size fits in 32 bits, and that a match is found before any of its cells has been joined to a patch.
