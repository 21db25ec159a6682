// Times whole nights at 48 kHz: a calm one, a busy one, and a storm in which every cell is packed.
// Each can listen for up to 16 targets.

import io
import nightcalls { Night, Pitches, Recorder, Settings, Target }
import random
import ../demo/marsh

const sample_rate = 48_000

// A night repeats this much sound.
const loop_seconds = 60

type Weather = calm | busy | storm

fn sound_of(weather: Weather) -> List<i16> {
  match weather {
    :calm => noise(_ => 100)
    :busy => marsh.sound(loop_seconds, sample_rate)
    :storm => noise(i => if i % 4800 < 480 { 30_000 } else { 100 })
  }
}

fn noise(peak_at: fn(Size) -> Int) -> List<i16> {
  var rng = random.new(1)
  List.filled_by(loop_seconds * sample_rate, i => i16(rng.between(-peak_at(i), peak_at(i))))
}

// The first is the marsh's bullfrog, and the others are spread over the pitches above it.
fn targets(count: Size) -> List<Target> {
  List.filled_by(count, i => Target {
    name: "frog {i}",
    low_hz: 1250 + 500 * i,
    high_hz: 1500 + 500 * i,
    shortest: if i == 0 { 300ms } else { 10ms },
    longest: if i == 0 { 1s } else { 9.9s },
  })
}

fn record(sound: [i16], length: Duration, target_count: Size) -> List<u8> {
  var recorder = Recorder.new(Settings {
    start: Moment.epoch(),
    sample_rate,
    length,
    store_bytes: 16_000_000,
    favored: [Pitches { low_hz: 1250, high_hz: 1500 }],
    targets: targets(target_count),
  })

  while recorder.samples_left() > 0 { recorder.feed(sound) }
  recorder.finish().to_bytes()
}

fn play_all(night: Night) -> Int {
  var played = 0
  while played < night.samples() { played += night.play(played, played + 10 * sample_rate).size }
  played
}

fn main() -> u8 {
  usage = "usage: bench calm|busy|storm HOURS TARGETS"
  [weather_name, hours_text, count_text] = Env.args() else return io.report(2, "{usage}")
  weather = Weather.from_name(weather_name) else return io.report(2, "{usage}")
  hours = hours_text.to_int() else return io.report(2, "{usage}")
  target_count = Size.of(count_text.to_int() else -1) else return io.report(2, "{usage}")
  sound = sound_of(weather)

  started = Clock.monotonic()
  saved = record(sound, hours * 1h, target_count)
  recorded = Clock.monotonic()
  Console.print("recorded {saved.size} bytes in {recorded - started}")

  night = Night.from_bytes(saved)
  loaded = Clock.monotonic()
  dropped = night.hours().sum(hour => hour.dropped)
  Console.print("loaded {night.patches().size} patches ({dropped} dropped) in {loaded - recorded}")
  Console.print("counted {night.hours().sum(hour => hour.matches.sum())} matches")
  Console.print("played {play_all(night)} samples in {Clock.monotonic() - loaded}")
  0
}
