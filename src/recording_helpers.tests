// Settings for the tests, a way to record with them, and ways to look at what was kept.

import random { Rng }
import ./night { Night, PatchInfo }
import ./recorder { Recorder }
import ./score { Pitches }
import ./settings { Settings }
import ./sound_helpers { rate }
import ./targets { Target }

// The frog that the unit is after.
pub const frog_hz = 1300.0
pub const frog_pitches = Pitches { low_hz: 1200, high_hz: 1400 }
pub const frog = Target { name: "frog", low_hz: 1200, high_hz: 1400, shortest: 300ms, longest: 1s }

// The hour turns two seconds into this night.
pub const roomy = Settings {
  start: Moment.from_seconds(3598),
  sample_rate: rate,
  store_bytes: 1_000_000,
  length: 50s,
}

// The low rates spread a short sound over several hours.
pub fn odd_settings(edit rng: Rng, samples: Size) -> Settings {
  sample_rate = [1, 7, 8000, 44_100, 1_000_000][rng.below(5)]
  frame = 512s / sample_rate
  longest_patch = rng.between(1, 40) * frame
  Settings {
    start: Moment.from_ms(rng.between(-(1 << 42), 1 << 42)),
    sample_rate,
    store_bytes: 1 << 40,
    length: (samples * 1_000_000).ceil_div(sample_rate) * 1us,
    favored: [
      Pitches { low_hz: 0, high_hz: rng.between(1, sample_rate), weight: u16.wrap(rng.next()) },
    ],
    threshold_db: 0.01 + 15.0 * rng.float(),
    pad_time: longest_patch * rng.below(4) / 8,
    pad_hz: sample_rate * rng.below(4) / 128,
    longest_patch,
    steady_after: rng.between(1, 60) * frame,
    level_every: rng.between(1, 60) * frame,
  }
}

// Most of these are loose enough to match some of the bursts.
pub fn odd_targets(edit rng: Rng, chosen: Settings) -> List<Target> {
  List.filled_by([1, 2, 4, 16][rng.below(4)], i => {
    low_hz = rng.below(chosen.sample_rate.ceil_div(2))
    longest = chosen.longest_patch * rng.between(1, 4) / 4
    Target {
      name: "frog {i}",
      low_hz,
      high_hz: low_hz + 1 + rng.below(1 + chosen.sample_rate / 16),
      shortest: max(longest * rng.below(3) / 8, 1us),
      longest,
      longest_pause: (chosen.longest_patch - longest) * rng.below(3) / 2,
      widest_hz: 1 + rng.below(chosen.sample_rate),
      share: rng.between(1, 100),
      weight: u16.wrap(rng.next() >> rng.below(64)),
    }
  })
}

// Returns the least `store_bytes` that these settings allow, which leaves no room for patches.
pub fn smallest_store(chosen: Settings) -> Int {
  _ = Recorder.new(Settings { ..chosen, store_bytes: 0 }) catch e {
    if e is :store_too_small(least) { return least }
  }

  panic("an empty store should be too small")
}

// Returns the same settings, with a store that has just `room` bytes for patches and notes.
pub fn with_room(chosen: Settings, room: Int) -> Settings {
  Settings { ..chosen, store_bytes: smallest_store(chosen) + room }
}

pub fn record(sound: [i16], settings: Settings = roomy) -> Night {
  var recorder = Recorder.new(settings)
  recorder.feed(sound)
  recorder.finish()
}

// Saves a night and loads it again, and checks that it fits its store and reads back as it was.
pub fn reloaded(finished: Night, store_bytes: Int) -> Night {
  saved = finished.to_bytes()
  loaded = Night.from_bytes(saved)
  expect saved.size <= store_bytes
  expect loaded == finished and loaded.notes() == finished.notes()
  loaded
}

pub fn the_only<T: Copy>(patches: [T]) -> T {
  [only] = patches else panic("there should be just one patch, and not {patches.size}")
  only
}

// Whether one of the patches has this pitch for all of this time.
pub fn covers(patches: [PatchInfo], start: Duration, stop: Duration, hz: F64) -> Bool {
  patches
    .filter(each => each.low_hz <= hz <= each.high_hz)
    .any(each => each.start <= Moment.epoch() + start and Moment.epoch() + stop <= each.end)
}

// Returns how far into the night the patches reach.
pub fn last_end(patches: [PatchInfo]) -> Duration {
  patches.map(each => each.end - Moment.epoch()).max() else 0s
}

// Returns the patches that have a sample between these times.
pub fn between(patches: [PatchInfo], start: Duration, stop: Duration) -> List<PatchInfo> {
  patches.filter(each => each.end > Moment.epoch() + start and each.start < Moment.epoch() + stop)
}
