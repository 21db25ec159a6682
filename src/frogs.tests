// Listens for named frogs at real sample rates.

import ./night { Night, PatchInfo }
import ./pond_helpers { Pond, frog_beside_a_long_call, frog_calls_at, neighbor_hz }
import ./recording_helpers {
  covers, frog, frog_hz, frog_pitches, smallest_store, the_only, with_room,
}
import ./settings { Settings }
import ./sound_helpers { amplitude_at }
import ./targets { Target }

const toad = Target {
  name: "toad",
  low_hz: 1000,
  high_hz: 1400,
  shortest: 200ms,
  longest: 2s,
  weight: 50,
}

fn counts_in(recorded: Night) -> List<List<Size>> { recorded.hours().map(hour => hour.matches) }

fn is_the_frogs(found: PatchInfo, sample_rate: Int) -> Bool {
  pitches = if sample_rate == 48_000 { (750.0, 1875.0) } else { (1000.0, 1625.0) }
  (found.low_hz, found.high_hz) == pitches
    and 24_000 <= found.score <= 27_000
    and found.targets == ["frog"]
}

// Returns the amplitude, at one pitch, of how another sound differs from this one over 100 ms.
fn Pond.difference_at(self, hz: F64, other: [i16], first: Int) -> F64 {
  difference = List.filled_by(@at(100ms), i => other[first + i] - @sound[first + i])
  amplitude_at(hz, difference, @sample_rate)
}

test "a frog's call is a match and a patch, even if the night ends before it does" {
  (sample_rate, length) = (each(48_000, 16_000), each(5s, 3.45s))
  var pond = frog_calls_at([3s], sample_rate, 5s)
  pond.sound.truncate(pond.at(length))
  heard = pond.record(pond.settings(targets: [frog]))
  found = the_only(heard.patches())
  expect counts_in(heard) == [[1]] and is_the_frogs(found, sample_rate)
}

test "a frog is cut out of a longer call beside it" {
  sample_rate = each(48_000, 16_000)
  pond = frog_beside_a_long_call(sample_rate)
  heard = pond.record(pond.settings(targets: [frog]))
  [long, found] = heard.patches() else panic("there should be two patches")
  expect is_the_frogs(found, sample_rate) and found.saved_size < 1000
  expect long.end - long.start > 7.5s and long.targets == []

  // Each sound plays back to well within the hiss, which has a deviation of 30.
  played = heard.play(0, pond.sound.size, :silence)
  for at in pond.at(2s)..pond.sound.size by pond.at(100ms) {
    for hz in [frog_hz, neighbor_hz(sample_rate)] {
      expect pond.difference_at(hz, played, at) < 6.0
    }
  }
}

test "a store with just the room for the frog keeps it, and drops the louder call" {
  pond = frog_beside_a_long_call(each(48_000, 16_000))
  chosen = pond.settings(targets: [frog])
  found = pond.record(chosen).patches()[1]
  tight = pond.record(with_room(chosen, found.saved_size))
  expect tight.patches() == [found] and tight.hours().map(hour => hour.dropped) == [1]
}

test "a match's patch scores what its loud cells earn, if that's more" {
  pond = frog_calls_at([3s], each(48_000, 16_000), 5s)
  favored = the_only(pond.patches_favoring_frog())
  targets: List<Target> = [Target { ..frog, weight: each(0, 5) }]
  found = the_only(pond.record(pond.settings(favored: [frog_pitches], targets: targets)).patches())
  expect found.score == favored.score and found.targets == ["frog"]
}

// The neighbor's padding takes in none of the frog, some of its bands or all of them.
test "a favored frog keeps its score beside a louder match that's worth nothing" {
  (sample_rate, hz, low_hz) = each(
    (48_000, 2400.0, 2300),
    (48_000, 2400.0, 1600),
    (16_000, 1950.0, 1900),
    (16_000, 1950.0, 1510),
  )

  var pond = Pond.new(sample_rate, 5s)
  pond.add_call(3s, each(frog_hz, 1375.0), 100.0)
  pond.add_call(3.1s, hz, 3000.0, length: 300ms)
  usual = pond.patches_favoring_frog().map(each => each.score).max()
  expect usual is some(score) and score > 2000

  neighbor = Target {
    name: "peeper",
    low_hz,
    high_hz: 2500,
    shortest: 100ms,
    longest: 1s,
    weight: 0,
  }

  heard = pond.record(pond.settings(favored: [frog_pitches], targets: [neighbor]))
  expect counts_in(heard) == [[1]] and heard.patches().map(each => each.score).max() == usual
}

test "a splash across a match neither raises its score nor grows its patch" {
  sample_rate = each(48_000, 16_000)
  var pond = frog_calls_at([3s], sample_rate, 5s)
  pond.set_hiss(3.35s, 3.36s, 5000.0)
  heard = pond.record(pond.settings(targets: [frog]))
  found = the_only(heard.patches().filter(each => each.targets != []))
  expect is_the_frogs(found, sample_rate)
}

// Its first frame starts at the turn of the hour or just before, and its padding starts earlier.
test "a match is counted in the hour of its first frame, wherever its patch starts" {
  pond = frog_calls_at([3s], each(48_000, 16_000), 5s)
  chosen = pond.settings(targets: [frog])
  lead = pond.record(Settings { ..chosen, pad_time: 0s }).patches()[0].start - chosen.start
  (early, counts) = each((0us, [0, 1]), (1us, [1, 0]))
  hours = pond.record(Settings { ..chosen, start: Moment.epoch() - lead - early }).hours()
  expect hours.map(hour => (hour.kept, Int(hour.matches[0]))) == [(1, counts[0]), (0, counts[1])]
}

type Impostor = chirp | long_call | level_tone | splash

test "a sound that's too short, too long or too wide isn't a match" {
  (sample_rate, impostor) = (each(48_000, 16_000), each(Impostor.all))
  var pond = Pond.new(sample_rate, if impostor is :level_tone { 15s } else { 7s })
  match impostor {
    :chirp => pond.add_call(3s, frog_hz, 100.0, length: 100ms)
    :long_call => pond.add_call(3s, frog_hz, 100.0, length: 3s)
    :level_tone => pond.add_hum(3s, 13.5s, frog_hz, 300.0)
    :splash => pond.set_hiss(3s, 3.5s, 300.0)
  }

  heard = pond.record(pond.settings(targets: [frog]))
  expect counts_in(heard) == [[0]] and heard.patches() == pond.record(pond.settings()).patches()
  expect heard.patches().size == if impostor is :level_tone { 2 } else { 1 }
}

test "matches are counted in their hours, however small the store" {
  pond = frog_calls_at([3s, 7s, 9s], each(48_000, 16_000), 11s)
  roomy = Settings { ..pond.settings(targets: [frog]), start: Moment.from_seconds(86_395) }
  tight = pond.record(with_room(roomy, 0))
  expect tight.patches() == [] and tight.hours().map(hour => hour.dropped) == [1, 2]
  expect tight.targets() == ["frog"] and counts_in(tight) == [[1], [2]]
  expect tight.to_bytes().size == smallest_store(roomy)
  expect counts_in(pond.record(roomy)) == [[1], [2]]
}

test "each target listens by itself" {
  var pond = frog_calls_at([3s], each(48_000, 16_000), 10s)
  pond.add_call(7s, frog_hz, 100.0, length: 1.5s)
  heard = pond.record(pond.settings(targets: [frog, toad]))
  [both, long] = heard.patches() else panic("there should be two patches")
  expect both.targets == ["frog", "toad"] and 24_000 <= both.score <= 27_000
  expect long.targets == ["toad"] and 12_000 <= long.score <= 13_500
  expect counts_in(heard) == [[1, 2]]
  expect pond.record(pond.settings(targets: [toad, frog])).patches()[0].targets == ["toad", "frog"]
}

test "two calls are one stretch if the pause is short enough" {
  pond = frog_calls_at([3s, 4s], each(48_000, 16_000), 6s)
  expect counts_in(pond.record(pond.settings(targets: [frog]))) == [[2]]

  patient = Target { ..frog, longest_pause: 700ms, longest: 2s }
  expect counts_in(pond.record(pond.settings(targets: [patient]))) == [[0]]

  joined = pond.record(pond.settings(targets: [Target { ..patient, share: 50 }]))
  expect counts_in(joined) == [[1]] and joined.patches().size == 1
  expect covers(joined.patches(), 3.1s, 4.4s, frog_hz)
}

test "a trill's pauses count against the share, as README.md warns" {
  var pond = Pond.new(48_000, 45s)
  for trill in 0..20 {
    for pulse in 0..7 {
      pond.add_call(3s + trill * 2s + pulse * 100ms, frog_hz, 1000.0, 50ms)
    }
  }

  expect counts_in(pond.record(pond.settings(targets: [frog]))) == [[0]]
  expect counts_in(pond.record(pond.settings(targets: [Target { ..frog, share: 40 }]))) == [[20]]
}

test "the names read back from a saved night, however soon it ends" {
  pond = Pond.new(each(48_000, 16_000), each(0s, 100ms))
  targets: List<Target> = match each(0..4) {
    0 => List.filled_by(16, i => Target { ..frog, name: "frog {i}" })
    1 => [Target { ..frog, name: "a".repeat(32) }]
    2 => [Target { ..frog, name: "coquí" }]
    else => [Target { ..frog, longest: 9.9s }]
  }

  loaded = pond.record(pond.settings(targets: targets, length: 12h))
  expect loaded.targets() == targets.map(target => target.name)
  expect counts_in(loaded) == List.filled(pond.sound.size.sign(), List.filled(targets.size, 0))
}
