// What a whole recorder keeps when a broad noise sets in.

import random { Rng }
import ./pond_helpers { Pond }
import ./recording_helpers {
  covers, frog_hz, frog_pitches, last_end, record, roomy, the_only, with_room,
}
import ./settings { Settings }
import ./sound_helpers { add_call, add_rumble, hiss, rate, to_sample }

test "hiss that jumps and stays up is only kept for its first three seconds" {
  var pond = Pond.new(each(48_000, 16_000), 60s)
  pond.set_hiss(10s, 60s, each(100.0, 300.0, 3000.0))
  expect last_end(pond.patches_favoring_frog()) <= 13s
}

fn frog_in_rain(sample_rate: Int, rain_start: Duration) -> Pond {
  var pond = Pond.new(sample_rate, 25s)
  pond.set_hiss(rain_start, 10s, 300.0)
  pond.set_hiss(10s, 25s, 300.0)
  pond.add_call(16s, frog_hz, 1000.0)
  pond
}

test "a frog six seconds into the rain has a small patch, and is scored against the rain" {
  sample_rate = each(48_000, 16_000)
  pond = frog_in_rain(sample_rate, 10s)
  kept = pond.record(with_room(pond.settings(favored: [frog_pitches]), 20_000)).patches()
  expect kept.size == 1 and covers(kept, 16.1s, 16.4s, frog_hz) and kept[0].saved_size < 1000

  usual = the_only(frog_in_rain(sample_rate, 0s).patches_favoring_frog())
  expect 10 * (Int(kept[0].score) - Int(usual.score)).abs() <= usual.score
}

test "a frog is kept, whenever it calls in the rain's first six seconds" {
  var rain = Pond.new(each(48_000, 16_000), 17s)
  rain.set_hiss(10s, 17s, 300.0)
  for tenths in 100..=160 {
    start = tenths * 100ms
    var pond = copy rain
    pond.add_call(start, frog_hz, 1000.0)
    expect covers(pond.patches_favoring_frog(), start + 100ms, start + 400ms, frog_hz)
  }
}

test "hiss that comes back after a lull is only kept for three seconds" {
  var pond = Pond.new(each(48_000, 16_000), 61s)
  pond.set_hiss(0s, 10s, 300.0)
  pond.set_hiss(11s, 61s, 300.0)
  expect last_end(pond.patches_favoring_frog()) <= 14s
}

test "short bursts of hiss are each kept whole" {
  var pond = Pond.new(each(48_000, 16_000), 40s)
  starts = List.filled_by(10, i => 10s + i * 3s)
  for start in starts { pond.set_hiss(start, start + 1s, 300.0) }

  found = pond.record(pond.settings()).patches()
  expect found.size == 10 and found.all(each => 230 <= each.score <= 300)
  expect starts.all(start => covers(found, start, start + 1s, frog_hz))
}

test "a broad sound is kept whole up to 2 s or 30 frames, and is cut short soon after" {
  (sample_rate, wait) = each((1000, 15.36s), (16_000, 2s), (48_000, 2s), (192_000, 2s))
  var pond = Pond.new(sample_rate, 3 * wait)
  pond.set_hiss(wait, 3 * wait, 300.0)
  found = pond.record(Settings { ..pond.settings(), longest_patch: 1m }).patches()
  expect covers(found, wait, 2 * wait, 400.0) and last_end(found) < 2 * wait + wait / 8
}

// Whether the patches, between them, have this pitch for all of this time.
fn Pond.keeps(self, start: Duration, stop: Duration, hz: F64) -> Bool {
  found = @patches_favoring_frog()
  every ms in start.ms()..stop.ms() { covers(found, ms * 1ms, (ms + 1) * 1ms, hz) }
}

test "a level tone is kept for all of its twenty seconds" {
  var pond = Pond.new(each(48_000, 16_000), 32s)
  pond.add_hum(10s, 30s, frog_hz, 300.0)
  expect pond.keeps(10s, 30s, frog_hz)
}

test "a level tone is still kept when rain sets in before, with or after it" {
  var pond = Pond.new(each(48_000, 16_000), 32s)
  pond.set_hiss(each(9s, 10s, 15s), 32s, 300.0)
  pond.add_hum(10s, 30s, frog_hz, 1000.0)
  expect pond.keeps(10s, 30s, frog_hz)
}

// Hiss that's 7 to 26 dB over the marsh's, and in half of the cases has a strong wind in it.
fn any_rain(samples: Size, edit rng: Rng) -> List<i16> {
  deviation = 60.0 * 10.0.pow(rng.float())
  var rain = hiss(samples, F32(deviation), rng.next())
  if rng.chance(0.5) {
    add_rumble(edit rain, F64(50 << rng.below(4)), 2.0 * deviation, rng.next())
  }

  rain
}

type Onset = jump | swell | two_steps | thunder | after_lull | after_gap

// How strong the rain is, against its final strength, when this share of its onset has gone by.
fn Onset.gain(self, share: F64) -> F64 {
  match self {
    :jump | :after_lull | :after_gap => 0.0
    :swell => 0.02.pow(1.0 - share)
    :two_steps => 0.4
    :thunder => 3.0.pow(1.0 - share)
  }
}

fn expect_only_the_call(onset: Onset, seed: u64) {
  var rng = random.new(seed)
  (first, steady) = (rng.between(2 * rate, 5 * rate - 1), 5 * rate)
  rain = any_rain(12 * rate, edit rng)
  var calm = hiss(12 * rate, 30.0, seed)
  add_call(edit calm[9 * rate..10 * rate], F64(rng.between(100, 6300)), 6000.0)

  var sound = copy calm, wet_all_night = copy calm
  for i, sample in rain {
    wet_all_night[i] += sample
    if first <= i < steady {
      sound[i] += to_sample(F64(sample) * onset.gain(F64(i - first) / F64(steady - first)))
    } else if i >= steady or onset is :after_lull {
      sound[i] += sample
    }
  }

  if onset is :after_gap { sound[first..steady].fill(0) }
  found = record(sound).patches().filter(each => each.end_sample > steady + 3 * rate)
  expect found.size == 1
  expect found[0].start > roomy.start + 8.8s and found[0].end < roomy.start + 10.2s

  // The call scores as it would in rain that was always there, to within 3 dB.
  usual = the_only(record(wet_all_night).patches())
  expect (Int(found[0].score) - Int(usual.score)).abs() <= 30
}

test "however rain begins, only a call is kept 3 s later" (onset: Onset, seed: u64) {
  expect_only_the_call(onset, seed)
}

test "wind isn't kept after a lull that only pulled down its strongest bands' background" {
  expect_only_the_call(:after_lull, 1000)
}

test "a call of any length is kept whole, whenever rain sets in around it" (seed: u64) {
  var rng = random.new(seed)
  var pond = Pond.new(rate, 12s, seed)
  for i, sample in any_rain(8 * rate, edit rng) { pond.sound[4 * rate + i] += sample }

  // The call fills up to five bands.
  start = rng.between(2000, 7000) * 1ms
  stop = start + rng.between(200, 5000) * 1ms
  low_hz = rng.between(300, 5800)
  pitches = List.filled_by(rng.between(1, 5), i => F64(low_hz + 80 * i))
  for hz in pitches { pond.add_hum(start, stop, hz, 4000.0) }
  expect pitches.all(hz => pond.keeps(start, stop, hz))
}

test "a frog is kept as the noise after a microphone's first zeros becomes the background" {
  var pond = Pond.new(each(48_000, 16_000), 14s)
  pond.set_hiss(0s, 10s, 0.0)
  pond.add_call(11.85s, frog_hz, 100.0)
  expect pond.keeps(11.95s, 12.25s, frog_hz)
}

test "a call is kept whole, if the noise after the first zeros was heard without it" (seed: u64) {
  var rng = random.new(seed)
  var pond = Pond.new(rate, 12s, seed)
  zeros = rng.between(500, 3000) * 1ms
  pond.set_hiss(0s, zeros, 0.0)

  start = zeros + rng.between(1000, 4000) * 1ms
  (stop, hz) = (start + rng.between(200, 4000) * 1ms, F64(rng.between(300, 6100)))
  pond.add_hum(start, stop, hz, 100.0 + 3000.0 * rng.float())
  expect pond.keeps(start, stop, hz)
}

test "a hum that comes with the noise after the first zeros is the background too" {
  var pond = Pond.new(each(48_000, 16_000), 10s)
  pond.add_hum(0s, 10s, frog_hz, 1000.0)
  pond.set_hiss(0s, 1s, 0.0)

  // This leaves out the click where the night cuts off the hum.
  found = pond.patches_favoring_frog().filter(each => each.first_sample < pond.at(9.8s))
  expect last_end(found) <= 4s
}
