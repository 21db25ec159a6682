// What a whole recorder makes of a favored frog among louder sounds.

import random
import ./pond_helpers { Pond }
import ./recording_helpers { frog_hz, frog_pitches, record, roomy, the_only, with_room }
import ./score { Pitches }
import ./settings { Settings }
import ./sound_helpers { add_call, hiss, rate }

test "a frog keeps its score beside a louder neighbor" {
  (sample_rate, neighbor_hz) = each((48_000, 2400.0), (48_000, 500.0), (16_000, 1700.0))
  var pond = Pond.new(sample_rate, 5s)
  pond.add_call(3s, frog_hz, 100.0)
  alone = the_only(pond.patches_favoring_frog())
  expect 2400 < alone.score < 2700

  pond.add_call(3s, neighbor_hz, 3000.0)
  both = the_only(pond.patches_favoring_frog())
  expect 10 * both.score >= 9 * alone.score
}

test "a full store keeps the frog and its neighbor, and drops the neighbor's louder calls" {
  (sample_rate, neighbor_hz) = each((48_000, 2400.0), (16_000, 1700.0))
  var pond = Pond.new(sample_rate, 11s)
  pond.add_call(3s, frog_hz, 100.0)
  pond.add_call(3s, neighbor_hz, 3000.0)
  both = the_only(pond.patches_favoring_frog())

  for start in [5s, 7s, 9s] { pond.add_call(start, neighbor_hz, 6000.0) }
  night = pond.record(with_room(pond.settings(favored: [frog_pitches]), both.saved_size))
  expect night.patches() == [both] and night.hours().map(hour => hour.dropped) == [3]
}

test "no louder calls, at any other pitches, mark down a call that stands clear" (seed: u64) {
  var rng = random.new(seed)
  (hz, threshold_db) = (rng.between(200, 6200), 9.0 + 9.0 * rng.float())
  favored = Pitches { low_hz: hz - 100, high_hz: hz + 100, weight: u16(rng.between(2, 1000)) }

  // This much padding joins all the calls into one patch.
  chosen = Settings { ..roomy, favored: [favored], threshold_db, pad_hz: 3200 }

  // A peak of 5.3 is as strong as the hiss in its band, so this is 13 to 23 dB past the threshold.
  peak = 5.3 * 10.0.pow((threshold_db + 13.0 + 10.0 * rng.float()) / 20.0)
  var sound = hiss(3 * rate, 30.0, seed)
  add_call(edit sound[rate..2 * rate], F64(hz), peak)
  alone = the_only(record(sound, chosen).patches())

  for _ in 0..4 {
    other_hz = rng.between(50, 6350)
    if (other_hz - hz).abs() < 400 { continue }
    add_call(edit sound[rate..2 * rate], F64(other_hz), 1000.0 + 6000.0 * rng.float())
  }

  joined = the_only(record(sound, chosen).patches())
  expect 100 * Int(joined.score) >= 99 * Int(alone.score)
}

test "the frog has to rise 9 dB past the threshold that was chosen" {
  var pond = Pond.new(48_000, 5s)
  pond.add_call(3s, frog_hz, 100.0)  // This rises by 25.6 dB.
  pond.add_call(3s, 2400.0, 3000.0)
  (threshold_db, is_favored) = each((16.0, true), (17.0, false))
  found = pond.record(Settings { ..pond.settings(favored: [frog_pitches]), threshold_db }).patches()
  expect found.map(each => each.score > 700) == [is_favored]
}

test "a loud neighbor isn't favored for what leaks into the frog's band" {
  var pond = Pond.new(each(48_000, 16_000), 5s)
  pond.add_call(3s, 1700.0, 3000.0)
  neighbor = the_only(pond.patches_favoring_frog())
  expect neighbor.score < 700
}

test "a fading splash ranks below the frog" {
  var pond = Pond.new(each(48_000, 16_000), 63s)
  fade = each(50ms, 300ms)
  for i in 1..=20 { pond.add_splash(i * 3s, fade, seed: u64(1 + i)) }
  found = pond.patches_favoring_frog()
  expect found.size >= 20 and found.all(each => each.score < 2000)
}
