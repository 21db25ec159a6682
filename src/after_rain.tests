// How kept calls play back once a loud noise has stopped.

import random
import ./night { Night }
import ./pond_helpers { Pond }
import ./recording_helpers { frog_hz, frog_pitches }
import ./settings { Settings }
import ./sound_helpers { amplitude_at, hiss, to_sample }

fn rain_for_ten_seconds(sample_rate: Int) -> Pond {
  var pond = Pond.new(sample_rate, 25s)
  pond.set_hiss(0s, 10s, 3000.0)
  pond
}

// Returns the amplitude at which the middle of a call plays.
fn Pond.played_call(self, heard: Night, start: Duration, hz: F64) -> F64 {
  amplitude_at(hz, heard.play(@at(start + 100ms), @at(start + 400ms), :silence), @sample_rate)
}

test "a faint frog plays at its own strength, in the patch of a toad that began in the rain" {
  (sample_rate, toad_hz) = each((48_000, 1650.0), (16_000, 1440.0))
  var pond = rain_for_ten_seconds(sample_rate)
  pond.add_hum(9s, 19s, toad_hz, 5000.0)
  for start in [14s, 16s, 18s] { pond.add_call(start, frog_hz, 60.0) }

  heard = pond.record(pond.settings(length: 1h))
  for start in [14s, 16s, 18s] {
    expect 45.0 <= pond.played_call(heard, start, frog_hz) <= 58.0
  }
}

test "a faint frog plays at its own strength, between loud calls that began in the rain" {
  var pond = rain_for_ten_seconds(each(48_000, 16_000))
  for i in 0..5 { pond.add_call(9.2s + i * 2s, frog_hz, 5000.0) }
  for start in [14.2s, 16.2s] { pond.add_call(start, frog_hz, 60.0) }

  heard = pond.record(Settings { ..pond.settings(length: 1h), pad_time: 1s })
  for start in [14.2s, 16.2s] {
    expect 45.0 <= pond.played_call(heard, start, frog_hz) <= 58.0
  }
}

// The rain stops at once or fades slowly. The frog may be in the toad's own band, beside a pump's
// hum, or in a later piece of the toad's patch. It may call before the background has fallen.
fn expect_the_frog_as_it_was_fed(seed: u64) {
  var rng = random.new(seed)
  sample_rate = [8000, 16_000, 48_000][rng.below(3)]
  band_hz = F64(sample_rate) / 128.0
  dry = 5s + [0, 3, 15][rng.below(3)] * 1s
  call = dry + rng.below(1 << rng.between(7, 13)) * 1ms
  var pond = Pond.new(sample_rate, call + 2s, seed)

  deviation = 200.0 * 15.0.pow(rng.float())
  (wet, fading, end) = (pond.at(rng.below(2) * 1s), pond.at(5s), pond.at(dry))
  for i, sample in hiss(end - wet, F32(deviation), rng.next()) {
    faded = if wet + i <= fading { 0.0 } else { F64(wet + i - fading) / F64(end - fading) }
    pond.sound[wet + i] += to_sample(F64(sample) * (10.0 / deviation).pow(faded))
  }

  toad_hz = band_hz * 62.0.pow(rng.float())
  pond.add_hum(4.5s, call + 600ms, toad_hz, deviation * (1.5 + rng.float()))
  if rng.chance(0.3) { pond.add_hum(0s, call + 2s, toad_hz + band_hz, deviation) }
  hz = toad_hz + band_hz * (2.0 * rng.float() - 0.8)
  pond.add_call(call, hz, 60.0)

  chosen = Settings {
    ..pond.settings(favored: [frog_pitches]),
    pad_hz: 3 * sample_rate / 128,
    longest_patch: [1s, 10s, 30s][rng.below(3)],
  }

  (first, last) = (pond.at(call + 100ms), pond.at(call + 400ms))
  played = pond.record(chosen).play(first, last, :silence)
  errors = List.filled_by(played.size, i => played[i] - pond.sound[first + i])
  expect amplitude_at(hz, errors, sample_rate) < 6.0
}

test "a call in a kept patch plays as it was fed, however loud the rain was before" (seed: u64) {
  expect_the_frog_as_it_was_fed(seed)
}
