// What a whole recorder keeps when wind sets in, and the microphone has a low-cut filter.

import random { Rng }
import ./pond_helpers { Pond }
import ./recording_helpers { between, covers, last_end }
import ./settings { Settings }
import ./sound_helpers { filter, white_noise }

test "filtered wind is the background within three seconds, and low calls in it are counted" {
  (sample_rate, top_hz, cut_hz) = each((48_000, 400.0, 100.0), (16_000, 100.0, 50.0))
  var pond = Pond.new(sample_rate, 130s), wind = white_noise(120 * sample_rate, 2)
  filter(edit wind, :low, top_hz, sample_rate)
  filter(edit wind, :high, cut_hz, sample_rate)
  pond.add_noise(10s, wind, 500.0)
  pond.add_noise(10s, white_noise(wind.size, 3), 100.0)

  chosen = Settings { ..pond.settings(length: 1h), steady_after: each(30s, 10m) }
  expect last_end(pond.record(chosen).patches()) <= 13s

  pond.add_twenty_calls(250.0, 8000.0)
  expect pond.count_matches_at(250, chosen) == 20
}

// Wind and hiss set in 2 s into a night of 9 s. The low-cut filter is at up to 300 Hz, and falls by
// 12 or 24 dB in each octave.
fn any_filtered_wind(edit rng: Rng) -> Pond {
  sample_rate = [8000, 16_000, 22_050, 32_000, 48_000][rng.below(5)]
  var pond = Pond.new(sample_rate, 9s, rng.next()), wind = white_noise(7 * sample_rate, rng.next())
  filter(edit wind, :low, 100.0 * 8.0.pow(rng.float()), sample_rate)
  cut_hz = 20.0 * 15.0.pow(rng.float())
  for _ in 0..rng.between(1, 2) { filter(edit wind, :high, cut_hz, sample_rate) }
  pond.add_noise(2s, wind, 100.0 * 20.0.pow(rng.float()))
  pond.add_noise(2s, white_noise(wind.size, rng.next()), 100.0)
  pond
}

test "whatever the low-cut filter, only a call is kept 3 s after wind sets in" (seed: u64) {
  var rng = random.new(seed), pond = any_filtered_wind(edit rng)
  if rng.chance(0.25) { pond.set_hiss(0s, 2s, 0.0) }
  hz = F64(rng.between(100, 500))
  pond.add_call(7s, hz, 15_000.0)

  found = between(pond.patches_favoring_frog(), 5.5s, 8.8s)
  expect found.size == 1 and covers(found, 7.1s, 7.4s, hz)
  expect found[0].end - found[0].start < 1s
}

test "an unbroken call just above the lowest band is kept, though it starts with the wind" (
  seed: u64,
) {
  var rng = random.new(seed), pond = any_filtered_wind(edit rng)
  hz = F64(pond.sample_rate) / 128.0 * (1.0 + 3.0 * rng.float())
  pond.add_hum(2s, 9s, hz, 20_000.0)
  expect covers(pond.patches_favoring_frog(), 2s, 9s, hz)
}
