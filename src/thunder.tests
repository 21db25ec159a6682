// How the background plays back around a passing noise.

import random
import ./night { Night }
import ./pond_helpers { Pond }
import ./settings { Settings }
import ./sound_helpers { filter, loudness, white_noise }

fn Pond.played_second(self, heard: Night, start: Duration) -> F64 {
  loudness(heard.play(@at(start), @at(start + 1s), :noise))
}

test "thunder doesn't raise the rest of its minute" {
  var pond = Pond.new(each(48_000, 16_000), 120s)
  (deviation, length) = each((F32(5000), 3s), (F32(1000), 10s))
  pond.set_hiss(10s, 10s + length, deviation)
  heard = pond.record(pond.settings(length: 1h))
  for start in [5s, 30s, 50s, 70s] { expect 25.0 <= pond.played_second(heard, start) <= 43.0 }
}

test "hiss that jumps and stays up plays at its own level, before and after" {
  var pond = Pond.new(48_000, 180s)
  pond.set_hiss(60s, 180s, 300.0)
  heard = pond.record(pond.settings(length: 1h))
  expect 25.0 <= pond.played_second(heard, 30s) <= 36.0
  for start in [90s, 150s] { expect 250.0 <= pond.played_second(heard, start) <= 360.0 }
}

test "hiss that jumps late in a minute plays as plain background until the next" {
  var pond = Pond.new(each(48_000, 16_000), 120s)
  pond.set_hiss(50s, 120s, 300.0)
  heard = pond.record(pond.settings(length: 1h))
  for start in [30s, 56s] { expect 25.0 <= pond.played_second(heard, start) <= 43.0 }
  expect 250.0 <= pond.played_second(heard, 70s) <= 360.0
}

test "a DC offset plays back as a rumble that's just as strong" {
  var pond = Pond.new(each(48_000, 16_000), 20s)
  for edit sample in pond.sound { sample += 200 }
  played = pond.record(pond.settings(length: 1h)).play(pond.at(5s), pond.at(15s), :noise)
  expect 170.0 <= loudness(played) <= 235.0
  expect played.sum(sample => Int(sample)).abs() <= 20 * played.size
}

// The noise comes in up to three claps, of any strength and pitch, and a toad may start in the
// first and outlast it. The night is one period long, or is finished long before its period ends.
fn expect_a_calm_background(seed: u64) {
  var rng = random.new(seed)
  length = rng.between(5, 60) * 1s
  var pond = Pond.new([8000, 16_000, 48_000][rng.below(3)], length, seed)
  (claps, deviation) = (rng.between(1, 3), 30.0 * 100.0.pow(rng.float()))
  clap = length * [249, rng.between(10, 249)][rng.below(2)] / 1000 / claps
  first = length / 10 + length * rng.below(100) / 1000
  is_low = rng.chance(0.5)
  for i in 0..claps {
    var noise = white_noise(pond.at(clap), rng.next())
    if is_low {
      filter(edit noise, :low, F64(100 << rng.below(5)), pond.sample_rate)
    }

    pond.add_noise(first + length * i / 4, noise, deviation)
  }

  // The toad is loud in all that it fills. If not, it would be a second noise, and a longer one.
  if not is_low and rng.chance(0.5) {
    toad = first + clap * 9 / 10
    pond.add_hum(
      toad,
      toad + length * 2 / 5,
      (F64(rng.between(0, 20)) + 0.5) * F64(pond.sample_rate) / 128.0,
      300.0 + 3.0 * deviation,
    )
  }

  chosen = Settings {
    ..pond.settings(length: 1h),
    level_every: [length, 1h][rng.below(2)],
    threshold_db: [9.0, 9.0, 18.0][rng.below(3)],
  }

  played = pond.record(chosen).play(0, pond.at(400ms))
  expect 25.0 <= loudness(played) <= 30.0 * 2.0.sqrt()
}

test "no noise that fills under a quarter of a period raises the rest by 3 dB" (seed: u64) {
  expect_a_calm_background(seed)
}

type Steady = hiss | wind | buzz | beating_pumps | half_a_period_of_rain

test "a noise that doesn't pass plays at its own level" (steady: Steady, seed: u64) {
  var rng = random.new(seed)
  var pond = Pond.new([16_000, 48_000, 96_000][rng.below(3)], 12s, seed)
  var noise = white_noise(pond.sound.size, rng.next())
  match steady {
    :hiss => pond.add_noise(0s, noise, 500.0)
    :wind => {
      filter(edit noise, :low, F64(50 << rng.below(4)), pond.sample_rate)
      pond.add_noise(0s, noise, 500.0)
    }
    :buzz => pond.add_buzz(0s, 50.0, 500.0, overtones: rng.between(1, 100))
    :beating_pumps => {
      for hz in [1300.0, 1310.0 + 20.0 * rng.float()] { pond.add_hum(0s, 12s, hz, 500.0) }
    }
    :half_a_period_of_rain => pond.add_noise(0s, noise[..noise.size / 2], 500.0)
  }

  level_every = if steady is :half_a_period_of_rain { 1m } else { [200ms, 1s, 1m][rng.below(3)] }
  played =
    pond.record(Settings { ..pond.settings(length: 1h), level_every }).play(0, pond.sound.size)
  expect 0.85 < loudness(played) / loudness(pond.sound) < 1.15
}
