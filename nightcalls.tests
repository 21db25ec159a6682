import random { Rng }

// Bursts of noise, of any loudness and length, with gaps of zeros between some.
fn bursts(edit rng: Rng) -> List<i16> {
  var sound = List<i16>()
  for _ in 0..rng.between(1, 12) {
    peak = (1 << rng.below(16)) - 1
    for _ in 0..rng.between(1, 5000) { sound.push(i16(rng.between(-peak, peak))) }
  }

  sound
}

// The low rates spread a short sound over several hours.
fn odd_settings(edit rng: Rng, samples: Size) -> Settings {
  sample_rate = [1, 7, 8000, 44_100, 1_000_000][rng.below(5)]
  frame = 512s / sample_rate
  longest_patch = rng.between(1, 40) * frame
  Settings {
    start: Moment.from_ms(rng.between(-(1 << 42), 1 << 42)),
    sample_rate,
    store_bytes: 1 << 40,
    length: (samples * 1_000_000).ceil_div(sample_rate) * 1us,
    favored: [
      Pitches { low_hz: 0, high_hz: rng.between(1, sample_rate), weight: u16.wrap(rng.next()) },
    ],
    threshold_db: 0.01 + 15.0 * rng.float(),
    pad_time: longest_patch * rng.below(4) / 8,
    pad_hz: sample_rate * rng.below(4) / 128,
    longest_patch,
    steady_after: rng.between(1, 60) * frame,
    level_every: rng.between(1, 60) * frame,
  }
}

fn saved_night(sound: [i16], chosen: Settings) -> List<u8> {
  var listener = Recorder.new(chosen)
  listener.feed(sound)
  listener.finish().to_bytes()
}

test "the store's rules hold for odd sounds and settings" (seed: u64) {
  var rng = random.new(seed)
  sound = bursts(edit rng)
  roomy = odd_settings(edit rng, sound.size)
  full_bytes = saved_night(sound, roomy)
  full = Night.from_bytes(full_bytes)
  expect full.hours().all(hour => hour.dropped == 0)

  all_patches = full.patches()
  store_bytes = full_bytes.size - rng.between(0, all_patches.sum(each => each.saved_size))
  tight_bytes = saved_night(sound, Settings { ..roomy, store_bytes })
  tight = Night.from_bytes(tight_bytes)
  expect tight_bytes.size <= store_bytes
  expect tight.patches().all(each => all_patches.has(each))
  expect tight.hours().map(hour => hour.kept + hour.dropped)
    == full.hours().map(hour => Int(hour.kept))
  expect tight.play(0, sound.size).size == sound.size
}
