import random
import ./src/sounds { bursts, odd_settings, odd_targets }

fn saved_night(sound: [i16], chosen: Settings) -> List<u8> {
  var listener = Recorder.new(chosen)
  listener.feed(sound)
  listener.finish().to_bytes()
}

test "the store's rules hold for odd sounds and settings" (seed: u64) {
  var rng = random.new(seed)
  sound = bursts(edit rng)
  roomy = odd_settings(edit rng, sound.size)
  full_bytes = saved_night(sound, roomy)
  full = Night.from_bytes(full_bytes)
  expect full.hours().all(hour => hour.dropped == 0)

  all_patches = full.patches()
  store_bytes = full_bytes.size - rng.between(0, all_patches.sum(each => each.saved_size))
  tight_bytes = saved_night(sound, Settings { ..roomy, store_bytes })
  tight = Night.from_bytes(tight_bytes)
  expect tight_bytes.size <= store_bytes
  expect tight.patches().all(each => all_patches.has(each))
  expect tight.hours().map(hour => hour.kept + hour.dropped)
    == full.hours().map(hour => Int(hour.kept))
  expect tight.play(0, sound.size).size == sound.size
}

test "the smallest store counts as many matches as a roomy one" (seed: u64) {
  var rng = random.new(seed)
  sound = bursts(edit rng)
  plain = odd_settings(edit rng, sound.size)
  roomy = Settings { ..plain, targets: odd_targets(edit rng, plain) }
  full_bytes = saved_night(sound, roomy)
  full = Night.from_bytes(full_bytes)

  store_bytes = full_bytes.size - full.patches().sum(each => each.saved_size)
  tight_bytes = saved_night(sound, Settings { ..roomy, store_bytes })
  expect tight_bytes.size == store_bytes
  expect Night.from_bytes(tight_bytes).hours()
    == full.hours().map(hour => Hour { ..hour, kept: 0, dropped: hour.kept })
}
