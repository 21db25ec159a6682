import random
import ./src/recording_helpers {
  odd_settings, odd_targets, record, reloaded, smallest_store, with_room,
}
import ./src/sound_helpers { bursts, hiss }

test "the store's rules hold for odd sounds and settings" (seed: u64) {
  var rng = random.new(seed)
  sound = bursts(edit rng)
  roomy = odd_settings(edit rng, sound.size)
  full_bytes = record(sound, roomy).to_bytes()
  full = Night.from_bytes(full_bytes)
  expect full.hours().all(hour => hour.dropped == 0)

  all_patches = full.patches()
  store_bytes = full_bytes.size - rng.between(0, all_patches.sum(each => each.saved_size))
  tight_bytes = record(sound, Settings { ..roomy, store_bytes }).to_bytes()
  tight = Night.from_bytes(tight_bytes)
  expect tight_bytes.size <= store_bytes
  expect tight.patches().all(each => all_patches.has(each))
  expect tight.hours().map(hour => hour.kept + hour.dropped)
    == full.hours().map(hour => Int(hour.kept))
  expect tight.play(0, sound.size).size == sound.size
}

test "notes are all kept, and only cost patches their room" (seed: u64) {
  var rng = random.new(seed)
  sound = bursts(edit rng)
  plain = odd_settings(edit rng, sound.size)
  roomy = Settings {
    ..plain,
    targets: if rng.below(2) == 0 { [] } else { odd_targets(edit rng, plain) },
  }

  full = reloaded(record(sound, roomy), roomy.store_bytes)
  patch_bytes = full.patches().sum(each => each.saved_size)
  room = rng.between(0, patch_bytes + 1000) >> rng.below(4)
  var listener = Recorder.new(with_room(roomy, room))
  var expected = List<NoteInfo>(), note_bytes = 8, sample = 0
  for piece in sound.chunks(rng.between(200, 5000)) {
    text = rng.below(10).to_radix(10, rng.between(1, 200))
    if note_bytes + 9 + text.size <= room {
      listener.add_note(text)
      note_bytes += 9 + text.size
      time = roomy.start + sample * 1_000_000 / roomy.sample_rate * 1us
      expected.push(NoteInfo { text, sample, time })
    } else {
      expect listener.add_note(text) fails :no_room
    }

    listener.feed(piece)
    sample += piece.size
  }

  saved = (copy listener).finish().to_bytes()
  noted = Night.from_bytes(saved)
  expect saved.size <= listener.store_bytes and noted.notes() == expected
  expect noted.patches().all(each => full.patches().has(each))
  expect noted.hours().map(hour => (hour.kept + hour.dropped, hour.matches))
    == full.hours().map(hour => (Int(hour.kept), hour.matches))

  // A patch is kept if the notes leave room for all those that score as much as it does.
  left = if expected.is_empty() { room } else { room - note_bytes }
  for each in full.patches() {
    needed =
      full.patches().filter(other => other.score >= each.score).sum(other => other.saved_size)
    if needed <= left { expect noted.patches().has(each) }
  }
}

test "the smallest store counts as many matches as a roomy one" (seed: u64) {
  var rng = random.new(seed)
  sound = bursts(edit rng)
  plain = odd_settings(edit rng, sound.size)
  roomy = Settings { ..plain, targets: odd_targets(edit rng, plain) }
  full_bytes = record(sound, roomy).to_bytes()
  full = Night.from_bytes(full_bytes)

  store_bytes = smallest_store(roomy)
  expect full_bytes.size == store_bytes + full.patches().sum(each => each.saved_size)

  tight_bytes = record(sound, Settings { ..roomy, store_bytes }).to_bytes()
  expect tight_bytes.size == store_bytes
  expect Night.from_bytes(tight_bytes).hours()
    == full.hours().map(hour => Hour { ..hour, kept: 0, dropped: hour.kept })
}

// Returns the words that a call's failure is shown in.
fn refusal_of<T, E: Shown>(call: fn() -> T fails E) -> Text {
  _ = call() catch e { return "{e}" }
  panic("the call should be refused")
}

test "each kind of refusal is shown in plain words" {
  chosen = Settings { start: Moment.epoch(), sample_rate: 16_000, store_bytes: 1_000_000 }
  expect refusal_of(() => Recorder.new(Settings { ..chosen, sample_rate: 0 }))
    == "sample_rate has to be from 1 to 1,000,000"
  expect refusal_of(() => Recorder.new(Settings { ..chosen, store_bytes: 1000 }))
    == "store_bytes has to be at least 46272 for a night of this length"

  var listener = Recorder.new(Settings { ..chosen, length: 1s })
  expect refusal_of(() => listener.feed(hiss(32_000, 30.0)))
    == "the night only has room for 16000 more samples"

  listener.feed(hiss(16_000, 30.0))
  finished = listener.finish()
  expect refusal_of(() => finished.play(0, 16_001))
    == "a stretch has to run forward, between samples 0 and 16000"

  saved = finished.to_bytes()
  expect refusal_of(() => Night.from_bytes(saved[..saved.size - 1]))
    == "the saved night has been changed or cut short"
  expect refusal_of(() => Night.from_bytes([])) == "this isn't a saved night"
}
