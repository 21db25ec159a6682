import random
import ./plain_cutter
import ./recording_helpers {
  odd_settings, odd_targets, record, roomy, smallest_store, the_only, with_room,
}
import ./score { Pitches }
import ./sound_helpers { add_call, add_hum, bursts, hiss, long_roar, rate }

// Four loud crickets at 4,550 Hz, with a faint frog at 650 Hz between the last two.
fn crickets_and_frog() -> List<i16> {
  var sound = hiss(5 * rate, 50.0)
  for i in 1..=4 {
    add_call(edit sound[i * rate - 4000..i * rate], 4550.0, F64(1000 * i))
  }

  add_call(edit sound[40_000..44_000], 650.0, 80.0)
  sound
}

test "steady noise takes only its levels" {
  night = record(hiss(20 * rate, each(0.0, 0.4, 50.0, 5000.0)))
  expect night.patches() == [] and night.to_bytes().size == smallest_store(roomy)
}

// These pitches are near the edges of bands, where the cosine transform's power flickers most.
test "a steady hum is background, apart from the clicks where the night cuts it off" {
  var sound = hiss(20 * rate, 30.0)
  add_hum(edit sound, each(50.0, 80.0, 96.0, 496.8, 800.24, 1079.7, 4604.6), 2000.0)
  expect record(sound)
    .patches()
    .all(each => each.end_sample <= 3 * hop or each.first_sample >= sound.size - 3 * hop)
}

test "a call becomes one patch, close around its time and its pitch" {
  var sound = hiss(3 * rate, 50.0)
  add_call(edit sound[20_000..24_000], 1250.0, 500.0)
  found = the_only(record(sound).patches())
  expect 20_000 - 2048 <= found.first_sample <= 20_000 - 640
  expect 24_000 + 640 <= found.end_sample <= 24_000 + 2048
  expect found.low_hz == 1100.0 and found.high_hz == 1400.0

  // A tone has half its amplitude squared as power, and here that's all in 1 band of 64: 35 dB.
  expect 330 <= found.score <= 370
}

test "calls in every band are found, and listed from the lowest up" {
  lowest = each(0..8)
  var sound = hiss(2 * rate, 0.0)
  for band in lowest..64 by 8 {
    add_call(edit sound[15_000..19_000], F64(100 * band + 50), 8.0)
  }

  found = record(sound).patches()
  expect found.size == 8 and found == found.sorted_by(each => (each.first_sample, each.low_hz))
  for band in lowest..64 by 8 {
    expect found.any(each => each.low_hz < F64(100 * band + 50) < each.high_hz)
  }
}

test "the threshold and the padding are the ones that were chosen" {
  var sound = hiss(3 * rate, 50.0)
  add_call(edit sound[20_000..24_000], 1250.0, 500.0)  // This rises by about 35 dB.
  expect record(sound, Settings { ..roomy, threshold_db: 32.0 }).patches().size == 1
  expect record(sound, Settings { ..roomy, threshold_db: 38.0 }).patches() == []

  wide = record(sound, Settings { ..roomy, pad_time: 400ms, pad_hz: 500 }).patches()
  bare = record(sound, Settings { ..roomy, pad_time: 0s, pad_hz: 0 }).patches()
  expect wide.map(each => (each.low_hz, each.high_hz)) == [(700.0, 1800.0)]
  expect wide[0].start == bare[0].start - 400ms and wide[0].end == bare[0].end + 400ms
}

test "a sound that goes on becomes the background soon after steady_after" {
  steady_after = each(2s, 10s)
  var sound = hiss(15 * rate, 50.0)
  add_hum(edit sound[rate..], 1250.0, 100.0)
  found = the_only(record(sound, Settings { ..roomy, steady_after, longest_patch: 15s }).patches())
  expect steady_after < found.end - found.start < steady_after + 1s
}

test "a full store keeps the favored pitch, or else the loudest call" {
  // There's just room for the last cricket, which is the loudest.
  room = record(crickets_and_frog()).patches()[4].saved_size
  tight = with_room(roomy, room)
  loudest = record(crickets_and_frog(), tight).patches()
  expect loudest.map(each => (each.low_hz, each.first_sample / rate)) == [(4400.0, 3)]

  favored: List<Pitches> = [Pitches { low_hz: 600, high_hz: 700 }]
  night = record(crickets_and_frog(), Settings { ..tight, favored })
  expect night.patches().map(each => each.low_hz) == [500.0]
  expect night.hours().map(hour => (hour.kept, hour.dropped)) == [(0, 2), (1, 2)]
}

test "a store of any size keeps whole patches at their times, and counts the rest" {
  sound = crickets_and_frog()
  full = record(sound)
  full_size = full.to_bytes().size
  expect record(sound, Settings { ..roomy, store_bytes: full_size }) == full

  for store_bytes in [smallest_store(roomy), 300, 500, 700, 900, full_size - 1] {
    night = record(sound, Settings { ..roomy, store_bytes })
    expect night.to_bytes().size <= store_bytes and night.kept.size < 5
    expect night.kept.all(each => full.kept.has(each))
    expect night.hours().map(hour => hour.kept + hour.dropped) == [2, 3]
    expect Night.from_bytes(night.to_bytes()) == night
  }
}

test "a huge patch is kept if it fits, and counted if it doesn't" {
  sound = hiss(rate, 1.0) + long_roar() + hiss(rate, 1.0)
  full = record(sound)
  roar = the_only(full.patches())
  expect roar.saved_size > 200_000
  expect Night.from_bytes(full.to_bytes()) == full

  store_bytes = smallest_store(roomy) + roar.saved_size
  expect record(sound, Settings { ..roomy, store_bytes }) == full
  tight = record(sound, Settings { ..roomy, store_bytes: store_bytes - 1 })
  expect tight.hours().map(hour => (hour.kept, hour.dropped)) == [(0, 1), (0, 0)]
}

test "a patch that scores 0 is kept if it fits, and counted if it doesn't" {
  unwanted = Settings { ..roomy, favored: [Pitches { low_hz: 0, high_hz: 6400, weight: 0 }] }
  expect record(crickets_and_frog(), unwanted).patches().map(each => each.score) == [0, 0, 0, 0, 0]
  tight = record(crickets_and_frog(), with_room(unwanted, 0))
  expect tight.hours().map(hour => (hour.kept, hour.dropped)) == [(0, 2), (0, 3)]
}

test "a roomy night has just the patches that a plain cutter finds" (seed: u64) {
  var rng = random.new(seed)
  sound = bursts(edit rng)
  chosen = odd_settings(edit rng, sound.size)
  var recorder = Recorder.new(chosen)
  for piece in sound.chunks(rng.between(1, 20_000)) { recorder.feed(piece) }

  kept = recorder.finish().kept
  expected = plain_cutter.findings_in(sound, chosen.plan()).patches
  expect kept.size == expected.size and expected.all(each => kept.has(each))
}

test "a night with targets has the patches and the counts that a plain cutter finds" (seed: u64) {
  var rng = random.new(seed)
  sound = bursts(edit rng)
  plain = odd_settings(edit rng, sound.size)
  chosen = Settings { ..plain, targets: odd_targets(edit rng, plain) }
  var recorder = Recorder.new(chosen)
  for piece in sound.chunks(rng.between(1, 20_000)) { recorder.feed(piece) }

  night = recorder.finish()
  expected = plain_cutter.findings_in(sound, chosen.plan())
  expect night.kept.size == expected.patches.size
    and expected.patches.all(each => night.kept.has(each))
  for hour in night.hours() {
    in_hour = expected.matches.filter(each => {
      micros = max(512 * Int(each.first_frame) - 512, 0) * 1_000_000 / chosen.sample_rate
      hour.start <= chosen.start + micros * 1us < hour.start + 1h
    })

    expect hour.matches
      == List.filled_by(chosen.targets.size, i => in_hour.count(each => each.target == i))
  }

  expect night.hours().sum(hour => hour.matches.sum()) == expected.matches.size
}

test "the size of the pieces makes no difference" {
  sound = crickets_and_frog()
  var recorder = Recorder.new(roomy)
  recorder.feed([])
  for piece in sound.chunks(each(1, 511, 8192, 8193)) { recorder.feed(piece) }
  expect recorder.finish() == record(sound)
}

test "a copy can be finished while the night goes on" {
  sound = crickets_and_frog()
  var recorder = Recorder.new(roomy)
  recorder.feed(sound[..24_000])
  expect (copy recorder).finish() == record(sound[..24_000])
  recorder.feed(sound[24_000..])
  expect recorder.finish() == record(sound)
}

test "a click in the very last sample is kept, wherever in a batch that falls" {
  size = 2 * batch_samples + each(-513, -512, -511, -1, 0, 1, 512)
  var sound = List.filled(size, i16(0))
  sound[size - 1] = 30_000
  night = record(sound)
  expect night.patches().map(each => each.end_sample) == [size]
  expect Night.from_bytes(night.to_bytes()) == night
}

test "a night may be empty, or shorter than a frame" {
  size = each(0, 1, 511)
  night = record(hiss(size, 50.0))
  expect night.samples() == size and Night.from_bytes(night.to_bytes()) == night
}

test "sound past the night's length is refused" {
  var recorder = Recorder.new(Settings { ..roomy, length: 1s })
  recorder.feed(hiss(rate - 5, 50.0))
  expect recorder.feed(hiss(6, 50.0)) fails NightOver { samples_left: 5 }
  recorder.feed(hiss(5, 50.0))
  expect recorder.finish().samples() == rate
}

// The night needs 28 bytes of header, two counts of 8, one period's 64 levels and a checksum of 4.
test "a store that can't hold the levels and counts is refused" {
  expect Recorder.new(Settings { ..roomy, store_bytes: each(-1, 111) }) fails :store_too_small(112)
  expect Recorder.new(Settings { ..roomy, store_bytes: Int.max_value() }) fails :store_too_large
}
