// What a whole recorder keeps when a broad noise sets in.

import ./pond { Pond, covers, frog_hz, last_end }
import ./settings { Settings }
import ./sounds { record }

test "hiss that jumps and stays up is only kept for its first three seconds" {
  var marsh = Pond.new(each(48_000, 16_000), 60s)
  marsh.set_hiss(10s, 60s, each(100.0, 300.0, 3000.0))
  expect last_end(marsh.patches()) <= 13s
}

fn frog_in_rain(sample_rate: Int, rain_start: Duration) -> Pond {
  var marsh = Pond.new(sample_rate, 25s)
  marsh.set_hiss(rain_start, 10s, 300.0)
  marsh.set_hiss(10s, 25s, 300.0)
  marsh.add_call(16s, frog_hz, 1000.0)
  marsh
}

test "a frog six seconds into the rain has a small patch, and is scored against the rain" {
  sample_rate = each(48_000, 16_000)
  kept = frog_in_rain(sample_rate, 10s).record(room: 20_000).patches()
  expect kept.size == 1 and covers(kept, 16.1s, 16.4s, frog_hz) and kept[0].saved_size < 1000

  [usual] = frog_in_rain(sample_rate, 0s).patches() else panic("there should be just one patch")
  expect 10 * (Int(kept[0].score) - Int(usual.score)).abs() <= usual.score
}

test "a frog is kept, whenever it calls in the rain's first six seconds" {
  var rain = Pond.new(each(48_000, 16_000), 17s)
  rain.set_hiss(10s, 17s, 300.0)
  for tenths in 100..=160 {
    start = tenths * 100ms
    var marsh = copy rain
    marsh.add_call(start, frog_hz, 1000.0)
    expect covers(marsh.patches(), start + 100ms, start + 400ms, frog_hz)
  }
}

test "hiss that comes back after a lull is only kept for three seconds" {
  var marsh = Pond.new(each(48_000, 16_000), 61s)
  marsh.set_hiss(0s, 10s, 300.0)
  marsh.set_hiss(11s, 61s, 300.0)
  expect last_end(marsh.patches()) <= 14s
}

test "short bursts of hiss are each kept whole" {
  var marsh = Pond.new(each(48_000, 16_000), 40s)
  starts = List.filled_by(10, i => 10s + i * 3s)
  for start in starts { marsh.set_hiss(start, start + 1s, 300.0) }

  found = record(marsh.sound, Settings { ..marsh.settings(), favored: [] }).patches()
  expect found.size == 10 and found.all(each => 230 <= each.score <= 300)
  expect starts.all(start => covers(found, start, start + 1s, frog_hz))
}

// Whether the patches, between them, have this pitch for all of this time.
fn Pond.keeps(self, start: Duration, stop: Duration, hz: F64) -> Bool {
  found = @patches()
  every ms in start.ms()..stop.ms() { covers(found, ms * 1ms, (ms + 1) * 1ms, hz) }
}

test "a level tone is kept for all of its twenty seconds" {
  var marsh = Pond.new(each(48_000, 16_000), 32s)
  marsh.add_hum(10s, 30s, frog_hz, 300.0)
  expect marsh.keeps(10s, 30s, frog_hz)
}
