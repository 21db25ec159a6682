// What a whole recorder makes of a favored frog among louder sounds.

import ./pond { Pond, frog_hz }

test "a frog keeps its score beside a louder neighbor" {
  (sample_rate, neighbor_hz) = each((48_000, 2400.0), (48_000, 500.0), (16_000, 1700.0))
  var marsh = Pond.new(sample_rate, 5s)
  marsh.add_call(3s, frog_hz, 100.0)
  [alone] = marsh.patches() else panic("there should be just one patch")
  expect 2400 < alone.score < 2600

  marsh.add_call(3s, neighbor_hz, 3000.0)
  [both] = marsh.patches() else panic("there should be just one patch")
  expect 10 * both.score >= 9 * alone.score
}

test "a full store keeps the frog and its neighbor, and drops the neighbor's louder calls" {
  (sample_rate, neighbor_hz) = each((48_000, 2400.0), (16_000, 1700.0))
  var marsh = Pond.new(sample_rate, 11s)
  marsh.add_call(3s, frog_hz, 100.0)
  marsh.add_call(3s, neighbor_hz, 3000.0)
  [both] = marsh.patches() else panic("there should be just one patch")

  for start in [5s, 7s, 9s] { marsh.add_call(start, neighbor_hz, 6000.0) }
  night = marsh.record(room: both.saved_size)
  expect night.patches() == [both] and night.hours().map(hour => hour.dropped) == [3]
}

test "a loud neighbor isn't favored for what leaks into the frog's band" {
  var marsh = Pond.new(each(48_000, 16_000), 5s)
  marsh.add_call(3s, 1700.0, 3000.0)
  [neighbor] = marsh.patches() else panic("there should be just one patch")
  expect neighbor.score < 700
}

test "a fading splash ranks below the frog" {
  var marsh = Pond.new(each(48_000, 16_000), 63s)
  fade = each(50ms, 300ms)
  for i in 1..=20 { marsh.add_splash(i * 3s, fade, seed: u64(1 + i)) }
  found = marsh.patches()
  expect found.size >= 20 and found.all(each => each.score < 2000)
}
