// How the background plays back around a passing noise.

import ./night { Night }
import ./pond { Pond }
import ./sounds { loudness, record }

fn Pond.played_second(self, heard: Night, start: Duration) -> F64 {
  loudness(heard.play(@at(start), @at(start + 1s), :noise))
}

test "thunder doesn't raise the rest of its minute" {
  var marsh = Pond.new(each(48_000, 16_000), 120s)
  (deviation, length) = each((F32(5000), 3s), (F32(1000), 10s))
  marsh.set_hiss(10s, 10s + length, deviation)
  heard = record(marsh.sound, marsh.plain_settings())
  for start in [5s, 30s, 50s, 70s] { expect 25.0 <= marsh.played_second(heard, start) <= 43.0 }
}

test "hiss that jumps and stays up plays at its own level, before and after" {
  var marsh = Pond.new(48_000, 180s)
  marsh.set_hiss(60s, 180s, 300.0)
  heard = record(marsh.sound, marsh.plain_settings())
  expect 25.0 <= marsh.played_second(heard, 30s) <= 36.0
  for start in [90s, 150s] { expect 250.0 <= marsh.played_second(heard, start) <= 360.0 }
}
