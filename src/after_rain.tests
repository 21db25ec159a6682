// How kept calls play back once a loud noise has stopped.

import ./night { Night }
import ./pond { Pond, frog_hz }
import ./settings { Settings }
import ./sounds { amplitude_at, record }

fn rain_for_ten_seconds(sample_rate: Int) -> Pond {
  var marsh = Pond.new(sample_rate, 25s)
  marsh.set_hiss(0s, 10s, 3000.0)
  marsh
}

// Returns the amplitude at which the middle of a call plays.
fn Pond.played_call(self, heard: Night, start: Duration, hz: F64) -> F64 {
  amplitude_at(hz, heard.play(@at(start + 100ms), @at(start + 400ms), :silence), @sample_rate)
}

test "a faint frog plays at its own strength, in the patch of a toad that began in the rain" {
  (sample_rate, toad_hz) = each((48_000, 1650.0), (16_000, 1440.0))
  var marsh = rain_for_ten_seconds(sample_rate)
  marsh.add_hum(9s, 19s, toad_hz, 5000.0)
  for start in [14s, 16s, 18s] { marsh.add_call(start, frog_hz, 60.0) }

  heard = record(marsh.sound, marsh.plain_settings())
  for start in [14s, 16s, 18s] {
    expect 45.0 <= marsh.played_call(heard, start, frog_hz) <= 58.0
  }
}

test "a faint frog plays at its own strength, between loud calls that began in the rain" {
  var marsh = rain_for_ten_seconds(each(48_000, 16_000))
  for i in 0..5 { marsh.add_call(9.2s + i * 2s, frog_hz, 5000.0) }
  for start in [14.2s, 16.2s] { marsh.add_call(start, frog_hz, 60.0) }

  heard = record(marsh.sound, Settings { ..marsh.plain_settings(), pad_time: 1s })
  for start in [14.2s, 16.2s] {
    expect 45.0 <= marsh.played_call(heard, start, frog_hz) <= 58.0
  }
}
