// What a whole recorder keeps when wind sets in, and the microphone has a low-cut filter.

import ./pond { Pond, last_end }
import ./settings { Settings }
import ./sounds { filter, record, white_noise }

test "filtered wind is the background within three seconds, and low calls in it are counted" {
  (sample_rate, top_hz, cut_hz) = each((48_000, 400.0, 100.0), (16_000, 100.0, 50.0))
  var marsh = Pond.new(sample_rate, 130s), wind = white_noise(120 * sample_rate, 2)
  filter(edit wind, :low, top_hz, sample_rate)
  filter(edit wind, :high, cut_hz, sample_rate)
  marsh.add_noise(10s, wind, 500.0)
  marsh.add_noise(10s, white_noise(wind.size, 3), 100.0)

  chosen = Settings { ..marsh.plain_settings(), steady_after: each(30s, 10m) }
  expect last_end(record(marsh.sound, chosen).patches()) <= 13s

  marsh.add_twenty_calls(250.0, 8000.0)
  expect marsh.matches_at(250, chosen) == 20
}
