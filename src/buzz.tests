// What a whole recorder makes of the mains' buzz, which is louder in some frames than in others.

import ./night { PatchInfo }
import ./pond { Pond, between, covers, frog_hz }
import ./score { Pitches }
import ./settings { Settings }
import ./sounds { loudness, record }

fn Pond.plain_patches(self) -> List<PatchInfo> { record(@sound, @plain_settings()).patches() }

test "a buzz from the night's start isn't kept, and the calls above it are counted" {
  (sample_rate, hz, strength) =
    each((48_000, 50.0, 300.0), (48_000, 50.0, 100.0), (44_100, 50.0, 300.0), (96_000, 60.0, 300.0))

  var marsh = Pond.new(sample_rate, 120s)
  marsh.add_buzz(0s, hz, strength)
  expect between(marsh.plain_patches(), 5s, 119s) == []

  marsh.add_twenty_calls(600.0, 1000.0)
  expect marsh.matches_at(600, marsh.plain_settings()) == 20
}

test "a buzz that starts later is the background after steady_after" {
  var marsh = Pond.new(48_000, 120s)
  marsh.add_buzz(10s, 50.0, 300.0)
  found = marsh.plain_patches()
  expect between(found, 39s, 40s) != [] and between(found, 60s, 119s) == []
}

test "a buzz at a favored pitch doesn't take a small store's room from faint calls" {
  var marsh = Pond.new(48_000, 120s)
  marsh.add_buzz(0s, 50.0, 300.0)
  marsh.add_twenty_calls(4000.0, 60.0)
  favored: List<Pitches> = [Pitches { low_hz: 500, high_hz: 700, weight: 10 }]
  kept = record(marsh.sound, Settings { ..marsh.plain_settings(), favored, store_bytes: 30_000 })
    .patches()
  for i in 0..20 { expect covers(kept, 15.1s + i * 5s, 15.4s + i * 5s, 4000.0) }
}

test "a frog that pulses as fast as a buzz is still a call" {
  var marsh = Pond.new(48_000, 22s)
  for i in 0..500 {
    marsh.add_call(10s + i * 20ms, frog_hz, 1000.0, length: 10ms)
  }

  played = record(marsh.sound, marsh.plain_settings()).play(0, marsh.sound.size, :silence)
  for at in marsh.at(10.1s)..=marsh.at(18.9s) by marsh.at(100ms) {
    second = at + marsh.sample_rate
    expect 0.9 < loudness(played[at..second]) / loudness(marsh.sound[at..second]) < 1.1
  }
}
