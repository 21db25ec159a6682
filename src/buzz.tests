// What a whole recorder makes of the mains' buzz, which is louder in some frames than in others.

import random
import ./pond_helpers { Pond }
import ./recording_helpers { between, covers, frog_hz, frog_pitches }
import ./score { Pitches }
import ./settings { Settings }
import ./sound_helpers { loudness }

test "a buzz from the night's start isn't kept, and the calls above it are counted" {
  (sample_rate, hz, strength) =
    each((48_000, 50.0, 300.0), (48_000, 50.0, 100.0), (44_100, 50.0, 300.0), (96_000, 60.0, 300.0))

  var pond = Pond.new(sample_rate, 120s)
  pond.add_buzz(0s, hz, strength)
  expect between(pond.record(pond.settings(length: 1h)).patches(), 5s, 119s) == []

  pond.add_twenty_calls(600.0, 1000.0)
  expect pond.count_matches_at(600, pond.settings(length: 1h)) == 20
}

test "a buzz that starts later is the background after steady_after" {
  var pond = Pond.new(48_000, 120s)
  pond.add_buzz(10s, 50.0, 300.0)
  found = pond.record(pond.settings(length: 1h)).patches()
  expect between(found, 39s, 40s) != [] and between(found, 60s, 119s) == []
}

test "a buzz at a favored pitch doesn't take a small store's room from faint calls" {
  var pond = Pond.new(48_000, 120s)
  pond.add_buzz(0s, 50.0, 300.0)
  pond.add_twenty_calls(4000.0, 60.0)
  favored: List<Pitches> = [Pitches { low_hz: 500, high_hz: 700, weight: 10 }]
  kept =
    pond.record(Settings { ..pond.settings(length: 1h), favored, store_bytes: 30_000 }).patches()
  for i in 0..20 { expect covers(kept, 15.1s + i * 5s, 15.4s + i * 5s, 4000.0) }
}

test "a frog that pulses as fast as a buzz is still a call" {
  var pond = Pond.new(48_000, 22s)
  for i in 0..500 { pond.add_call(10s + i * 20ms, frog_hz, 1000.0, length: 10ms) }

  played = pond.record(pond.settings(length: 1h)).play(0, pond.sound.size, :silence)
  for at in pond.at(10.1s)..=pond.at(18.9s) by pond.at(100ms) {
    second = at + pond.sample_rate
    expect 0.9 < loudness(played[at..second]) / loudness(pond.sound[at..second]) < 1.1
  }
}

test "a frog that pulses as fast as a buzz is the background after steady_after" {
  var pond = Pond.new(48_000, 80s)
  for i in 0..3500 { pond.add_call(10s + i * 20ms, frog_hz, 1000.0, length: 10ms) }
  found = pond.record(pond.settings(length: 1h)).patches()
  expect covers(found, 38s, 39s, frog_hz) and between(found, 60s, 79s) == []
}

type Beginning = with_the_night | after_zeros | later

// The buzz has any number of overtones, and repeats at the pitch of the mains or at up to twice it.
fn expect_only_the_call(beginning: Beginning, seed: u64) {
  var rng = random.new(seed)
  sample_rate =
    [16_000, 32_000, 44_100, 48_000, 88_200, 96_000, rng.between(8000, 96_000)][rng.below(7)]
  hz = [50.0, 60.0, 50.0 + 70.0 * rng.float()][rng.below(3)] + 0.4 * (rng.float() - 0.5)
  strength = 50.0 * 40.0.pow(rng.float())
  start = if beginning is :with_the_night { 0s } else { rng.between(1000, 2000) * 1ms }

  var pond = Pond.new(sample_rate, if beginning is :later { 12s } else { 7s }, seed)
  pond.add_buzz(start, hz, strength, overtones: rng.between(1, sample_rate / 500))
  if beginning is :after_zeros { pond.set_hiss(0s, start, 0.0) }

  (settled, call) = match beginning {
    :with_the_night => (100ms, 5.5s)
    :after_zeros => (5s, 5.5s)
    :later => (10s, 10.5s)
  }

  call_hz = F64(rng.between(600, 3500))
  pond.add_call(call, call_hz, 4.0 * strength)
  chosen = Settings {
    ..pond.settings(favored: [frog_pitches]),
    steady_after: if beginning is :later { 2s } else { 30s },
  }

  found = between(pond.record(chosen).patches(), settled + 200ms, call + 1.2s)
  expect found.size == 1 and covers(found, call + 100ms, call + 400ms, call_hz)
  expect found[0].end - found[0].start < 800ms
}

test "in any steady buzz, up to 96 kHz, just the call is kept" (beginning: Beginning, seed: u64) {
  expect_only_the_call(beginning, seed)
}

fn expect_a_lasting_trill(seed: u64) {
  var rng = random.new(seed)
  var pond = Pond.new([32_000, 44_100, 48_000, 96_000][rng.below(4)], 8s, seed)
  pause = rng.between(45, 100) * 1ms
  pulse = pause * rng.between(20, 100) / 100
  for i in 0..6000 / (pulse + pause).ms() {
    pond.add_call(1s + i * (pulse + pause), frog_hz, 1000.0, length: pulse)
  }

  chosen = Settings {
    ..pond.settings(favored: [frog_pitches]),
    steady_after: 1s,
    longest_patch: 1s,
  }

  scores = between(pond.record(chosen).patches(), 1s, 6.5s).map(each => Int(each.score))
  expect scores.size == 6 and scores.all(score => 10 * (score - scores[0]).abs() < scores[0])
}

test "a trill whose pauses are longer than a buzz's never becomes the background" (seed: u64) {
  expect_a_lasting_trill(seed)
}

test "a trill at 32 kHz lasts, though some of its pauses are only one frame" {
  expect_a_lasting_trill(4_051_200_889_556_264)
}
