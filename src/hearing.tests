// What a whole recorder takes for the marsh's noise, and what it takes for a call.

import math { tau }
import random { Rng }
import ./grid { batch_samples, hop }
import ./night { Night, PatchInfo }
import ./pond_helpers { Pond }
import ./recording_helpers { covers, frog_hz, record, roomy, the_only }
import ./settings { Settings }
import ./sound_helpers { add_call, add_hum, add_rumble, hiss, rate, to_sample }
import ./timeline { SampleRate }

test "steady noise isn't kept when samples keep getting lost" {
  var sound = hiss(15 * rate, 50.0)
  for at in rate..14 * rate by 4000 { sound[at..at + 1000].fill(0) }
  expect record(sound).patches().size == 0
}

// Puts zeros in place of anything from a few of the samples to nearly all of them.
fn lose_samples(edit sound: [i16], edit rng: Rng) {
  (most_lost, most_heard) = (100 << rng.below(7), 100 << rng.below(7))
  var at = 0
  while at < sound.size {
    end = min(at + rng.between(1, most_lost), sound.size)
    sound[at..end].fill(0)
    at = end + rng.between(1, most_heard)
  }
}

test "whichever samples are lost, just the call is kept, at its own score" (seed: u64) {
  var rng = random.new(seed)
  amplitude = F64(4 << rng.below(8))
  var sound = hiss(12 * rate, F32(amplitude), seed)
  add_call(edit sound[11 * rate..11 * rate + 4000], 1250.0, 10.0 * amplitude)
  lose_samples(edit sound[rate..11 * rate], edit rng)

  // The call rises by 35 dB.
  found = record(sound).patches()
  expect found.size == 1
  expect found[0].first_sample > 10 * rate and 320 <= found[0].score <= 380
}

test "a microphone that starts with zeros doesn't cost a call its place" {
  var sound = List.filled(5000, i16(0)) + hiss(20 * rate, 50.0)
  add_call(edit sound[18 * rate..18 * rate + 4000], 1250.0, 200.0)
  night = record(sound, Settings { ..roomy, store_bytes: 20_000 })
  expect night.patches().any(each => each.first_sample < 18 * rate < each.end_sample)
}

test "however late the noise begins, only its first three seconds pass for a call" (seed: u64) {
  var rng = random.new(seed)
  (zeros, amplitude) = (rng.below(4 * batch_samples), F64(4 << rng.below(8)))
  var noise = hiss(6 * rate, F32(amplitude), seed)
  add_call(edit noise[5 * rate..5 * rate + 4000], 1250.0, 10.0 * amplitude)

  found = record(List.filled(zeros, i16(0)) + noise)
    .patches()
    .filter(each => each.end_sample > zeros + 3 * rate)
  expect found.size == 1
  expect found[0].first_sample > zeros + 4 * rate and 320 <= found[0].score <= 380
}

test "a call in silence is kept whole if it's narrow, or short" {
  (broad, seconds) = each((false, 8), (true, 1))
  var call = hiss(seconds * rate, if broad { 500.0 } else { 0.0 })
  add_call(edit call, 1250.0, 500.0)
  found = the_only(record(hiss(rate, 0.0) + call + hiss(rate, 0.0)).patches())
  expect found.first_sample < rate and found.end_sample > rate + call.size
}

test "rain becomes the background, even if every frame has lost a few samples" {
  var sound = hiss(rate, 50.0) + hiss(12 * rate, 500.0)
  for at in 0..sound.size - 64 by 1024 { sound[at..at + 64].fill(0) }
  found = record(sound, Settings { ..roomy, steady_after: 2s }).patches()
  expect found.size > 0 and found.all(each => each.end_sample < 8 * rate)
}

test "the last of many beeps in silence is kept as well as the first" {
  beep = List.filled_by(4096, i => if i % 16 < 8 { i16(900) } else { i16(-900) })
  sound = List.filled(120, hiss(16_384, 0.0) + beep).flat_map(piece => piece) + hiss(rate, 0.0)
  played = record(sound, Settings { ..roomy, length: 5m }).play(0, sound.size, :silence)
  last = sound.size - rate - beep.size
  expect every i in 0..beep.size { (played[last + i] - beep[i]).abs() < 10 }
}

test "calls with pauses between them never become the background" (seed: u64) {
  var rng = random.new(seed)
  (size, amplitude) = (rng.between(2, 25) * hop, [F32(0), 0.4, 50.0][rng.below(3)])
  period = size + rng.between(12, 40) * hop
  hz = 100.0 + 6200.0 * rng.float()
  var sound = hiss(rate + 20 * period, amplitude, seed)
  for at in rate..sound.size by period { add_call(edit sound[at..at + size], hz, 3000.0) }

  scores = record(sound, Settings { ..roomy, length: 1m, steady_after: 2s })
    .patches()
    .map(each => Int(each.score))
  expect scores.size == 20 and scores.all(score => (score - scores[0]).abs() <= 40)
}

// Leaves out the clicks where the night cuts off a steady sound.
fn inner_patches(night: Night) -> List<PatchInfo> {
  night.patches()
    .filter(each => each.end_sample > 3 * hop and each.first_sample < night.samples() - 4 * hop)
}

test "a steady wind isn't kept" {
  var sound = hiss(50 * rate, 30.0)
  add_rumble(edit sound, 2.0, 1000.0)
  expect inner_patches(record(sound)).size == 0
}

test "a microphone's DC offset doesn't hide a low call" {
  var sound = hiss(4 * rate, 30.0).map(sample => sample + 200)
  add_call(edit sound[2 * rate..3 * rate], 70.0, 300.0)
  night = record(sound)
  expect inner_patches(night).map(each => each.low_hz) == [0.0]

  // All that's missing is the hiss in the other bands.
  played = night.play(0, sound.size, :silence)
  errors = List.filled_by(rate, i => Int(played[2 * rate + i] - sound[2 * rate + i]))
  expect errors.sum(error => error * error) < rate * 31 * 31
}

test "in any mix of steady sounds, just the call is kept, even beside a louder hum" (seed: u64) {
  var rng = random.new(seed)
  (offset, band_hz) = (i16(rng.between(-300, 300)), 100.0 * F64(rng.between(30, 63)))
  var sound = hiss(12 * rate, 30.0, seed).map(sample => sample + offset)
  add_rumble(edit sound, F64(4 << rng.below(4)), 1000.0 * rng.float(), rng.next())
  add_hum(edit sound, band_hz + 5.0 + 10.0 * rng.float(), 1000.0)
  call_hz = band_hz + 60.0 + 10.0 * rng.float()
  add_call(edit sound[10 * rate..11 * rate], call_hz, 300.0)

  // About once in a night, a rumble really does rise just past the threshold.
  patches = inner_patches(record(sound))
  found = patches.filter(each => each.low_hz > 0.0 or each.score > 110)
  expect found.size == 1 and patches.size <= 2
  expect found[0].low_hz < call_hz < found[0].high_hz
  expect found[0].first_sample < 10 * rate + 2000 and found[0].end_sample > 11 * rate - 2000
}

test "a call that swells by only 6 dB a second is kept" {
  var sound = hiss(10 * rate, 30.0)
  for i in 0..8 * rate {
    seconds = F64(i) / F64(rate)
    sound[rate + i] += to_sample(2.0.pow(seconds) * (tau * 1250.0 * seconds).sin())
  }

  // It's 9 dB over the hiss 5 s into the night, and ends 33 dB over it.
  expect record(sound).patches().any(each => each.first_sample < 7 * rate and each.score > 250)
}

test "a call that swells by 6 dB a second is kept at the higher rates too" {
  var pond = Pond.new(each(48_000, 96_000), 25s)
  for i in 0..pond.at(10s) {
    seconds = F64(i) / F64(pond.sample_rate)
    pond.sound[pond.at(10s) + i] += to_sample(2.0.pow(seconds) * (tau * frog_hz * seconds).sin())
  }

  expect covers(pond.record(pond.settings(length: 1h)).patches(), 17s, 20s, frog_hz)
}

test "very faint calls are kept at the higher rates, and faint ones are counted" {
  sample_rate = each(48_000, 96_000)
  var very_faint = Pond.new(sample_rate, 120s), faint = copy very_faint
  very_faint.add_twenty_calls(frog_hz, 20.0)
  found = very_faint.record(very_faint.settings(length: 1h)).patches()
  for i in 0..20 {
    expect covers(found, 15.25s + i * 5s, 15.25s + i * 5s, frog_hz)
  }

  faint.add_twenty_calls(frog_hz, 36.0)
  expect faint.count_matches_at(1300, faint.settings(length: 1h)) == 20
}

test "a rough start doesn't make hiss loud" {
  expect record(hiss(rate, 256.0, 5_921_360_908_466_836_554)).patches().size == 0
}

test "a narrow sound after zeros is the marsh too, once it's steady" {
  var sound = hiss(20 * rate, 0.0)
  add_hum(edit sound[rate..], 1250.0, 100.0)
  sound[10 * rate..12 * rate].fill(0)

  // If those zeros were a pause, the hum would be a call again after them.
  found = inner_patches(record(sound, Settings { ..roomy, steady_after: 3s }))
  expect found.all(each => each.end_sample < 13 * rate)
}

test "steady noise isn't kept at 1,000 samples a second" {
  slow = Settings { ..roomy, sample_rate: 1000, length: 10m }
  expect record(hiss(600_000, 50.0), slow).patches().size == 0
}

test "steady noise isn't kept at any sample rate" (sample_rate: SampleRate, seed: u64) {
  chosen = Settings { ..roomy, sample_rate, length: 200_000s / sample_rate + 1s, pad_hz: 0 }
  expect record(hiss(200_000, 50.0, seed), chosen).patches().size == 0
}

test "a short call in the night's first moments is kept, and so is a fainter one after it" {
  var sound = hiss(2 * rate, 50.0)
  add_call(edit sound[3000..5000], 1250.0, 10_000.0)
  add_call(edit sound[12_000..14_000], 1250.0, 200.0)
  expect record(sound).patches().map(each => each.first_sample / 8192) == [0, 1]
}
