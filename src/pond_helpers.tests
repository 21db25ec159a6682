// A pond like the unit's, for tests at real sample rates. It has a hiss of 30.

import math { tau }
import ./night { Night, PatchInfo }
import ./recording_helpers { frog, frog_hz, frog_pitches, reloaded }
import ./score { Pitches }
import ./settings { Settings }
import ./sound_helpers { hiss, to_sample }
import ./targets { Target }

pub data Pond { sample_rate: Int, sound: List<i16> }

pub fn Pond.new(sample_rate: Int, length: Duration, seed: u64 = 1) -> Pond {
  Pond { sample_rate, sound: hiss(length.ms() * sample_rate / 1000, 30.0, seed) }
}

// Returns the sample that's this far into the night.
pub fn Pond.at(self, time: Duration) -> Int { time.ms() * @sample_rate / 1000 }

pub fn Pond.add_call(edit self, start: Duration, hz: F64, peak: F64, length: Duration = 500ms) {
  (first, end) = (@at(start), @at(start + length))
  sound_helpers.add_call(edit @sound[first..end], hz, peak, @sample_rate)
}

// Adds a call every 5 s from 15 s on.
pub fn Pond.add_twenty_calls(edit self, hz: F64, peak: F64) {
  for i in 0..20 { @add_call(15s + i * 5s, hz, peak) }
}

pub fn Pond.add_hum(edit self, start: Duration, stop: Duration, hz: F64, amplitude: F64) {
  (first, end) = (@at(start), @at(stop))
  sound_helpers.add_hum(edit @sound[first..end], hz, amplitude, @sample_rate)
}

// Adds the mains' buzz to the rest of the night. Its overtones are in step, so it comes in pulses.
pub fn Pond.add_buzz(edit self, start: Duration, hz: F64, strength: F64, overtones: Size = 20) {
  cycle = List.filled_by(4096, i => {
    List
      .filled_by(overtones, k => {
        strength / F64(k + 1) * (tau * F64((k + 1) * i) / 4096.0).sin()
      })
      .sum()
  })

  for i in @at(start)..@sound.size {
    place = F64(i) * hz / F64(@sample_rate) * 4096.0
    at = place.floor().to_int() else panic("a pitch is finite")
    (before, after) = (cycle[at % 4096], cycle[(at + 1) % 4096])
    @sound[i] += to_sample(before + (place - F64(at)) * (after - before))
  }
}

// Adds a noise, scaled to this deviation.
pub fn Pond.add_noise(edit self, start: Duration, noise: [F64], deviation: F64) {
  (first, gain) = (@at(start), deviation / (noise.sum(x => x * x) / F64(noise.size)).sqrt())
  for i, sample in noise { @sound[first + i] += to_sample(gain * sample) }
}

// Puts another hiss in place of all that was there.
pub fn Pond.set_hiss(edit self, start: Duration, stop: Duration, deviation: F32) {
  (first, end) = (@at(start), @at(stop))
  @sound[first..end].copy_from(hiss(end - first, deviation, seed: u64(first)))
}

// Adds 3 s of loud noise that falls by a factor of e in each `fade`.
pub fn Pond.add_splash(edit self, start: Duration, fade: Duration, seed: u64) {
  (first, fade_samples) = (@at(start), F64(@at(fade)))
  for i, sample in hiss(@at(3s), 3000.0, seed) {
    @sound[first + i] += to_sample(F64(sample) * (-F64(i) / fade_samples).exp())
  }
}

// Returns settings with a roomy store. The night is as long as the sound, unless it has a `length`.
pub fn Pond.settings(
  self,
  favored: [Pitches] = [],
  targets: [Target] = [],
  length: Duration? = none,
) -> Settings {
  Settings {
    start: Moment.epoch(),
    sample_rate: @sample_rate,
    store_bytes: 100_000_000,
    length: length else ((@sound.size * 1_000_000).ceil_div(@sample_rate) * 1us),
    favored,
    targets,
  }
}

// Returns the night as it's loaded, after it has been saved.
pub fn Pond.record(self, chosen: Settings) -> Night {
  reloaded(recording_helpers.record(@sound, chosen), chosen.store_bytes)
}

pub fn Pond.patches_favoring_frog(self) -> List<PatchInfo> {
  @record(@settings(favored: [frog_pitches])).patches()
}

// Counts the matches of a target that's like the frog, but at this pitch.
pub fn Pond.count_matches_at(self, hz: Int, chosen: Settings) -> Int {
  target = Target { ..frog, low_hz: hz - 100, high_hz: hz + 100 }
  @record(Settings { ..chosen, targets: [target] }).hours().sum(hour => hour.matches[0])
}

pub fn frog_calls_at(starts: [Duration], sample_rate: Int, length: Duration) -> Pond {
  var pond = Pond.new(sample_rate, length)
  for start in starts { pond.add_call(start, frog_hz, 100.0) }
  pond
}

pub fn neighbor_hz(sample_rate: Int) -> F64 {
  if sample_rate == 48_000 { 2400.0 } else { 1700.0 }
}

// The long call's padding touches the frog's.
pub fn frog_beside_a_long_call(sample_rate: Int) -> Pond {
  var pond = Pond.new(sample_rate, 12s)
  pond.add_call(3s, neighbor_hz(sample_rate), 3000.0, length: 8s)
  pond.add_call(7s, frog_hz, 100.0)
  pond
}
