// Sounds for the tests, and ways to measure them.

import math { pi, tau }
import random { Rng }
import ./grid { hop }

// At this rate a frame is 40 ms, and a band is 100 Hz wide.
pub const rate = 12_800

pub fn hiss(samples: Size, amplitude: F32, seed: u64 = 1) -> List<i16> {
  var rng = random.new(seed)
  List.filled_by(samples, _ => to_sample(F64(amplitude * rng.normal32_pair().0)))
}

// Nine seconds of loud noise in every band. It keeps pausing, so it never becomes the background,
// but too briefly to end its patch.
pub fn long_roar() -> List<i16> {
  var sound = hiss(9 * rate, 5000.0)
  for at in rate..sound.size by rate { sound[at..at + 3 * hop].copy_from(hiss(3 * hop, 1.0)) }
  sound
}

// Adds a steady noise like the wind's, which falls by 6 dB in each octave above `corner_hz`.
pub fn add_rumble(edit sound: [i16], corner_hz: F64, amplitude: F64, seed: u64 = 2) {
  var rng = random.new(seed), level = 0.0
  kept = (-tau * corner_hz / F64(rate)).exp()
  for edit sample in sound {
    level = kept * level + (1.0 - kept * kept).sqrt() * amplitude * rng.normal()
    sample += to_sample(level)
  }
}

pub fn white_noise(samples: Size, seed: u64) -> List<F64> {
  var rng = random.new(seed)
  List.filled_by(samples, _ => rng.normal())
}

pub type Pass = low | high

// A second-order Butterworth filter.
pub fn filter(edit sound: [F64], pass: Pass, corner_hz: F64, sample_rate: Int) {
  k = (pi * corner_hz / F64(sample_rate)).tan()
  scale = 1.0 / (1.0 + 2.0.sqrt() * k + k * k)
  (outer, middle) = if pass is :low { (k * k, 2.0 * k * k) } else { (1.0, -2.0) }
  (back, further_back) = (2.0 * (k * k - 1.0), 1.0 - 2.0.sqrt() * k + k * k)
  var next = 0.0, later = 0.0
  for edit sample in sound {
    filtered = scale * (outer * sample + next)
    next = middle * sample - back * filtered + later
    later = outer * sample - further_back * filtered
    sample = filtered
  }
}

// Adds a tone that swells and fades over all of `sound`.
pub fn add_call(edit sound: [i16], hz: F64, amplitude: F64, sample_rate: Int = rate) {
  for i in 0..sound.size {
    swell = (pi * F64(i) / F64(sound.size)).sin()
    sound[i] += to_sample(amplitude * swell * (tau * hz * F64(i) / F64(sample_rate)).sin())
  }
}

pub fn add_hum(edit sound: [i16], hz: F64, amplitude: F64, sample_rate: Int = rate) {
  for i in 0..sound.size {
    sound[i] += to_sample(amplitude * (tau * hz * F64(i) / F64(sample_rate)).sin())
  }
}

pub fn to_sample(x: F64) -> i16 {
  i16(x.round().to_int() else panic("a test's sound is finite"))
}

// Returns the root mean square.
pub fn loudness(sound: [i16]) -> F64 {
  (F64(sound.sum(x => Int(x) * Int(x))) / F64(sound.size)).sqrt()
}

// Returns the root mean square of how two sounds differ.
pub fn error_between(a: [i16], b: [i16]) -> F64 {
  require a.size == b.size

  loudness(List.filled_by(a.size, i => a[i] - b[i]))
}

// Returns a sound's amplitude at one pitch.
pub fn amplitude_at(hz: F64, sound: [i16], sample_rate: Int) -> F64 {
  var x = 0.0, y = 0.0
  for i, sample in sound {
    angle = tau * hz * F64(i) / F64(sample_rate)
    x += F64(sample) * angle.cos()
    y += F64(sample) * angle.sin()
  }

  2.0 * (x * x + y * y).sqrt() / F64(sound.size)
}

// Bursts of noise, of any loudness and length, with gaps of zeros between some.
pub fn bursts(edit rng: Rng) -> List<i16> {
  var sound = List<i16>()
  for _ in 0..rng.between(1, 12) {
    peak = (1 << rng.below(16)) - 1
    for _ in 0..rng.between(1, 5000) { sound.push(i16(rng.between(-peak, peak))) }
  }

  sound
}
