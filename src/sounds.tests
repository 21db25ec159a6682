// Sounds for the other tests, and a way to record them.

import math { pi, tau }
import random
import ./night { Night }
import ./recorder { Recorder }
import ./settings { Settings }

// At this rate a frame is 40 ms, and a band is 100 Hz wide.
pub const rate = 12_800

pub fn hiss(samples: Size, amplitude: F32, seed: u64 = 1) -> List<i16> {
  var rng = random.new(seed)
  List.filled_by(samples, _ => to_sample(F64(amplitude * rng.normal32_pair().0)))
}

// Adds a tone that swells and fades over all of `sound`.
pub fn add_call(edit sound: [i16], hz: F64, amplitude: F64) {
  for i in 0..sound.size {
    swell = (pi * F64(i) / F64(sound.size)).sin()
    sound[i] += to_sample(amplitude * swell * (tau * hz * F64(i) / F64(rate)).sin())
  }
}

pub fn add_hum(edit sound: [i16], hz: F64, amplitude: F64) {
  for i in 0..sound.size {
    sound[i] += to_sample(amplitude * (tau * hz * F64(i) / F64(rate)).sin())
  }
}

fn to_sample(x: F64) -> i16 {
  i16(x.round().to_int() else panic("a test's sound is finite"))
}

// The hour turns two seconds into this night.
pub const roomy = Settings {
  start: Moment.from_seconds(3598),
  sample_rate: rate,
  store_bytes: 1_000_000,
  length: 50s,
}

pub fn record(sound: [i16], settings: Settings = roomy) -> Night {
  var recorder = Recorder.new(settings)
  recorder.feed(sound)
  recorder.finish()
}
