// Makes up the sound of a marsh, so that the demo needs no recording.

import math { pi, tau }
import random { Rng }

// Wind, with loud crickets and peepers, a few splashes, and a faint bullfrog every ten seconds.
pub fn sound(seconds: Size, sample_rate: Int, seed: u64 = 1) -> List<i16> {
  var rng = random.new(seed)
  var marsh = Marsh { rate: F64(sample_rate), air: wind(seconds * sample_rate, edit rng) }
  for second in 1..seconds - 2 {
    now = F64(second)
    if second % 10 == 5 { marsh.add_bullfrog(now) }
    if rng.chance(0.7) {
      marsh.add_cricket(now + rng.float(), 200.0 + 1500.0 * rng.float())
    }

    if rng.chance(0.5) {
      marsh.add_peeper(now + rng.float(), 200.0 + 2500.0 * rng.float())
    }

    if rng.chance(0.08) { marsh.add_splash(now + rng.float(), edit rng) }
  }

  marsh.air.map(x => i16(x.round().to_int_clamped(-32_768, 32_767)))  // A microphone clips too.
}

fn wind(samples: Size, edit rng: Rng) -> List<F64> {
  var air = List.filled(samples, 0.0), rumble = 0.0
  for edit x in air {
    (gust, hiss) = rng.normal32_pair()
    rumble = 0.95 * rumble + 25.0 * F64(gust)
    x = rumble + 30.0 * F64(hiss)
  }

  air
}

// Its methods take times in seconds.
type Marsh { rate: F64, air: List<F64> }

fn Marsh.add_bullfrog(edit self, at: F64) {
  for (hz, amplitude) in [(200.0, 260.0), (300.0, 220.0), (1300.0, 70.0), (1400.0, 80.0)] {
    @add_tone(at, 0.8, hz, 1.05 * hz, amplitude)
  }
}

fn Marsh.add_cricket(edit self, at: F64, amplitude: F64) {
  for pulse in 0..4 {
    @add_tone(at + 0.05 * F64(pulse), 0.035, 4700.0, 4500.0, amplitude)
  }
}

fn Marsh.add_peeper(edit self, at: F64, amplitude: F64) {
  @add_tone(at, 0.25, 2400.0, 3200.0, amplitude)
}

fn Marsh.add_splash(edit self, at: F64, edit rng: Rng) {
  first = @samples_in(at)
  for i in 0..@samples_in(0.1) {
    @air[first + i] += 1500.0 * (-60.0 * F64(i) / @rate).exp() * rng.normal()
  }
}

// Adds a tone that swells and fades as it glides from one pitch to another.
fn Marsh.add_tone(edit self, at: F64, length: F64, from_hz: F64, to_hz: F64, amplitude: F64) {
  first = @samples_in(at)
  for i in 0..@samples_in(length) {
    time = F64(i) / @rate
    cycles = time * (from_hz + (to_hz - from_hz) * time / length / 2.0)
    @air[first + i] += amplitude * (pi * time / length).sin().powi(2) * (tau * cycles).sin()
  }
}

fn Marsh.samples_in(self, seconds: F64) -> Int {
  (seconds * @rate).to_int() else panic("the marsh's times are finite")
}
