import random

fn loud_noise(seed: u64, size: Size) -> List<i16> {
  var rng = random.new(seed)
  List.filled_by(size, _ => i16(rng.between(-32768, 32767)))
}

fn batch_at(sound: [i16], at: Size) -> (Batch, [Spectrum; lanes]) {
  var samples = [i16(0); batch_samples + hop]
  var batch = grid.silent_batch, spectra = [grid.silent_spectrum; lanes]
  samples.copy_from(sound[at..at + batch_samples + hop])
  forward(samples, edit batch, edit spectra)
  (batch, spectra)
}

// One coefficient of a frame's cosine transform and of its sine transform, by the textbook's
// formula.
fn plain_coefficients(frame: [i16], pitch: Int) -> (F64, F64) {
  var cosine = 0.0, sine = 0.0
  for n, sample in frame {
    middle = F64(n) + 0.5
    weight = (pi / 2.0 * (pi * middle / 1024.0).sin().powi(2)).sin()
    angle = pi / 512.0 * (middle + 256.0) * (F64(pitch) + 0.5)
    cosine += weight * F64(sample) * angle.cos()
    sine += weight * F64(sample) * angle.sin()
  }

  (cosine / 16.0, sine / 16.0)
}

test "every coefficient and power of a batch matches the textbook's formula" {
  sound = loud_noise(1, batch_samples + hop)
  (batch, spectra) = batch_at(sound, 0)
  for lane in 0..lanes {
    for band in 0..bands {
      var power = 0.0
      for pitch in 8 * band..8 * band + 8 {
        (cosine, sine) = plain_coefficients(sound[lane * hop..(lane + 2) * hop], pitch)
        expect (F64(batch[pitch][lane]) - cosine).abs() < 0.05
        size = F64(spectra[lane][pitch % 8][band]).sqrt()
        expect (size - ((cosine * cosine + sine * sine) / 2.0).sqrt()).abs() < 0.05
        power += (cosine * cosine + sine * sine) / 16.0
      }

      expect (F64(grid.band_powers(spectra[lane])[band]) / power - 1.0).abs() < 1.0e-5
    }
  }
}

test "the inverse gives back every sample, across batches" {
  sound = List.filled(hop, i16(0)) + loud_noise(u64(each(0..4)), 3 * batch_samples)
  var inverse = Inverse.new(), samples = [i16(0); batch_samples]
  for at in 0..3 * batch_samples by batch_samples {
    var batch = batch_at(sound, at).0
    inverse.run(edit batch, edit samples)
    expect samples[..] == sound[at..at + batch_samples]
  }
}

test "a sample is rounded, and clipped at full scale" {
  expect to_sample(1.6) == 2 and to_sample(-1.6) == -2 and to_sample(-0.4) == 0
  expect to_sample(1.0e12) == 32767 and to_sample(-40000.0) == -32768
}
