// Decides what a patch is worth.

import ./grid { Band, bands, bands_in }
import ./shapes { Shape }
import ./timeline { SampleRate, band_edge_hz }

// A range of pitches, and what a sound there is worth. All other pitches have a weight of 1.
pub data Pitches { low_hz: Int, high_hz: Int, weight: u16 = 10 }

pub type Weights = [u16; bands]

// Gives each band the highest weight of the ranges that overlap it.
pub fn weights_for(favored: [Pitches], sample_rate: SampleRate) -> Weights {
  var weights = [u16(1); bands]
  for band in 0..bands {
    (low, high) = (band_edge_hz(band, sample_rate), band_edge_hz(band + 1, sample_rate))
    overlapping = favored.filter(range => F64(range.low_hz) < high and low < F64(range.high_hz))
    if overlapping.max_by(range => range.weight) is some(range) { weights[band] = range.weight }
  }

  weights
}

// Returns a shape's greatest rise over the background, in tenths of a decibel, times the weight of
// its pitches. `rise_at` gives a loud cell's power as a multiple of its background's, and none for
// padding.
//
// The weight is a mean in which each cell counts by its rise. So a call isn't marked down for what
// leaks into the next band, and a splash isn't favored just because it crosses a favored band.
pub fn of_shape(shape: Shape, weights: Weights, rise_at: fn(Size, Band) -> F32?) -> u32 {
  var peak = 1.0, total = 0.0, weighted = 0.0
  for i, row in shape.rows {
    for band in bands_in(row) {
      rise = rise_at(Int(shape.first_frame) + i, band) else continue
      peak = max(peak, F64(rise))
      total += F64(rise)
      weighted += F64(rise) * F64(weights[band])
    }
  }

  // Cutting a long sound can leave a last shape that's all padding.
  if total == 0.0 { return 0 }

  score = (100.0 * peak.log10() * weighted / total).round().to_int()
  u32(score else panic("a rise is finite, since a background is never 0"))
}
