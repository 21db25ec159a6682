// Decides what a patch is worth.

import ./grid { Band, bands, bands_in }
import ./shapes { Shape }
import ./timeline { SampleRate, band_edge_hz }

// A range of pitches, and what a sound there is worth. All other pitches have a weight of 1.
pub data Pitches { low_hz: Int, high_hz: Int, weight: u16 = 10 }

pub type Weights = [u16; bands]

// Gives each band the highest weight of the ranges that overlap it.
pub fn weights_for(favored: [Pitches], sample_rate: SampleRate) -> Weights {
  var weights = [u16(1); bands]
  for band in 0..bands {
    (low, high) = (band_edge_hz(band, sample_rate), band_edge_hz(band + 1, sample_rate))
    overlapping = favored.filter(range => F64(range.low_hz) < high and low < F64(range.high_hz))
    if overlapping.max_by(range => range.weight) is some(range) { weights[band] = range.weight }
  }

  weights
}

// Returns the score of a shape's best frame, so that a call loses nothing when a splash joins onto
// its end. `rise_at` gives a loud cell's power as a multiple of its background's, and none for
// padding.
pub fn of_shape(shape: Shape, weights: Weights, rise_at: fn(Size, Band) -> F32?) -> u32 {
  var best = 0.0
  for i, row in shape.rows {
    best = max(best, of_row(row, weights, band => rise_at(Int(shape.first_frame) + i, band)))
  }

  u32(best.round().to_int() else panic("a rise is finite, since a background is never 0"))
}

// Returns a frame's greatest rise, in tenths of a decibel, times the weight of its pitches.
//
// The weight is a mean in which each cell counts by its rise. So a call isn't marked down for what
// leaks into the next band, and a splash isn't favored just because it crosses a favored band.
fn of_row(row: u64, weights: Weights, rise_at: fn(Band) -> F32?) -> F64 {
  var peak = 0.0, total = 0.0, weighted = 0.0
  for band in bands_in(row) {
    rise = F64(rise_at(band) else continue)
    peak = max(peak, rise)
    total += rise
    weighted += rise * F64(weights[band])
  }

  if total == 0.0 { 0.0 } else { 100.0 * peak.log10() * weighted / total }
}
