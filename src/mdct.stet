// Turns samples into the grid's coefficients and back, by the modified discrete cosine transform.
//
// The transform is orthonormal, so an error in the coefficients becomes an error of the same energy
// in the sound. Every step works on a whole batch, with a frame in each lane.

import math { pi, tau }
import ./grid { Batch, Lanes, Spectrum, bands, batch_samples, cell_size, hop, lanes }

const half = hop / 2

// A complex number to multiply by.
data Turn { re: F32, im: F32 }

// A complex number for each frame of a batch.
data Point { re: Lanes, im: Lanes }

const zero = Point { re: [0.0; lanes], im: [0.0; lanes] }

fn clockwise(angle: F64, scale: F64 = 1.0) -> Turn {
  Turn { re: F32(scale * angle.cos()), im: F32(-scale * angle.sin()) }
}

// The rising half of Vorbis's window. It leaks less into distant bands than a sine window does,
// which keeps a loud call's patch narrow.
const window: List<F32> = List.filled_by(hop, n => {
  F32((pi / 2.0 * (pi * (F64(n) + 0.5) / F64(2 * hop)).sin().powi(2)).sin())
})

const turns_before: List<Turn> = List.filled_by(half, n => {
  clockwise(pi * (F64(n) + 0.25) / F64(hop), (2.0 / F64(hop)).sqrt())
})

const turns_after: List<Turn> = List.filled_by(half, n => clockwise(pi * F64(n) / F64(hop)))
const roots: List<Turn> = List.filled_by(half, n => clockwise(tau * F64(n) / F64(half)))

// Where the FFT leaves each of its results: at the index with its four base-4 digits reversed.
const reversed: List<u8> =
  List.filled_by(half, n => u8(n % 4 * 64 + n / 4 % 4 * 16 + n / 16 % 4 * 4 + n / 64))

// Transforms a batch, and measures its frames. The samples start with the first frame's earlier
// half.
//
// A coefficient's power is a mean over the sine transform too. By the cosines alone it would
// flicker with the phase of a steady tone, and a pump's hum would pass for a chorus.
pub simd fn forward(
  samples: [i16; batch_samples + hop],
  edit batch: Batch,
  edit spectra: [Spectrum; lanes],
) {
  // Each row has the same sample of every hop, so that a frame's halves are in neighboring lanes.
  var rows = [[i16(0); lanes + 1]; hop]
  for n in 0..hop {
    for k in 0..lanes + 1 { rows[n][k] = samples[k * hop + n] }
  }

  var sums = [[F32(0); lanes]; hop]
  fold_for_sines(rows, edit batch)
  cosine_transform(edit batch)
  add_half_squares(batch, edit sums)

  fold_for_cosines(rows, edit batch)
  cosine_transform(edit batch)
  add_half_squares(batch, edit sums)
  split_frames(sums, edit spectra)
}

fn split_frames(powers: Batch, edit spectra: [Spectrum; lanes]) {
  for k, edit spectrum in spectra {
    for i in 0..cell_size {
      for band in 0..bands { spectrum[i][band] = powers[band * cell_size + i][k] }
    }
  }
}

type Rows = [[i16; lanes + 1]; hop]

// Applies the window, and folds each half of a frame onto itself.
inline fn fold_for_cosines(rows: Rows, edit batch: Batch) {
  for n in 0..half {
    mirror = hop - 1 - n
    (low, high) = (window[n], window[mirror])
    for k in 0..lanes {
      batch[half + n][k] = F32(rows[n][k]) * low - F32(rows[mirror][k]) * high
    }

    for k in 0..lanes {
      batch[half - 1 - n][k] = -F32(rows[n][k + 1]) * high - F32(rows[mirror][k + 1]) * low
    }
  }
}

// This folds with the other signs, and backward. The cosine transform of that is the frame's sine
// transform, with every other sign flipped.
inline fn fold_for_sines(rows: Rows, edit batch: Batch) {
  for n in 0..half {
    mirror = hop - 1 - n
    (low, high) = (window[n], window[mirror])
    for k in 0..lanes {
      batch[half - 1 - n][k] = F32(rows[n][k]) * low + F32(rows[mirror][k]) * high
    }

    for k in 0..lanes {
      batch[half + n][k] = F32(rows[n][k + 1]) * high - F32(rows[mirror][k + 1]) * low
    }
  }
}

inline fn add_half_squares(batch: Batch, edit sums: Batch) {
  for pitch in 0..hop {
    for k in 0..lanes { sums[pitch][k] += batch[pitch][k] * batch[pitch][k] / 2.0 }
  }
}

// Turns consecutive batches back into sound. It holds the later half of the last frame that it saw.
pub type Inverse { overlap: [F32; half] }

pub fn Inverse.new() -> Inverse { Inverse { overlap: [0.0; half] } }

// Writes the samples of each frame's earlier half, and uses the batch as scratch space.
pub simd fn Inverse.run(edit self, edit batch: Batch, edit samples: [i16; batch_samples]) {
  cosine_transform(edit batch)

  var rows = [[i16(0); lanes]; hop]
  for n in 0..half {
    mirror = hop - 1 - n
    (low, high) = (window[n], window[mirror])
    var earlier = [@overlap[n]; lanes]
    for k in 1..lanes { earlier[k] = batch[half - 1 - n][k - 1] }
    @overlap[n] = batch[half - 1 - n][lanes - 1]
    for k in 0..lanes {
      rows[n][k] = to_sample(batch[half + n][k] * low - earlier[k] * high)
    }

    for k in 0..lanes {
      rows[mirror][k] = to_sample(-batch[half + n][k] * high - earlier[k] * low)
    }
  }

  for k in 0..lanes {
    for n in 0..hop { samples[k * hop + n] = rows[n][k] }
  }
}

// Rounded coefficients can take a sound that was at full scale a little past it, so this clips.
inline fn to_sample(x: F32) -> i16 { i16((x + 0.5).floor().to_int_clamped(-32768, 32767)) }

// An orthonormal DCT-IV, which is its own inverse, by way of a complex FFT of half the size.
simd fn cosine_transform(edit batch: Batch) {
  var points = [zero; half]
  for n in 0..half {
    points[n] = Point { re: batch[2 * n], im: batch[hop - 1 - 2 * n] }.times(turns_before[n])
  }

  fft_pass(edit points, 64)
  fft_pass(edit points, 16)
  fft_pass(edit points, 4)
  fft_pass(edit points, 1)

  for n in 0..half {
    point = points[reversed[n]].times(turns_after[n])
    batch[2 * n] = point.re
    for k in 0..lanes { batch[hop - 1 - 2 * n][k] = -point.im[k] }
  }
}

// One radix-4 pass, by decimation in frequency, over points that are `stride` apart.
inline fn fft_pass(edit points: [Point; half], stride: Int) {
  require 1 <= stride <= half / 4

  groups = half / (4 * stride)
  for group in 0..groups {
    for n in 0..stride {
      at = 4 * stride * group + n
      (even_sum, even_difference) = butterfly(points[at], points[at + 2 * stride])
      (odd_sum, odd_difference) = butterfly(points[at + stride], points[at + 3 * stride])
      (first, third) = butterfly(even_sum, odd_sum)
      (second, fourth) = butterfly(even_difference, odd_difference.times_minus_i())
      points[at] = first
      points[at + stride] = second.times(roots[n * groups])
      points[at + 2 * stride] = third.times(roots[2 * n * groups])
      points[at + 3 * stride] = fourth.times(roots[3 * n * groups])
    }
  }
}

// Returns a + b and a - b.
inline fn butterfly(a: Point, b: Point) -> (Point, Point) {
  var sum = zero, difference = zero
  for k in 0..lanes {
    sum.re[k] = a.re[k] + b.re[k]
    sum.im[k] = a.im[k] + b.im[k]
    difference.re[k] = a.re[k] - b.re[k]
    difference.im[k] = a.im[k] - b.im[k]
  }

  (sum, difference)
}

inline fn Point.times(self, turn: Turn) -> Point {
  var product = zero
  for k in 0..lanes {
    product.re[k] = @re[k] * turn.re - @im[k] * turn.im
    product.im[k] = @re[k] * turn.im + @im[k] * turn.re
  }

  product
}

inline fn Point.times_minus_i(self) -> Point {
  var product = Point { re: @im, im: @re }
  for k in 0..lanes { product.im[k] = -product.im[k] }
  product
}
