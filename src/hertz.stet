// Relates the grid's bands to pitches in hertz.

import ./grid { Band, bands }
import ./timeline { SampleRate }

// Returns the pitch at which a band starts, which is where the one below it ends.
pub fn band_edge_hz(band: Int, sample_rate: SampleRate) -> F64 {
  F64(band) * F64(sample_rate) / F64(2 * bands)
}

// Whether a range has some pitch that's under half the sample rate.
pub fn can_be_heard(low_hz: Int, high_hz: Int, sample_rate: SampleRate) -> Bool {
  0 <= low_hz < min(high_hz, sample_rate.ceil_div(2))
}

// Returns the bands that a range overlaps.
pub fn bands_between(low_hz: Int, high_hz: Int, sample_rate: SampleRate) -> u64 {
  var set = u64(0)
  for band in 0..bands {
    if overlaps(low_hz, high_hz, band, sample_rate) { set |= u64(1) << band }
  }

  set
}

pub fn overlaps(low_hz: Int, high_hz: Int, band: Band, sample_rate: SampleRate) -> Bool {
  F64(low_hz) < band_edge_hz(band + 1, sample_rate)
    and band_edge_hz(band, sample_rate) < F64(high_hz)
}
