// The rough level that's kept of everything but the calls: a byte for each band in each period.

import ./grid { Band, Powers, bands }

pub type Period = u32 where it >= 1  // This is in frames.

// A code counts decibels, and this one stands for a power of 1. Code 0 is silence.
const unit_code = 30.0

fn code_of(power: F64) -> u8 {
  // What's too faint for a code is far too faint for a 16-bit sample, so it's silence.
  u8(max(unit_code + 10.0 * power.log10(), 0.0).round().to_int() else panic("a power is finite"))
}

const amplitudes: List<F32> = List.filled_by(256, code => {
  if code == 0 { F32(0) } else { F32(10.0.pow((F64(code) - unit_code) / 20.0)) }
})

pub data Levels { period: Period, codes: List<u8> }

// Returns the bytes that the levels of this many frames take.
pub fn size_for(frames: Size, period: Period) -> Size {
  claim result == 64 * ((frames + period - 1) / period)

  frames.ceil_div(period) * bands
}

// Whether there's a level for each band of this many frames.
pub spec fn Levels.cover(self, frames: Int) -> Bool {
  every frame in 0..frames { (frame / @period + 1) * bands <= @codes.size }
}

// Returns the root mean square of a band's coefficients around a frame.
pub fn Levels.amplitude(self, frame: Size, band: Band) -> F32 {
  amplitudes[@codes[frame / @period * bands + band]]
}

// Measures levels, into space that's set aside for a whole night.
pub type Meter { pub readonly levels: Levels, pub readonly frames: Size, sums: [F64; bands] }

pub fn Meter.new(max_frames: Size, period: Period) -> Meter {
  codes = List.filled(size_for(max_frames, period), u8(0))
  Meter { levels: Levels { period, codes }, frames: 0, sums: [0.0; bands] }
}

// Adds a frame. A loud cell counts as its background, or a call would be smeared over its period.
pub simd fn Meter.add(edit self, powers: Powers, background: Powers, loud: u64) {
  claim @levels.codes.size == old @levels.codes.size and @frames == old @frames + 1
  claim @levels.period == old @levels.period

  var quiet = powers
  for band in grid.bands_in(loud) { quiet[band] = background[band] }
  for band in 0..bands { @sums[band] += F64(quiet[band]) }
  @frames += 1
  if @frames % @levels.period == 0 { @end_period(@levels.period) }
}

fn Meter.end_period(edit self, frames: Size) {
  at = size_for(@frames, @levels.period) - bands
  for band in 0..bands {
    @levels.codes[at + band] = code_of(@sums[band] / F64(frames))
  }

  @sums = [0.0; bands]
}

pub fn Meter.finish(take self) -> Levels {
  claim result.period == old @levels.period
  claim result.codes.size == min(old @levels.codes.size, size_for(old @frames, result.period))

  if @frames % @levels.period > 0 { @end_period(@frames % @levels.period) }
  @levels.codes.truncate(size_for(@frames, @levels.period))
  @levels
}
