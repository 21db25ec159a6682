// The rough level that's kept of everything but the calls and passing noises: a byte for each band
// in each period.

import ./grid { Band, Powers, bands }

pub type Period = u32 where it >= 1  // This is in frames.

// A code counts decibels, and this one stands for a power of 1. Code 0 is silence.
const unit_code = 30.0

fn code_of(power: F64) -> u8 {
  // What's too faint for a code is far too faint for a 16-bit sample, so it's silence.
  u8(max(unit_code + 10.0 * power.log10(), 0.0).round().to_int() else panic("a power is finite"))
}

const amplitudes: List<F32> = List.filled_by(256, code => {
  if code == 0 { F32(0) } else { F32(10.0.pow((F64(code) - unit_code) / 20.0)) }
})

pub data Levels { period: Period, codes: List<u8> }

// Returns the bytes that the levels of this many frames take.
pub fn size_for(frames: Size, period: Period) -> Size {
  claim result == 64 * ((frames + period - 1) / period)

  frames.ceil_div(period) * bands
}

// Whether there's a level for each band of this many frames.
pub spec fn Levels.cover(self, frames: Int) -> Bool {
  every frame in 0..frames { (frame / @period + 1) * bands <= @codes.size }
}

// Returns the root mean square of a band's coefficients around a frame.
pub fn Levels.amplitude(self, frame: Size, band: Band) -> F32 {
  amplitudes[@codes[frame / @period * bands + band]]
}

// A period is measured in slices, so that those with a passing noise can be left out. When it has
// this many, they're joined in pairs.
const max_slices = 256

// A slice has a passing noise if it's over this many times as strong as two thirds of the slices.
// Any less would leave out some of a steady noise. At this, one that fills a quarter of the period
// adds about 2 dB at most. The third has room for the slices at that noise's ends.
const passing_ratio = 3.0

data Slice { sums: [F64; bands] = [0.0; bands], frames: Size = 0 }

fn Slice.power(self, band: Band) -> F64 { @sums[band] / F64(@frames) }

// What has been heard of a period. Only the last slice may have fewer than `slice_frames`.
type Slices { all: List<Slice> = [], slice_frames: Size }

simd fn Slices.add(edit self, powers: Powers) {
  if @all.is_empty() or @all[@all.size - 1].frames == @slice_frames {
    if @all.size == max_slices { @join_pairs() }
    @all.push(Slice {})
  }

  edit last = @all[@all.size - 1]
  for band in 0..bands { last.sums[band] += F64(powers[band]) }
  last.frames += 1
}

fn Slices.join_pairs(edit self) {
  @slice_frames *= 2
  @all = List.filled_by(@all.size / 2, i => {
    var pair = Slice { frames: @slice_frames }
    for band in 0..bands {
      pair.sums[band] = @all[2 * i].sums[band] + @all[2 * i + 1].sums[band]
    }

    pair
  })
}

// Returns a band's mean power, apart from any passing noise.
fn Slices.lasting_power(self, band: Band) -> F64 {
  powers = @all.map(slice => slice.power(band))
  limit = passing_limit(powers)
  var sum = 0.0, frames = 0
  for i, slice in @all {
    if powers[i] > limit { continue }
    sum += slice.sums[band]
    frames += slice.frames
  }

  sum / F64(frames)
}

// Returns a power that just the slices with a passing noise are over.
fn passing_limit(powers: [F64]) -> F64 {
  (loudest, rank) = (powers.max() else panic("a period has a slice"), 2 * powers.size / 3)

  // Most bands have no such noise, and that's quicker to see without sorting.
  if powers.count(power => passing_ratio * power < loudest) <= rank { return loudest }
  passing_ratio * powers.sorted_by(power => power)[rank]
}

// Measures levels, into space that's set aside for a whole night.
pub type Meter {
  pub readonly levels: Levels,
  pub readonly frames: Size,
  slices: Slices,
  cycle_frames: Size,
}

// A slice is at least a cycle of the mains, or a buzz's pulses would be passing noises.
pub fn Meter.new(max_frames: Size, period: Period, cycle_frames: Size) -> Meter {
  codes = List.filled(size_for(max_frames, period), u8(0))
  slices = Slices { slice_frames: cycle_frames }
  Meter { levels: Levels { period, codes }, frames: 0, slices, cycle_frames }
}

// Adds a frame. A loud cell counts as the `noise` under it, or a call would be smeared over its
// period.
pub fn Meter.add(edit self, powers: Powers, noise: Powers, loud: u64) {
  claim @levels.codes.size == old @levels.codes.size and @frames == old @frames + 1
  claim @levels.period == old @levels.period

  var without_calls = powers
  for band in grid.bands_in(loud) { without_calls[band] = noise[band] }
  @slices.add(without_calls)
  @frames += 1
  if @frames % @levels.period == 0 { @end_period() }
}

fn Meter.end_period(edit self) {
  at = size_for(@frames, @levels.period) - bands
  for band in 0..bands {
    @levels.codes[at + band] = code_of(@slices.lasting_power(band))
  }

  @slices = Slices { slice_frames: @cycle_frames }
}

pub fn Meter.finish(take self) -> Levels {
  claim result.period == old @levels.period
  claim result.codes.size == min(old @levels.codes.size, size_for(old @frames, result.period))

  if @frames % @levels.period > 0 { @end_period() }
  @levels.codes.truncate(size_for(@frames, @levels.period))
  @levels
}
