// Tracks the background noise in each band, and says which cells are loud against it.
//
// Each step has a file of its own, and this one puts them in order:
// - start.stet decides when there's a marsh to follow, and what it first sounds like.
// - mains.stet evens out a buzz, and steadiness.stet says which raised bands have become steady.
// - means.stet learns the background from those.
// - surge.stet notices rain, and the background then goes straight to the new noise.
// - peaks.stet takes the calls out of the first noise, and out of the rain.
// - ebb.stet guesses what's left of a loud noise, until the background has followed it down.

import masks
import ./ebb { Ebb }
import ./grid { Powers, Spectrum, bands, batch_samples, hop, lanes }
import ./mains { Cycle }
import ./means { Comparison, Means, raised_ratio }
import ./peaks { PeakRemover }
import ./start { Start }
import ./steadiness { Steadiness }
import ./surge { Surge }

// Noise that's above the floor never has this many zeros in a row.
const gap_samples = 32

// Whether an eighth of a frame is runs of zeros, such as a caller feeds in place of lost samples.
// Less does little harm, and a recorder that's always losing a few still has to follow the marsh.
pub fn has_gap(samples: [i16]) -> Bool {
  var zeros = 0
  for block in samples.chunks(gap_samples) {
    if block.all(sample => sample == 0) { zeros += block.size }
  }

  8 * zeros >= samples.size
}

// Says which of a batch's frames have a gap.
pub fn gaps_in(samples: [i16; batch_samples + hop]) -> [Bool; lanes] {
  var gaps = [false; lanes]
  for lane in 0..lanes { gaps[lane] = has_gap(samples[lane * hop..(lane + 2) * hop]) }
  gaps
}

pub data Tuning {
  loud_ratio: F32,      // A cell is loud if its rise is more than this.
  mean_frames: F64,     // The running mean's time constant.
  broad_frames: Size,   // How long a broad noise has to last to become the background.
  steady_frames: u32,   // How long a band has to stay raised to become the background.
  cycle_frames: u32,    // How long a cycle of the mains is.
  low_cut_bands: Size,  // How many bands a microphone's low-cut filter may reach into.
}

// How one frame compares with the background.
pub data Reading {
  loud: u64 = 0,

  // The mean, over a cell's pitches, of each one's power as a multiple of its background's.
  rises: Powers = [0.0; bands],

  // The harmonic mean of those backgrounds, which a hum or a rumble hardly lifts.
  background: Powers = [0.0; bands],

  // The same, or less where the noise has ebbed and the background hasn't followed yet.
  noise: Powers = [0.0; bands],
}

// Lowers each band's power as far as its noise has ebbed.
pub simd fn Reading.ebbed(self, take powers: Powers) -> Powers {
  for band in 0..bands { powers[band] *= @noise[band] / @background[band] }
  powers
}

pub type Background {
  start: Start,
  cycle: Cycle,
  steadiness: Steadiness,
  means: Means,
  surge: Surge,
  peak_remover: PeakRemover,
  ebb: Ebb,
  loud_ratio: F32,
}

pub fn Background.new(tuning: Tuning) -> Background {
  Background {
    start: Start.new(tuning.broad_frames, tuning.cycle_frames),
    cycle: Cycle.new(tuning.cycle_frames),
    steadiness: Steadiness.new(tuning.steady_frames, tuning.cycle_frames),
    means: Means.new(tuning.mean_frames),
    surge: Surge.new(tuning.broad_frames),
    peak_remover: PeakRemover.new(tuning.low_cut_bands),

    // This is how long a call can hold a band's background up, and how slowly that then falls.
    ebb: Ebb.new(F64(tuning.steady_frames) + 8.0 * tuning.mean_frames),
    loud_ratio: tuning.loud_ratio,
  }
}

// Returns the whole of each band's background, hums included.
pub inline fn Background.powers(self) -> Powers { @means.powers() }

// Takes each batch before its frames are heard, and starts from it if it's the first to have the
// marsh's noise. `gaps` says which of the frames have a gap.
pub fn Background.start_from(edit self, frames: [Spectrum], gaps: [Bool], is_first_batch: Bool) {
  first = @start.hear_batch(frames, gaps, is_first_batch) else return
  @means.start_at(@peak_remover.without_peaks(first.sound, first.hums))
}

// Returns how a frame compares with the background, and then learns from that frame.
pub fn Background.hear(edit self, frame: Spectrum, has_gap: Bool) -> Reading {
  // A frame that's even partly a gap is quieter than the marsh was. But if no marsh has been heard,
  // zeros are the pauses between calls.
  if has_gap and @start.has_happened { return @only_compare(frame) }

  reading = @compare_and_learn(frame)
  @start.notice_steady_sound(@steadiness)

  // The lifting is scalar, and would cost `compare_and_learn` its AVX-512 version if it were there.
  if @start.has_happened and not has_gap and @surge.hear(frame, reading.rises, reading.background) {
    @means.lift_to(@peak_remover.without_peaks(@surge.lasting_sound(), hums: 0))
  }

  reading
}

simd fn Background.only_compare(self, frame: Spectrum) -> Reading {
  Comparison { rises, background, .. } = @means.compare(frame, cycle: frame)
  Reading { loud: over(@loud_ratio, rises), rises, background, noise: background }
}

simd fn Background.compare_and_learn(edit self, frame: Spectrum) -> Reading {
  @cycle.add(frame)
  cycle = @cycle.mean()
  Comparison { rises, cycle_rises, background } = @means.compare(frame, cycle)
  @steadiness.count(band => rises[band] > raised_ratio)
  @means.learn(cycle, cycle_rises, band => @steadiness.is_steady(band))
  noise = @ebb.hear(cycle_rises, background, hidden: over(raised_ratio, cycle_rises))
  Reading { loud: over(@loud_ratio, rises), rises, background, noise }
}

// Returns the bands that rise by more than a ratio.
inline fn over(ratio: F32, rises: Powers) -> u64 { masks.bitmask_x64(band => rises[band] > ratio) }
