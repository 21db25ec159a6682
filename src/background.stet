// Tracks the background noise in each band, and says which cells are loud against it.
//
// A band's background is a running mean that leaves out raised cells, so calls don't lift it. If a
// band stays raised, as it does when rain sets in, its cells start to count again.

import masks
import ./grid { Powers, bands }

// The background is never taken to be quieter than one step of a 16-bit sample.
pub const floor: F32 = 1.0

// A cell of steady noise is seldom above the first of these ratios to its mean, or below the
// second.
const raised_ratio: F32 = 3.0
const hushed_ratio: F32 = 0.125

// A hushed cell pulls the background down this many times as fast. Without that, a night that began
// in the middle of a chorus would take the chorus for its background, and stay there.
const hushed_speed = 8.0

// A pause makes up for this many raised frames, so calls that fill under four fifths of the time
// never count as steady.
const pause_worth: F32 = 4.0

// Noise that's above the floor never has this many zeros in a row.
const gap_samples = 32

// Whether an eighth of a frame is runs of zeros, such as a caller feeds in place of lost samples.
// Less does little harm, and a recorder that's always losing a few still has to follow the marsh.
pub fn has_gap(samples: [i16]) -> Bool {
  var zeros = 0
  for block in samples.chunks(gap_samples) {
    if block.all(sample => sample == 0) { zeros += block.size }
  }

  8 * zeros >= samples.size
}

pub data Tuning {
  loud_ratio: F32,     // A cell is loud if it has more than this many times the background's power.
  mean_frames: F64,    // The time constant of the running mean.
  steady_frames: F32,  // How long a band has to stay raised to become the background.
}

pub type Background {
  pub readonly powers: Powers,
  has_started: Bool = false,
  noisy_frames: Size = 0,  // Until it has started, how long the latest broad sound has lasted.
  raised_frames: [F32; bands],
  tuning: Tuning,
  usual_gain: F32,
  hushed_gain: F32,
}

pub fn Background.new(tuning: Tuning) -> Background {
  Background {
    powers: [floor; bands],
    raised_frames: [0.0; bands],
    tuning,
    usual_gain: F32(1.0 - (-1.0 / tuning.mean_frames).exp()),
    hushed_gain: F32(1.0 - (-hushed_speed / tuning.mean_frames).exp()),
  }
}

// Starts each band at its median over a batch, once the marsh's noise can be heard. `gaps` says
// which of the frames have a gap.
pub fn Background.start_from(edit self, frames: [Powers], gaps: [Bool], is_first_batch: Bool) {
  if @has_started { return }
  medians = medians_of(frames, gaps) else {
    @noisy_frames = 0
    return
  }

  // What follows zeros may be a call in silence. It's the marsh if it's broad, and goes on.
  is_narrow = 0 < medians.count(power => power > floor) < bands / 2
  @noisy_frames = if is_narrow { 0 } else { @noisy_frames + frames.size }
  if is_first_batch or F64(@noisy_frames) >= @tuning.mean_frames {
    @powers = medians
    @has_started = true
  }
}

// Leaves out the frames that have a gap, and returns none unless most are left.
fn medians_of(frames: [Powers], gaps: [Bool]) -> Powers? {
  var whole = List<Powers>()
  for i, frame in frames {
    if not gaps[i] { whole.push(frame) }
  }

  if 2 * whole.size <= frames.size { return none }

  var medians = [floor; bands]
  for band in 0..bands {
    powers = whole.map(frame => frame[band]).sorted_by(power => power)
    medians[band] = max(powers[powers.size / 2], floor)
  }

  medians
}

// Returns the bands in which a frame is loud, and then learns from that frame.
pub simd fn Background.hear(edit self, frame: Powers, has_gap: Bool) -> u64 {
  loud = masks.bitmask_x64(band => frame[band] > @tuning.loud_ratio * @powers[band])

  // A frame that's even partly a gap is quieter than the marsh was. But if no marsh has been heard,
  // zeros are the pauses between calls.
  if has_gap and @has_started { return loud }

  for band in 0..bands {
    (power, mean) = (frame[band], @powers[band])
    is_raised = power > raised_ratio * mean
    raised_frames = @raised_frames[band] + (if is_raised { 1.0 } else { -pause_worth })
    @raised_frames[band] = min(max(raised_frames, 0.0), @tuning.steady_frames)

    is_call = is_raised & (raised_frames < @tuning.steady_frames)
    gain = if power < hushed_ratio * mean { @hushed_gain } else { @usual_gain }
    @powers[band] = if is_call { mean } else { max(mean + gain * (power - mean), floor) }
  }

  loud
}
