// Tracks the background noise in each band, and says which cells are loud against it.
//
// A band's background is a running mean that leaves out raised cells, so calls don't lift it. If a
// band stays raised, its cells start to count again. If most of them do, as when rain sets in, the
// background goes straight to the new noise (surge.stet).
//
// Each of a band's pitches has a mean of its own, and has an equal say in a cell's rise. Otherwise
// the loudest would decide alone: a hum would hide the calls beside it, and the wind's lowest pitch
// would flicker enough to pass for calls.
//
// It learns from means over a cycle of the mains (mains.stet), so that a buzz is as steady as a
// hum.

import masks
import ./ebb { Ebb }
import ./grid { Band, Powers, Spectrum, band_powers, bands, cell_size, noise_floor }
import ./mains { Cycle }
import ./peaks { PeakRemover }
import ./steadiness { Steadiness }
import ./surge { Surge }

// A cell of steady noise is seldom above the first of these ratios to its mean, or below the
// second.
const raised_ratio: F32 = 3.0
const hushed_ratio: F32 = 0.125

// A hushed cell pulls the background down this many times as fast. Without that, a night that began
// in the middle of a chorus would take the chorus for its background, and stay there.
const hushed_speed = 8.0

// Noise that's above the floor never has this many zeros in a row.
const gap_samples = 32

// Whether an eighth of a frame is runs of zeros, such as a caller feeds in place of lost samples.
// Less does little harm, and a recorder that's always losing a few still has to follow the marsh.
pub fn has_gap(samples: [i16]) -> Bool {
  var zeros = 0
  for block in samples.chunks(gap_samples) {
    if block.all(sample => sample == 0) { zeros += block.size }
  }

  8 * zeros >= samples.size
}

pub data Tuning {
  loud_ratio: F32,      // A cell is loud if its rise is more than this.
  mean_frames: F64,     // The running mean's time constant.
  broad_frames: Size,   // How long a broad noise has to last to become the background.
  steady_frames: u32,   // How long a band has to stay raised to become the background.
  cycle_frames: u32,    // How long a cycle of the mains is.
  low_cut_bands: Size,  // How many bands a microphone's low-cut filter may reach into.
}

// How one frame compares with the background.
pub data Reading {
  loud: u64 = 0,

  // The mean, over a cell's pitches, of each one's power as a multiple of its background's.
  rises: Powers = [0.0; bands],

  // The harmonic mean of those backgrounds, which a hum or a rumble hardly lifts.
  background: Powers = [0.0; bands],

  // The same, or less where the noise has ebbed and the background hasn't followed yet.
  noise: Powers = [0.0; bands],
}

// Lowers each band's power as far as its noise has ebbed.
pub simd fn Reading.ebbed(self, take powers: Powers) -> Powers {
  for band in 0..bands { powers[band] *= @noise[band] / @background[band] }
  powers
}

pub type Background {
  means: Spectrum,
  has_started: Bool = false,
  noisy_frames: Size = 0,  // Until it has started, how long the latest broad sound has lasted.
  quietest: Powers = [0.0; bands],  // The least that each band has had in a batch of that sound.
  cycle: Cycle,
  steadiness: Steadiness,
  surge: Surge,
  peak_remover: PeakRemover,
  ebb: Ebb,
  tuning: Tuning,
  usual_gain: F32,
  hushed_gain: F32,
}

pub fn Background.new(tuning: Tuning) -> Background {
  Background {
    means: [[noise_floor; bands]; cell_size],
    cycle: Cycle.new(tuning.cycle_frames),
    steadiness: Steadiness.new(tuning.steady_frames, tuning.cycle_frames),
    surge: Surge.new(tuning.broad_frames),
    peak_remover: PeakRemover.new(tuning.low_cut_bands),

    // This is how long a call can hold a band's background up, and how slowly that then falls.
    ebb: Ebb.new(F64(tuning.steady_frames) + 8.0 * tuning.mean_frames),
    tuning,
    usual_gain: F32(1.0 - (-1.0 / tuning.mean_frames).exp()),
    hushed_gain: F32(1.0 - (-hushed_speed / tuning.mean_frames).exp()),
  }
}

// Starts each pitch at its usual power over a batch, once the marsh's noise can be heard. `gaps`
// says which of the frames have a gap.
pub fn Background.start_from(edit self, frames: [Spectrum], gaps: [Bool], is_first_batch: Bool) {
  if @has_started { return }
  usual = usual_spectrum(frames, gaps, @tuning.cycle_frames) else {
    @noisy_frames = 0
    return
  }

  powers = band_powers(usual)
  for band, power in powers {
    @quietest[band] = if @noisy_frames == 0 { power } else { min(@quietest[band], power) }
  }

  // What follows zeros may be a call in silence. It's the marsh if it's broad, and goes on.
  is_narrow = 0 < powers.count(power => power > noise_floor) < bands / 2
  @noisy_frames = if is_narrow { 0 } else { @noisy_frames + frames.size }
  if is_first_batch or @noisy_frames >= @tuning.broad_frames {
    // A peak that was there all along is a hum, and not a call.
    hums = masks.bitmask_x64(band => powers[band] <= raised_ratio * @quietest[band])
    @means = @peak_remover.without_peaks(usual, hums)
    @has_started = true
  }
}

// Leaves out the frames that have a gap, and returns none unless most are left.
fn usual_spectrum(frames: [Spectrum], gaps: [Bool], cycle_frames: Size) -> Spectrum? {
  var whole = List<Spectrum>()
  for i, frame in frames {
    if not gaps[i] { whole.push(frame) }
  }

  if 2 * whole.size <= frames.size { return none }

  cycles = mains.cycle_means(whole, cycle_frames)
  evened((i, band) => usual_power(cycles.map(cycle => cycle[i][band])))
}

// Makes a background from rough powers. Too low a one would make noise loud, so the lower half of
// each band's are lifted.
fn evened(power_at: fn(Size, Band) -> F32) -> Spectrum {
  var means = grid.silent_spectrum
  for band in 0..bands {
    rough = List.filled_by(cell_size, i => power_at(i, band))
    least = max(median(rough), noise_floor)
    for i, power in rough { means[i][band] = max(power, least) }
  }

  means
}

// Returns the mean of the powers that aren't far above the median, as a call's would be.
fn usual_power(powers: [F32]) -> F32 {
  limit = 8.0 * median(powers)
  noise = powers.filter(power => power <= limit)
  noise.sum() / F32(noise.size)
}

fn median(powers: [F32]) -> F32 { powers.sorted_by(power => power)[powers.size / 2] }

// Returns how a frame compares with the background, and then learns from that frame.
pub fn Background.hear(edit self, frame: Spectrum, has_gap: Bool) -> Reading {
  reading = @hear_each_band(frame, has_gap)

  // The lifting is scalar, and would cost `hear_each_band` its AVX-512 version if it were in there.
  if @has_started and not has_gap {
    if @surge.hear(frame, reading.rises, reading.background) {
      @lift_to(@peak_remover.without_peaks(@surge.lasting_sound(), hums: 0))
    }
  }

  reading
}

simd fn Background.hear_each_band(edit self, frame: Spectrum, has_gap: Bool) -> Reading {
  // A frame that's even partly a gap is quieter than the marsh was. But if no marsh has been heard,
  // zeros are the pauses between calls.
  is_lost = has_gap and @has_started
  if not is_lost { @cycle.add(frame) }

  cycle = @cycle.mean()
  var rises = [F32(0); bands], cycle_rises = [F32(0); bands], background = [F32(0); bands]
  for i in 0..cell_size {
    for band in 0..bands {
      weight = 1.0 / (F32(cell_size) * @means[i][band])
      rises[band] += weight * frame[i][band]
      cycle_rises[band] += weight * cycle[i][band]
      background[band] += weight
    }
  }

  for band in 0..bands { background[band] = 1.0 / background[band] }
  loud = masks.bitmask_x64(band => rises[band] > @tuning.loud_ratio)
  if is_lost {
    return Reading { loud, rises, background, noise: background }
  }

  @steadiness.count(band => rises[band] > raised_ratio)
  @learn(cycle, cycle_rises)

  // A steady sound is the marsh, however narrow it is.
  if not @has_started { @has_started = @steadiness.has_steady_band() }
  raised = masks.bitmask_x64(band => cycle_rises[band] > raised_ratio)
  Reading { loud, rises, background, noise: @ebb.hear(cycle_rises, background, hidden: raised) }
}

inline fn Background.learn(edit self, cycle: Spectrum, rises: Powers) {
  (powers, usual) = (band_powers(cycle), @powers())
  var gains = [F32(0); bands], limits = [F32(0); bands]
  for band in 0..bands {
    is_raised = rises[band] > raised_ratio
    is_call = is_raised & (not @steadiness.is_steady(band))
    is_hushed = powers[band] < hushed_ratio * usual[band]
    gain = if is_hushed { @hushed_gain } else { @usual_gain }
    gains[band] = if is_call { 0.0 } else { gain }

    // A pitch can be far up before its cell is raised, and mustn't keep pace with a swelling call.
    limits[band] = if is_raised { F32.infinity() } else { raised_ratio }
  }

  for i in 0..cell_size {
    for band in 0..bands {
      mean = @means[i][band]
      power = min(cycle[i][band], limits[band] * mean)
      @means[i][band] = max(mean + gains[band] * (power - mean), noise_floor)
    }
  }
}

fn Background.lift_to(edit self, noise: Spectrum) {
  @means = evened((i, band) => max(@means[i][band], noise[i][band]))
}

// Returns the whole of each band's background, hums included.
pub inline fn Background.powers(self) -> Powers { band_powers(@means) }
