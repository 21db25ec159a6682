// Decides when the marsh's noise has first been heard, and measures it.
//
// That's usually the night's first batch. But a night may begin with zeros, and what follows those
// may be a call in silence. It's the marsh if it's broad and goes on, or once it's steady.

import masks
import ./grid { Powers, Spectrum, band_powers, bands, noise_floor }
import ./mains
import ./means { evened, median, raised_ratio }
import ./steadiness { Steadiness }

pub type Start {
  pub readonly has_happened: Bool = false,
  broad_frames: Size,  // How long a broad sound has to last.
  cycle_frames: Size,
  noisy_frames: Size = 0,           // How long the latest one has lasted.
  quietest: Powers = [0.0; bands],  // The least that each band has had in a batch of that sound.
}

pub fn Start.new(broad_frames: Size, cycle_frames: Size) -> Start {
  Start { broad_frames, cycle_frames }
}

// Each pitch's usual power over a batch, which may still have calls in it. `hums` has the bands
// that were about as strong all along, so that a peak there isn't a call.
pub data FirstNoise { sound: Spectrum, hums: u64 }

// Returns what the background should start from, if it starts with this batch.
pub fn Start.hear_batch(
  edit self,
  frames: [Spectrum],
  gaps: [Bool],
  is_first_batch: Bool,
) -> FirstNoise? {
  if @has_happened { return none }
  sound = usual_spectrum(frames, gaps, @cycle_frames) else {
    @noisy_frames = 0
    return none
  }

  powers = band_powers(sound)
  for band, power in powers {
    @quietest[band] = if @noisy_frames == 0 { power } else { min(@quietest[band], power) }
  }

  is_narrow = 0 < powers.count(power => power > noise_floor) < bands / 2
  @noisy_frames = if is_narrow { 0 } else { @noisy_frames + frames.size }
  @has_happened = is_first_batch or @noisy_frames >= @broad_frames
  if not @has_happened { return none }

  hums = masks.bitmask_x64(band => powers[band] <= raised_ratio * @quietest[band])
  FirstNoise { sound, hums }
}

// A steady sound is the marsh, however narrow it is. It needn't be measured, since the means learn
// it anyway.
pub fn Start.notice_steady_sound(edit self, steadiness: Steadiness) {
  if not @has_happened { @has_happened = steadiness.has_steady_band() }
}

// Leaves out the frames that have a gap, and returns none unless most are left.
fn usual_spectrum(frames: [Spectrum], gaps: [Bool], cycle_frames: Size) -> Spectrum? {
  var whole = List<Spectrum>()
  for i, frame in frames {
    if not gaps[i] { whole.push(frame) }
  }

  if 2 * whole.size <= frames.size { return none }

  cycles = mains.cycle_means(whole, cycle_frames)
  evened((i, band) => usual_power(cycles.map(cycle => cycle[i][band])))
}

// Returns the mean of the powers that aren't far above the median, as a call's would be.
fn usual_power(powers: [F32]) -> F32 {
  limit = 8.0 * median(powers)
  noise = powers.filter(power => power <= limit)
  noise.sum() / F32(noise.size)
}
