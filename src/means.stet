// Learns the background, as a running mean of each pitch's power.
//
// A mean leaves out raised cells, so calls don't lift it. If a band stays raised until it's steady,
// its cells count again.
//
// Each of a band's pitches has an equal say in a cell's rise. Otherwise the loudest would decide
// alone: a hum would hide the calls beside it, and the wind's lowest pitch would flicker enough to
// pass for calls.

import ./grid { Band, Powers, Spectrum, band_powers, bands, cell_size, noise_floor }

// A cell of steady noise is seldom above the first of these ratios to its mean, or below the
// second.
pub const raised_ratio: F32 = 3.0
const hushed_ratio: F32 = 0.125

// A hushed cell pulls the background down this many times as fast. Without that, a night that began
// in the middle of a chorus would take the chorus for its background, and stay there.
const hushed_speed = 8.0

pub type Means { spectrum: Spectrum, usual_gain: F32, hushed_gain: F32 }

// The means start at silence. `mean_frames` is their time constant.
pub fn Means.new(mean_frames: F64) -> Means {
  Means {
    spectrum: [[noise_floor; bands]; cell_size],
    usual_gain: F32(1.0 - (-1.0 / mean_frames).exp()),
    hushed_gain: F32(1.0 - (-hushed_speed / mean_frames).exp()),
  }
}

pub inline fn Means.powers(self) -> Powers { band_powers(@spectrum) }

// `rises` and `background` are as in a Reading, and `cycle_rises` are those of the cycle's mean.
pub data Comparison { rises: Powers, cycle_rises: Powers, background: Powers }

// Takes a frame and its cycle together, so that each mean is only divided by once.
pub inline fn Means.compare(self, frame: Spectrum, cycle: Spectrum) -> Comparison {
  var rises = [F32(0); bands], cycle_rises = [F32(0); bands], background = [F32(0); bands]
  for i in 0..cell_size {
    for band in 0..bands {
      weight = 1.0 / (F32(cell_size) * @spectrum[i][band])
      rises[band] += weight * frame[i][band]
      cycle_rises[band] += weight * cycle[i][band]
      background[band] += weight
    }
  }

  for band in 0..bands { background[band] = 1.0 / background[band] }
  Comparison { rises, cycle_rises, background }
}

// Moves the means toward a cycle's, whose cells have these rises.
pub inline fn Means.learn(edit self, cycle: Spectrum, rises: Powers, is_steady: fn(Band) -> Bool) {
  (powers, usual) = (band_powers(cycle), @powers())
  var gains = [F32(0); bands], limits = [F32(0); bands]
  for band in 0..bands {
    is_raised = rises[band] > raised_ratio
    is_call = is_raised & (not is_steady(band))
    is_hushed = powers[band] < hushed_ratio * usual[band]
    gain = if is_hushed { @hushed_gain } else { @usual_gain }
    gains[band] = if is_call { 0.0 } else { gain }

    // A pitch can be far up before its cell is raised, and mustn't keep pace with a swelling call.
    limits[band] = if is_raised { F32.infinity() } else { raised_ratio }
  }

  for i in 0..cell_size {
    for band in 0..bands {
      mean = @spectrum[i][band]
      power = min(cycle[i][band], limits[band] * mean)
      @spectrum[i][band] = max(mean + gains[band] * (power - mean), noise_floor)
    }
  }
}

pub fn Means.start_at(edit self, noise: Spectrum) { @spectrum = noise }

pub fn Means.lift_to(edit self, noise: Spectrum) {
  @spectrum = evened((i, band) => max(@spectrum[i][band], noise[i][band]))
}

// Makes a background from rough powers. Too low a one would make noise loud, so the lower half of
// each band's are lifted.
pub fn evened(power_at: fn(Size, Band) -> F32) -> Spectrum {
  var means = grid.silent_spectrum
  for band in 0..bands {
    rough = List.filled_by(cell_size, i => power_at(i, band))
    least = max(median(rough), noise_floor)
    for i, power in rough { means[i][band] = max(power, least) }
  }

  means
}

pub fn median(powers: [F32]) -> F32 { powers.sorted_by(power => power)[powers.size / 2] }
