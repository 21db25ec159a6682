// Takes the calls out of a spectrum, so that what's left can be a background.
//
// A call is a peak: some bands that rise steeply from both sides. Noise may be steep on one side,
// as the wind is toward the lowest pitch. A microphone's low-cut filter gives the wind a second
// side, so the filter's slope has to be told from a call's edge.

import ./grid { Powers, Spectrum, band_powers, bands, cell_size }

// A band rises steeply if it's over this many times as strong as the one beside it.
const steep_ratio: F32 = 3.0

// From the top of the lowest band on, a low-cut filter never makes a pitch this many times as
// strong as the one below it. A loud call's edge does.
const edge_ratio: F32 = 4.0

// Pitches are numbered from the lowest up, through all the bands.
const highest_pitch = bands * cell_size - 1
const top_of_lowest_band = cell_size - 1

// A call in the second band may spill into this many of the lowest band's pitches.
const spilled_pitches = 2

// `low_cut_bands` is how many bands a low-cut filter may reach into.
pub type PeakRemover { low_cut_bands: Size }

pub fn PeakRemover.new(low_cut_bands: Size) -> PeakRemover { PeakRemover { low_cut_bands } }

// Lowers each peak to the level beside it. The bands in `hums` are left as they are.
pub fn PeakRemover.without_peaks(self, take sound: Spectrum, hums: u64) -> Spectrum {
  powers = band_powers(sound)
  from_below = @levels_from_below(sound, powers)
  from_above = without_steep_rises(power_at(sound, highest_pitch), powers.reversed()).reversed()
  for band in grid.bands_in(~hums) {
    beside = max(from_below[band], from_above[band])
    if beside < powers[band] {
      for edit row in sound { row[band] = beside }
    }
  }

  sound
}

// Follows the bands upward. Those that may be the filter's slope are followed however steep it is.
fn PeakRemover.levels_from_below(self, sound: Spectrum, powers: Powers) -> List<F32> {
  sloping = @sloping_bands(sound)
  start = if sloping > 0 { powers[sloping - 1] } else { level_below_spill(sound) }
  powers[..sloping] + without_steep_rises(start, powers[sloping..])
}

// Returns how many of the filter's bands come before any call's edge.
fn PeakRemover.sloping_bands(self, sound: Spectrum) -> Size {
  for pitch in top_of_lowest_band..@low_cut_bands * cell_size {
    if power_at(sound, pitch) > edge_ratio * power_at(sound, pitch - 1) { return pitch / cell_size }
  }

  @low_cut_bands
}

// Returns the level of the lowest band, without the pitches that a call above it may spill into.
fn level_below_spill(sound: Spectrum) -> F32 {
  List.filled_by(cell_size - spilled_pitches, pitch => power_at(sound, pitch)).max()
    else panic("a cell has pitches")
}

fn power_at(sound: Spectrum, pitch: Size) -> F32 { sound[pitch % cell_size][pitch / cell_size] }

// Follows the powers from `start`, and holds its level across any that rise too steeply from it.
// Each of those doubles the rise that's allowed, so a step up to a wide plateau is soon followed.
fn without_steep_rises(start: F32, powers: [F32]) -> List<F32> {
  var level = start, allowed = steep_ratio, levels = List<F32>()
  for power in powers {
    if power <= allowed * level {
      level = power
      allowed = steep_ratio
    } else {
      allowed *= 2.0
    }

    levels.push(level)
  }

  levels
}
