// Decides what a patch is worth.

import ./background { Reading }
import ./grid { Powers, bands, bands_in, stands_apart }
import ./hertz { overlaps }
import ./matches
import ./shapes { Shape }
import ./targets { Pattern, TargetSet, has_target, with_target }
import ./timeline { SampleRate }

// A range of pitches, and what a sound there is worth. All other pitches have a weight of 1.
pub data Pitches { low_hz: Int, high_hz: Int, weight: u16 = 10 }

pub type Weights = [u16; bands]

// Gives each band the highest weight of the ranges that overlap it.
pub fn weights_for(favored: [Pitches], sample_rate: SampleRate) -> Weights {
  var weights = [u16(1); bands]
  for band in 0..bands {
    overlapping = favored.filter(range => overlaps(range.low_hz, range.high_hz, band, sample_rate))
    if overlapping.max_by(range => range.weight) is some(range) { weights[band] = range.weight }
  }

  weights
}

pub data Scoring {
  weights: Weights,
  clear_ratio: F32,  // A sound has to rise at least this far to stand clear.
}

// The targets that a patch lists, and a score.
pub data Listing { targets: TargetSet, score: u32 }

// A patch scores the most that any of its targets earns, or what its shape does if that's more.
// `matching_at` gives the targets that a frame is in a match of, leaving out their padding.
pub fn of_patch(
  shape: Shape,
  scoring: Scoring,
  patterns: [Pattern],
  matching_at: fn(Size) -> TargetSet,
  reading_at: fn(Size) -> read Reading,
) -> Listing {
  claim result.targets.bit_width() <= patterns.size

  matched = of_matches(shape, patterns, matching_at, reading_at)
  Listing { ..matched, score: max(matched.score, of_shape(shape, scoring, reading_at)) }
}

// Returns the score of a shape's best frame, so that a call loses nothing when a splash joins onto
// its end.
pub fn of_shape(shape: Shape, scoring: Scoring, reading_at: fn(Size) -> read Reading) -> u32 {
  var best = u32(0)
  for i, row in shape.rows {
    reading = reading_at(Int(shape.first_frame) + i)
    best = max(best, of_frame(row & reading.loud, reading.rises, scoring))
  }

  best
}

// Returns the targets that a shape lists, and the most that any of them earns it.
fn of_matches(
  shape: Shape,
  patterns: [Pattern],
  matching_at: fn(Size) -> TargetSet,
  reading_at: fn(Size) -> read Reading,
) -> Listing {
  claim result.targets.bit_width() <= patterns.size

  var listing = Listing { targets: 0, score: 0 }
  for i, row in shape.rows {
    frame = Int(shape.first_frame) + i
    matching = matching_at(frame)
    if matching == 0 { continue }

    reading = reading_at(frame)
    for target, pattern in patterns {
      held = row & pattern.bands & reading.loud
      if held == 0 or not has_target(matching, target) { continue }
      listing.targets = with_target(listing.targets, target)
      if matches.is_narrow(reading.loud, pattern) {
        listing.score = max(listing.score, earned(held, reading.rises, pattern.weight))
      }
    }
  }

  listing
}

// Returns what some loud cells earn for a target that has this weight.
fn earned(cells: u64, rises: Powers, weight: u16) -> u32 {
  rounded(decibel_tenths(peak_of(cells, rises)) * F64(weight))
}

// Returns the score of all a frame's loud cells, or of a run of them that stands clear, if that's
// higher. Fainter runs aren't scored apart, since a fading splash breaks up into those.
fn of_frame(loud: u64, rises: Powers, scoring: Scoring) -> u32 {
  claim result >= measure(loud, rises, scoring.weights).score

  // Whatever else is in the frame, it never marks down a call that stands clear.
  claim every call: u64 {
    if stands_apart(call, loud)
        and measure(call, rises, scoring.weights).peak >= scoring.clear_ratio {
      result >= measure(call, rises, scoring.weights).score
    }
  }

  var best = measure(loud, rises, scoring.weights).score
  if grid.lowest_run(loud) == loud { return best }

  var left = loud
  while left != 0 {
    invariant every call: u64 {
      if stands_apart(call, loud)
          and measure(call, rises, scoring.weights).peak >= scoring.clear_ratio {
        stands_apart(call, left) or best >= measure(call, rises, scoring.weights).score
      }
    }

    proof grid.lowest_run_or_rest(left)
    run = grid.lowest_run(left)
    left ^= run
    sound = measure(run, rises, scoring.weights)
    if sound.peak >= scoring.clear_ratio { best = max(best, sound.score) }
  }

  best
}

// The greatest rise of some loud cells, and what they'd earn if they were alone in their frame.
data Sound { peak: F32, score: u32 }

// A score is the peak, in tenths of a decibel, times the weight of the cells' pitches.
//
// The weight is a mean in which each cell counts by its rise. So a call isn't marked down for what
// leaks into the next band, and a splash isn't favored just because it crosses a favored band.
fn measure(cells: u64, rises: Powers, weights: Weights) -> Sound {
  var total = 0.0, weighted = 0.0
  for band in bands_in(cells) {
    total += F64(rises[band])
    weighted += F64(rises[band]) * F64(weights[band])
  }

  peak = peak_of(cells, rises)
  exact = if total == 0.0 { 0.0 } else { decibel_tenths(peak) * weighted / total }
  Sound { peak, score: rounded(exact) }
}

// Returns the greatest rise of some cells.
fn peak_of(cells: u64, rises: Powers) -> F32 {
  var peak = F32(0)
  for band in bands_in(cells) { peak = max(peak, rises[band]) }
  peak
}

fn decibel_tenths(rise: F32) -> F64 { 100.0 * F64(rise).log10() }

fn rounded(exact: F64) -> u32 {
  u32(exact.round().to_int() else panic("a rise is finite, since a background is never 0"))
}
