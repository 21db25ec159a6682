// Remembers the latest frames in a ring, until the shapes that they're in have been packed.

import ./background { Reading }
import ./grid { Band, Batch, Cell, Powers, bands, cell_size, lanes }
import ./matches { Match }
import ./shapes { Shape }
import ./targets { TargetSet, with_target }

// What was found in a frame. `matching` has the targets that it's in a match of.
data Heard { reading: Reading = Reading {}, matching: TargetSet = 0 }

// Both rings reach equally far back.
pub type History { batches: List<Batch>, frames: List<Heard> }

// It remembers at least `reach` frames before the latest batch.
pub fn History.new(reach: Size) -> History {
  // This is one more than those need, since a new batch overwrites an old one all at once.
  batches = reach.ceil_div(lanes) + 1
  History {
    batches: List.filled(batches, grid.silent_batch),
    frames: List.filled(batches * lanes, Heard {}),
  }
}

// Returns the place for the coefficients of the batch that a frame is in.
pub fn History.batch_of(self, frame: Size) -> edit Batch { @batches[frame / lanes % @batches.size] }

fn History.heard(self, frame: Size) -> edit Heard { @frames[frame % @frames.size] }

pub fn History.remember(edit self, frame: Size, reading: Reading) {
  edit heard = @heard(frame)
  heard.reading = reading
  heard.matching = 0
}

pub fn History.mark(edit self, found: Match) {
  for frame in Int(found.first_frame)..Int(found.end_frame) {
    edit heard = @heard(frame)
    heard.matching = with_target(heard.matching, found.target)
  }
}

pub fn History.reading_at(self, frame: Size) -> read Reading { @heard(frame).reading }

pub fn History.matching_at(self, frame: Size) -> TargetSet { @heard(frame).matching }

pub fn History.cell_at(self, frame: Size, band: Band) -> Cell {
  batch = @batch_of(frame)
  var cell = [F32(0); cell_size]
  for i in 0..cell_size { cell[i] = batch[band * cell_size + i][frame % lanes] }
  cell
}

// Returns the least noise that each band has had in a shape's frames.
pub simd fn History.least_noise(self, shape: Shape) -> Powers {
  var least = [F32.infinity(); bands]
  for frame in Int(shape.first_frame)..Int(shape.first_frame) + shape.rows.size {
    noise = @reading_at(frame).noise
    for band in 0..bands { least[band] = min(least[band], noise[band]) }
  }

  least
}
