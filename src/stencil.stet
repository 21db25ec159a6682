// Says which cells belong to matches, padding included, in the frames that are still to be joined.

import ./grid { Band, has_band }
import ./matches { Match }
import ./shapes { Place, has_cell }

// The rows start at `first_frame`, and those past their end are empty.
pub type Stencil {
  pub readonly pad_frames: Size,
  pub readonly pad_bands: Band,
  pub readonly first_frame: Size = 0,
  rows: Deque<u64> = Deque(),
  pub readonly added: ProofOnly<List<Match>> = proof_only([]),
}
  claim every cell: Place {
    if cell.frame >= @first_frame { has_cell(@rows.items(), @first_frame, cell) == @has(cell) }
  }

// Whether a cell is some match's.
pub spec fn Stencil.has(self, cell: Place) -> Bool {
  @added.count(each => is_cell_of(cell, each, @pad_frames, @pad_bands)) > 0
}

// A match's cells are its target's bands, from its first frame to its last, and their padding.
pub spec fn is_cell_of(cell: Place, found: Match, pad_frames: Int, pad_bands: Band) -> Bool {
  max(found.first_frame - pad_frames, 0) <= cell.frame < found.end_frame + pad_frames
    and grid.is_near(found.bands, cell.band, pad_bands)
}

pub fn Stencil.new(pad_frames: Size, pad_bands: Band) -> Stencil {
  Stencil { pad_frames, pad_bands }
}

pub fn Stencil.add(edit self, found: Match) {
  require @first_frame <= max(found.first_frame - @pad_frames, 0)
  claim @added == old @added + [found] and @first_frame == old @first_frame
  claim @pad_frames == old @pad_frames and @pad_bands == old @pad_bands
  claim every cell: Place {
    @has(cell) == ((old self).has(cell) or is_cell_of(cell, found, @pad_frames, @pad_bands))
  }

  first = max(Int(found.first_frame) - @pad_frames, 0) - @first_frame
  end = Int(found.end_frame) + @pad_frames - @first_frame
  paint(edit @rows, first, end, grid.widened(found.bands, @pad_bands))
  @added = proof_only(@added + [found])
}

fn paint(edit rows: Deque<u64>, first: Size, end: Int, row: u64) {
  claim every i: Size {
    (rows.get(i) else 0) == ((old rows).get(i) else 0) | if first <= i < end { row } else { 0 }
  }

  while rows.size < end {
    decreases end - rows.size

    rows.push_back(0)
  }

  for at in first..end {
    invariant every i: Size {
      (rows.get(i) else 0) == ((old rows).get(i) else 0) | if first <= i < at { row } else { 0 }
    }

    rows[at] |= row
  }
}

pub fn Stencil.row_at(self, frame: Size) -> u64 {
  require frame >= @first_frame
  claim every cell: Place {
    if cell.frame == frame { has_band(result, cell.band) == @has(cell) }
  }

  @rows.get(frame - @first_frame) else 0
}

// Returns the first frame's row, and forgets it.
pub fn Stencil.take_row(edit self) -> u64 {
  claim @added == old @added and @first_frame == old @first_frame + 1
  claim @pad_frames == old @pad_frames and @pad_bands == old @pad_bands
  claim every cell: Place {
    if cell.frame == old @first_frame { has_band(result, cell.band) == @has(cell) }
  }

  @first_frame += 1
  @rows.pop_front() else 0
}
