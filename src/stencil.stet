// Says which cells belong to matches, padding included, in the frames that are still to be joined.

import ./grid { Band }
import ./matches { Match }

// The rows start at `first_frame`, and those past their end are empty.
pub type Stencil {
  pad_frames: Size,
  pad_bands: Band,
  pub readonly first_frame: Size = 0,
  rows: Deque<u64> = Deque(),
}

pub fn Stencil.new(pad_frames: Size, pad_bands: Band) -> Stencil {
  Stencil { pad_frames, pad_bands }
}

pub fn Stencil.add(edit self, found: Match) {
  require @first_frame <= max(found.first_frame - @pad_frames, 0)

  first = max(Int(found.first_frame) - @pad_frames, 0) - @first_frame
  end = Int(found.end_frame) + @pad_frames - @first_frame
  row = grid.widened(found.bands, @pad_bands)
  while @rows.size < end { @rows.push_back(0) }
  for i in first..end { @rows[i] |= row }
}

pub fn Stencil.row_at(self, frame: Size) -> u64 {
  require frame >= @first_frame

  @rows.get(frame - @first_frame) else 0
}

// Returns the first frame's row, and forgets it.
pub fn Stencil.take_row(edit self) -> u64 {
  @first_frame += 1
  @rows.pop_front() else 0
}
