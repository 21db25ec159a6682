// Pads the loud cells, and joins those that then share a side into shapes.
//
// A shape follows its cells and isn't a box around them, so a rising whistle costs no more than a
// level one, and no cell is ever in two shapes.
//
// The matches' cells are cut out first, and only join each other.

import ./grid { Band, has_band, is_run }
import ./matches { Match }
import ./stencil { Stencil }

// Each row is the set of bands that the shape has in one frame.
pub data Shape { first_frame: u32, rows: List<u64> }

pub spec fn Shape.end_frame(self) -> Int { @first_frame + @rows.size }

// Where a cell is in the grid.
pub spec data Place { frame: Int, band: Band }

// Whether a cell is in some rows that start at `first_frame`.
pub spec fn has_cell(rows: [u64], first_frame: Int, cell: Place) -> Bool {
  0 <= cell.frame - first_frame < rows.size and has_band(rows[cell.frame - first_frame], cell.band)
}

pub spec fn Shape.has(self, cell: Place) -> Bool { has_cell(@rows, @first_frame, cell) }

// The bands that are in any of the rows.
pub spec fn bands_of(rows: [u64]) -> u64 {
  last = rows.last() else return 0
  bands_of(rows[..rows.size - 1]) | last
}

pub spec fn are_gapless(shapes: [Shape]) -> Bool {
  every shape in shapes { is_run(bands_of(shape.rows)) }
}

fn union(rows: [u64]) -> u64 {
  claim every row in rows { row & result == row }

  var all = u64(0)
  for row in rows { all |= row }
  all
}

// A shape is cut when it has `max_frames` rows, and its sound goes on in a new one.
pub data Sizes { pad_frames: Size, pad_bands: Band, max_frames: Size } where max_frames >= 1

// A shape that may still grow. Its edge is the row that the next one has to touch.
data Growing { shape: Shape, edge: u64 }

spec fn Growing.is_gapless(self) -> Bool {
  is_run(bands_of(@shape.rows)) and @edge & bands_of(@shape.rows) == @edge
}

spec fn Growing.is_gapless_with(self, run: u64) -> Bool {
  is_run(bands_of(@shape.rows) | run) and @edge & bands_of(@shape.rows) == @edge
}

spec fn all_gapless(growing: [Growing]) -> Bool {
  every each in growing { each.is_gapless() }
}

// A row can't be padded until the frames after it have been heard, so shapes lag by `pad_frames`.
pub type Joiner {
  sizes: Sizes,
  pub readonly frames: Size,
  pub readonly stencil: Stencil,
  recent: List<u64>,  // These rows have the loud cells that are outside the matches.
  growing: List<Growing>,
  matched: List<Growing>,  // These have the matches' cells, and `growing` has the others.
  pub readonly loud: ProofOnly<List<u64>> = proof_only([]),
  outside: ProofOnly<List<u64>> = proof_only([]),
  pub readonly completed: ProofOnly<List<Shape>> = proof_only([]),
}
  claim all_end_at(@growing, max(@frames - @sizes.pad_frames, 0))
  claim all_end_at(@matched, max(@frames - @sizes.pad_frames, 0))
  claim all_end_by(@completed, max(@frames - @sizes.pad_frames, 0))
  claim @loud.size == @frames and @recent.size > @sizes.pad_frames
  claim @stencil.first_frame == max(@frames - @sizes.pad_frames, 0)
  claim @stencil.pad_frames == @sizes.pad_frames and @stencil.pad_bands == @sizes.pad_bands
  claim @outside.size == @frames and is_ring_of(@recent, @outside)
  claim all_gapless(@growing) and all_gapless(@matched) and are_gapless(@completed)

  // No loud cell is lost, and nor is any of a match's.
  claim every cell: Place {
    if has_cell(@loud, 0, cell) { has_cell(@outside, 0, cell) or @stencil.has(cell) }
  }

  claim every cell: Place {
    if (has_cell(@outside, 0, cell) or @stencil.has(cell))
        and 0 <= cell.frame < @frames - @sizes.pad_frames {
      is_in(@completed, cell) or is_growing(@growing, cell) or is_growing(@matched, cell)
    }
  }

  // A shape that has any of a match's cells has only matches' cells.
  claim every cell: Place {
    if is_growing(@matched, cell) { @stencil.has(cell) }
  }

  claim every cell: Place {
    if is_growing(@growing, cell) { not @stencil.has(cell) }
  }

  claim every shape in @completed { shape.is_on_one_side_of(@stencil) }

// Whether all of a shape's cells are matches', or none of them are.
pub spec fn Shape.is_on_one_side_of(self, stencil: Stencil) -> Bool {
  is_inside = every cell: Place { not @has(cell) or stencil.has(cell) }
  is_outside = every cell: Place { not @has(cell) or not stencil.has(cell) }
  is_inside or is_outside
}

spec fn is_ring_of(recent: [u64], all: [u64]) -> Bool {
  recent.size > 0
    and every i in max(all.size - recent.size, 0)..all.size { recent[i % recent.size] == all[i] }
}

pub spec fn is_in(shapes: [Shape], cell: Place) -> Bool {
  shapes.count(shape => shape.has(cell)) > 0
}

spec fn is_growing(growing: [Growing], cell: Place) -> Bool {
  growing.count(each => each.shape.has(cell)) > 0
}

spec fn all_end_at(growing: [Growing], frame: Int) -> Bool {
  every each in growing {
    each.shape.first_frame < each.shape.end_frame() and each.shape.end_frame() == frame
  }
}

pub spec fn all_end_by(shapes: [Shape], frame: Int) -> Bool {
  every shape in shapes { shape.first_frame < shape.end_frame() <= frame }
}

pub fn Joiner.new(sizes: Sizes) -> Joiner {
  claim result.frames == 0 and result.completed.is_empty() and result.stencil.added.is_empty()

  Joiner {
    sizes,
    frames: 0,
    stencil: Stencil.new(sizes.pad_frames, sizes.pad_bands),
    recent: List.filled(2 * sizes.pad_frames + 1, u64(0)),
    growing: [],
    matched: [],
  }
}

// Keeps a match's cells apart. This has to come before any of their frames is pushed.
pub fn Joiner.cut_out(edit self, found: Match) {
  require @frames <= max(found.first_frame - @sizes.pad_frames, 0)
  claim @stencil.added == old @stencil.added + [found]
  claim @frames == old @frames and @loud == old @loud and @completed == old @completed

  @stencil.add(found)
}

// Takes the next frame's loud bands, and adds any shapes that are now complete to `done`.
pub fn Joiner.push(edit self, loud: u64, edit done: List<Shape>) {
  claim @frames == old @frames + 1 and @loud == old @loud + [loud]
  claim @stencil.added == old @stencil.added
  claim (old done).is_prefix_of(done) and @completed == old @completed + done[old done.size..]

  outside = loud & ~@stencil.row_at(@frames)
  proof ring_takes_row(@recent, @outside, outside)
  @recent[@frames % @recent.size] = outside
  @loud = proof_only(@loud + [loud])
  @outside = proof_only(@outside + [outside])
  @frames += 1
  if @frames <= @sizes.pad_frames { return }

  frame = u32(@frames - 1 - @sizes.pad_frames)
  padded = grid.widened(union(@recent), @sizes.pad_bands)
  spec due = @outside[frame]
  prove due == @recent[frame % @recent.size]
  prove due & padded == due

  matched_row = @stencil.take_row()
  row = padded & ~matched_row
  prove every band: Band {
    if has_band(due, band) { has_band(row, band) or has_band(matched_row, band) }
  }

  spec count = done.size
  advance(edit @growing, frame, row, @sizes.max_frames, edit done)
  @completed = proof_only(@completed + done[count..])

  spec more = done.size
  advance(edit @matched, frame, matched_row, @sizes.max_frames, edit done)
  @completed = proof_only(@completed + done[more..])
}

// Adds the shapes that are left to `done`. Their padding stops at the last frame that was pushed.
pub fn Joiner.finish(edit self, edit done: List<Shape>) {
  claim (old done).is_prefix_of(done) and @completed == old @completed + done[old done.size..]
  claim all_end_by(@completed, old @frames) and @stencil.added == old @stencil.added
  claim (old @loud).is_prefix_of(@loud)
  claim every cell: Place { has_cell(@loud, 0, cell) == has_cell(old @loud, 0, cell) }
  claim every cell: Place {
    if has_cell(@loud, 0, cell) or (@stencil.has(cell) and cell.frame < old @frames) {
      is_in(@completed, cell)
    }
  }

  for i in 0..@sizes.pad_frames {
    invariant @frames == old @frames + i
      and @sizes == old @sizes
      and @stencil.added == old @stencil.added
    invariant (old done).is_prefix_of(done) and @completed == old @completed + done[old done.size..]

    @push(0, edit done)
  }

  spec count = done.size
  close_before(edit @growing, 0, @sizes.max_frames, edit done)
  @completed = proof_only(@completed + done[count..])

  spec more = done.size
  close_before(edit @matched, 0, @sizes.max_frames, edit done)
  @completed = proof_only(@completed + done[more..])
}

// Gives some shapes their next row, and adds those that end before it to `done`.
fn advance(
  edit growing: List<Growing>,
  frame: u32,
  row: u64,
  max_frames: Size,
  edit done: List<Shape>,
) {
  proved require all_end_at(growing, frame), all_gapless(growing)
  claim (old done).is_prefix_of(done)
  claim all_end_at(growing, frame + 1) and all_gapless(growing)
  claim all_end_by(done[old done.size..], frame) and are_gapless(done[old done.size..])
  claim every cell: Place {
    (is_growing(old growing, cell) or (cell.frame == frame and has_band(row, cell.band)))
      == (is_in(done[old done.size..], cell) or is_growing(growing, cell))
  }

  claim every shape in done[old done.size..] {
    every cell: Place {
      if shape.has(cell) { is_growing(old growing, cell) }
    }
  }

  close_before(edit growing, row, max_frames, edit done)
  add_row(edit growing, frame, row)
}

// Completes the shapes that are full, or that the next row doesn't touch.
fn close_before(edit growing: List<Growing>, row: u64, max_frames: Size, edit done: List<Shape>) {
  claim (old done).is_prefix_of(done)
  claim is_permutation(done[old done.size..] + shapes_of(growing), shapes_of(old growing))
  claim if all_gapless(old growing) { all_gapless(growing) and are_gapless(done[old done.size..]) }
  claim if row == 0 { growing.is_empty() }
  claim every cell: Place {
    is_growing(old growing, cell)
      == (is_in(done[old done.size..], cell) or is_growing(growing, cell))
  }

  claim every shape in done[old done.size..] {
    every cell: Place {
      if shape.has(cell) { is_growing(old growing, cell) }
    }
  }

  for i in reverse 0..growing.size {
    // The prover can find these by itself, but slowly.
    invariant (old done).is_prefix_of(done)
    invariant is_permutation(done[old done.size..] + shapes_of(growing), shapes_of(old growing))
    invariant if row == 0 { growing.size == i }

    if growing[i].edge & row == 0 or growing[i].shape.rows.size == max_frames {
      done.push(growing.swap_remove(i).shape)
    }
  }
}

fn add_row(edit growing: List<Growing>, frame: u32, row: u64) {
  proved require all_end_at(growing, frame), all_gapless(growing)
  claim all_end_at(growing, frame + 1) and all_gapless(growing)
  claim every cell: Place {
    is_growing(growing, cell)
      == (is_growing(old growing, cell) or (cell.frame == frame and has_band(row, cell.band)))
  }

  for edit each in growing { each.shape.rows.push(0) }

  var left = row
  while left != 0 {
    invariant left & row == left
    invariant every cell: Place {
      is_growing(growing, cell)
        == (is_growing(old growing, cell)
          or (cell.frame == frame and has_band(row & ~left, cell.band)))
    }

    run = grid.lowest_run(left)
    prove every band: Band {
      has_band(row & ~(left ^ run), band) == (has_band(row & ~left, band) or has_band(run, band))
    }

    left ^= run
    add_run(edit growing, frame, run)
  }

  for edit each in growing { each.edge = each.shape.rows[each.shape.rows.size - 1] }
}

// Makes one shape of a run of cells and all the shapes that it touches.
fn add_run(edit growing: List<Growing>, frame: u32, run: u64) {
  proved require all_end_at(growing, frame + 1), all_gapless(growing), is_run(run)
  claim all_end_at(growing, frame + 1) and all_gapless(growing)
  claim every cell: Place {
    is_growing(growing, cell)
      == (is_growing(old growing, cell) or (cell.frame == frame and has_band(run, cell.band)))
  }

  first = growing.find_where(each => each.edge & run != 0) else {
    growing.push(Growing { shape: Shape { first_frame: frame, rows: [run] }, edge: 0 })
    return
  }

  proof grid.runs_join(0, bands_of(growing[first].shape.rows), run)
  for i in reverse first + 1..growing.size {
    invariant all_end_at(growing, frame + 1)
    invariant every at, each in growing {
      if at == first { each.is_gapless_with(run) } else { each.is_gapless() }
    }

    invariant every cell: Place { is_growing(growing, cell) == is_growing(old growing, cell) }

    if growing[i].edge & run != 0 {
      other = growing.swap_remove(i)
      proof grid.runs_join(bands_of(growing[first].shape.rows), bands_of(other.shape.rows), run)
      growing[first].absorb(other)
    }
  }

  growing[first].shape.add_to_last_row(run)
}

fn Shape.add_to_last_row(edit self, run: u64) {
  claim bands_of(@rows) == bands_of(old @rows) | run
  claim every cell: Place {
    @has(cell)
      == ((old self).has(cell) or (cell.frame == @end_frame() - 1 and has_band(run, cell.band)))
  }

  proof adding_to_a_row(@rows, @rows.size - 1, run)
  @rows[@rows.size - 1] |= run
}

// Merges in a shape that ends in the same frame.
fn Growing.absorb(edit self, take other: Growing) {
  proved require other.shape.end_frame() == @shape.end_frame()
  claim bands_of(@shape.rows) == bands_of(old @shape.rows) | bands_of(old other.shape.rows)
  claim @edge == old @edge | old other.edge
  claim @shape.end_frame() == (old @shape).end_frame()
    and @shape.first_frame <= old @shape.first_frame
  claim every cell: Place {
    @shape.has(cell) == ((old @shape).has(cell) or (old other).shape.has(cell))
  }

  if other.shape.rows.size > @shape.rows.size { swap(edit @shape, edit other.shape) }
  spec longer = bands_of(@shape.rows)
  offset = @shape.rows.size - other.shape.rows.size
  for i, row in other.shape.rows {
    invariant bands_of(@shape.rows) == longer | bands_of(other.shape.rows[..i])

    proof adding_to_a_row(@shape.rows, offset + i, row)
    @shape.rows[offset + i] |= row
  }

  @edge |= other.edge
}

spec fn shapes_of(growing: [Growing]) -> [Shape] { growing.map(each => each.shape) }

proof fn ring_takes_row(recent: [u64], all: [u64], row: u64) {
  require is_ring_of(recent, all)
  claim is_ring_of(recent.with_item_at(all.size % recent.size, row), all + [row])
}

proof fn adding_to_a_row(rows: [u64], at: Int, more: u64) {
  claim if 0 <= at < rows.size {
    bands_of(rows.with_item_at(at, rows[at] | more)) == bands_of(rows) | more
  }

  // Without these steps, the search is slow.
  if 0 <= at < rows.size {
    last = rows.size - 1
    added = rows.with_item_at(at, rows[at] | more)
    prove bands_of(rows) == bands_of(rows[..last]) | rows[last]
    prove bands_of(added) == bands_of(added[..last]) | added[last]
    if at < last {
      prove added[..last] == rows[..last].with_item_at(at, rows[at] | more)
      adding_to_a_row(rows[..last], at, more)
    } else {
      prove added[..last] == rows[..last]
    }

    unions_commute(bands_of(rows[..last]), rows[last], more)
  }
}

proof fn unions_commute(a: u64, b: u64, c: u64) {
  claim (a | c) | b == (a | b) | c and a | (b | c) == (a | b) | c by bits
}
