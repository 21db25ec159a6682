// The layout of a patch's body, as FORMAT.md gives it. This is only for proofs. Each function says
// where a part ends, or gives none if the bits there aren't such a part.

import cursor/low_bits { number_at }
import ./fields { unary_at }
import ./grid { bands }
import ./patch { Width }

// How far a body has been read, and what the next row depends on.
pub spec data Progress { position: Int, row: u64, seen: u64, widths: [Width; bands] }

pub spec fn start() -> Progress {
  Progress { position: 0, row: 0, seen: 0, widths: [0; bands] }
}

pub spec fn after_rows(body: [u8], done: Progress, count: Int) -> Progress? {
  decreases count

  if count <= 0 { return done }
  after_rows(body, try after_row(body, done), count - 1)
}

pub spec fn after_row(body: [u8], done: Progress) -> Progress? {
  opaque

  (steps_at, row) = try after_bands(body, done.position, done.row)
  position = steps_at + 6 * band_count(row & ~done.seen)
  if position > 8 * body.size { return none }
  (end, widths) = try after_cells(body, position, done.widths, row)
  Progress { position: end, row, seen: done.seen | row, widths }
}

pub spec fn band_count(set: u64) -> Int {
  decreases set
  claim result >= 0

  if set == 0 { 0 } else { 1 + band_count(set & u64(set - 1)) }
}

pub spec fn after_bands(body: [u8], at: Int, previous: u64) -> (Int, u64)? {
  if at + 1 > 8 * body.size { return none }
  if number_at(body, at, 1) == 0 { return (at + 1, previous) }
  after_runs(body, at + 1, 0, 32)
}

pub spec fn after_runs(body: [u8], at: Int, row: u64, most: Int) -> (Int, u64)? {
  decreases most

  if most <= 0 or at + 13 > 8 * body.size { return none }
  (low, high) = (number_at(body, at, 6), number_at(body, at + 6, 6))
  if low > high { return none }
  wider = row | grid.band_range(low, high)
  if number_at(body, at + 12, 1) == 0 { return (at + 13, wider) }
  after_runs(body, at + 13, wider, most - 1)
}

pub spec fn after_cells(
  body: [u8],
  at: Int,
  widths: [Width; bands],
  left: u64,
) -> (Int, [Width; bands])? {
  decreases left

  if left == 0 { return (at, widths) }
  band = left.trailing_zeros()
  (end, width) = try after_cell(body, at, widths[band])
  var next = widths
  next[band] = width
  after_cells(body, end, next, left & u64(left - 1))
}

pub spec fn after_cell(body: [u8], at: Int, last_width: Int) -> (Int, Int)? {
  opaque

  claim if result is some((_, width)) { 0 <= width <= 21 }

  change = unary_at(body, at)
  width = last_width + signed(change)
  if not (0 <= width <= 21) { return none }
  after_codes(body, at + change + 1, width, 8)
}

pub spec fn signed(zigzag: Int) -> Int {
  if zigzag % 2 == 0 { zigzag / 2 } else { -((zigzag + 1) / 2) }
}

pub spec fn after_codes(body: [u8], at: Int, width: Int, count: Int) -> (Int, Int)? {
  decreases count
  claim if result is some((_, last)) { last == width }

  if at > 8 * body.size { return none }
  if count <= 0 { return (at, width) }
  if unary_at(body, at) > 15 { return none }
  after_codes(body, at + unary_at(body, at) + 1 + width, width, count - 1)
}
