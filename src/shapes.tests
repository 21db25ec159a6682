import random

// Each match is cut out as late as it may be.
fn joined(loud: [u64], sizes: Sizes, found: [Match] = []) -> List<Shape> {
  var joiner = Joiner.new(sizes), done = List<Shape>()
  for frame, row in loud {
    for each in found {
      if max(Int(each.first_frame) - sizes.pad_frames, 0) == frame { joiner.cut_out(each) }
    }

    joiner.push(row, edit done)
  }

  joiner.finish(edit done)
  done.sorted_by(shape => (shape.first_frame, shape.rows[0].trailing_zeros()))
}

const unpadded = Sizes { pad_frames: 0, pad_bands: 0, max_frames: 100 }
const padded = Sizes { pad_frames: 1, pad_bands: 1, max_frames: 100 }

test "a loud cell is padded on every side" {
  expect joined([0, 0, 0b100, 0, 0], padded)
    == [Shape { first_frame: 1, rows: [0b1110, 0b1110, 0b1110] }]
}

test "padding stops at the edges of the grid" {
  expect joined([1 | (u64(1) << 63)], padded)
    == [Shape { first_frame: 0, rows: [0b11] }, Shape { first_frame: 0, rows: [u64(3) << 62] }]
}

test "two arms that meet later are one shape, but cells that only share a corner aren't" {
  expect joined([0b100, 0b101, 0b111], unpadded).size == 1
  expect joined([0b01, 0b10], unpadded).size == 2
}

test "a long sound is cut into shapes that follow each other" {
  shapes = joined([1, 1, 1, 1, 1], Sizes { ..unpadded, max_frames: 2 })
  expect shapes.map(shape => (Int(shape.first_frame), shape.rows.size)) == [(0, 2), (2, 2), (4, 1)]
}

test "a match is a shape of its own inside a bigger sound" {
  call = Match { target: 0, bands: 0b100, first_frame: 2, end_frame: 3 }
  expect joined([0b1_1111; 5], padded, [call]) == [
    Shape { first_frame: 0, rows: [0b11_1111, 0b11_0001, 0b11_0001, 0b11_0001, 0b11_1111] },
    Shape { first_frame: 1, rows: [0b1110, 0b1110, 0b1110] },
  ]
}

test "a loud cell in a match's padding has no padding of its own" {
  call = Match { target: 0, bands: 0b100, first_frame: 2, end_frame: 3 }
  expect joined([0, 0b1000, 0b100, 0, 0], padded, [call])
    == [Shape { first_frame: 1, rows: [0b1110, 0b1110, 0b1110] }]
}

// The plain version works on a set of (frame, band) pairs.
fn padded_cells(loud: [u64], sizes: Sizes) -> Set<(Int, Int)> {
  var cells = Set<(Int, Int)>()
  for (frame, band) in cells_of(Shape { first_frame: 0, rows: loud }) {
    for f in frame - sizes.pad_frames..=frame + sizes.pad_frames {
      for b in band - sizes.pad_bands..=band + sizes.pad_bands {
        if 0 <= f < loud.size and 0 <= b < 64 { cells.add((f, b)) }
      }
    }
  }

  cells
}

fn flood_fill(take cells: Set<(Int, Int)>) -> List<List<(Int, Int)>> {
  var groups = List<List<(Int, Int)>>()
  for seed in cells.keys().sorted() {
    var group = List<(Int, Int)>(), waiting: List<(Int, Int)> = [seed]
    while waiting.pop() is some((f, b)) {
      if not cells.swap_remove((f, b)) { continue }
      group.push((f, b))
      waiting.extend([(f - 1, b), (f + 1, b), (f, b - 1), (f, b + 1)])
    }

    if not group.is_empty() { groups.push(group.sorted()) }
  }

  groups
}

fn cells_of(shape: Shape) -> List<(Int, Int)> {
  var cells = List<(Int, Int)>()
  for i, row in shape.rows {
    for band in 0..64 {
      if (row >> band) & 1 == 1 { cells.push((Int(shape.first_frame) + i, band)) }
    }
  }

  cells
}

type Few = Int where 0 <= it <= 3
type Frames = Int where 1 <= it <= 24

fn scattered(seed: u64, frames: Frames) -> List<u64> {
  var rng = random.new(seed), loud = List.filled(frames, u64(0))
  for _ in 0..rng.below(frames << rng.below(7)) {
    loud[rng.below(frames)] |= u64(1) << rng.below(64)
  }

  loud
}

test "the shapes are those that a flood fill finds" (seed: u64, frames: Frames, pad: (Few, Few)) {
  loud = scattered(seed, frames)
  sizes = Sizes { pad_frames: pad.0, pad_bands: pad.1, max_frames: frames }
  expect joined(loud, sizes).map(cells_of) == flood_fill(padded_cells(loud, sizes))
}

test "cutting leaves each padded cell in just one shape" (seed: u64, max_frames: Frames, pad: Few) {
  loud = scattered(seed, 24)
  sizes = Sizes { pad_frames: pad, pad_bands: 1, max_frames }
  shapes = joined(loud, sizes)
  expect shapes.all(shape => shape.rows.size <= max_frames and not shape.rows.has(0))
  expect shapes.flat_map(cells_of).sorted() == padded_cells(loud, sizes).keys().sorted()
}

fn scattered_matches(seed: u64, frames: Frames) -> List<Match> {
  var rng = random.new(seed)
  List.filled_by(rng.below(12), _ => {
    (low, first) = (rng.below(64), rng.below(frames))
    Match {
      target: 0,
      bands: grid.band_range(low, min(low + rng.below(9), 63)),
      first_frame: u32(first),
      end_frame: u32(rng.between(first + 1, frames)),
    }
  })
}

// Returns the matches' cells, and the padded cells of the other sounds.
fn parted_cells(loud: [u64], found: [Match], sizes: Sizes) -> (Set<(Int, Int)>, Set<(Int, Int)>) {
  var calls = List.filled(loud.size, u64(0))
  for each in found {
    for frame in each.first_frame..each.end_frame { calls[frame] |= each.bands }
  }

  matched = padded_cells(calls, sizes)
  var outside = copy loud
  for (frame, band) in matched { outside[frame] &= ~(u64(1) << band) }
  (matched, padded_cells(outside, sizes).difference(matched))
}

test "matches only join each other" (seeds: (u64, u64), frames: Frames, pad: (Few, Few)) {
  (loud, found) = (scattered(seeds.0, frames), scattered_matches(seeds.1, frames))
  sizes = Sizes { pad_frames: pad.0, pad_bands: pad.1, max_frames: frames }
  (matched, others) = parted_cells(loud, found, sizes)
  expect joined(loud, sizes, found).map(cells_of)
    == (flood_fill(matched) + flood_fill(others)).sorted()
}

test "matches are cut at the longest patch too" (seeds: (u64, u64), max_frames: Frames, pad: Few) {
  (loud, found) = (scattered(seeds.0, 24), scattered_matches(seeds.1, 24))
  sizes = Sizes { pad_frames: pad, pad_bands: 1, max_frames }
  (matched, others) = parted_cells(loud, found, sizes)
  shapes = joined(loud, sizes, found)
  expect shapes.all(shape => shape.rows.size <= max_frames and not shape.rows.has(0))
  expect shapes.flat_map(cells_of).sorted() == matched.union(others).keys().sorted()
  for cells in shapes.map(cells_of) {
    expect cells.all(cell => matched.has(cell)) or cells.all(cell => others.has(cell))
  }
}
