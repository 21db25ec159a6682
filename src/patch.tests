import random

fn decoded(patch: Patch) -> List<(Int, Band, Cell)> {
  var reader = Reader.new(patch.body), cells = List<(Int, Band, Cell)>()
  for frame in Int(patch.first_frame)..patch.end_frame() {
    reader.next_row((band, cell) => cells.push((frame, band, cell)))
  }

  cells
}

fn one_cell(cell: Cell, noise: F32) -> Patch {
  encode(Shape { first_frame: 7, rows: [0b100] }, 99, (_, _) => cell, [noise; bands], targets: 0)
}

test "the format, worked by hand" {
  // The step is 2, so the codes are 2, 1, 4 and five zeros, at a width of 0.
  patch = one_cell([2.2, -1.8, 4.0, 0.9, 0.0, 0.0, 0.0, 0.0], 4.0)
  expect patch == Patch {
    first_frame: 7,
    frames: 1,
    score: 99,
    low_band: 2,
    high_band: 2,
    body: [0b0_000010_1, 0b10_0_00001, 0b100_1_0000, 0b1_10000_10, 0b1111],
  }

  expect decoded(patch) == [(7, 2, [2.0, -2.0, 4.0, 0.0, 0.0, 0.0, 0.0, 0.0])]
}

test "the largest coefficients fit, beside each other or alone" {
  largest = F32(741_456)  // Full scale, times the square root of a frame's 512 samples of weight.
  cell = each([largest; 8], [-largest; 8], [0.0, 0.0, 0.0, largest, 0.0, 0.0, 0.0, 0.0])
  expect decoded(one_cell(cell, 1.0)) == [(7, 2, cell)]
}

test "each cell comes back in its place, to within half a step" (rows: List<u64>, seed: u64) {
  // The full row joins the others' bands, as they would be in a real shape.
  shape = Shape {
    first_frame: 3,
    rows: rows.filter(row => row != 0) + [0x5555_5555_5555_5555, u64.max_value()],
  }

  var rng = random.new(seed), cells = Map<(Int, Int), Cell>()
  var noise = [F32(0); bands]
  for edit power in noise { power = F32(2.0.pow(30.0 * rng.float())) }
  for i, row in shape.rows {
    for band in bands_in(row) {
      var cell = [F32(1 << rng.below(20)); cell_size]
      for edit x in cell { x *= F32(2.0 * rng.float() - 1.0) }
      cells[(3 + i, band)] = cell
    }
  }

  patch = encode(shape, 0, (frame, band) => cells[(frame, band)], noise, targets: 0)
  expect patch.is_whole()
  found = decoded(patch)
  expect found.map(each => (each.0, Int(each.1))) == cells.keys()
  for (frame, band, cell) in found {
    // A step is at most 1.5 dB over the noise's amplitude. The rest is an F32's precision.
    limit = 0.595 * noise[band].sqrt()
    for i, x in cells[(frame, band)] { expect (cell[i] - x).abs() <= limit + x.abs() / 4.0e6 }
  }
}

test "a patch that's cut short, too long or mislabeled isn't whole" {
  patch = one_cell([900.0; 8], 1.0)
  expect patch.is_whole()
  for size in 0..patch.body.size {
    expect not Patch { ..patch, body: patch.body[..size] }.is_whole()
  }

  expect not Patch { ..patch, body: patch.body + [0] }.is_whole()
  expect not Patch { ..patch, frames: each(0, 2, u32.max_value()) }.is_whole()
  expect not Patch { ..patch, high_band: 3 }.is_whole()
}

test "no body can make the reader panic" (body: List<u8>, frames: u32) {
  _ = Patch { first_frame: 0, frames, score: 0, low_band: 0, high_band: 0, body }.is_whole()
}

test "a band can go from silence to the largest coefficients, and back" {
  cells: List<Cell> = [[0.0; 8], [F32(each(16_384, 32_768, 741_456)); 8], [0.0; 8]]
  shape = Shape { first_frame: 0, rows: [1, 1, 1] }
  patch = encode(shape, 0, (frame, _) => cells[frame], [1.0; bands], targets: 0)
  expect patch.is_whole() and decoded(patch).map(each => each.2) == cells
}
