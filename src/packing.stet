// Writes a patch's body. Each writer claims that its bits are a part that layout.stet allows.

part of patch

// Rounds and packs a shape's cells. Each band's step is about the amplitude of its `noise`, so that
// the rounding is some 11 dB quieter than the noise that was there anyway.
pub fn encode(
  shape: Shape,
  score: u32,
  cell_at: fn(Size, Band) -> Cell,
  noise: Powers,
  targets: TargetSet,
) -> Patch {
  require not shape.rows.is_empty(), not shape.rows.has(0)
  claim result.is_cut_from(shape) and result.score == score and result.targets == targets

  var bits = low_bits.Writer.new(), previous = u64(0), seen = u64(0)
  var scales = [F32(0); bands], widths: [Width; bands] = [0; bands]
  for i, row in shape.rows {
    invariant every j in 0..i { shape.rows[j] & seen == shape.rows[j] }
    invariant seen == bands_of(shape.rows[..i])
    invariant every body: List<u8> {
      if begins(bits, body) {
        after_rows(body, layout.start(), shape.rows.size) == after_rows(
          body,
          Progress { position: bits.position(), row: previous, seen, widths },
          shape.rows.size - i,
        )
      }
    }

    frame = Int(shape.first_frame) + i
    spec before = bits
    spec done = Progress { position: bits.position(), row: previous, seen, widths }
    write_bands(edit bits, row, previous)
    write_steps(edit bits, row & ~seen, edit scales, noise)
    write_cells(edit bits, row, scales, edit widths, band => cell_at(frame, band))
    prove every body: List<u8> {
      if begins(bits, body) {
        begins(before, body)
          and after_row(body, done)
            == Progress { position: bits.position(), row, seen: seen | row, widths }
      }
    }

    previous = row
    seen |= row
  }

  prove every row in shape.rows {
    every band: Band {
      if has_band(row, band) { seen.trailing_zeros() <= band < seen.bit_width() }
    }
  } by {
    grid.ends_bound_bands(row, seen)
  }

  prove if grid.is_run(seen) {
    seen == grid.band_range(seen.trailing_zeros(), seen.bit_width() - 1)
  } by {
    grid.lowest_run_comes_off(seen, seen)
  }

  // A patch is held all night, so it gives back the memory that it didn't fill.
  var body = fields.finish(bits)
  body.shrink_to_fit()

  Patch {
    first_frame: shape.first_frame,
    frames: u32(shape.rows.size),
    score,
    low_band: seen.trailing_zeros(),
    high_band: seen.bit_width() - 1,
    body,
    targets,
  }
}

fn step_code(noise: F32) -> Int {
  noise.log2().round().to_int(0, steps.size - 1)
    else panic("noise is between the floor and full scale")
}

fn write_bands(edit bits: low_bits.Writer, row: u64, previous: u64) {
  spec at = (old bits).position()
  proved require row != 0
  claim every body: List<u8> {
    if begins(bits, body) {
      begins(old bits, body) and after_bands(body, at, previous) == (bits.position(), row)
    }
  }

  put(edit bits, Int(row != previous), 1)
  if row != previous { write_runs(edit bits, row) }
}

fn write_runs(edit bits: low_bits.Writer, row: u64) {
  spec at = (old bits).position()
  proved require row != 0
  claim every body: List<u8> {
    if begins(bits, body) {
      begins(old bits, body) and after_runs(body, at, 0, 32) == (bits.position(), row)
    }
  }

  var left = row
  spec var count = 0
  while left != 0 {
    invariant left & row == left
      and count >= 0
      and (left == 0 or left.trailing_zeros() >= 2 * count)
    invariant every body: List<u8> {
      if begins(bits, body) {
        begins(old bits, body)
          and after_runs(body, at, 0, 32)
            == if left == 0 {
              some((bits.position(), row))
            } else {
              after_runs(body, bits.position(), row ^ left, 32 - count)
            }
      }
    }

    proof grid.lowest_run_comes_off(left, row)
    run = grid.lowest_run(left)
    left ^= run
    put(edit bits, run.trailing_zeros(), band_bits)
    put(edit bits, run.bit_width() - 1, band_bits)
    put(edit bits, Int(left != 0), 1)
    spec count += 1
  }
}

inline fn write_steps(
  edit bits: low_bits.Writer,
  new: u64,
  edit scales: [F32; bands],
  noise: Powers,
) {
  spec end = (old bits).position() + 6 * band_count(new)
  claim bits.position() == end
  claim every body: List<u8> {
    if begins(bits, body) { begins(old bits, body) }
  }

  for band in bands_in(new) {
    invariant end == bits.position() + 6 * band_count(_rest.left)

    code = step_code(noise[band])
    put(edit bits, code, step_bits)
    scales[band] = 1.0 / steps[code]
  }
}

inline fn write_cells(
  edit bits: low_bits.Writer,
  row: u64,
  scales: [F32; bands],
  edit widths: [Width; bands],
  cell_at: fn(Band) -> Cell,
) {
  spec at = (old bits).position()
  claim every body: List<u8> {
    if begins(bits, body) {
      begins(old bits, body) and after_cells(body, at, old widths, row) == (bits.position(), widths)
    }
  }

  for band in bands_in(row) {
    invariant every body: List<u8> {
      if begins(bits, body) {
        begins(old bits, body)
          and after_cells(body, at, old widths, row)
            == after_cells(body, bits.position(), widths, _rest.left)
      }
    }

    write_cell(edit bits, cell_at(band), scales[band], edit widths[band])
  }
}

// Writes a cell in a Rice code, whose width is given as a change from the band's last cell.
inline fn write_cell(edit bits: low_bits.Writer, cell: Cell, scale: F32, edit last_width: Width) {
  spec at = (old bits).position()
  claim every body: List<u8> {
    if begins(bits, body) {
      begins(old bits, body)
        and after_cell(body, at, old last_width) == (bits.position(), last_width)
    }
  }

  var codes = [0; cell_size]
  for i in 0..cell_size {
    rounded = (cell[i] * scale).round_half_even().to_int(1 - (1 << 20), (1 << 20) - 1)
      else panic("a coefficient of 16-bit sound is under 2^20")
    codes[i] = Int(zigzag(rounded))
  }

  width = width_for(codes.sum())
  change = Int(zigzag(width - last_width))
  prove width == last_width + layout.signed(change)
  prove every code in codes { 0 <= code <= codes.sum() }
  put_unary(edit bits, change)
  last_width = width
  write_codes(edit bits, codes, width)
}

inline fn write_codes(edit bits: low_bits.Writer, codes: [Int; cell_size], width: Width) {
  spec at = (old bits).position()
  proved require every code in codes { code >> width <= max_quotient }
  claim every body: List<u8> {
    if begins(bits, body) {
      begins(old bits, body) and after_codes(body, at, width, 8) == (bits.position(), width)
    }
  }

  for i, code in codes {
    invariant every body: List<u8> {
      if begins(bits, body) {
        begins(old bits, body)
          and after_codes(body, at, width, 8) == after_codes(body, bits.position(), width, 8 - i)
      }
    }

    put_unary(edit bits, code >> width)
    put(edit bits, code, width)
  }
}

fn width_for(sum_of_codes: Size) -> Width {
  claim every code in 0..=sum_of_codes { code >> result <= max_quotient }

  u64(sum_of_codes / (max_quotient + 1)).bit_width()
}
