// A patch is a shape and the rounded coefficients of its cells. It needs nothing from any other
// patch, so each can be dropped by itself. FORMAT.md describes the bits.

import leb128 { from_zigzag, zigzag }
import cursor/low_bits
import ./fields { begins, is_reading, put, put_unary, unary_at }
import ./grid { Band, Cell, bands, bands_in, cell_size, has_band }
import ./layout {
  Progress, after_bands, after_cell, after_cells, after_codes, after_row, after_rows, after_runs,
  band_count,
}
import ./shapes { Place, Shape, bands_of }

pub data Patch {
  first_frame: u32,
  frames: u32,
  score: u32,
  low_band: Band,
  high_band: Band,
  body: List<u8>,
}

pub fn Patch.end_frame(self) -> Size { Int(@first_frame) + Int(@frames) }

// Whether a cell is within the patch's times and pitches.
pub spec fn Patch.spans(self, cell: Place) -> Bool {
  @first_frame <= cell.frame < @first_frame + @frames and @low_band <= cell.band <= @high_band
}

pub spec fn Patch.is_cut_from(self, shape: Shape) -> Bool {
  @first_frame == shape.first_frame
    and @frames == shape.rows.size
    and (@is_well_formed() or not grid.is_run(bands_of(shape.rows)))
    and every cell: Place {
      if shape.has(cell) { @spans(cell) }
    }
}

// Whether each is well formed, and inside a night of this many frames.
pub spec fn are_valid(patches: [Patch], frames: Int) -> Bool {
  every patch in patches {
    patch.is_well_formed() and patch.first_frame + patch.frames <= frames
  }
}

pub spec fn are_in_order(patches: [Patch]) -> Bool {
  every i in 1..patches.size { patches[i - 1].first_frame <= patches[i].first_frame }
}

// The bytes that a patch takes in a saved night, apart from its body.
pub const label_size = 18

pub fn Patch.saved_size(self) -> Size { label_size + @body.size }

const band_bits = 6
const step_bits = 6

// The steps that coefficients can be rounded to, which are 3 dB apart.
const steps: List<F32> = List.filled_by(1 << step_bits, code => F32(2.0.pow(F64(code) / 2.0)))

// No coefficient of 16-bit sound reaches 2^20, so with its sign it never takes more bits than this.
const max_width = 21

// `width_for` keeps the part of each code that's above its width to at most this.
const max_quotient = 15

pub type Width = Int where 0 <= it <= max_width

// Rounds and packs a shape's cells. Each band's step is about the amplitude of its background, so
// that the rounding is some 11 dB quieter than the noise that was there anyway.
pub fn encode(
  shape: Shape,
  score: u32,
  cell_at: fn(Size, Band) -> Cell,
  background_at: fn(Size, Band) -> F32,
) -> Patch {
  require not shape.rows.is_empty(), not shape.rows.has(0)
  claim result.is_cut_from(shape) and result.score == score

  var bits = low_bits.Writer.new(), previous = u64(0), seen = u64(0)
  var scales = [F32(0); bands], widths: [Width; bands] = [0; bands]
  for i, row in shape.rows {
    invariant every j in 0..i { shape.rows[j] & seen == shape.rows[j] }
    invariant seen == bands_of(shape.rows[..i])
    invariant every body: List<u8> {
      if begins(bits, body) {
        after_rows(body, layout.start(), shape.rows.size) == after_rows(
          body,
          Progress { position: bits.position(), row: previous, seen, widths },
          shape.rows.size - i,
        )
      }
    }

    frame = Int(shape.first_frame) + i
    spec before = bits
    spec done = Progress { position: bits.position(), row: previous, seen, widths }
    write_bands(edit bits, row, previous)
    write_steps(edit bits, row & ~seen, edit scales, band => background_at(frame, band))
    write_cells(edit bits, row, scales, edit widths, band => cell_at(frame, band))
    prove every body: List<u8> {
      if begins(bits, body) {
        begins(before, body)
          and after_row(body, done)
            == Progress { position: bits.position(), row, seen: seen | row, widths }
      }
    }

    previous = row
    seen |= row
  }

  prove every row in shape.rows {
    every band: Band {
      if has_band(row, band) { seen.trailing_zeros() <= band < seen.bit_width() }
    }
  } by {
    grid.ends_bound_bands(row, seen)
  }

  prove if grid.is_run(seen) {
    seen == grid.band_range(seen.trailing_zeros(), seen.bit_width() - 1)
  } by {
    grid.lowest_run_comes_off(seen, seen)
  }

  // A patch is held all night, so it gives back the memory that it didn't fill.
  var body = fields.finish(bits)
  body.shrink_to_fit()

  Patch {
    first_frame: shape.first_frame,
    frames: u32(shape.rows.size),
    score,
    low_band: seen.trailing_zeros(),
    high_band: seen.bit_width() - 1,
    body,
  }
}

fn step_code(background: F32) -> Int {
  background.log2().round().to_int(0, steps.size - 1)
    else panic("a background is between the floor and full scale")
}

fn write_bands(edit bits: low_bits.Writer, row: u64, previous: u64) {
  spec at = (old bits).position()
  proved require row != 0
  claim every body: List<u8> {
    if begins(bits, body) {
      begins(old bits, body) and after_bands(body, at, previous) == (bits.position(), row)
    }
  }

  put(edit bits, Int(row != previous), 1)
  if row != previous { write_runs(edit bits, row) }
}

fn write_runs(edit bits: low_bits.Writer, row: u64) {
  spec at = (old bits).position()
  proved require row != 0
  claim every body: List<u8> {
    if begins(bits, body) {
      begins(old bits, body) and after_runs(body, at, 0, 32) == (bits.position(), row)
    }
  }

  var left = row
  spec var count = 0
  while left != 0 {
    invariant left & row == left
      and count >= 0
      and (left == 0 or left.trailing_zeros() >= 2 * count)
    invariant every body: List<u8> {
      if begins(bits, body) {
        begins(old bits, body)
          and after_runs(body, at, 0, 32)
            == if left == 0 {
              some((bits.position(), row))
            } else {
              after_runs(body, bits.position(), row ^ left, 32 - count)
            }
      }
    }

    proof grid.lowest_run_comes_off(left, row)
    run = grid.lowest_run(left)
    left ^= run
    put(edit bits, run.trailing_zeros(), band_bits)
    put(edit bits, run.bit_width() - 1, band_bits)
    put(edit bits, Int(left != 0), 1)
    spec count += 1
  }
}

inline fn write_steps(
  edit bits: low_bits.Writer,
  new: u64,
  edit scales: [F32; bands],
  background_at: fn(Band) -> F32,
) {
  spec end = (old bits).position() + 6 * band_count(new)
  claim bits.position() == end
  claim every body: List<u8> {
    if begins(bits, body) { begins(old bits, body) }
  }

  for band in bands_in(new) {
    invariant end == bits.position() + 6 * band_count(_rest.left)

    code = step_code(background_at(band))
    put(edit bits, code, step_bits)
    scales[band] = 1.0 / steps[code]
  }
}

inline fn write_cells(
  edit bits: low_bits.Writer,
  row: u64,
  scales: [F32; bands],
  edit widths: [Width; bands],
  cell_at: fn(Band) -> Cell,
) {
  spec at = (old bits).position()
  claim every body: List<u8> {
    if begins(bits, body) {
      begins(old bits, body) and after_cells(body, at, old widths, row) == (bits.position(), widths)
    }
  }

  for band in bands_in(row) {
    invariant every body: List<u8> {
      if begins(bits, body) {
        begins(old bits, body)
          and after_cells(body, at, old widths, row)
            == after_cells(body, bits.position(), widths, _rest.left)
      }
    }

    write_cell(edit bits, cell_at(band), scales[band], edit widths[band])
  }
}

// Writes a cell in a Rice code, whose width is given as a change from the band's last cell.
inline fn write_cell(edit bits: low_bits.Writer, cell: Cell, scale: F32, edit last_width: Width) {
  spec at = (old bits).position()
  claim every body: List<u8> {
    if begins(bits, body) {
      begins(old bits, body)
        and after_cell(body, at, old last_width) == (bits.position(), last_width)
    }
  }

  var codes = [0; cell_size]
  for i in 0..cell_size {
    rounded = (cell[i] * scale).round_half_even().to_int(1 - (1 << 20), (1 << 20) - 1)
      else panic("a coefficient of 16-bit sound is under 2^20")
    codes[i] = Int(zigzag(rounded))
  }

  width = width_for(codes.sum())
  change = Int(zigzag(width - last_width))
  prove width == last_width + layout.signed(change)
  prove every code in codes { 0 <= code <= codes.sum() }
  put_unary(edit bits, change)
  last_width = width
  write_codes(edit bits, codes, width)
}

inline fn write_codes(edit bits: low_bits.Writer, codes: [Int; cell_size], width: Width) {
  spec at = (old bits).position()
  proved require every code in codes { code >> width <= max_quotient }
  claim every body: List<u8> {
    if begins(bits, body) {
      begins(old bits, body) and after_codes(body, at, width, 8) == (bits.position(), width)
    }
  }

  for i, code in codes {
    invariant every body: List<u8> {
      if begins(bits, body) {
        begins(old bits, body)
          and after_codes(body, at, width, 8) == after_codes(body, bits.position(), width, 8 - i)
      }
    }

    put_unary(edit bits, code >> width)
    put(edit bits, code, width)
  }
}

fn width_for(sum_of_codes: Size) -> Width {
  claim every code in 0..=sum_of_codes { code >> result <= max_quotient }

  u64(sum_of_codes / (max_quotient + 1)).bit_width()
}

// The failure for a body that `encode` can't have written.
pub data Garbled {}

// Reads a patch's body a row at a time.
pub type Reader {
  pub readonly body: ProofOnly<List<u8>>,
  bits: low_bits.Reader,
  row: u64 = 0,
  seen: u64 = 0,
  steps: [F32; bands] = [0.0; bands],
  widths: [Width; bands] = [0; bands],
}
  claim is_reading(@bits, @body)

pub spec fn Reader.progress(self) -> Progress {
  Progress { position: @bits.position, row: @row, seen: @seen, widths: @widths }
}

// Whether this many more rows can be read.
pub spec fn Reader.has_rows(self, count: Int) -> Bool {
  after_rows(@body, @progress(), count) is not none
}

pub fn Reader.new(body: [u8]) -> Reader {
  claim result.body == body and result.progress() == layout.start()

  Reader { body: proof_only(body), bits: low_bits.reader(body) }
}

// Calls `visit` with each cell of the next row.
pub fn Reader.next_row(edit self, visit: fn(Band, Cell)) fails Garbled {
  spec expected = after_row(old @body, (old self).progress())
  claim @body == old @body
  claim if succeeds { expected == @progress() } else { expected is none }

  {
    if @bits.unsigned(1) == 1 { @row = read_runs(edit @bits, @body) }
    read_steps(edit @bits, @row & ~@seen, edit @steps, @body)
    @seen |= @row
    spec end = after_cells(@body, @bits.position, @widths, @row)
    for band in bands_in(@row) {
      invariant is_reading(@bits, @body)
        and end == after_cells(@body, @bits.position, @widths, _rest.left)

      visit(band, read_cell(edit @bits, @steps[band], edit @widths[band], @body))
    }
  } catch _ {
    fail Garbled {}
  }
}

inline fn read_steps(
  edit bits: low_bits.Reader,
  new: u64,
  edit found: [F32; bands],
  body: ProofOnly<List<u8>>,
) {
  spec end = old bits.position + 6 * band_count(new)
  proved require is_reading(bits, body)
  claim is_reading(bits, body)
  claim if succeeds { bits.position == end } else { end > 8 * body.size }

  for band in bands_in(new) {
    invariant is_reading(bits, body) and end == bits.position + 6 * band_count(_rest.left)

    found[band] = steps[bits.unsigned(step_bits)]
  }
}

fn read_runs(edit bits: low_bits.Reader, body: ProofOnly<List<u8>>) -> u64 {
  spec expected = after_runs(body, old bits.position, 0, 32)
  proved require is_reading(bits, body)
  claim is_reading(bits, body)
  claim if succeeds { expected == (bits.position, result) } else { expected is none }

  var row = u64(0)
  for run in 0..bands / 2 {
    invariant is_reading(bits, body) and expected == after_runs(body, bits.position, row, 32 - run)

    low = bits.unsigned(band_bits)
    high = bits.unsigned(band_bits)
    if low > high { break }
    row |= grid.band_range(low, high)
    if bits.unsigned(1) == 0 { return row }
  }

  fail Garbled {}
}

inline fn read_cell(
  edit bits: low_bits.Reader,
  step: F32,
  edit width: Width,
  body: ProofOnly<List<u8>>,
) -> Cell {
  spec expected = after_cell(body, old bits.position, old width)
  proved require is_reading(bits, body)
  claim is_reading(bits, body)
  claim if succeeds { expected == (bits.position, width) } else { expected is none }

  proof fields.peek_has_unary(bits.peek(), body, bits.position)
  change = bits.peek().trailing_zeros()
  prove from_zigzag(u64(change)) == layout.signed(change)
  width = Width.of(width + from_zigzag(u64(change))) else fail Garbled {}
  bits.skip(change + 1)

  var cell = [F32(0); cell_size]
  for i in 0..cell_size {
    invariant expected == after_codes(body, bits.position, width, 8 - i)

    word = bits.peek()
    proof fields.peek_has_unary(word, body, bits.position)
    quotient = word.trailing_zeros()
    if quotient > max_quotient { fail Garbled {} }
    prove expected == after_codes(body, bits.position + quotient + 1 + width, width, 7 - i)
    bits.skip(quotient + 1 + width)
    remainder = (word >> (quotient + 1)) & ((u64(1) << width) - 1)
    cell[i] = F32(from_zigzag((u64(quotient) << width) | remainder)) * step
  }

  cell
}

pub spec fn Patch.is_well_formed(self) -> Bool {
  opaque

  claim if result {
    @frames > 0 and after_rows(@body, layout.start(), @frames) is not none
  }

  @frames > 0
    and after_rows(@body, layout.start(), @frames) is some(end)
    and end.seen == grid.band_range(@low_band, @high_band)
    and 8 * @body.size < end.position + 8
}

// Returns whether the body has just the rows and the bands that the patch says it has.
pub fn Patch.is_whole(self) -> Bool {
  claim never panics
  claim terminates
  claim result == @is_well_formed()

  var reader = Reader.new(@body)
  for row in 0..@frames {
    invariant after_rows(@body, layout.start(), @frames)
      == after_rows(@body, reader.progress(), @frames - row)

    reader.next_row((_, _) => {}) catch _ { return false }
  }

  @frames > 0
    and reader.seen == grid.band_range(@low_band, @high_band)
    and reader.bits.remaining() < 8
}
