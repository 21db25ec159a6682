// Reads a patch's body. Each reader claims to accept just the parts that layout.stet allows.

part of patch

// The failure for a body that `encode` can't have written.
pub data Garbled {}

// Reads a patch's body a row at a time.
pub type Reader {
  pub readonly body: ProofOnly<List<u8>>,
  bits: low_bits.Reader,
  row: u64 = 0,
  seen: u64 = 0,
  steps: [F32; bands] = [0.0; bands],
  widths: [Width; bands] = [0; bands],
}
  claim is_reading(@bits, @body)

pub spec fn Reader.progress(self) -> Progress {
  Progress { position: @bits.position, row: @row, seen: @seen, widths: @widths }
}

// Whether this many more rows can be read.
pub spec fn Reader.has_rows(self, count: Int) -> Bool {
  after_rows(@body, @progress(), count) is not none
}

pub fn Reader.new(body: [u8]) -> Reader {
  claim result.body == body and result.progress() == layout.start()

  Reader { body: proof_only(body), bits: low_bits.reader(body) }
}

// Calls `visit` with each cell of the next row.
pub fn Reader.next_row(edit self, visit: fn(Band, Cell)) fails Garbled {
  spec expected = after_row(old @body, (old self).progress())
  claim @body == old @body
  claim if succeeds { expected == @progress() } else { expected is none }

  {
    if @bits.unsigned(1) == 1 { @row = read_runs(edit @bits, @body) }
    read_steps(edit @bits, @row & ~@seen, edit @steps, @body)
    @seen |= @row
    spec end = after_cells(@body, @bits.position, @widths, @row)
    for band in bands_in(@row) {
      invariant is_reading(@bits, @body)
        and end == after_cells(@body, @bits.position, @widths, _rest.left)

      visit(band, read_cell(edit @bits, @steps[band], edit @widths[band], @body))
    }
  } catch _ {
    fail Garbled {}
  }
}

inline fn read_steps(
  edit bits: low_bits.Reader,
  new: u64,
  edit found: [F32; bands],
  body: ProofOnly<List<u8>>,
) {
  spec end = old bits.position + 6 * band_count(new)
  proved require is_reading(bits, body)
  claim is_reading(bits, body)
  claim if succeeds { bits.position == end } else { end > 8 * body.size }

  for band in bands_in(new) {
    invariant is_reading(bits, body) and end == bits.position + 6 * band_count(_rest.left)

    found[band] = steps[bits.unsigned(step_bits)]
  }
}

fn read_runs(edit bits: low_bits.Reader, body: ProofOnly<List<u8>>) -> u64 {
  spec expected = after_runs(body, old bits.position, 0, 32)
  proved require is_reading(bits, body)
  claim is_reading(bits, body)
  claim if succeeds { expected == (bits.position, result) } else { expected is none }

  var row = u64(0)
  for run in 0..bands / 2 {
    invariant is_reading(bits, body) and expected == after_runs(body, bits.position, row, 32 - run)

    low = bits.unsigned(band_bits)
    high = bits.unsigned(band_bits)
    if low > high { break }
    row |= grid.band_range(low, high)
    if bits.unsigned(1) == 0 { return row }
  }

  fail Garbled {}
}

inline fn read_cell(
  edit bits: low_bits.Reader,
  step: F32,
  edit width: Width,
  body: ProofOnly<List<u8>>,
) -> Cell {
  spec expected = after_cell(body, old bits.position, old width)
  proved require is_reading(bits, body)
  claim is_reading(bits, body)
  claim if succeeds { expected == (bits.position, width) } else { expected is none }

  proof fields.peek_has_unary(bits.peek(), body, bits.position)
  change = bits.peek().trailing_zeros()
  prove from_zigzag(u64(change)) == layout.signed(change)
  width = Width.of(width + from_zigzag(u64(change))) else fail Garbled {}
  bits.skip(change + 1)

  var cell = [F32(0); cell_size]
  for i in 0..cell_size {
    invariant expected == after_codes(body, bits.position, width, 8 - i)

    word = bits.peek()
    proof fields.peek_has_unary(word, body, bits.position)
    quotient = word.trailing_zeros()
    if quotient > max_quotient { fail Garbled {} }
    prove expected == after_codes(body, bits.position + quotient + 1 + width, width, 7 - i)
    bits.skip(quotient + 1 + width)
    remainder = (word >> (quotient + 1)) & ((u64(1) << width) - 1)
    cell[i] = F32(from_zigzag((u64(quotient) << width) | remainder)) * step
  }

  cell
}
