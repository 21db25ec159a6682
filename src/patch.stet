// A patch is a shape and the rounded coefficients of its cells. It needs nothing from any other
// patch, so each can be dropped by itself. FORMAT.md describes the bits.

part packing, unpacking

import leb128 { from_zigzag, zigzag }
import cursor/low_bits
import ./fields { begins, is_reading, put, put_unary, unary_at }
import ./grid { Band, Cell, Powers, bands, bands_in, cell_size, has_band }
import ./layout {
  Progress, after_bands, after_cell, after_cells, after_codes, after_row, after_rows, after_runs,
  band_count,
}
import ./shapes { Place, Shape, bands_of }
import ./targets { TargetSet }

pub data Patch {
  first_frame: u32,
  frames: u32,
  score: u32,
  low_band: Band,
  high_band: Band,
  body: List<u8>,
  targets: TargetSet = 0,  // Those that have a match's loud cell in it.
}

pub fn Patch.end_frame(self) -> Size { Int(@first_frame) + Int(@frames) }

// Whether a cell is within the patch's times and pitches.
pub spec fn Patch.spans(self, cell: Place) -> Bool {
  @first_frame <= cell.frame < @first_frame + @frames and @low_band <= cell.band <= @high_band
}

pub spec fn Patch.is_cut_from(self, shape: Shape) -> Bool {
  @first_frame == shape.first_frame
    and @frames == shape.rows.size
    and @low_band == bands_of(shape.rows).trailing_zeros()
    and @high_band == bands_of(shape.rows).bit_width() - 1
    and (@is_well_formed() or not grid.is_run(bands_of(shape.rows)))
    and every cell: Place {
      if shape.has(cell) { @spans(cell) }
    }
}

// Whether each is well formed, and inside a night of this many frames.
pub spec fn are_valid(patches: [Patch], frames: Int) -> Bool {
  every patch in patches {
    patch.is_well_formed() and patch.first_frame + patch.frames <= frames
  }
}

// Whether they list no targets but the first `count`.
pub spec fn list_only(patches: [Patch], count: Int) -> Bool {
  every patch in patches { patch.targets.bit_width() <= count }
}

pub spec fn are_in_order(patches: [Patch]) -> Bool {
  every i in 1..patches.size { patches[i - 1].first_frame <= patches[i].first_frame }
}

// The bytes that a patch takes in a saved night, apart from its body and any targets.
pub const label_size = 18
const targets_size = 2

pub fn Patch.saved_size(self) -> Size {
  claim result == @size()

  label_size + @body.size + if @targets == 0 { 0 } else { targets_size }
}

// The bytes that FORMAT.md gives it.
pub spec fn Patch.size(self) -> Int {
  18 + @body.size + if @targets == 0 { 0 } else { 2 }
}

const band_bits = 6
const step_bits = 6

// The steps that coefficients can be rounded to, which are 3 dB apart.
const steps: List<F32> = List.filled_by(1 << step_bits, code => F32(2.0.pow(F64(code) / 2.0)))

// No coefficient of 16-bit sound reaches 2^20, so with its sign it never takes more bits than this.
const max_width = 21

// `width_for` keeps the part of each code that's above its width to at most this.
const max_quotient = 15

pub type Width = Int where 0 <= it <= max_width

// What `is_whole` tests.
pub spec fn Patch.is_well_formed(self) -> Bool {
  opaque

  claim if result {
    @frames > 0 and after_rows(@body, layout.start(), @frames) is not none
  }

  @frames > 0
    and after_rows(@body, layout.start(), @frames) is some(end)
    and end.seen == grid.band_range(@low_band, @high_band)
    and 8 * @body.size < end.position + 8
}

// Returns whether the body has just the rows and the bands that the patch says it has.
pub fn Patch.is_whole(self) -> Bool {
  claim never panics
  claim terminates
  claim result == @is_well_formed()

  var reader = Reader.new(@body)
  for row in 0..@frames {
    invariant after_rows(@body, layout.start(), @frames)
      == after_rows(@body, reader.progress(), @frames - row)

    reader.next_row((_, _) => {}) catch _ { return false }
  }

  @frames > 0
    and reader.seen == grid.band_range(@low_band, @high_band)
    and reader.bits.remaining() < 8
}
