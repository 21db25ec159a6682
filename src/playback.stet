// Rebuilds any stretch of a night from its patches and its levels.

import ./grid { Batch, Lane, bands, batch_samples, cell_size, hop, lanes }
import ./layout
import ./levels { Levels }
import ./mdct { Inverse }
import ./patch { Patch, Reader }
import ./timeline { max_length }

// What's played in the cells that no kept patch has.
pub type Fill = noise | silence

// A patch that's being played, and the frame of its next row.
type Voice { reader: Reader, frame: Size, end_frame: Size }
  claim @reader.has_rows(@end_frame - @frame)

// Returns the samples from `first` up to `end`. The patches are in the order that they start.
// If this were `pub`, each program that imports the package would have to redo its callers' proofs.
internal fn render(
  patches: [Patch],
  levels: Levels,
  first: Size,
  end: Size,
  fill: Fill,
) -> List<i16> {
  proved require first <= end <= max_length, every each in patches { each.is_well_formed() }
  proved require end == 0 or levels.cover(end.ceil_div(hop) + 1)
  claim never panics
  claim terminates
  claim result.size == end - first

  var sound = List<i16>()
  if first == end { return sound }
  sound.reserve(end - first)

  var batch = grid.silent_batch, samples = [i16(0); batch_samples], inverse = Inverse.new()
  var waiting = patches, voices = List<Voice>()
  end_frame = end.ceil_div(hop) + 1
  for frame in first / hop..end_frame by lanes {
    invariant every each in waiting { each.is_well_formed() }
    invariant sound.size == max((frame - 1) * hop - first, 0)

    next_batch = frame + lanes
    started = waiting.find_where(each => each.first_frame >= next_batch) else waiting.size
    for each in waiting[..started] {
      if each.end_frame() > frame { voices.push(Voice.new(each)) }
    }

    waiting = waiting[started..]
    match fill {
      :noise => fill_with_noise(edit batch, levels, frame, min(end_frame - frame, lanes))
      :silence => batch = grid.silent_batch
    }

    for edit voice in voices { voice.write_to(edit batch, frame) }
    voices.retain(voice => voice.frame < voice.end_frame)

    inverse.run(edit batch, edit samples)
    offset = (frame - 1) * hop
    sound.extend(samples[max(first - offset, 0)..min(end - offset, batch_samples)])
  }

  sound
}

fn Voice.new(patch: Patch) -> Voice {
  proved require patch.is_well_formed()

  Voice { reader: Reader.new(patch.body), frame: patch.first_frame, end_frame: patch.end_frame() }
}

// Writes the rows that fall in a batch. Any before it still have to be read, to get past them.
fn Voice.write_to(edit self, edit batch: Batch, batch_frame: Size) {
  claim never panics

  for frame in @frame..min(@end_frame, batch_frame + lanes) {
    invariant @reader.has_rows(@end_frame - @frame) and @frame == frame

    prove layout.after_row(@reader.body, @reader.progress()) is not none
    @reader.next_row((band, cell) => {
      lane = Lane.of(frame - batch_frame) else return
      for i, x in cell { batch[band * cell_size + i][lane] = x }
    }) catch _ {
      panic("a night's patches were packed here, or checked as it was loaded")
    }

    @frame = frame + 1
  }
}

// The noise depends only on the frame and the pitch, so stretches that are played apart still join.
simd fn fill_with_noise(edit batch: Batch, levels: Levels, first_frame: Size, frames: Size) {
  require frames <= lanes
  proved require first_frame <= max_length, levels.cover(first_frame + frames)
  claim never panics

  var seeds = [u32(0); lanes], scales = [F32(0); lanes]
  for k in 0..lanes { seeds[k] = scrambled(u32.wrap(first_frame + k)) }
  for band in 0..bands {
    for k in 0..frames {
      scales[k] = levels.amplitude(first_frame + k, band) * unit_scale
    }

    for pitch in band * cell_size..(band + 1) * cell_size {
      key = u32(pitch) *% 0x9e37_79b9
      for k in 0..lanes {
        batch[pitch][k] = F32(i32.wrap(scrambled(seeds[k] +% key))) * scales[k]
      }
    }
  }
}

// This gives evenly spread i32s a mean square of 1.
const unit_scale = F32(3.0.sqrt() / F64(1 << 31))

// MurmurHash3's final mix.
inline fn scrambled(n: u32) -> u32 {
  a = (n ^ (n >> 16)) *% 0x85eb_ca6b
  b = (a ^ (a >> 13)) *% 0xc2b2_ae35
  b ^ (b >> 16)
}
