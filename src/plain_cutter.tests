// A slow model of all that a recorder does before its store. It holds the whole night, so it has
// no buffer or ring. It shares the stages themselves, which have their own tests.

import ./background { Background, Reading }
import ./grid { Cell, Spectrum, bands, batch_samples, cell_size, hop, lanes }
import ./matches { Match }
import ./mdct
import ./patch { Patch }
import ./plain_matcher
import ./score
import ./settings { Plan }
import ./shapes { Joiner, Shape, Sizes }

data Frame {
  cells: [Cell; bands],
  spectrum: Spectrum,
  has_gap: Bool,
  reading: Reading = Reading {},
}

pub data Findings { patches: List<Patch>, matches: List<Match> }

pub fn findings_in(sound: [i16], plan: Plan) -> Findings {
  var frames = List.filled_by(sound.size.ceil_div(hop) + 1, index => frame_at(sound, index))
  var tracker = Background.new(plan.tuning)
  (spectra, gaps) = (frames.map(frame => frame.spectrum), frames.map(frame => frame.has_gap))
  for i, edit frame in frames {
    if i % 16 == 0 {
      tracker.start_from(spectra[i..].first_items(16), gaps[i..].first_items(16), i == 0)
    }

    frame.reading = tracker.hear(frame.spectrum, frame.has_gap)
  }

  loud = frames.map(frame => frame.reading.loud)
  found = plain_matcher.matches_in(loud, plan.patterns)
  patches = shapes_in(loud, found, plan.sizes).map(shape => cut(shape, frames, found, plan))
  Findings { patches, matches: found }
}

fn cut(shape: Shape, frames: [Frame], found: [Match], plan: Plan) -> Patch {
  var best = score.of_shape(shape, plan.scoring, frame => frames[frame].reading)
  var listed = u16(0)
  for each in found {
    pattern = plan.patterns[each.target]
    for frame in Int(each.first_frame)..Int(each.end_frame) {
      row = shape.rows.get(frame - shape.first_frame) else continue
      for band in grid.bands_in(row & pattern.bands) {
        rise = frames[frame].rise(band) else continue
        listed |= u16(1) << each.target
        if not plain_matcher.is_narrow(frames[frame].reading.loud, pattern) { continue }
        earned = (100.0 * F64(rise).log10() * F64(pattern.weight)).round().to_int()
        best = max(best, u32(earned else panic("a rise is finite")))
      }
    }
  }

  var noise = [F32.infinity(); bands]
  for frame in frames[shape.first_frame..][..shape.rows.size] {
    for band, power in frame.reading.noise { noise[band] = min(noise[band], power) }
  }

  patch.encode(shape, best, (frame, band) => frames[frame].cells[band], noise, listed)
}

fn shapes_in(loud: [u64], found: [Match], sizes: Sizes) -> List<Shape> {
  var calls = List.filled(loud.size, u64(0))
  for each in found {
    for frame in each.first_frame..each.end_frame { calls[frame] |= each.bands }
  }

  matched = padded(calls, sizes)
  others = padded(without(loud, matched), sizes)
  joined(matched, sizes) + joined(without(others, matched), sizes)
}

fn without(rows: [u64], other: [u64]) -> List<u64> {
  List.filled_by(rows.size, i => rows[i] & ~other[i])
}

fn padded(rows: [u64], sizes: Sizes) -> List<u64> {
  var all = List.filled(rows.size, u64(0))
  for frame, row in rows {
    for near in max(frame - sizes.pad_frames, 0)..min(frame + sizes.pad_frames + 1, rows.size) {
      for shift in 0..=sizes.pad_bands { all[near] |= (row <<% shift) | (row >> shift) }
    }
  }

  all
}

fn joined(rows: [u64], sizes: Sizes) -> List<Shape> {
  var joiner = Joiner.new(Sizes { ..sizes, pad_frames: 0, pad_bands: 0 }), done = List<Shape>()
  for row in rows { joiner.push(row, edit done) }
  joiner.finish(edit done)
  done
}

// Transforms one frame by itself, in the first lane of a batch.
fn frame_at(sound: [i16], index: Size) -> Frame {
  var samples = [i16(0); batch_samples + hop]
  for i in 0..2 * hop { samples[i] = sound.get((index - 1) * hop + i) else 0 }

  var batch = grid.silent_batch, spectra = [grid.silent_spectrum; lanes]
  mdct.forward(samples, edit batch, edit spectra)

  var cells = [[F32(0); cell_size]; bands]
  for pitch in 0..hop {
    cells[pitch / cell_size][pitch % cell_size] = batch[pitch][0]
  }

  Frame { cells, spectrum: spectra[0], has_gap: background.has_gap(samples[..2 * hop]) }
}

fn Frame.rise(self, band: Int) -> F32? {
  if (@reading.loud >> band) & 1 == 0 { none } else { @reading.rises[band] }
}
