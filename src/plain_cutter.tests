// A slow model of all that a recorder does before its store. It holds the whole night, so it has
// no buffer or ring. It shares the stages themselves, which have their own tests.

import ./background { Background, Reading }
import ./grid { Cell, Spectrum, bands, batch_samples, cell_size, hop, lanes }
import ./mdct
import ./patch { Patch }
import ./score
import ./settings { Plan }
import ./shapes { Joiner, Shape }

data Frame {
  cells: [Cell; bands],
  spectrum: Spectrum,
  has_gap: Bool,
  reading: Reading = Reading {},
}

pub fn patches_in(sound: [i16], plan: Plan) -> List<Patch> {
  var frames = List.filled_by(sound.size.ceil_div(hop) + 1, index => frame_at(sound, index))
  var tracker = Background.new(plan.tuning), joiner = Joiner.new(plan.sizes), found = List<Shape>()
  (spectra, gaps) = (frames.map(frame => frame.spectrum), frames.map(frame => frame.has_gap))
  for i, edit frame in frames {
    if i % 16 == 0 {
      tracker.start_from(spectra[i..].first_items(16), gaps[i..].first_items(16), i == 0)
    }

    frame.reading = tracker.hear(frame.spectrum, frame.has_gap)
    joiner.push(frame.reading.loud, edit found)
  }

  joiner.finish(edit found)
  found.map(
    shape => patch.encode(
      shape,
      score.of_shape(shape, plan.scoring, (frame, band) => frames[frame].rise(band)),
      (frame, band) => frames[frame].cells[band],
      (frame, band) => frames[frame].reading.quiet[band],
    )
  )
}

// Transforms one frame by itself, in the first lane of a batch.
fn frame_at(sound: [i16], index: Size) -> Frame {
  var samples = [i16(0); batch_samples + hop]
  for i in 0..2 * hop { samples[i] = sound.get((index - 1) * hop + i) else 0 }

  var batch = grid.silent_batch, spectra = [grid.silent_spectrum; lanes]
  mdct.forward(samples, edit batch, edit spectra)

  var cells = [[F32(0); cell_size]; bands]
  for pitch in 0..hop {
    cells[pitch / cell_size][pitch % cell_size] = batch[pitch][0]
  }

  Frame { cells, spectrum: spectra[0], has_gap: background.has_gap(samples[..2 * hop]) }
}

fn Frame.rise(self, band: Int) -> F32? {
  if (@reading.loud >> band) & 1 == 0 { none } else { @reading.rises[band] }
}
