// Cuts patches out of batches of sound. It remembers enough frames to pack a shape once it's
// complete.

import ./background { Background }
import ./grid { Band, Batch, Cell, Powers, bands, batch_samples, cell_size, hop, lanes }
import ./levels { Meter }
import ./mdct
import ./patch { Patch }
import ./score { Weights }
import ./settings { Plan }
import ./shapes { Joiner, Shape }

// What's remembered of a batch. The last three have an item for each frame.
type Heard {
  coefficients: Batch = grid.silent_batch,
  powers: [Powers; lanes] = [[0.0; bands]; lanes],
  backgrounds: [Powers; lanes] = [[0.0; bands]; lanes],
  loud: [u64; lanes] = [0; lanes],
}

pub type Cutter {
  pub readonly frames: Size,
  history: List<Heard>,  // This is a ring.
  background: Background,
  joiner: Joiner,
  weights: Weights,
}

pub fn Cutter.new(plan: Plan) -> Cutter {
  // A shape is complete at most this many frames after its first. The ring has one more batch than
  // those need, since a new batch overwrites an old one all at once.
  reach = min(plan.sizes.max_frames + plan.sizes.pad_frames, plan.timeline.frames())
  Cutter {
    frames: 0,
    history: List.filled(reach.ceil_div(lanes) + 1, Heard {}),
    background: Background.new(plan.tuning),
    joiner: Joiner.new(plan.sizes),
    weights: plan.weights,
  }
}

// Hears a batch's first `frames` frames, and returns the patches that they complete. Only a night's
// last batch may be short.
pub fn Cutter.hear(
  edit self,
  samples: [i16; batch_samples + hop],
  frames: Size,
  edit meter: Meter,
) -> List<Patch> {
  require 1 <= frames <= lanes, @frames % lanes == 0
  claim meter.levels.codes.size == (old meter).levels.codes.size

  slot = @slot_of(@frames)
  edit heard = @history[slot]
  mdct.forward(samples, edit heard.coefficients, edit heard.powers)
  if @frames == 0 { @background.start_from(heard.powers[..frames]) }

  var complete = List<Shape>()
  for lane in 0..frames {
    heard.backgrounds[lane] = @background.powers
    heard.loud[lane] = @background.hear(heard.powers[lane])
    meter.add(heard.powers[lane], heard.backgrounds[lane], heard.loud[lane])
    @joiner.push(heard.loud[lane], edit complete)
  }

  @frames += frames
  complete.map(shape => @pack(shape))
}

// Returns the patches that were still growing when the night ended.
pub fn Cutter.finish(edit self) -> List<Patch> {
  var complete = List<Shape>()
  @joiner.finish(edit complete)
  complete.map(shape => @pack(shape))
}

fn Cutter.pack(self, shape: Shape) -> Patch {
  patch.encode(
    shape,
    score.of_shape(shape, @weights, (frame, band) => @rise_at(frame, band)),
    (frame, band) => @cell_at(frame, band),
    (frame, band) => @history[@slot_of(frame)].backgrounds[frame % lanes][band],
  )
}

fn Cutter.slot_of(self, frame: Size) -> Size { frame / lanes % @history.size }

fn Cutter.rise_at(self, frame: Size, band: Band) -> F32? {
  heard = @history[@slot_of(frame)]
  lane = frame % lanes
  if (heard.loud[lane] >> band) & 1 == 0 { return none }
  heard.powers[lane][band] / heard.backgrounds[lane][band]
}

fn Cutter.cell_at(self, frame: Size, band: Band) -> Cell {
  heard = @history[@slot_of(frame)]
  var cell = [F32(0); cell_size]
  for i in 0..cell_size {
    cell[i] = heard.coefficients[band * cell_size + i][frame % lanes]
  }

  cell
}
