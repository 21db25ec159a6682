// Evens out the mains' buzz, by taking means over its cycle.
//
// A buzz comes in pulses, and at a high rate some frames fall between them. Frame by frame, the
// background would take the pulses for calls, and sink to what's between them.

import ./grid { Spectrum, bands, cell_size }

// A ring of the last cycle's frames.
pub type Cycle {
  frames: List<Spectrum>,
  oldest: Size = 0,  // Where the next one goes.
}

pub fn Cycle.new(cycle_frames: Size) -> Cycle {
  Cycle { frames: List.filled(cycle_frames, grid.silent_spectrum) }
}

pub inline fn Cycle.add(edit self, frame: Spectrum) {
  @frames[@oldest] = frame
  @oldest = (@oldest + 1) % @frames.size
}

pub inline fn Cycle.mean(self) -> Spectrum { mean_of(@frames) }

// Returns the mean of each cycle's worth of consecutive frames, or of them all if they're fewer.
pub fn cycle_means(frames: [Spectrum], cycle_frames: Size) -> List<Spectrum> {
  size = min(cycle_frames, frames.size)
  List.filled_by(frames.size - size + 1, at => mean_of(frames[at..at + size]))
}

inline fn mean_of(frames: [Spectrum]) -> Spectrum {
  var mean = grid.silent_spectrum
  share = 1.0 / F32(frames.size)
  for frame in frames {
    for i in 0..cell_size {
      for band in 0..bands { mean[i][band] += share * frame[i][band] }
    }
  }

  mean
}
