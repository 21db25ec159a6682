// Guesses how much noise is left in each band, once a loud one has ebbed.
//
// The background can't say. It takes seconds to fall, and under a call that began in the rain it
// stays at the rain's level for as long as the call lasts. So where the noise has ebbed in one
// band, it's taken to have ebbed in those beside it too.

import ./grid { Band, Powers, bands, noise_floor }

// Steady noise is hardly ever under this share of its background, so a cell that is shows the noise
// better than its background does.
const drop_ratio: F32 = 0.0625

// A band's noise has ebbed if it's under this share of the loudest that it has lately been.
const ebb_ratio: F32 = 0.25

// One band's noise may be this many times the next one's.
const slope: F32 = 2.0

pub type Ebb { loudest: Powers = [0.0; bands], fade: F32 }

// A loud background is remembered for about this long.
pub fn Ebb.new(memory_frames: F64) -> Ebb { Ebb { fade: F32((-1.0 / memory_frames).exp()) } }

// Takes the next frame's `rises` over its `background`, and the bands that a call hides. Returns
// each band's noise, which is just its `background` unless some has ebbed.
pub inline fn Ebb.hear(edit self, rises: Powers, background: Powers, hidden: u64) -> Powers {
  var ebbed = [F32(0); bands], count = u32(0)
  for band in 0..bands {
    @loudest[band] = max(@fade * @loudest[band], background[band])
    level = if rises[band] < drop_ratio { rises[band] * background[band] } else { background[band] }
    has_ebbed = level < ebb_ratio * @loudest[band]
    ebbed[band] = if has_ebbed { max(level, noise_floor) } else { F32.infinity() }
    count += u32(has_ebbed)
  }

  if count == 0 { background } else { spread(ebbed, background, hidden) }
}

// Carries the ebbed levels up and down through the bands. They cross a call unchanged, however wide
// it is.
fn spread(ebbed: Powers, take noise: Powers, hidden: u64) -> Powers {
  var from_below = F32.infinity(), from_above = F32.infinity()
  for up in 0..bands {
    down = bands - 1 - up
    from_below = min(from_below * slope_at(up, hidden), ebbed[up])
    from_above = min(from_above * slope_at(down, hidden), ebbed[down])
    noise[up] = min(noise[up], from_below)
    noise[down] = min(noise[down], from_above)
  }

  noise
}

fn slope_at(band: Band, hidden: u64) -> F32 {
  if (hidden >> band) & 1 == 1 { 1.0 } else { slope }
}
