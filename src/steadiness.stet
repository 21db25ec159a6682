// Says which bands have been raised for so long, with hardly a pause, that their sound is steady.

import ./grid { Band, bands }

// A pause makes up for this many raised frames, so calls that fill under four fifths of the time
// never count as steady.
const pause_worth: u32 = 4

pub type Steadiness {
  steady_frames: u32,           // A band is steady when its count reaches this.
  cycle_frames: u32,            // A dip that's shorter than this is the mains' buzz, and no pause.
  raised_frames: [u32; bands],  // Each band's count, less what its pauses have made up for.
  dip_frames: [u32; bands],     // How long ago each band was raised, up to a cycle.
}

pub fn Steadiness.new(steady_frames: u32, cycle_frames: u32) -> Steadiness {
  Steadiness {
    steady_frames,
    cycle_frames,
    raised_frames: [0; bands],
    dip_frames: [cycle_frames; bands],
  }
}

// Counts the next frame. A dip counts as raised until it has lasted a whole cycle.
pub inline fn Steadiness.count(edit self, is_raised: fn(Band) -> Bool) {
  cycle = @cycle_frames

  // Then it was a pause from its start. So each of its frames is worth a pause's, and all but the
  // last, which were counted as raised, are taken back.
  miscounted = cycle - 1
  whole_dip = cycle * pause_worth + miscounted
  for band in 0..bands {
    (before, dip_before) = (@raised_frames[band], @dip_frames[band])
    dip = if is_raised(band) { 0 } else { min(dip_before + 1, cycle) }
    longer = min(before + 1, @steady_frames)
    shorter = before - min(before, if dip_before < cycle { whole_dip } else { pause_worth })
    @raised_frames[band] = if dip < cycle { longer } else { shorter }
    @dip_frames[band] = dip
  }
}

pub inline fn Steadiness.is_steady(self, band: Band) -> Bool {
  @raised_frames[band] >= @steady_frames
}

pub fn Steadiness.has_steady_band(self) -> Bool { @raised_frames.has(@steady_frames) }
