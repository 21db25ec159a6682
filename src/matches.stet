// Listens for each target in the loud cells, and finds the stretches that match it.

import ./grid
import ./targets { Pattern, TargetIndex }

// A likely call of one target, without any padding. It ends just before `end_frame`.
pub data Match { target: TargetIndex, bands: u64, first_frame: u32, end_frame: u32 }

// This runs from one frame with a loud cell in a target's bands to the latest such frame.
data Stretch { first_frame: Size, end_frame: Size, narrow_frames: Size }

// Listens for one target.
type Listener { target: TargetIndex, pattern: Pattern, stretch: Stretch? = none }

pub type Matcher { listeners: List<Listener>, pub readonly frames: Size = 0 }
  claim every listener in @listeners { listener.is_within(@frames) }

spec fn Listener.is_within(self, frames: Int) -> Bool {
  if @stretch is some(stretch) { stretch.first_frame < frames } else { true }
}

pub spec fn all_start_before(found: [Match], frame: Int) -> Bool {
  every each in found { each.first_frame < frame }
}

pub fn Matcher.new(patterns: [Pattern]) -> Matcher {
  Matcher {
    listeners: List.filled_by(patterns.size, i => Listener { target: i, pattern: patterns[i] }),
  }
}

// Takes the next frame's loud bands, and adds any matches that have now ended to `found`.
pub fn Matcher.hear(edit self, loud: u64, edit found: List<Match>) {
  claim @frames == old @frames + 1
  claim if all_start_before(old found, @frames) { all_start_before(found, @frames) }

  for edit listener in @listeners {
    if listener.hear(@frames, loud) is some(each) { found.push(each) }
  }

  @frames += 1
}

// Returns the matches that the night's end ends.
pub fn Matcher.finish(edit self) -> List<Match> {
  claim all_start_before(result, @frames) and @frames == old @frames

  var found = List<Match>()
  for edit listener in @listeners {
    if listener.end_stretch() is some(each) { found.push(each) }
  }

  found
}

fn Listener.hear(edit self, frame: Size, loud: u64) -> Match? {
  if loud & @pattern.bands == 0 {
    pause = frame + 1 - (try @stretch).end_frame
    return if pause > @pattern.longest_pause { @end_stretch() } else { none }
  }

  var stretch = @stretch else Stretch { first_frame: frame, end_frame: frame, narrow_frames: 0 }
  stretch.end_frame = frame + 1
  stretch.narrow_frames += Int(is_narrow(loud, @pattern))
  @stretch = stretch
  none
}

fn Listener.end_stretch(edit self) -> Match? {
  stretch = try @stretch.take()
  if not stretch.fits(@pattern) { return none }
  Match {
    target: @target,
    bands: @pattern.bands,
    first_frame: u32(stretch.first_frame),
    end_frame: u32(stretch.end_frame),
  }
}

fn Stretch.fits(self, pattern: Pattern) -> Bool {
  frames = @end_frame - @first_frame
  pattern.shortest <= frames <= pattern.longest and 100 * @narrow_frames >= pattern.share * frames
}

// Whether a frame has a loud cell in a target's bands, and no run that's too wide overlaps them.
pub fn is_narrow(loud: u64, pattern: Pattern) -> Bool {
  var left = loud
  while left & pattern.bands != 0 {
    run = grid.lowest_run(left)
    left ^= run
    if run & pattern.bands != 0 and run.count_ones() > pattern.widest { return false }
  }

  loud & pattern.bands != 0
}
