// Listens for each target in the loud cells, and finds the stretches that match it.

import ./grid { stands_apart }
import ./likeness {
  copies, ending, is_any_match, is_match, is_quiet, is_stretch_so_far, narrow_count,
}
import ./targets { Pattern, TargetIndex }

// A likely call of one target, without any padding. It ends just before `end_frame`.
pub data Match { target: TargetIndex, bands: u64, first_frame: u32, end_frame: u32 }

// This runs from one frame with a loud cell in a target's bands to the latest such frame.
data Stretch { first_frame: Size, end_frame: Size, narrow_frames: Size }

// Listens for one target.
type Listener { target: TargetIndex, pattern: Pattern, stretch: Stretch? = none }

pub type Matcher { listeners: List<Listener>, pub readonly frames: Size = 0 }
  claim every listener in @listeners { listener.is_within(@frames) }
  claim every i, listener in @listeners { listener.target == i }

spec fn Listener.is_within(self, frames: Int) -> Bool {
  if @stretch is some(stretch) { stretch.first_frame < frames } else { true }
}

pub spec fn all_start_before(found: [Match], frame: Int) -> Bool {
  every each in found { each.first_frame < frame }
}

// Whether a listener is as it should be after a night's first frames.
spec fn Listener.has_heard(self, night: [u64], frames: Int) -> Bool {
  pause = @pattern.longest_pause
  stretch = @stretch else return is_quiet(night, frames - pause - 1, frames, @pattern)
  (first, end) = (stretch.first_frame, stretch.end_frame)
  is_stretch_so_far(night, first, end, @pattern)
    and end <= frames <= end + pause
    and is_quiet(night, end, frames, @pattern)
    and stretch.narrow_frames == narrow_count(night, first, end, @pattern)
}

spec fn Listener.wants(self, found: Match, night: [u64]) -> Bool {
  found.target == @target and is_match(found, night, @pattern)
}

pub spec fn Matcher.patterns(self) -> [Pattern] { @listeners.map(listener => listener.pattern) }

pub spec fn Matcher.has_heard(self, night: [u64]) -> Bool {
  every listener in @listeners { listener.has_heard(night, @frames) }
}

pub fn Matcher.new(patterns: [Pattern]) -> Matcher {
  claim result.patterns() == patterns and result.frames == 0
  claim every night: List<u64> { result.has_heard(night) }

  Matcher {
    listeners: List.filled_by(patterns.size, i => Listener { target: i, pattern: patterns[i] }),
  }
}

// Takes the next frame's loud bands, and adds any matches that have now ended to `found`.
pub fn Matcher.hear(edit self, loud: u64, edit found: List<Match>) {
  spec patterns = (old self).patterns()
  claim @frames == old @frames + 1 and @patterns() == patterns
  claim if all_start_before(old found, @frames) { all_start_before(found, @frames) }
  claim every night: List<u64> {
    if (old self).has_heard(night) and night.get(old @frames) == loud {
      @has_heard(night) and every each: Match {
        copies(found, each)
          == copies(old found, each)
            + Int(is_any_match(each, night, patterns) and ending(each, patterns) == old @frames)
      }
    }
  }

  for at, edit listener in @listeners {
    invariant every night: List<u64> {
      if (old self).has_heard(night) and night.get(@frames) == loud {
        (every i in 0..at { @listeners[i].has_heard(night, @frames + 1) }) and every each: Match {
          copies(found, each)
            == copies(old found, each) + Int(
              each.target < at
                and is_any_match(each, night, patterns)
                and ending(each, patterns) == @frames
            )
        }
      }
    }

    if listener.hear(@frames, loud) is some(each) { found.push(each) }
  }

  @frames += 1
}

// Returns the matches that the night's end ends.
pub fn Matcher.finish(self) -> List<Match> {
  spec patterns = @patterns()
  claim all_start_before(result, @frames)
  claim every night: List<u64> {
    if @has_heard(night) and night.size == @frames {
      every each: Match {
        copies(result, each)
          == Int(is_any_match(each, night, patterns) and ending(each, patterns) >= @frames)
      }
    }
  }

  var found = List<Match>()
  for at, listener in @listeners {
    invariant every night: List<u64> {
      if @has_heard(night) and night.size == @frames {
        every each: Match {
          copies(found, each) == Int(
            each.target < at
              and is_any_match(each, night, patterns)
              and ending(each, patterns) >= @frames
          )
        }
      }
    }

    if listener.match_so_far() is some(each) { found.push(each) }
  }

  found
}

fn Listener.hear(edit self, frame: Size, loud: u64) -> Match? {
  claim @target == old @target and @pattern == old @pattern
  claim every night: List<u64> {
    if (old self).has_heard(night, frame) and night.get(frame) == loud {
      @has_heard(night, frame + 1) and every each: Match {
        (result == each)
          == (@wants(each, night) and each.end_frame + @pattern.longest_pause == frame)
      }
    }
  }

  if loud & @pattern.bands == 0 {
    pause = frame + 1 - (try @stretch).end_frame
    if pause <= @pattern.longest_pause { return none }
    found = @match_so_far()
    @stretch = none
    return found
  }

  var stretch = @stretch else Stretch { first_frame: frame, end_frame: frame, narrow_frames: 0 }
  stretch.end_frame = frame + 1
  stretch.narrow_frames += Int(is_narrow(loud, @pattern))
  @stretch = stretch
  none
}

// Returns the match that the stretch would be if it ended now.
fn Listener.match_so_far(self) -> Match? {
  stretch = try @stretch
  if not stretch.fits(@pattern) { return none }
  Match {
    target: @target,
    bands: @pattern.bands,
    first_frame: u32(stretch.first_frame),
    end_frame: u32(stretch.end_frame),
  }
}

fn Stretch.fits(self, pattern: Pattern) -> Bool {
  frames = @end_frame - @first_frame
  pattern.shortest <= frames <= pattern.longest and 100 * @narrow_frames >= pattern.share * frames
}

// Whether a frame has a loud cell in a target's bands, and no run that's too wide overlaps them.
pub fn is_narrow(loud: u64, pattern: Pattern) -> Bool {
  claim result == likeness.is_narrow(loud, pattern)

  var left = loud
  while left & pattern.bands != 0 {
    invariant every run: u64 {
      if stands_apart(run, left) { stands_apart(run, loud) }
    }

    invariant every run: u64 {
      if stands_apart(run, loud) and run & pattern.bands != 0 {
        stands_apart(run, left) or run.count_ones() <= pattern.widest
      }
    }

    proof grid.lowest_run_or_rest(left)
    proof lowest_run_stands_apart(left)
    run = grid.lowest_run(left)
    left ^= run
    if run & pattern.bands != 0 and run.count_ones() > pattern.widest { return false }
  }

  loud & pattern.bands != 0
}

proof fn lowest_run_stands_apart(loud: u64) {
  spec run = grid.lowest_run(loud)

  require loud != 0

  claim stands_apart(run, loud) by bits
  claim every other: u64 {
    if stands_apart(other, loud ^ run) { stands_apart(other, loud) }
  }
}
