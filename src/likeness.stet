// What a match is, in terms of a whole night's loud bands. This is only for proofs.

import ./grid { stands_apart }
import ./matches { Match }
import ./targets { Pattern }

// Whether these are just the night's matches that have ended by this frame, each once. A match has
// ended when a longer pause than its target allows has been heard.
pub spec fn are_matches_by(frame: Int, found: [Match], night: [u64], patterns: [Pattern]) -> Bool {
  every each: Match {
    copies(found, each)
      == Int(is_any_match(each, night, patterns) and ending(each, patterns) < frame)
  }
}

// Whether these are just the night's matches, each once.
pub spec fn are_all_matches(found: [Match], night: [u64], patterns: [Pattern]) -> Bool {
  every each: Match {
    copies(found, each) == Int(is_any_match(each, night, patterns))
  }
}

pub spec fn copies(found: [Match], one: Match) -> Int { found.count(each => each == one) }

pub spec fn is_any_match(found: Match, night: [u64], patterns: [Pattern]) -> Bool {
  found.target < patterns.size and is_match(found, night, patterns[found.target])
}

// The frame that shows a match to be over.
pub spec fn ending(found: Match, patterns: [Pattern]) -> Int {
  found.end_frame + (patterns.get(found.target)?.longest_pause else 0)
}

pub spec fn is_match(found: Match, night: [u64], pattern: Pattern) -> Bool {
  (first, end) = (Int(found.first_frame), Int(found.end_frame))
  found.bands == pattern.bands
    and is_stretch_so_far(night, first, end, pattern)
    and is_quiet(night, end, end + pattern.longest_pause + 1, pattern)
    and pattern.shortest <= end - first <= pattern.longest
    and 100 * narrow_count(night, first, end, pattern) >= pattern.share * (end - first)
}

// Whether a stretch starts at `first`, and runs at least to a frame that's heard just before `end`.
pub spec fn is_stretch_so_far(night: [u64], first: Int, end: Int, pattern: Pattern) -> Bool {
  first < end
    and starts_stretch(night, first, pattern)
    and is_heard(night, end - 1, pattern)
    and every frame in first + 1..end { not starts_stretch(night, frame, pattern) }
}

pub spec fn starts_stretch(night: [u64], frame: Int, pattern: Pattern) -> Bool {
  is_heard(night, frame, pattern)
    and is_quiet(night, frame - pattern.longest_pause - 1, frame, pattern)
}

pub spec fn is_quiet(night: [u64], first: Int, end: Int, pattern: Pattern) -> Bool {
  every frame in first..end { not is_heard(night, frame, pattern) }
}

// Nothing is heard outside the night.
pub spec fn is_heard(night: [u64], frame: Int, pattern: Pattern) -> Bool {
  0 <= frame < night.size and night[frame] & pattern.bands != 0
}

pub spec fn narrow_count(night: [u64], first: Int, end: Int, pattern: Pattern) -> Int {
  if 0 <= first <= end <= night.size {
    night[first..end].count(loud => is_narrow(loud, pattern))
  } else {
    0
  }
}

pub spec fn is_narrow(loud: u64, pattern: Pattern) -> Bool {
  opaque

  claim if result { loud & pattern.bands != 0 }

  loud & pattern.bands != 0 and every run: u64 {
    if stands_apart(run, loud) and run & pattern.bands != 0 { run.count_ones() <= pattern.widest }
  }
}
