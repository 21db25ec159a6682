// Counts each target's matches by the hour. What the store keeps makes no difference to it.

import ./matches { Match }
import ./targets { Name, Pattern, max_targets }
import ./timeline { Timeline, first_sample }

// A target's name, and its matches in each hour.
pub data Tally { name: Name, counts: List<Size> }

// Whether these are the tallies of some settings' targets, in a night of this many hours.
pub spec fn are_valid(tallies: [Tally], hours: Int) -> Bool {
  tallies.size <= max_targets and every i, tally in tallies {
    tally.counts.size == hours and every j in 0..i { tallies[j].name != tally.name }
  }
}

pub type Census { timeline: Timeline, pub readonly tallies: List<Tally> }

pub fn Census.new(timeline: Timeline, patterns: [Pattern]) -> Census {
  tallies =
    patterns.map(each => Tally { name: each.name, counts: List.filled(timeline.hours(), 0) })
  Census { timeline, tallies }
}

pub fn Census.count(edit self, found: [Match]) {
  for each in found {
    @tallies[each.target].counts[@timeline.hour_of(first_sample(each.first_frame))] += 1
  }
}

// Returns the tallies of a night that ended after this many of its hours.
pub fn Census.finish(self, hours: Size) -> List<Tally> {
  @tallies.map(tally => Tally { name: tally.name, counts: tally.counts[..hours] })
}

// The bytes that tallies take in a saved night.
pub spec fn size_of(tallies: [Tally]) -> Int {
  Int(tallies.size > 0) + tallies.sum(tally => 1 + tally.name.size + 8 * tally.counts.size)
}

pub fn saved_size(tallies: [Tally]) -> Int {
  claim result == size_of(tallies)

  if tallies.is_empty() { return 0 }
  1 + tallies.sum(tally => 1 + tally.name.size + 8 * tally.counts.size)
}
