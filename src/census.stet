// Counts each target's matches by the hour. What the store keeps makes no difference to it.

import ./matches { Match }
import ./targets { Name, Pattern, max_targets }
import ./timeline { Timeline, first_sample }

// A target's name, and its matches in each hour.
pub data Tally { name: Name, counts: List<Size> }

// Whether these are the tallies of some settings' targets, in a night of this many hours.
pub spec fn are_valid(tallies: [Tally], hours: Int) -> Bool {
  tallies.size <= max_targets and every i, tally in tallies {
    tally.counts.size == hours and every j in 0..i { tallies[j].name != tally.name }
  }
}

pub type Census { pub readonly timeline: Timeline, pub readonly tallies: List<Tally> }
  claim are_valid(@tallies, @timeline.hours())

pub fn Census.new(timeline: Timeline, patterns: [Pattern]) -> Census {
  proved require targets.can_be_listed(patterns)
  claim result.timeline == timeline and result.tallies.size == patterns.size

  tallies =
    patterns.map(each => Tally { name: each.name, counts: List.filled(timeline.hours(), 0) })
  Census { timeline, tallies }
}

pub fn Census.count(edit self, found: [Match]) {
  claim @timeline == old @timeline and @tallies.size == old @tallies.size
  claim size_of(@tallies) == size_of(old @tallies)

  for each in found {
    invariant are_valid(@tallies, @timeline.hours()) and @tallies.size == old @tallies.size
    invariant size_of(@tallies) == size_of(old @tallies)

    @tallies[each.target].counts[@timeline.hour_of(first_sample(each.first_frame))] += 1
  }
}

// Returns the tallies of a night that ended after this many of its hours.
pub fn Census.finish(self, hours: Size) -> List<Tally> {
  claim are_valid(result, hours) and result.size == @tallies.size
  claim size_of(result) <= size_of(@tallies)

  @tallies.map(tally => Tally { name: tally.name, counts: tally.counts[..hours] })
}

// The bytes that tallies take in a saved night.
pub spec fn size_of(tallies: [Tally]) -> Int {
  Int(tallies.size > 0) + tallies.sum(tally => 1 + tally.name.size + 8 * tally.counts.size)
}

pub fn saved_size(tallies: [Tally]) -> Int {
  claim result == size_of(tallies)

  if tallies.is_empty() { return 0 }
  1 + tallies.sum(tally => 1 + tally.name.size + 8 * tally.counts.size)
}
