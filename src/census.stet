// Counts each target's matches by the hour. What the store keeps makes no difference to it.

import ./matches { Match }
import ./targets { Name, Pattern, max_targets }
import ./timeline { Timeline, first_sample, hour_of_frame }

// A target's name, and its matches in each hour.
pub data Tally { name: Name, counts: List<Size> }

// Whether these are the tallies of some settings' targets, in a night of this many hours.
pub spec fn are_valid(tallies: [Tally], hours: Int) -> Bool {
  tallies.size <= max_targets and every i, tally in tallies {
    tally.counts.size == hours and every j in 0..i { tallies[j].name != tally.name }
  }
}

pub type Census {
  pub readonly timeline: Timeline,
  pub readonly tallies: List<Tally>,
  pub readonly counted: ProofOnly<List<Match>> = proof_only([]),
}
  claim are_valid(@tallies, @timeline.hours())
  claim are_counts_of(@tallies, @counted, @timeline)
  claim every each in @counted { each.target < @tallies.size }

// Each count is of just its own target's matches that start in its own hour.
pub spec fn are_counts_of(tallies: [Tally], found: [Match], timeline: Timeline) -> Bool {
  every target, tally in tallies {
    every hour, count in tally.counts {
      count == found.count(
        each => each.target == target and hour_of_frame(each.first_frame, timeline) == hour
      )
    }
  }
}

pub spec fn names_of(tallies: [Tally]) -> [Text] { tallies.map(tally => tally.name) }

pub fn Census.new(timeline: Timeline, patterns: [Pattern]) -> Census {
  proved require targets.can_be_listed(patterns)
  claim result.timeline == timeline and result.tallies.size == patterns.size
  claim result.counted.is_empty()
    and every i, tally in result.tallies { tally.name == patterns[i].name }

  tallies =
    patterns.map(each => Tally { name: each.name, counts: List.filled(timeline.hours(), 0) })
  Census { timeline, tallies }
}

pub fn Census.count_all(edit self, found: [Match]) {
  claim @counted == old @counted + found and @follows(old self)

  for each in found { @count(each) }
}

fn Census.count(edit self, found: Match) {
  claim @counted == old @counted + [found] and @follows(old self)

  @tallies[found.target].counts[@timeline.hour_of(first_sample(found.first_frame))] += 1
  @counted = proof_only(@counted + [found])
}

pub spec fn Census.follows(self, earlier: Census) -> Bool {
  @timeline == earlier.timeline
    and names_of(@tallies) == names_of(earlier.tallies)
    and size_of(@tallies) == size_of(earlier.tallies)
}

// Returns the tallies of a night that ended after this many of its hours.
pub fn Census.finish(self, hours: Size) -> List<Tally> {
  claim are_valid(result, hours) and result.size == @tallies.size
  claim size_of(result) <= size_of(@tallies)
  claim names_of(result) == names_of(@tallies) and are_counts_of(result, @counted, @timeline)

  @tallies.map(tally => Tally { name: tally.name, counts: tally.counts[..hours] })
}

// The bytes that tallies take in a saved night.
pub spec fn size_of(tallies: [Tally]) -> Int {
  Int(tallies.size > 0) + tallies.sum(tally => 1 + tally.name.size + 8 * tally.counts.size)
}

pub fn saved_size(tallies: [Tally]) -> Int {
  claim result == size_of(tallies)

  if tallies.is_empty() { return 0 }
  1 + tallies.sum(tally => 1 + tally.name.size + 8 * tally.counts.size)
}
