// Keeps the most valuable patches that fit in a fixed number of bytes, and counts the rest.

import ./patch { Patch }
import ./timeline { Timeline, first_sample, hour_of_frame }

pub type Store {
  pub readonly timeline: Timeline,
  pub readonly room: Size,
  pub readonly used: Size,
  pub readonly kept: Heap<Patch>,
  pub readonly dropped: List<Size>,  // This has a count for each hour.
  pub readonly offers: ProofOnly<List<Patch>>,
}
  claim @used == size_of(@kept.items()) and @used <= @room
  claim is_heap(@kept.items(), goes_before)
  claim @dropped.size == @timeline.hours()
  claim every score: u32 { size_from(@kept.items(), score) <= size_from(@offers, score) }
  claim keeps_whole(@kept.items(), @offers)
  claim keeps_best(@kept.items(), @offers, @room)
  claim counts_rest(@kept.items(), @offers, @dropped, @timeline)

// Each patch is kept just as it was offered, and no more often.
pub spec fn keeps_whole(kept: [Patch], offers: [Patch]) -> Bool {
  every patch: Patch { copies(kept, patch) <= copies(offers, patch) }
}

// Weaker patches never cost a patch its place, whichever came first. It's kept if there's room for
// all those that score as much as it does.
pub spec fn keeps_best(kept: [Patch], offers: [Patch], room: Int) -> Bool {
  every patch: Patch {
    if size_from(offers, patch.score) <= room { copies(kept, patch) == copies(offers, patch) }
  }
}

// Each hour counts the patches that start in it and aren't kept.
pub spec fn counts_rest(
  kept: [Patch],
  offers: [Patch],
  dropped: [Size],
  timeline: Timeline,
) -> Bool {
  every hour in 0..dropped.size {
    dropped[hour] + in_hour(kept, timeline, hour) == in_hour(offers, timeline, hour)
  }
}

// A patch that was kept still is, unless one with a higher score has been offered since.
pub spec fn Store.follows(self, earlier: Store) -> Bool {
  @room == earlier.room
    and @timeline == earlier.timeline
    and earlier.offers.is_prefix_of(@offers)
    and every patch: Patch {
      copies(@kept.items(), patch) >= copies(earlier.kept.items(), patch)
        or any i in earlier.offers.size..@offers.size { @offers[i].score > patch.score }
    }
}

// The order of eviction. Among equal scores, the patch that starts latest goes first.
fn goes_before(a: Patch, b: Patch) -> Bool {
  a.score < b.score or (a.score == b.score and a.first_frame > b.first_frame)
}

pub fn Store.new(timeline: Timeline, room: Size) -> Store {
  claim result.room == room and result.kept.size == 0
  claim result.timeline == timeline and result.offers.is_empty()
  claim every count in result.dropped { count == 0 }

  Store {
    timeline,
    room,
    used: 0,
    kept: Heap(),
    dropped: List.filled(timeline.hours(), 0),
    offers: proof_only([]),
  }
}

// Keeps a patch if there's room, or if evicting patches with lower scores would make room.
// Otherwise it drops that patch and no other.
pub fn Store.offer(edit self, take offered: Patch) {
  spec before = old @kept.items()
  spec new = old offered
  spec all = before + [new]

  claim @room == old @room and @timeline == old @timeline
  claim @offers == old @offers + [new] and @follows(old self)

  // What's kept is just as it was offered. Nothing is trimmed to fit.
  claim every patch: Patch { copies(@kept.items(), patch) <= copies(all, patch) }

  // Only a patch with a lower score is ever displaced.
  claim every patch: Patch {
    if patch.score >= new.score { copies(@kept.items(), patch) >= copies(before, patch) }
  }

  // Those with the lowest scores go first.
  claim every lost: Patch {
    if copies(@kept.items(), lost) < copies(before, lost) {
      every patch in @kept.items() { lost.score <= patch.score }
    }
  }

  // A patch only goes if evicting all the weaker ones wouldn't make room.
  claim keeps_best(@kept.items(), all, @room)

  // Every patch is either kept or counted, in its own hour.
  claim @dropped.size == old @dropped.size
  claim every hour in 0..@dropped.size {
    @dropped[hour] + in_hour(@kept.items(), @timeline, hour)
      == (old @dropped)[hour] + in_hour(all, @timeline, hour)
  }

  // Nothing is dropped while there's room.
  claim if size_of(all) <= @room { is_permutation(@kept.items(), all) }

  // Nothing is evicted for a patch that isn't then kept.
  claim copies(@kept.items(), new) == copies(all, new) or is_permutation(@kept.items(), before)

  // It's kept exactly when it fits beside the patches that it may not displace.
  claim (copies(@kept.items(), new) == copies(all, new)) == (size_from(all, new.score) <= @room)

  var excess = @used + offered.saved_size() - @room
  weaker = take_weaker(edit @kept, offered.score, edit excess)
  spec taken = weaker
  spec rest = @kept.items()
  proof parts_add_up(before, rest, weaker, @timeline)
  prove copies(all, offered) == copies(rest, offered) + 1
  prove size_from(all, new.score) == size_from(rest, new.score) + new.saved_size()
  prove size_from(rest, new.score) <= size_of(rest)
  prove excess == size_of(rest) + new.saved_size() - @room

  if excess > 0 {
    prove size_from(rest, offered.score) == size_of(rest)
    put_back(edit @kept, weaker)
    count_dropped(edit @dropped, @timeline, [offered])
    proof parts_add_up(@kept.items(), rest, taken, @timeline)
    prove copies(@kept.items(), new) == copies(rest, new)
  } else {
    count_dropped(edit @dropped, @timeline, weaker)
    @kept.push(offered, goes_before)
    @used = @room + excess
    proof parts_add_up(@kept.items(), rest, [new], @timeline)
    prove copies(@kept.items(), new) == copies(rest, new) + 1
  }

  prove keeps_best(@kept.items(), all, @room)

  // Without this step, the search for that claim is slow.
  prove if size_of(all) <= @room { is_permutation(@kept.items(), all) } by {
    prove taken.is_empty() and excess <= 0
    prove is_permutation(rest + [new], all)
    permutation_transitive(@kept.items(), rest + [new], all)
  }

  proof best_stay_kept(before, @kept.items(), @offers, new, @room)
  @offers = proof_only(@offers + [new])
}

pub fn Store.offer_all(edit self, take patches: List<Patch>) {
  claim @offers == old @offers + old patches and @follows(old self)

  for patch in take patches { @offer(patch) }
}

// Gives up some of its room for good, and evicts patches until the rest fit.
pub fn Store.shrink(edit self, bytes: Size) {
  spec before = old @kept.items()
  proved require bytes <= @room

  claim @room == old @room - bytes and @timeline == old @timeline and @offers == old @offers
  claim keeps_whole(@kept.items(), before)

  // A patch only goes if evicting all the weaker ones wouldn't make room.
  claim keeps_best(@kept.items(), before, @room)

  // Those with the lowest scores go first.
  claim every lost: Patch {
    if copies(@kept.items(), lost) < copies(before, lost) {
      every patch in @kept.items() { lost.score <= patch.score }
    }
  }

  @room -= bytes
  var excess = @used - @room
  evicted = take_weaker(edit @kept, above_any_score, edit excess)
  count_dropped(edit @dropped, @timeline, evicted)
  @used = @room + excess
}

const above_any_score = 1 << 32

// Returns the kept patches in the order that they start, and then from the lowest pitch up.
pub fn Store.into_patches(take self) -> List<Patch> {
  claim is_permutation(result, old @kept.items())
  claim size_of(result) <= old @room and patch.are_in_order(result)
  claim keeps_whole(result, old @offers) and keeps_best(result, old @offers, old @room)
  claim counts_rest(result, old @offers, old @dropped, old @timeline)
  claim every patch in result { (old @offers).has(patch) }

  var patches = @kept.into_list()
  patches.sort_by(patch => (patch.first_frame, patch.low_band))
  patches
}

// Takes out the patches that score below `score`, from the lowest up, until their bytes have made
// up for the excess or there are no more of them.
fn take_weaker(edit kept: Heap<Patch>, score: Int, edit excess: Int) -> List<Patch> {
  proved require is_heap(kept.items(), goes_before)
  claim is_heap(kept.items(), goes_before)
  claim is_permutation(kept.items() + result, old kept.items())
  claim excess == old excess - size_of(result)
  claim every patch in result { patch.score < score }
  claim every lost in result {
    every patch in kept.items() { lost.score <= patch.score }
  }

  claim every lost in result {
    size_of(old kept.items()) - size_from(old kept.items(), lost.score) < old excess
  }

  claim if old excess <= 0 { result.is_empty() }
  claim if excess > 0 {
    every patch in kept.items() { patch.score >= score }
  }

  var taken = List<Patch>()
  while excess > 0 and kept.peek() is some(least) and least.score < score {
    decreases kept.size

    // Every weaker patch has been taken already, and together they weren't enough.
    proof sizes_add_up(old kept.items(), kept.items(), taken)
    prove size_of(old kept.items()) - size_from(old kept.items(), least.score) < old excess

    patch = kept.pop(goes_before) else panic("the heap has the patch that peek saw")
    excess -= patch.saved_size()
    taken.push(patch)
  }

  taken
}

fn put_back(edit kept: Heap<Patch>, take patches: List<Patch>) {
  proved require is_heap(kept.items(), goes_before)
  claim is_heap(kept.items(), goes_before)
  claim is_permutation(kept.items(), old kept.items() + old patches)

  for at, patch in take patches {
    invariant is_permutation(kept.items(), old kept.items() + (old patches)[..at])

    kept.push(patch, goes_before)
  }
}

fn count_dropped(edit dropped: [Size], timeline: Timeline, patches: [Patch]) {
  claim every hour in 0..dropped.size {
    dropped[hour] == (old dropped)[hour] + in_hour(patches, timeline, hour)
  }

  for at, patch in patches {
    invariant every hour in 0..dropped.size {
      dropped[hour] == (old dropped)[hour] + in_hour(patches[..at], timeline, hour)
    }

    dropped[timeline.hour_of(first_sample(patch.first_frame))] += 1
  }
}

// The size of the patches that have at least this score.
pub spec fn size_from(patches: [Patch], score: u32) -> Int {
  patches.sum(patch => if patch.score >= score { patch.size() } else { 0 })
}

pub spec fn size_of(patches: [Patch]) -> Int { patches.sum(patch => patch.size()) }

pub spec fn copies(patches: [Patch], patch: Patch) -> Int { patches.count(each => each == patch) }

pub spec fn in_hour(patches: [Patch], timeline: Timeline, hour: Int) -> Int {
  patches.count(patch => clock_hour(patch, timeline) == hour)
}

pub spec fn clock_hour(patch: Patch, timeline: Timeline) -> Int {
  hour_of_frame(patch.first_frame, timeline)
}

// A patch that's inside the night starts in one of its hours.
pub proof fn has_an_hour(patch: Patch, timeline: Timeline) {
  require patch.first_frame < timeline.frames()
  claim first_sample(patch.first_frame) < timeline.samples
  claim 0 <= clock_hour(patch, timeline) < timeline.hours()
}

proof fn sizes_add_up(whole: [Patch], a: [Patch], b: [Patch]) {
  require is_permutation(a + b, whole)
  claim size_of(whole) == size_of(a) + size_of(b)
  claim every score: u32 { size_from(whole, score) >= size_from(a, score) }
}

proof fn parts_add_up(whole: [Patch], a: [Patch], b: [Patch], timeline: Timeline) {
  require is_permutation(a + b, whole)
  claim every score: u32 {
    size_from(whole, score) == size_from(a, score) + size_from(b, score)
  }

  claim every patch: Patch { copies(whole, patch) == copies(a, patch) + copies(b, patch) }
  claim every hour: Int {
    in_hour(whole, timeline, hour) == in_hour(a, timeline, hour) + in_hour(b, timeline, hour)
  }
}

proof fn best_stay_kept(before: [Patch], after: [Patch], offers: [Patch], new: Patch, room: Int) {
  require keeps_best(before, offers, room), keeps_best(after, before + [new], room)
  require every score: u32 { size_from(before, score) <= size_from(offers, score) }
  claim keeps_best(after, offers + [new], room)
}
