// The brief's rules, in terms of a user's settings and of what `patches()` and `hours()` report.
// Each holds for any recorder, whatever it has been fed. This file is only here for its proofs.

import ./matches { Match }
import ./night { Hour, Night, PatchInfo }
import ./patch { Patch }
import ./recorder { Recorder }
import ./settings { Settings }
import ./store { clock_hour, in_hour, size_from }
import ./timeline { Timeline, hour_of_frame }

pub fn final_patches(listener: Recorder, chosen: ProofOnly<Settings>) -> List<PatchInfo> {
  spec all = listener.all_patches()
  spec samples = listener.sound.size
  proved require listener.has_clock(chosen.start, chosen.sample_rate)

  // Each is one that was cut, with its whole size and its exact times.
  claim every listed in result {
    any cut in all { is_listing_of(listed, cut, chosen, samples) }
  }

  // Weaker patches never cost a patch its place.
  claim every cut in all {
    if size_from(all, cut.score) <= listener.room() {
      any listed in result { is_listing_of(listed, cut, chosen, samples) }
    }
  }

  finished = (copy listener).finish()
  patches = finished.patches()
  prove every i, cut in finished.kept {
    all.has(cut) and is_listing_of(patches[i], cut, chosen, samples)
  }

  prove every cut in all {
    if size_from(all, cut.score) <= listener.room() { finished.kept.has(cut) }
  }

  patches
}

pub fn final_hours(listener: Recorder, chosen: ProofOnly<Settings>) -> List<Hour> {
  spec all = listener.all_patches()
  proved require listener.has_clock(chosen.start, chosen.sample_rate)

  // The hours are the clock's, each once, and every patch starts in one of them.
  claim every i, hour in result {
    hour.start.micros() == (chosen.start.micros().floor_div(3_600_000_000) + i) * 3_600_000_000
  }

  claim every cut in all {
    any hour in result { is_during(start_of(cut, chosen), hour) }
  }

  // An hour's kept patches are those that are listed, and all its others are counted as dropped.
  claim every hour in result {
    hour.kept == listener.finish().patches().count(listed => is_during(listed.start.micros(), hour))
      and hour.kept + hour.dropped == all.count(cut => is_during(start_of(cut, chosen), hour))
  }

  finished = (copy listener).finish()
  hours = finished.hours()
  _listed = finished.patches()
  spec times = finished.timeline
  prove every cut in all {
    hours.get(clock_hour(cut, times)) is some(hour) and is_during(start_of(cut, chosen), hour)
  }

  prove every i, hour in hours {
    hour.kept == _listed.count(listed => is_during(listed.start.micros(), hour))
      and hour.kept + hour.dropped == all.count(cut => is_during(start_of(cut, chosen), hour))
  } by {
    count_same(
      all,
      cut => clock_hour(cut, times) == i,
      cut => is_during(start_of(cut, chosen), hour),
    )
    listing_keeps_hours(_listed, finished.kept, times, hour, i)
  }

  hours
}

// Every match is counted once, for its target and in its hour. The store plays no part in that.
pub fn final_counts(listener: Recorder, chosen: ProofOnly<Settings>) -> (List<Text>, List<Hour>) {
  spec all = listener.all_matches()
  proved require listener.has_clock(chosen.start, chosen.sample_rate)
  proved require listener.has_targets(chosen.targets)

  claim result.0 == chosen.targets.map(target => target.name)
  claim every found in all {
    found.target < chosen.targets.size
      and any hour in result.1 { starts_during(found, hour, chosen) }
  }

  claim every hour in result.1 {
    hour.matches.size == chosen.targets.size and every target, count in hour.matches {
      count == all.count(found => found.target == target and starts_during(found, hour, chosen))
    }
  }

  finished = (copy listener).finish()
  hours = finished.hours()
  spec times = finished.timeline
  prove every found in all {
    hours.get(hour_of_frame(found.first_frame, times)) is some(hour)
      and starts_during(found, hour, chosen)
  }

  prove every i, hour in hours {
    every target, count in hour.matches {
      count == all.count(found => found.target == target and starts_during(found, hour, chosen))
    }
  } by {
    count_same(
      all,
      found => found.target == target and hour_of_frame(found.first_frame, times) == i,
      found => found.target == target and starts_during(found, hour, chosen),
    )
  }

  (finished.targets(), hours)
}

// The night has the clock that was chosen, and as many samples as were fed.
pub fn final_night(listener: Recorder, chosen: ProofOnly<Settings>) -> Night {
  proved require listener.has_clock(chosen.start, chosen.sample_rate)
  claim result.start() == chosen.start and result.sample_rate() == chosen.sample_rate
  claim result.samples() == listener.sound.size

  (copy listener).finish()
}

// A sample's time leads back to that sample, so a call can be found by the clock.
pub proof fn finds_sample_by_clock(finished: Night, sample: Size, time: Moment) {
  require sample <= finished.samples()
  require time.micros() == finished.start().micros() + sample * 1_000_000 / finished.sample_rate()
  claim finished.sample_at(time) == sample
}

spec fn is_listing_of(listed: PatchInfo, cut: Patch, chosen: Settings, samples: Int) -> Bool {
  listed.start.micros() == start_of(cut, chosen)
    and listed.end.micros() == micros_at(min(512 * (cut.first_frame + cut.frames), samples), chosen)
    and listed.score == cut.score
    and listed.saved_size == cut.size()
}

spec fn start_of(cut: Patch, chosen: Settings) -> Int {
  micros_at(max(512 * cut.first_frame - 512, 0), chosen)
}

spec fn starts_during(found: Match, hour: Hour, chosen: Settings) -> Bool {
  is_during(micros_at(max(512 * found.first_frame - 512, 0), chosen), hour)
}

spec fn micros_at(sample: Int, chosen: Settings) -> Int {
  chosen.start.micros() + sample * 1_000_000 / max(chosen.sample_rate, 1)
}

spec fn is_during(micros: Int, hour: Hour) -> Bool {
  0 <= micros - hour.start.micros() < 3_600_000_000
}

proof fn listing_keeps_hours(
  listing: [PatchInfo],
  kept: [Patch],
  times: Timeline,
  hour: Hour,
  index: Int,
) {
  require hour.is_number(index, times), listing.size == kept.size
  require every i, listed in listing { listed.describes(kept[i], times) }
  claim listing.count(listed => is_during(listed.start.micros(), hour))
    == in_hour(kept, times, index)

  if kept.size > 0 {
    listing_keeps_hours(listing[..kept.size - 1], kept[..kept.size - 1], times, hour, index)
  }
}
