// A finished night, which can be listed, played and saved.

part saving

import crc
import cursor { Cursor }
import ./census { Tally }
import ./grid { Band, hop }
import ./hertz { band_edge_hz }
import ./levels { Levels, Period }
import ./note { Note, NoteText }
import ./patch { Patch }
import ./playback { Fill }
import ./store { in_hour, size_of }
import ./targets { Name, has_target, max_targets }
import ./timeline { Sample, SampleRate, Timeline, first_sample }

// What a recorder kept of one night.
pub type Night {
  internal readonly timeline: Timeline,
  internal readonly dropped: List<Size>,  // This has a count for each hour.
  internal readonly levels: Levels,
  internal readonly tallies: List<Tally>,  // This has one for each target.
  internal readonly kept: List<Patch>,  // These are in the order that they start.
  internal readonly noted: List<Note>,  // These are in the order that they were added.
  most_frames: u32,  // No kept patch has more, so playback needn't look further back.
}
  claim fit_together(@timeline, @dropped, @levels, @tallies, @kept)
  claim note.are_valid(@noted, @timeline.samples)
  claim every each in @kept { each.frames <= @most_frames }
  claim @most_frames == 0 or any each in @kept { each.frames == @most_frames }

spec fn fit_together(
  times: Timeline,
  dropped: [Size],
  rough: Levels,
  tallies: [Tally],
  kept: [Patch],
) -> Bool {
  dropped.size == times.hours()
    and rough.codes.size == levels.size_for(times.frames(), rough.period)
    and census.are_valid(tallies, times.hours())
    and patch.are_valid(kept, times.frames())
    and patch.list_only(kept, tallies.size)
    and patch.are_in_order(kept)
}

pub Night is Equal

internal fn Night.of(
  times: Timeline,
  take dropped: List<Size>,
  take rough: Levels,
  take tallies: List<Tally>,
  take kept: List<Patch>,
  take noted: List<Note>,
) -> Night {
  proved require fit_together(times, dropped, rough, tallies, kept)
  proved require note.are_valid(noted, times.samples)

  most_frames = kept.max_by(each => each.frames)?.frames else 0
  Night { timeline: times, dropped, levels: rough, tallies, kept, noted, most_frames }
}

// Where a kept patch is, padding included, and what it's worth. It ends just before `end_sample`.
pub data PatchInfo {
  start: Moment,
  end: Moment,
  first_sample: Size,
  end_sample: Size,
  low_hz: F64,
  high_hz: F64,
  score: u32,
  saved_size: Size,

  // The targets that have a match's loud cell in it, in the order that the settings listed them.
  targets: List<Text> = [],
}

// How many of the patches that started in one hour of the UTC clock were kept and dropped.
pub data Hour {
  start: Moment,
  kept: Size,
  dropped: Size,

  // How many matches each of the night's `targets()` had, whether they were kept or dropped.
  matches: List<Size> = [],
}

// A note's text, the count of samples that had been fed when it was added, and that sample's time.
pub data NoteInfo { text: Text, sample: Size, time: Moment }

// The hour in which the night starts is number 0.
internal spec fn Hour.is_number(self, index: Int, times: Timeline) -> Bool {
  @start.micros() == (times.start.micros().floor_div(3_600_000_000) + index) * 3_600_000_000
}

pub fn Night.start(self) -> Moment { @timeline.start }
pub fn Night.sample_rate(self) -> Int { @timeline.sample_rate }

// Returns the names of the targets, in the order that the settings listed them.
pub fn Night.targets(self) -> List<Text> {
  claim never panics
  claim result == census.names_of(@tallies)

  @tallies.map(tally => tally.name)
}

// Lists the notes, in the order that they were added.
pub fn Night.notes(self) -> List<NoteInfo> {
  claim never panics
  claim result.size == @noted.size
  claim every i, info in result { info.describes(@noted[i], @timeline) }

  @noted.map(each => NoteInfo {
    text: each.text,
    sample: each.sample,
    time: @timeline.time_of(each.sample),
  })
}

// Whether this has a note's text and sample, and that sample's exact time.
internal spec fn NoteInfo.describes(self, added: Note, times: Timeline) -> Bool {
  @text == added.text
    and @sample == added.sample
    and @time.micros() == times.start.micros() + @sample * 1_000_000 / times.sample_rate
}

// Returns how many samples the recorder was fed.
pub fn Night.samples(self) -> Size { @timeline.samples }

// Returns the first sample whose time isn't before `time`, or `samples()` if there's none.
pub fn Night.sample_at(self, time: Moment) -> Size { @timeline.sample_at(time) }

// Lists the kept patches, in the order that they start.
pub fn Night.patches(self) -> List<PatchInfo> {
  claim never panics
  claim result.size == @kept.size
  claim every i, info in result { info.describes(@kept[i], @timeline) }

  @kept.map(each => describe(each, @timeline, @tallies))
}

// Whether this has a patch's score and size, and the exact times of its frames' samples.
internal spec fn PatchInfo.describes(self, kept: Patch, times: Timeline) -> Bool {
  @first_sample == max(512 * kept.first_frame - 512, 0)
    and @end_sample == min(512 * (kept.first_frame + kept.frames), times.samples)
    and @start.micros() == times.start.micros() + @first_sample * 1_000_000 / times.sample_rate
    and @end.micros() == times.start.micros() + @end_sample * 1_000_000 / times.sample_rate
    and @score == kept.score
    and @saved_size == kept.size()
}

fn describe(kept: Patch, times: Timeline, tallies: [Tally]) -> PatchInfo {
  proved require tallies.size <= max_targets
  claim result.describes(kept, times)

  var names = List<Text>()
  for target, tally in tallies {
    if has_target(kept.targets, target) { names.push(tally.name) }
  }

  first = first_sample(kept.first_frame)
  end = min(kept.end_frame() * hop, times.samples)
  PatchInfo {
    start: times.time_of(first),
    end: times.time_of(end),
    first_sample: first,
    end_sample: end,
    low_hz: band_edge_hz(kept.low_band, times.sample_rate),
    high_hz: band_edge_hz(kept.high_band + 1, times.sample_rate),
    score: kept.score,
    saved_size: kept.saved_size(),
    targets: names,
  }
}

// Lists each hour that has some of the night in it.
pub fn Night.hours(self) -> List<Hour> {
  claim never panics
  claim result.size == @dropped.size
  claim every i, hour in result { hour.is_number(i, @timeline) and hour.dropped == @dropped[i] }
  claim every i, hour in result { hour.kept == in_hour(@kept, @timeline, i) }
  claim every i, hour in result { hour.matches == @tallies.map(tally => tally.counts[i]) }

  var hours = List.filled_by(@dropped.size, i => {
    matches = @tallies.map(tally => tally.counts[i])
    Hour { start: @timeline.hour_start(i), kept: 0, dropped: @dropped[i], matches }
  })

  for at, each in @kept {
    invariant every i, hour in hours { hour.kept == in_hour(@kept[..at], @timeline, i) }

    proof store.has_an_hour(each, @timeline)
    hours[@timeline.hour_of(first_sample(each.first_frame))].kept += 1
  }

  hours
}

// The failure for a stretch that runs backward, or isn't all inside a night of this many samples.
pub data BadStretch { samples: Size }

BadStretch is Shown {
  fn text(self) -> Text {
    "a stretch has to run forward, between samples 0 and {@samples}"
  }
}

// Rebuilds the samples from `first` up to `end`. A sample is the same whichever stretch it's played
// in. Each call reads its patches from their starts, so ask for a second or more at a time.
pub fn Night.play(self, first: Int, end: Int, fill: Fill = :noise) -> List<i16> fails BadStretch {
  claim never panics
  claim terminates
  claim succeeds == (0 <= first <= end <= @samples())
  claim if succeeds { result.size == end - first }

  if not (0 <= first <= end <= @samples()) { fail BadStretch { samples: @samples() } }
  past = @kept.partition_point(each => Int(each.first_frame) + @most_frames <= first / hop)
  playback.render(@kept[past..], @levels, first, end, fill)
}
