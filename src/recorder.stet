// Records a night: gathers samples into batches, and offers the store each patch that's cut.

import ./census { Census, are_counts_of, names_of }
import ./cutter { Cutter }
import ./grid { batch_samples, hop, lanes }
import ./levels { Meter }
import ./matches { Match }
import ./night { Night, overhead }
import ./note { Note, NoteText }
import ./patch { Patch }
import ./settings { BadSettings, Settings }
import ./shapes { Place }
import ./store { Store, copies, counts_rest, keeps_best, keeps_whole }
import ./targets { Target }
import ./timeline { Timeline }

// This has the last hop of the batch before, and then what has arrived of the next.
type Buffer = [i16; batch_samples + hop]

// Listens to one night of mono, 16-bit sound.
pub type Recorder {
  pub readonly store_bytes: Int,
  pub readonly samples_heard: Size,
  buffer: Buffer,
  stages: Stages,
  internal readonly noted: List<Note> = [],
  pub readonly sound: ProofOnly<List<i16>> = proof_only([]),  // This is all that has been fed.
}
  // The patches get just what the names, counts and levels of a full night, and the notes, leave.
  claim overhead(@stages.store.dropped.size, @stages.meter.levels.codes.size)
      + census.size_of(@stages.census.tallies)
      + note.size_of(@noted)
      + @stages.store.room
    == @store_bytes
  claim @samples_heard <= @stages.store.timeline.samples
  claim @stages.cutter.frames() == @samples_heard / batch_samples * lanes
  claim @stages.meter.frames == @stages.cutter.frames()
  claim @stages.cutter.is_listening()
  claim @sound.size == @samples_heard
  claim note.are_valid(@noted, @samples_heard)
  claim lines_up(@buffer[..hop + @samples_heard % batch_samples], @sound, @stages.cutter.frames())

// Whether these are the samples from the start of a frame on, with zeros outside the night.
spec fn lines_up(samples: [i16], sound: [i16], frame: Int) -> Bool {
  every i, sample in samples { sample == (sound.get(512 * (frame - 1) + i) else 0) }
}

// The failure for sound that would run past the night's length.
pub data NightOver { samples_left: Size }

NightOver is Shown {
  fn text(self) -> Text { "the night only has room for {@samples_left} more samples" }
}

// `no_room` means that the note wouldn't fit in the store even if every patch were evicted.
pub type BadNote = empty | too_long | no_room

BadNote is Shown {
  fn text(self) -> Text {
    match self {
      :empty => "a note can't be empty"
      :too_long => "a note may have at most {note.max_text_size} bytes"
      :no_room => "the store has no room for this note, even with no patches"
    }
  }
}

pub fn Recorder.new(settings: Settings) -> Recorder fails BadSettings {
  claim if succeeds {
    result.store_bytes == settings.store_bytes
      and result.sound.is_empty()
      and result.noted.is_empty()
  }

  claim if succeeds { result.has_clock(settings.start, settings.sample_rate) }
  claim if succeeds { result.has_targets(settings.targets) }
  claim if succeeds {
    result.samples_left() == settings.length.micros() * settings.sample_rate / 1_000_000
  }

  plan = settings.plan()
  frames = plan.timeline.frames()
  counter = Census.new(plan.timeline, plan.patterns)
  reserved = overhead(plan.timeline.hours(), levels.size_for(frames, plan.period))
    + census.saved_size(counter.tallies)
  if settings.store_bytes < reserved { fail :store_too_small(reserved) }
  room = Size.of(settings.store_bytes - reserved) else fail :store_too_large
  Recorder {
    store_bytes: settings.store_bytes,
    samples_heard: 0,
    buffer: [0; batch_samples + hop],
    stages: Stages {
      cutter: Cutter.new(plan),
      meter: Meter.new(frames, plan.period, plan.tuning.cycle_frames),
      census: counter,
      store: Store.new(plan.timeline, room),
    },
  }
}

pub fn Recorder.samples_left(self) -> Size { @stages.store.timeline.samples - @samples_heard }

// Takes the next samples, in pieces of any size. If they'd run past the night's length, it takes
// none of them. Times are counted in samples, so feed zeros in place of any that were lost.
pub fn Recorder.feed(edit self, samples: [i16]) fails NightOver {
  claim @store_bytes == old @store_bytes and @noted == old @noted
  claim fails == (samples.size > (old self).samples_left())
  claim if fails { identical(self, old self) }
  claim if succeeds { @sound == old @sound + samples }
  claim @stages.store.timeline == old @stages.store.timeline and @names() == (old self).names()
  claim (old self).cut().is_prefix_of(@cut())

  // A patch is only displaced by a new one with a higher score.
  claim every patch in (old self).held() {
    @held().has(patch)
      or any i in (old self).cut().size..@cut().size { @cut()[i].score > patch.score }
  }

  if samples.size > @samples_left() { fail NightOver { samples_left: @samples_left() } }

  var rest = samples
  while not rest.is_empty() {
    invariant @stages.follows(old @stages)
    decreases rest.size

    at = hop + @samples_heard % batch_samples
    size = min(rest.size, @buffer.size - at)
    @buffer[at..at + size].copy_from(rest[..size])
    @sound = proof_only(@sound + rest[..size])
    rest = rest[size..]
    @samples_heard += size
    if at + size == @buffer.size { @stages.hear(edit @buffer, lanes, @sound) }
  }
}

// Writes a text of 1 to 200 bytes into the night, at the count of samples fed so far. Its bytes
// come out of the store, so in a full one it evicts the patches with the lowest scores.
pub fn Recorder.add_note(edit self, text: Str) fails BadNote {
  claim (fails :empty) == (text.size == 0) and (fails :too_long) == (text.size > 200)
  claim succeeds
    == (1 <= text.size <= 200
      and text.size + (if (old @noted).is_empty() { 17 } else { 9 }) <= (old self).room())
  claim if fails { identical(self, old self) }
  claim if succeeds { @noted == old @noted + [Note { text, sample: @sound.size }] }

  // All that hears the sound is left as it was.
  claim identical(self, Recorder { ..old self, noted: @noted, stages: @stages })
  claim identical(@stages, Stages { ..old @stages, store: @stages.store })
  claim @stages.store.timeline == old @stages.store.timeline

  // A patch only goes if evicting all the weaker ones wouldn't make room.
  claim keeps_whole(@held(), (old self).held()) and keeps_best(@held(), (old self).held(), @room())
  claim every lost in (old self).held() {
    @held().has(lost) or every patch in @held() { lost.score <= patch.score }
  }

  if text.is_empty() { fail :empty }
  added = Note { text: NoteText.of(text) else fail :too_long, sample: @samples_heard }
  size = added.size_after(@noted)
  if size > @stages.store.room { fail :no_room }
  @stages.store.shrink(size)
  @noted.push(added)
}

// Ends the night, which may be early. A call that's still going is kept as far as it was heard.
pub fn Recorder.finish(take self) -> Night {
  spec recorder = old self
  spec all = recorder.all_patches()
  claim result.saved_size() <= old @store_bytes
  claim result.timeline == recorder.heard() and result.noted == recorder.noted
  claim patch.are_valid(all, result.timeline.frames())
  claim every cell: Place {
    if recorder.finds_loud(cell)
        or (recorder.finds_matched(cell) and cell.frame < result.timeline.frames()) {
      any each in all { each.spans(cell) }
    }
  }

  claim recorder.drained().cutter.keeps_matches_apart()
  claim keeps_whole(result.kept, all) and keeps_best(result.kept, all, recorder.room())
  claim counts_rest(result.kept, all, result.dropped, result.timeline)
  claim recorder.drained().cutter.has_all_matches(result.timeline.frames())
  claim names_of(result.tallies) == recorder.names()
  claim are_counts_of(result.tallies, recorder.all_matches(), result.timeline)
  claim every each in recorder.all_matches() {
    each.target < result.tallies.size and each.first_frame < result.timeline.frames()
  }

  claim every patch in recorder.held() {
    result.kept.has(patch) or any i in recorder.cut().size..all.size { all[i].score > patch.score }
  }

  (times, noted) = (@heard(), @noted)
  Stages { meter, census: counter, store, .. } = @drained()
  prove store.offers == all and store.follows(recorder.stages.store)
  prove recorder.cut().size == recorder.stages.store.offers.size
  prove every patch in recorder.held() {
    copies(store.kept.items(), patch) > 0
      or any i in recorder.cut().size..all.size { all[i].score > patch.score }
  }

  dropped = copy store.dropped[..times.hours()]
  prove patch.list_only(all, counter.tallies.size)
  kept = store.into_patches()
  prove patch.list_only(kept, counter.tallies.size)
  Night.of(times, dropped, meter.finish(), counter.finish(times.hours()), kept, noted)
}

// Returns the part of the night that has been heard.
fn Recorder.heard(self) -> Timeline {
  Timeline { ..@stages.store.timeline, samples: @samples_heard }
}

// Hears what's left in the buffer, and offers the store the last patches.
fn Recorder.drained(take self) -> Stages {
  spec frames = (old self).heard().frames()
  claim result.follows(old @stages)
    and result.meter.frames == frames
    and result.cutter.is_done(frames)
  claim result.cutter.has_all_matches(frames)

  end = @heard().frames()
  filled = hop + @samples_heard % batch_samples
  var buffer = copy @buffer, stages = take @stages
  buffer[filled..].fill(0)
  while stages.cutter.frames() < end {
    // Past the last sample, the buffer has zeros.
    invariant stages.cutter.frames() == end or lines_up(buffer, old @sound, stages.cutter.frames())
    decreases end - stages.cutter.frames()

    stages.hear(edit buffer, min(end - stages.cutter.frames(), lanes), @sound)
    buffer[hop..].fill(0)
  }

  var found = List<Match>()
  stages.store.offer_all(stages.cutter.finish(edit found))
  stages.census.count_all(found)
  stages
}

// What a batch goes through.
type Stages { cutter: Cutter, meter: Meter, census: Census, store: Store }
  // Every patch that's cut reaches the store, just as it was cut.
  claim @store.offers == @cutter.cut

  // Every match reaches the census, once.
  claim @census.counted == @cutter.matches() and @cutter.matcher.frames == @meter.frames
  claim @cutter.patterns.size == @census.tallies.size and @census.timeline == @store.timeline
  claim @meter.levels.codes.size == levels.size_for(@store.timeline.frames(), @meter.levels.period)

spec fn Stages.follows(self, earlier: Stages) -> Bool {
  @store.follows(earlier.store)
    and @meter.levels.period == earlier.meter.levels.period
    and @census.follows(earlier.census)
}

// Hears the buffer's first `frames` frames, and moves its last hop to the front.
fn Stages.hear(edit self, edit buffer: Buffer, frames: Size, sound: ProofOnly<List<i16>>) {
  // However the sound arrived, each frame is made from its own samples.
  proved require lines_up(buffer, sound, @cutter.frames())
  claim buffer[..hop] == (old buffer)[batch_samples..]
  claim @follows(old self)
  claim if (old @cutter).is_listening() { @cutter.is_listening() }
  claim @cutter.frames() == (old @cutter).frames() + frames
    and @meter.frames == old @meter.frames + frames

  var found = List<Match>()
  @store.offer_all(@cutter.hear(buffer, frames, edit @meter, edit found))
  @census.count_all(found)
  buffer.copy_items(batch_samples, 0, hop)
}

// The patches that have been cut so far, in that order.
internal spec fn Recorder.cut(self) -> [Patch] { @stages.cutter.cut }

// Those of them that are in the store.
internal spec fn Recorder.held(self) -> [Patch] { @stages.store.kept.items() }

// All that will have been cut, if the night ends now.
internal spec fn Recorder.all_patches(self) -> [Patch] { @drained().cutter.cut }

// All the matches that will have been found, if the night ends now.
internal spec fn Recorder.all_matches(self) -> [Match] { @drained().cutter.matches() }

pub spec fn Recorder.names(self) -> [Text] { names_of(@stages.census.tallies) }

pub spec fn Recorder.has_targets(self, targets: [Target]) -> Bool {
  @names() == targets.map(target => target.name)
}

// Whether its notes have just these texts and samples.
pub spec fn Recorder.has_notes(self, notes: [(Text, Int)]) -> Bool {
  @noted.size == notes.size
    and every i, added in @noted { added.text == notes[i].0 and added.sample == notes[i].1 }
}

pub spec fn Recorder.has_clock(self, start: Moment, sample_rate: Int) -> Bool {
  @stages.store.timeline.start == start and @stages.store.timeline.sample_rate == sample_rate
}

// Whether a cell will have been found to rise above its background, if the night ends now.
internal spec fn Recorder.finds_loud(self, cell: Place) -> Bool { @drained().cutter.is_loud(cell) }

// The same, for whether it's a match's.
internal spec fn Recorder.finds_matched(self, cell: Place) -> Bool {
  @drained().cutter.is_matched(cell)
}

// The bytes that the patches may take.
internal spec fn Recorder.room(self) -> Int { @stages.store.room }
