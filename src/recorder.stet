// Records a night: gathers samples into batches, and offers the store each patch that's cut.

import ./cutter { Cutter }
import ./grid { batch_samples, hop, lanes }
import ./levels { Meter }
import ./night { Night, overhead }
import ./patch { Patch }
import ./settings { BadSettings, Settings }
import ./store { Store }
import ./timeline { Timeline }

// Listens to one night of mono, 16-bit sound.
pub type Recorder {
  pub readonly store_bytes: Int,
  pub readonly samples_heard: Size,

  // This has the last hop of the batch before, and then what has arrived of the next.
  buffer: [i16; batch_samples + hop],
  cutter: Cutter,
  meter: Meter,
  store: Store,
}
  // The patches only get what the counts and levels of a full night would leave.
  claim overhead(@store.dropped.size, @meter.levels.codes.size) + @store.room <= @store_bytes

// The failure for sound that would run past the night's length.
pub data NightOver { samples_left: Size }

NightOver is Shown {
  fn text(self) -> Text { "the night only has room for {@samples_left} more samples" }
}

pub fn Recorder.new(settings: Settings) -> Recorder fails BadSettings {
  claim if succeeds { result.store_bytes == settings.store_bytes }

  plan = settings.plan()
  frames = plan.timeline.frames()
  reserved = overhead(plan.timeline.hours(), levels.size_for(frames, plan.period))
  if settings.store_bytes < reserved { fail :store_too_small(reserved) }
  room = Size.of(settings.store_bytes - reserved) else fail :store_too_large
  Recorder {
    store_bytes: settings.store_bytes,
    samples_heard: 0,
    buffer: [0; batch_samples + hop],
    cutter: Cutter.new(plan),
    meter: Meter.new(frames, plan.period),
    store: Store.new(plan.timeline, room),
  }
}

pub fn Recorder.samples_left(self) -> Size { @store.timeline.samples - @samples_heard }

// Takes the next samples, in pieces of any size. If they'd run past the night's length, it takes
// none of them. Times are counted in samples, so feed zeros in place of any that were lost.
pub fn Recorder.feed(edit self, samples: [i16]) fails NightOver {
  claim @store_bytes == old @store_bytes
  claim fails == (samples.size > (old self).samples_left())
  claim if fails { identical(self, old self) }

  if samples.size > @samples_left() { fail NightOver { samples_left: @samples_left() } }

  var rest = samples
  while not rest.is_empty() {
    decreases rest.size

    at = hop + @samples_heard % batch_samples
    size = min(rest.size, @buffer.size - at)
    @buffer[at..at + size].copy_from(rest[..size])
    rest = rest[size..]
    @samples_heard += size
    if at + size == @buffer.size { @hear_buffer(lanes) }
  }
}

// Ends the night, which may be early. A call that's still going is kept as far as it was heard.
pub fn Recorder.finish(take self) -> Night {
  claim result.saved_size() <= old @store_bytes

  times = Timeline { ..@store.timeline, samples: @samples_heard }
  @buffer[hop + @samples_heard % batch_samples..].fill(0)
  for frame in @cutter.frames()..times.frames() by lanes {
    @hear_buffer(min(times.frames() - frame, lanes))
    @buffer[hop..].fill(0)
  }

  offer_all(edit @store, @cutter.finish())
  dropped = copy @store.dropped[..times.hours()]
  Night.of(times, dropped, @meter.finish(), @store.into_patches())
}

fn Recorder.hear_buffer(edit self, frames: Size) {
  offer_all(edit @store, @cutter.hear(@buffer, frames, edit @meter))
  @buffer.copy_items(batch_samples, 0, hop)
}

fn offer_all(edit store: Store, take patches: List<Patch>) {
  claim store.room == old store.room and store.dropped.size == old store.dropped.size

  for patch in take patches { store.offer(patch) }
}
