// Writes notes into whole nights, as the unit does.

import time
import ./night { Night }
import ./pond_helpers { Pond, frog_calls_at }
import ./recorder { BadNote, Recorder }
import ./recording_helpers { frog, frog_hz, record, reloaded, with_room }
import ./settings { Settings }
import ./sound_helpers { hiss }

// This starts at 21:00 UTC on 1 May 2027.
const evening = Settings {
  start: Moment.from_seconds(1_809_205_200),
  sample_rate: 16_000,
  store_bytes: 4_000_000,
}

// Finishes a copy of the recorder, so that its night can go on.
fn night_of(listener: Recorder) -> Night {
  reloaded((copy listener).finish(), listener.store_bytes)
}

fn notes_of(listener: Recorder) -> List<(Text, Size)> {
  night_of(listener).notes().map(each => (each.text, each.sample))
}

fn are_at(recorded: Night, times: [Str]) -> Bool {
  recorded.notes().map(each => some(each.time)) == times.map(text => time.parse(text))
}

fn mill_pond(piece_size: Int) -> Recorder {
  sound = hiss(32_001, 30.0)
  var listener = Recorder.new(evening)
  listener.add_note("Mill Pond, north bank")
  for piece in sound[..24_000].chunks(piece_size) { listener.feed(piece) }
  listener.add_note("water 14.5 °C")
  for piece in sound[24_000..].chunks(piece_size) { listener.feed(piece) }
  listener.add_note("battery 3.6 V")
  listener
}

test "notes are listed at their samples and times, whatever the size of the pieces" {
  listener = mill_pond(24_000)
  expect notes_of(listener)
    == [("Mill Pond, north bank", 0), ("water 14.5 °C", 24_000), ("battery 3.6 V", 32_001)]
  expect are_at(night_of(listener), [
    "2027-05-01T21:00:00Z", "2027-05-01T21:00:01.5Z", "2027-05-01T21:00:02.000062Z",
  ])
  expect mill_pond(1).finish().to_bytes() == listener.finish().to_bytes()
}

test "notes may share a sample and repeat a text, and stay in order" {
  var listener = Recorder.new(evening)
  listener.feed(hiss(100, 30.0))
  for text in ["b", "a", "b"] { listener.add_note(text) }
  expect notes_of(listener) == [("b", 100), ("a", 100), ("b", 100)]
}

test "a text of 1 to 200 bytes reads back exactly, and any other leaves no trace" {
  texts: List<Text> = ["x", "x".repeat(200), "é".repeat(100), " ", "rain\nwind", "e\u{301}\0\r\n"]
  var listener = Recorder.new(evening), untried = Recorder.new(evening)
  for text in texts {
    expect listener.add_note("") fails :empty
    expect listener.add_note("x".repeat(201)) fails :too_long
    expect listener.add_note("é".repeat(101)) fails :too_long
    listener.add_note(text)
    untried.add_note(text)
    listener.feed(hiss(100, 30.0))
    untried.feed(hiss(100, 30.0))
  }

  expect night_of(listener).notes().map(each => each.text) == texts
  expect listener.finish().to_bytes() == untried.finish().to_bytes()
}

test "a refusal says why" {
  expect BadNote.all.map(why => "{why}") == [
    "a note can't be empty",
    "a note may have at most 200 bytes",
    "the store has no room for this note, even with no patches",
  ]
}

test "a note after the last sample may be in an hour that the night doesn't list" {
  var listener = Recorder.new(Settings { ..evening, start: evening.start + 3h - 2s, length: 2s })
  listener.feed(hiss(32_000, 30.0))
  listener.add_note("collected")
  expect notes_of(listener) == [("collected", 32_000)]
  expect are_at(night_of(listener), ["2027-05-02T00:00:00Z"])
    and night_of(listener).hours().size == 1
}

test "a night with no samples may have a note" {
  var listener = Recorder.new(evening)
  listener.add_note("microphone unplugged")
  expect notes_of(listener) == [("microphone unplugged", 0)]
  expect night_of(listener).patches() == [] and night_of(listener).hours() == []
}

test "a note in the middle of a call changes nothing that's heard" {
  (sound, chosen) =
    (frog_calls_at([3s], 16_000, 6s).sound, Settings { ..evening, length: 6s, targets: [frog] })
  var listener = Recorder.new(chosen)
  listener.feed(sound[..51_200])
  listener.add_note("heard by ear")
  listener.feed(sound[51_200..])

  (noted, plain) = (night_of(listener), record(sound, chosen))
  expect are_at(noted, ["2027-05-01T21:00:03.2Z"])
  expect noted.patches().size == 1 and noted.patches() == plain.patches()
  expect noted.hours().map(hour => hour.matches) == [[1]] and noted.hours() == plain.hours()
  expect noted.play(0, sound.size) == plain.play(0, sound.size)
}

test "a copy has only the notes from before it was made" {
  var listener = Recorder.new(evening)
  listener.add_note("first")
  listener.feed(hiss(1000, 30.0))
  early = (copy listener).finish()
  listener.add_note("second")
  expect notes_of(listener) == [("first", 0), ("second", 1000)]
  expect early.notes().map(each => each.text) == ["first"]
    and Night.from_bytes(early.to_bytes()) == early
}

// Three calls in the night's first hour, of which the second is the faintest.
fn three_calls() -> List<i16> {
  var pond = Pond.new(16_000, 9s)
  for (start, peak) in [(2s, 300.0), (4s, 100.0), (6s, 900.0)] {
    pond.add_call(start, frog_hz, peak)
  }

  pond.sound
}

test "a note in a full store evicts the weakest call, whenever it's added" {
  (sound, roomy) = (three_calls(), Settings { ..evening, length: 9s, targets: [frog] })
  full = record(sound, roomy)
  [first, _, last] = full.patches() else panic("there should be three patches")

  // The note takes 26 bytes, with its label and the count of notes.
  (at, spare) = (each(0, 80_000, sound.size), each(0, 25, 26))
  var listener = Recorder.new(Settings { ..roomy, store_bytes: full.to_bytes().size + spare })
  listener.feed(sound[..at])
  listener.add_note("collected")
  listener.feed(sound[at..])

  noted = night_of(listener)
  expect notes_of(listener) == [("collected", at)]
  expect noted.patches() == if spare == 26 { full.patches() } else { [first, last] }
  expect noted.hours().map(hour => (hour.kept + hour.dropped, hour.matches)) == [(3, [3])]
}

test "notes may fill the store to its last byte" {
  (sound, roomy) = (frog_calls_at([3s], 16_000, 6s).sound, Settings { ..evening, length: 6s })
  var listener = Recorder.new(with_room(roomy, 8 + 10 * 209 + 208))
  listener.feed(sound)
  for _ in 0..10 { listener.add_note("x".repeat(200)) }

  before = night_of(listener)
  expect listener.add_note("x".repeat(200)) fails :no_room
  expect night_of(listener) == before

  listener.add_note("x".repeat(199))
  expect listener.add_note("x") fails :no_room
  after = night_of(listener)
  expect after.to_bytes().size == listener.store_bytes and after.notes().size == 11
  expect after.hours().map(hour => (hour.kept, hour.dropped)) == [(0, 1)]
}

test "a note that can't fit evicts nothing" {
  var pond = Pond.new(16_000, 6s)
  pond.add_call(3s, frog_hz, 100.0, length: 100ms)
  roomy = Settings { ..evening, length: 6s }
  full = pond.record(roomy)
  expect full.patches().size == 1 and full.patches()[0].saved_size < 217

  var listener = Recorder.new(Settings { ..roomy, store_bytes: full.to_bytes().size })
  listener.feed(pond.sound)
  expect listener.add_note("x".repeat(200)) fails :no_room
  expect listener.finish().to_bytes() == full.to_bytes()
}

test "a note can't use what's set aside for the rest of a night that ends early" {
  (store_bytes, fits, saved_size) = each((46_289, false, 104), (46_290, true, 122))
  var listener = Recorder.new(Settings { ..evening, store_bytes })
  listener.feed(hiss(16_000, 30.0))
  if fits { listener.add_note("x") } else { expect listener.add_note("x") fails :no_room }
  expect night_of(listener).to_bytes().size == saved_size
}

test "there's no set number of notes" {
  var listener = Recorder.new(evening)
  for i in 0..70_000 { listener.add_note("{i}") }
  expect notes_of(listener) == List.filled_by(70_000, i => ("{i}", Size(0)))
}
