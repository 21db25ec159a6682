// Fills a 16 MB store with patches, and then with over a million notes, which evict them all.

import nightcalls { Night, Recorder, Settings }

const sample_rate = 16_000
const store_bytes = 16_000_000

fn main() {
  var recorder =
    Recorder.new(Settings { start: Moment.epoch(), sample_rate, store_bytes, length: 3h })
  var second = List.filled(sample_rate, i16(0))
  second[8000] = 20_000
  while recorder.samples_left() > 0 { recorder.feed(second) }
  if (copy recorder).finish().hours().all(hour => hour.dropped == 0) {
    panic("the store isn't full")
  }

  var added = 0
  loop {
    recorder.add_note("{added % 10}") catch :no_room { break }
    added += 1
  }

  saved = recorder.finish().to_bytes()
  if not (store_bytes - 10 < saved.size <= store_bytes) { panic("the notes don't fill the store") }

  night = Night.from_bytes(saved)
  notes = night.notes()
  if notes.size != added { panic("a note is missing") }
  for i, each in notes {
    if each.text != "{i % 10}" or each.sample != night.samples() { panic("a note has changed") }
  }

  if night.hours().map(hour => hour.dropped) != [3600, 3600, 3600] {
    panic("an hour doesn't count all its clicks as dropped")
  }
}
