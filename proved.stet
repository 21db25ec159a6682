// Laws about a whole night's calls to the package. This file is only here for their proofs.

import ./nightcalls { Night, NoteInfo, Recorder, Settings }

// A call that's refused changes nothing, so only those that succeed need be listed.
pub type Step = feed(List<i16>) | add_note(Text)

spec fn sound_of(steps: [Step]) -> [i16] {
  steps.flat_map(step => if step is :feed(piece) { piece[..] } else { [] })
}

// Each note's text, and the count of samples that were fed before it.
spec fn notes_of(steps: [Step]) -> [(Text, Int)] {
  last = steps.last() else return []
  earlier = steps[..steps.size - 1]
  notes_of(earlier) + if last is :add_note(text) { [(text, sound_of(earlier).size)] } else { [] }
}

// A recorder keeps its settings' clock and targets, and takes all its sound and notes, so
// src/laws.stet applies to it.
pub fn record(settings: Settings, steps: [Step]) -> Recorder {
  claim if succeeds { result.has_clock(settings.start, settings.sample_rate) }
  claim if succeeds { result.has_targets(settings.targets) }
  claim if succeeds { result.sound == sound_of(steps) }
  claim if succeeds { result.has_notes(notes_of(steps)) }

  var recorder = Recorder.new(settings)
  for at, step in steps {
    invariant recorder.sound == sound_of(steps[..at]) and recorder.has_notes(notes_of(steps[..at]))

    match step {
      :feed(piece) => recorder.feed(piece)
      :add_note(text) => recorder.add_note(text)
    }
  }

  recorder
}

// Whatever the settings, the sound and the notes are, the saved night fits in its store.
pub fn record_and_save(settings: Settings, steps: [Step]) -> List<u8> {
  claim if succeeds { result.size <= settings.store_bytes }

  record(settings, steps).finish().to_bytes()
}

// The loaded night lists just the notes that were accepted, in order, each where it was added.
pub fn saved_notes(settings: Settings, steps: [Step]) -> List<NoteInfo> {
  claim if succeeds { result.size == notes_of(steps).size }
  claim if succeeds {
    every i, listed in result {
      listed.text == notes_of(steps)[i].0
        and listed.sample == notes_of(steps)[i].1
        and listed.time.micros()
          == settings.start.micros() + listed.sample * 1_000_000 / settings.sample_rate
    }
  }

  Night.from_bytes(record(settings, steps).finish().to_bytes()).notes()
}
