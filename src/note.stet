// A note is a short text that the caller writes into a night, at one of its samples.

import ./timeline { Sample }

pub const max_text_size = 200

pub type NoteText = Text where 1 <= it.size <= max_text_size

// `sample` is the count of samples that had been fed when it was added.
pub data Note { text: NoteText, sample: Sample }

// Whether these could have been added, in this order, to a night of this many samples.
pub spec fn are_valid(notes: [Note], samples: Int) -> Bool {
  (every note in notes { note.sample <= samples })
    and every i in 1..notes.size { notes[i - 1].sample <= notes[i].sample }
}

// The bytes that notes take in a saved night.
pub spec fn size_of(notes: [Note]) -> Int {
  8 * Int(notes.size > 0) + notes.sum(note => 9 + note.text.size)
}

const label_size = 9  // This is a note's sample, and the size of its text.
const count_size = 8  // The count of notes is only saved if there are some.

// Returns the bytes that a saved night grows by when a note follows the `earlier` ones.
pub fn Note.size_after(self, earlier: [Note]) -> Size {
  claim result == size_of(earlier + [self]) - size_of(earlier)

  label_size + @text.size + if earlier.is_empty() { count_size } else { 0 }
}
