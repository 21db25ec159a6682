// The bytes that a night is saved as. FORMAT.md describes them.

part of night

// A night without targets, or without notes, is saved as it was before there were any.
table magic_for(has_targets: Bool, has_notes: Bool) -> Str {
  false | false => "NCS1"
  true  | false => "NCS2"
  false | true  => "NCS3"
  true  | true  => "NCS4"
}

const magic_size = 4
const header_size = 28
const count_size = 8
const checksum_size = 4

// This is added to a patch's lowest band if it lists any targets.
const targets_flag = 128

// Returns the bytes that a night takes apart from its tallies, its notes and its patches.
internal fn overhead(hours: Size, level_bytes: Size) -> Int {
  claim result == 32 + 8 * hours + level_bytes

  header_size + count_size * hours + level_bytes + checksum_size
}

// The size of what `to_bytes` returns.
pub spec fn Night.saved_size(self) -> Int {
  32
    + 8 * @dropped.size
    + @levels.codes.size
    + census.size_of(@tallies)
    + note.size_of(@noted)
    + size_of(@kept)
}

// What `to_bytes` returns, as FORMAT.md lays it out.
pub spec fn Night.saved_form(self) -> [u8] { @contents() + crc.crc32_of(0, @contents()).le_bytes() }

spec fn Night.contents(self) -> [u8] {
  magic_bytes(@tallies.size > 0, @noted.size > 0)
    + timeline_bytes(@timeline)
    + @levels.period.le_bytes()
    + @dropped.flat_map(count_bytes)
    + @levels.codes
    + @after_levels()
}

spec fn Night.after_levels(self) -> [u8] {
  tallies_bytes(@tallies) + notes_bytes(@noted) + @kept.flat_map(patch_bytes)
}

spec fn magic_bytes(has_targets: Bool, has_notes: Bool) -> [u8] {
  opaque

  claim result.size == 4

  if has_notes {
    return if has_targets { "NCS4".bytes } else { "NCS3".bytes }
  }

  if has_targets { "NCS2".bytes } else { "NCS1".bytes }
}

spec fn timeline_bytes(times: Timeline) -> List<u8> {
  opaque

  claim result.size == 20

  u64.wrap(times.start.micros()).le_bytes()
    + u32(times.sample_rate).le_bytes()
    + u64(times.samples).le_bytes()
}

spec fn count_bytes(count: Size) -> List<u8> {
  opaque

  claim result.size == 8

  u64(count).le_bytes()
}

spec fn tallies_bytes(tallies: [Tally]) -> [u8] {
  opaque

  if tallies.is_empty() { return [] }
  [u8.wrap(tallies.size)] + tallies.flat_map(tally_bytes)
}

spec fn tally_bytes(tally: Tally) -> List<u8> {
  opaque

  [u8(tally.name.size)] + tally.name.bytes + tally.counts.flat_map(count_bytes)
}

spec fn notes_bytes(notes: [Note]) -> [u8] {
  opaque

  if notes.is_empty() { return [] }
  u64.wrap(notes.size).le_bytes() + notes.flat_map(note_bytes)
}

spec fn note_bytes(added: Note) -> List<u8> {
  opaque

  u64(added.sample).le_bytes() + [u8(added.text.size)] + added.text.bytes
}

spec fn patch_bytes(kept: Patch) -> List<u8> {
  opaque

  claim result.size == kept.size()

  kept.first_frame.le_bytes()
    + kept.frames.le_bytes()
    + kept.score.le_bytes()
    + [u8(kept.low_band + if kept.targets == 0 { 0 } else { 128 }), u8(kept.high_band)]
    + (if kept.targets == 0 { [] } else { kept.targets.le_bytes()[..] })
    + u32.wrap(kept.body.size).le_bytes()
    + kept.body
}

pub fn Night.to_bytes(self) -> List<u8> {
  claim result.size == @saved_size()
  claim result == @saved_form()
  claim sizes_fit(@kept)

  var out = copy magic_for(@tallies.size > 0, @noted.size > 0).bytes
  write_timeline(edit out, @timeline)
  out.put_le32(@levels.period)
  write_counts(edit out, @dropped)
  out.extend(@levels.codes)
  write_tallies(edit out, @tallies)
  write_notes(edit out, @noted)
  write_patches(edit out, @kept)
  out.put_le32(crc.crc32(0, out))
  out
}

fn write_timeline(edit out: List<u8>, times: Timeline) {
  claim out == old out + timeline_bytes(times)

  out.put_le64(u64.wrap(times.start.micros()))
  out.put_le32(u32(times.sample_rate))
  out.put_le64(u64(times.samples))
}

fn write_counts(edit out: List<u8>, counts: [Size]) {
  claim out == old out + counts.flat_map(count_bytes) and out.size == old out.size + 8 * counts.size

  for at, count in counts {
    invariant out == old out + counts[..at].flat_map(count_bytes)

    out.put_le64(u64(count))
  }
}

fn write_tallies(edit out: List<u8>, tallies: [Tally]) {
  claim out == old out + tallies_bytes(tallies)
    and out.size == old out.size + census.size_of(tallies)

  if tallies.is_empty() { return }
  out.push(u8(tallies.size))
  for tally in tallies { write_tally(edit out, tally) }
}

fn write_tally(edit out: List<u8>, tally: Tally) {
  claim out == old out + tally_bytes(tally)
  claim out.size == old out.size + 1 + tally.name.size + 8 * tally.counts.size

  out.push(u8(tally.name.size))
  out.extend(tally.name)
  write_counts(edit out, tally.counts)
}

fn write_notes(edit out: List<u8>, notes: [Note]) {
  claim out == old out + notes_bytes(notes) and out.size == old out.size + note.size_of(notes)

  if notes.is_empty() { return }
  out.put_le64(u64(notes.size))
  for each in notes { write_note(edit out, each) }
}

fn write_note(edit out: List<u8>, added: Note) {
  claim out == old out + note_bytes(added) and out.size == old out.size + 9 + added.text.size

  out.put_le64(u64(added.sample))
  out.push(u8(added.text.size))
  out.extend(added.text)
}

fn write_patches(edit out: List<u8>, kept: [Patch]) {
  claim out == old out + kept.flat_map(patch_bytes) and out.size == old out.size + size_of(kept)
  claim sizes_fit(kept)

  for each in kept { write_patch(edit out, each) }
}

fn write_patch(edit out: List<u8>, kept: Patch) {
  claim out == old out + patch_bytes(kept) and kept.body.size < 1 << 32

  out.put_le32(kept.first_frame)
  out.put_le32(kept.frames)
  out.put_le32(kept.score)
  out.push(u8(kept.low_band + if kept.targets == 0 { 0 } else { targets_flag }))
  out.push(u8(kept.high_band))
  if kept.targets != 0 { out.put_le16(kept.targets) }
  out.put_le32(u32(kept.body.size))
  out.extend(kept.body)
}

// `malformed` means that the checksum is right, but that no recorder could have written the rest.
pub type Damaged = not_a_night | bad_checksum | malformed

Damaged is Shown {
  fn text(self) -> Text {
    match self {
      :not_a_night => "this isn't a saved night"
      :bad_checksum => "the saved night has been changed or cut short"
      :malformed => "the saved night's parts don't fit together"
    }
  }
}

// Reads what `to_bytes` wrote. It checks every patch, so a night that loads will also play.
pub fn Night.from_bytes(saved: [u8]) -> Night fails Damaged {
  claim never panics
  claim terminates

  // It accepts only what some night is saved as, and it accepts all of those.
  claim if succeeds { result.saved_form() == saved and sizes_fit(result.kept) }
  claim every night: Night {
    if saved == night.saved_form() and sizes_fit(night.kept) { succeeds and result == night }
  }

  if not has_magic(saved) { fail :not_a_night }
  contents = saved[..saved.size - checksum_size]
  if saved.le32(contents.size) != crc.crc32(0, contents) { fail :bad_checksum }
  read_night(contents) catch _ { fail :malformed }
}

fn has_magic(saved: [u8]) -> Bool { saved.starts_with("NCS") and saved.get(3) is some('1'..='4') }

// Whether each body's size fits in the 32 bits that are saved of it.
spec fn sizes_fit(kept: [Patch]) -> Bool {
  every each in kept { each.body.size < 1 << 32 }
}

pub proof fn reads_back(night: Night) {
  claim if night.to_bytes() returns saved { Night.from_bytes(saved) == night }
}

fn read_night(contents: [u8]) -> Night {
  claim if succeeds and has_magic(contents) {
    result.contents() == contents and sizes_fit(result.kept)
  }

  claim every night: Night {
    if contents == night.contents() and sizes_fit(night.kept) { succeeds and result == night }
  }

  var input = cursor.new(contents)
  (has_targets, has_notes) = read_magic(edit input)
  times = read_timeline(edit input) else fail Damaged.malformed
  period = Period.of(input.le32()) else fail Damaged.malformed
  prove every night: Night {
    if contents == night.contents() {
      (has_targets, has_notes) == (night.tallies.size > 0, night.noted.size > 0)
        and times == night.timeline
        and period == night.levels.period
        and input.rest
          == night.dropped.flat_map(count_bytes) + night.levels.codes + night.after_levels()
    }
  }

  dropped = read_counts(edit input, times.hours())
  prove every night: Night {
    if contents == night.contents() {
      dropped == night.dropped and input.rest == night.levels.codes + night.after_levels()
    }
  }

  codes = input.bytes(levels.size_for(times.frames(), period))
  prove every night: Night {
    if contents == night.contents() {
      codes == night.levels.codes and input.rest == night.after_levels()
    }
  }

  tallies = read_tallies(edit input, has_targets, times.hours())
  prove every night: Night {
    if contents == night.contents() {
      tallies == night.tallies
        and input.rest == notes_bytes(night.noted) + night.kept.flat_map(patch_bytes)
    }
  }

  noted = read_notes(edit input, has_notes, times.samples)
  prove every night: Night {
    if contents == night.contents() {
      noted == night.noted and input.rest == night.kept.flat_map(patch_bytes)
    }
  }

  kept = read_patches(edit input, times.frames(), tallies.size)
  Night.of(times, dropped, Levels { period, codes }, tallies, kept, noted)
}

// Returns whether the night has targets, and whether it has notes.
fn read_magic(edit input: Cursor) -> (Bool, Bool) {
  claim if succeeds and has_magic(old input.rest) {
    old input.rest == magic_bytes(result.0, result.1) + input.rest
  }

  claim every has_targets: Bool {
    every has_notes: Bool {
      if (old input.rest).starts_with(magic_bytes(has_targets, has_notes)) {
        succeeds and result == (has_targets, has_notes) and input.rest == (old input.rest)[4..]
      }
    }
  }

  version = input.bytes(magic_size)[3]
  (version is '2' | '4', version is '3' | '4')
}

fn read_timeline(edit input: Cursor) -> Timeline? {
  claim if succeeds and result is some(times) {
    old input.rest == timeline_bytes(times) + input.rest
  }

  claim every times: Timeline {
    if (old input.rest).starts_with(timeline_bytes(times)) { succeeds and result == times }
  }

  start = try Moment.checked_from_micros(Int.wrap(input.le64()))
  sample_rate = try SampleRate.of(input.le32())
  Timeline.checked(start, sample_rate, try Int.of(input.le64()))
}

fn read_counts(edit input: Cursor, hours: Size) -> List<Size> {
  claim if succeeds {
    result.size == hours and old input.rest == result.flat_map(count_bytes) + input.rest
  }

  claim every counts: List<Size> {
    if counts.size == hours and (old input.rest).starts_with(counts.flat_map(count_bytes)) {
      succeeds and result == counts
    }
  }

  var found = List<Size>()
  for at in 0..hours {
    invariant old input.rest == found.flat_map(count_bytes) + input.rest
    invariant every counts: List<Size> {
      if counts.size == hours and (old input.rest).starts_with(counts.flat_map(count_bytes)) {
        found == counts[..at]
      }
    }

    found.push(read_count(edit input))
  }

  found
}

fn read_count(edit input: Cursor) -> Size {
  claim if succeeds { old input.rest == count_bytes(result) + input.rest }
  claim every count: Size {
    if (old input.rest).starts_with(count_bytes(count)) { succeeds and result == count }
  }

  Size.of(input.le64()) else fail Damaged.malformed
}

fn read_tallies(edit input: Cursor, has_any: Bool, hours: Size) -> List<Tally> {
  claim if succeeds {
    (result.size > 0) == has_any
      and census.are_valid(result, hours)
      and old input.rest == tallies_bytes(result) + input.rest
  }

  claim every tallies: List<Tally> {
    if (tallies.size > 0) == has_any
        and census.are_valid(tallies, hours)
        and (old input.rest).starts_with(tallies_bytes(tallies)) {
      succeeds and result == tallies
    }
  }

  if not has_any { return [] }
  count = input.u8()
  if not (1 <= count <= max_targets) { fail Damaged.malformed }

  var found = List<Tally>()
  for at in 0..count {
    invariant found.size == at and census.are_valid(found, hours)
    invariant old input.rest == [count] + found.flat_map(tally_bytes) + input.rest
    invariant every tallies: List<Tally> {
      if tallies.size > 0
          and census.are_valid(tallies, hours)
          and (old input.rest).starts_with(tallies_bytes(tallies)) {
        found == tallies[..at]
      }
    }

    next = read_tally(edit input, hours) else fail Damaged.malformed
    if found.any(tally => tally.name == next.name) { fail Damaged.malformed }
    found.push(next)
  }

  found
}

fn read_tally(edit input: Cursor, hours: Size) -> Tally? {
  claim if succeeds and result is some(tally) {
    tally.counts.size == hours and old input.rest == tally_bytes(tally) + input.rest
  }

  claim every tally: Tally {
    if tally.counts.size == hours and (old input.rest).starts_with(tally_bytes(tally)) {
      succeeds and result == tally
    }
  }

  size = input.u8()
  name = try Name.of(try input.bytes(size).utf8())
  Tally { name, counts: read_counts(edit input, hours) }
}

fn read_notes(edit input: Cursor, has_any: Bool, samples: Sample) -> List<Note> {
  claim if succeeds {
    (result.size > 0) == has_any
      and note.are_valid(result, samples)
      and old input.rest == notes_bytes(result) + input.rest
  }

  claim every notes: List<Note> {
    if (notes.size > 0) == has_any
        and note.are_valid(notes, samples)
        and (old input.rest).starts_with(notes_bytes(notes)) {
      succeeds and result == notes
    }
  }

  if not has_any { return [] }
  count = Size.of(input.le64()) else fail Damaged.malformed
  if count == 0 { fail Damaged.malformed }

  var found = List<Note>()
  for at in 0..count {
    invariant found.size == at and note.are_valid(found, samples)
    invariant old input.rest == u64(count).le_bytes() + found.flat_map(note_bytes) + input.rest
    invariant every notes: List<Note> {
      if (old input.rest).starts_with(notes_bytes(notes)) and notes.size > 0 {
        notes.size == count
          and found == notes[..at]
          and input.rest.starts_with(notes[at..].flat_map(note_bytes))
      }
    }

    next = read_note(edit input) else fail Damaged.malformed
    prove every notes: List<Note> {
      if (old input.rest).starts_with(notes_bytes(notes)) and notes.size > 0 {
        notes.get(at) == next
      }
    }

    if next.sample > samples { fail Damaged.malformed }
    if found.last() is some(last) and last.sample > next.sample { fail Damaged.malformed }
    found.push(next)
  }

  found
}

fn read_note(edit input: Cursor) -> Note? {
  claim if succeeds and result is some(added) { old input.rest == note_bytes(added) + input.rest }
  claim every added: Note {
    if (old input.rest).starts_with(note_bytes(added)) { succeeds and result == added }
  }

  sample = try Sample.of(input.le64())
  size = input.u8()
  Note { text: try NoteText.of(try input.bytes(size).utf8()), sample }
}

// Reads patches up to the end of the input.
fn read_patches(edit input: Cursor, frames: Size, target_count: Size) -> List<Patch> {
  claim if succeeds { are_saved_as(result, old input.rest, frames, target_count) }
  claim every kept: List<Patch> {
    if are_saved_as(kept, old input.rest, frames, target_count) { succeeds and result == kept }
  }

  var found = List<Patch>()
  while not input.is_at_end() {
    invariant patch.are_valid(found, frames) and patch.are_in_order(found) and sizes_fit(found)
    invariant old input.rest == found.flat_map(patch_bytes) + input.rest
    invariant every kept: List<Patch> {
      if are_saved_as(kept, old input.rest, frames, target_count) {
        found.is_prefix_of(kept) and input.rest == kept[found.size..].flat_map(patch_bytes)
      }
    }

    decreases input.remaining()

    next = read_patch(edit input) else fail Damaged.malformed
    prove every kept: List<Patch> {
      if are_saved_as(kept, old input.rest, frames, target_count) { kept.get(found.size) == next }
    }

    if next.end_frame() > frames or not next.is_whole() { fail Damaged.malformed }
    if next.targets.bit_width() > target_count { fail Damaged.malformed }
    if found.last() is some(last) and last.first_frame > next.first_frame { fail Damaged.malformed }
    found.push(next)
  }

  found
}

spec fn are_saved_as(kept: [Patch], bytes: [u8], frames: Int, target_count: Int) -> Bool {
  bytes == kept.flat_map(patch_bytes)
    and patch.are_valid(kept, frames)
    and patch.list_only(kept, target_count)
    and patch.are_in_order(kept)
    and sizes_fit(kept)
}

fn read_patch(edit input: Cursor) -> Patch? {
  claim if succeeds and result is some(kept) {
    old input.rest == patch_bytes(kept) + input.rest and kept.body.size < 1 << 32
  }

  claim every kept: Patch {
    if kept.body.size < 1 << 32 and (old input.rest).starts_with(patch_bytes(kept)) {
      succeeds and result == kept
    }
  }

  first_frame = input.le32()
  frames = input.le32()
  score = input.le32()
  flagged = input.u8()
  low_band = try Band.of(flagged % targets_flag)
  high_band = try Band.of(input.u8())
  targets = if flagged < targets_flag { u16(0) } else { input.le16() }
  if flagged >= targets_flag and targets == 0 { return none }
  size = input.le32()
  Patch { first_frame, frames, score, low_band, high_band, body: input.bytes(size), targets }
}
