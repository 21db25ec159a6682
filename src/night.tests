import ./shapes { Shape }

fn patch_at(first_frame: u32, rows: [u64], targets: u16 = 0) -> Patch {
  patch.encode(Shape { first_frame, rows }, 5, (_, _) => [40.0; 8], [100.0; 64], targets)
}

// Two seconds that span the turn of an hour, in 51 frames. Each band is 100 Hz wide.
fn sample_night(
  take tallies: List<Tally> = [],
  listed: u16 = 0,
  take noted: List<Note> = [],
) -> Night {
  Night.of(
    Timeline { start: Moment.from_seconds(-1), sample_rate: 12_800, samples: 25_500 },
    [3, 4],
    Levels { period: 50, codes: List.filled_by(128, code => u8(code)) },
    tallies,
    [patch_at(0, [1]), patch_at(25, [0b110, 0b1100]), patch_at(26, [1], listed), patch_at(50, [1])],
    noted,
  )
}

fn named_night(take noted: List<Note> = []) -> Night {
  sample_night(
    [Tally { name: "frog", counts: [5, 6] }, Tally { name: "coquí", counts: [0, 7] }],
    0b10,
    noted,
  )
}

// The second is after the last sample.
const two_notes: List<Note> = [
  Note { text: "pond", sample: 1 },
  Note { text: "9 °C", sample: 25_500 },
]

fn night_of_each_kind() -> Night {
  each(sample_night(), named_night(), sample_night(noted: two_notes), named_night(two_notes))
}

fn with_checksum(contents: [u8]) -> List<u8> {
  concat([contents, crc.crc32(0, contents).le_bytes()])
}

test "patches and hours are listed by the clock" {
  night = sample_night()
  expect night.patches().map(each => (each.first_sample, each.end_sample))
    == [(0, 512), (12_288, 13_824), (12_800, 13_824), (25_088, 25_500)]

  second = night.patches()[1]
  expect night.sample_at(second.start) == second.first_sample and night.sample_rate() == 12_800
  expect second.start == Moment.from_ms(-40) and second.end == Moment.from_ms(80)
  expect second.low_hz == 100.0 and second.high_hz == 400.0
  expect night.hours() == [
    Hour { start: Moment.epoch() - 1h, kept: 2, dropped: 3 },
    Hour { start: Moment.epoch(), kept: 2, dropped: 4 },
  ]
}

test "the layout is as FORMAT.md says" {
  saved = sample_night().to_bytes()
  expect saved[..4] == "NCS1".bytes and saved.le64(4) == u64.wrap(-1_000_000)
  expect saved.le32(12) == 12_800 and saved.le64(16) == 25_500 and saved.le32(24) == 50
  expect saved.le64(28) == 3 and saved.le64(36) == 4 and saved[44] == 0 and saved[171] == 127
  expect saved[172..190] == [0, 0, 0, 0, 1, 0, 0, 0, 5, 0, 0, 0, 0, 0, 9, 0, 0, 0]
}

test "names and counts are laid out as FORMAT.md says" {
  (saved, plain) = (named_night().to_bytes(), sample_night().to_bytes())
  expect saved[..4] == "NCS2".bytes and saved[4..172] == plain[4..172] and saved[172] == 2
  expect saved[173] == 4 and saved[174..178] == "frog".bytes
  expect saved.le64(178) == 5 and saved.le64(186) == 6
  expect saved[194] == 6 and saved[195..201] == "coquí".bytes
  expect saved.le64(201) == 0 and saved.le64(209) == 7 and saved[217..235] == plain[172..190]
}

test "each hour lists its matches in the order of the targets" {
  expect named_night().targets() == ["frog", "coquí"]
  expect named_night().hours().map(hour => hour.matches) == [[5, 0], [6, 7]]
}

test "a patch's targets are laid out as FORMAT.md says, and listed by name" {
  var label = List<u8>()
  write_patch(edit label, patch_at(3, [0b110], targets: 0x8001))
  expect label[12..16] == [129, 2, 1, 0x80] and label.le32(16) == u32(label.size - 20)
  expect named_night().patches().map(each => each.targets) == [[], [], ["coquí"], []]
}

test "a patch that lists a target that the night doesn't have is refused" {
  (night, size, listed) = each((sample_night(), 172, 0b1), (named_night(), 217, 0b100))
  var contents = copy night.to_bytes()[..size]
  write_patch(edit contents, patch_at(0, [1], u16(listed)))
  expect Night.from_bytes(with_checksum(contents)) fails :malformed

  // It may not say that it lists some, and then list none.
  contents[size + 14] = 0
  expect Night.from_bytes(with_checksum(contents)) fails :malformed
}

test "names that no settings could have are refused" {
  names: List<List<u8>> = match each(0..6) {
    0 => []
    1 => List.filled_by(17, i => copy "frog {i}".bytes)
    2 => [[]]
    3 => [List.filled(33, u8('a'))]
    4 => [['a'], ['b'], ['a']]
    else => [[0xff]]
  }

  var contents = copy named_night().to_bytes()[..172]
  contents.push(u8(names.size))
  for name in names { contents.append(concat([[u8(name.size)], name, [0; 16]])) }
  expect Night.from_bytes(with_checksum(contents)) fails :malformed
}

test "notes are listed by the clock" {
  expect sample_night().notes() == []
  expect sample_night(noted: two_notes).notes() == [
    NoteInfo { text: "pond", sample: 1, time: Moment.epoch() - 999_922us },
    NoteInfo { text: "9 °C", sample: 25_500, time: Moment.epoch() + 992_187us },
  ]
}

test "notes are laid out as FORMAT.md says" {
  (night, without, magic, at) = each(
    (sample_night(noted: two_notes), sample_night(), "NCS3", 172),
    (named_night(two_notes), named_night(), "NCS4", 217),
  )

  (saved, plain) = (night.to_bytes(), without.to_bytes())
  expect saved[..4] == magic.bytes and saved[4..at] == plain[4..at] and saved.le64(at) == 2
  expect saved.le64(at + 8) == 1 and saved[at + 16] == 4 and saved[at + 17..at + 21] == "pond".bytes
  expect saved.le64(at + 21) == 25_500 and saved[at + 29] == 5
  expect saved[at + 30..at + 35] == "9 °C".bytes
  expect saved[at + 35..saved.size - 4] == plain[at..plain.size - 4]
}

// Returns a night with no patches, whose notes' bytes are made from these samples and texts.
fn forged_notes(count: u64, notes: [(u64, List<u8>)]) -> List<u8> {
  var contents = copy sample_night(noted: two_notes).to_bytes()[..172]
  contents.put_le64(count)
  for (sample, text) in notes {
    contents.append(concat([sample.le_bytes(), [u8(text.size)], text]))
  }

  with_checksum(contents)
}

test "notes that no recorder could have written are refused" {
  expect Night.from_bytes(forged_notes(2, [(7, ['a']), (7, ['b'])])).notes().size == 2

  forged = each(
    forged_notes(0, []),
    forged_notes(2, [(7, ['a'])]),
    forged_notes(1 << 50, [(7, ['a'])]),
    forged_notes(1, [(7, [])]),
    forged_notes(1, [(7, List.filled(201, u8('a')))]),
    forged_notes(1, [(7, [0xff])]),
    forged_notes(1, [(25_501, ['a'])]),
    forged_notes(2, [(7, ['a']), (6, ['b'])]),
  )

  expect Night.from_bytes(forged) fails :malformed
}

test "a version that doesn't exist isn't taken for a night" {
  saved = sample_night().to_bytes()
  contents = concat([each("NCS0", "NCS5"), saved[4..saved.size - 4]])
  expect Night.from_bytes(with_checksum(contents)) fails :not_a_night
}

test "a night reads back as it was" {
  night = night_of_each_kind()
  expect Night.from_bytes(night.to_bytes()) == night
}

test "a night that's cut short, or has any bit flipped, is refused" {
  saved = night_of_each_kind().to_bytes()
  for at in 0..saved.size {
    expect Night.from_bytes(saved[..at]) fails :not_a_night | :bad_checksum
    for bit in 0..8 {
      var changed = copy saved
      changed[at] ^= u8(1) << bit
      expect Night.from_bytes(changed) fails :not_a_night | :bad_checksum
    }
  }
}

test "a patch that's past the end, out of order or incomplete is refused" {
  kept: List<Patch> = match each(0..3) {
    0 => [patch_at(50, [1, 1])]
    1 => [patch_at(9, [1]), patch_at(8, [1])]
    else => [Patch { ..patch_at(9, [1]), frames: 2 }]
  }

  var contents = copy sample_night().to_bytes()[..172]
  write_patches(edit contents, kept)
  expect Night.from_bytes(with_checksum(contents)) fails :malformed
}

test "a forged night with a right checksum is either refused or usable" {
  saved = night_of_each_kind().to_bytes()
  flip = u8(each(1, 2, 4, 8, 16, 32, 64, 128, 255))
  for at in 4..saved.size - 4 {
    var contents = copy saved[..saved.size - 4]
    contents[at] ^= flip
    night = Night.from_bytes(with_checksum(contents)) catch :malformed { continue }
    expect night.to_bytes() == with_checksum(contents)
    expect night.hours().sum(hour => hour.kept) == night.patches().size
    expect night.notes().all(each => each.sample <= night.samples())
    expect night.play(night.samples() - 600, night.samples()).size == 600
  }
}
