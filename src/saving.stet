// The bytes that a night is saved as. FORMAT.md describes them.

part of night

const magic = "NCS1"
const header_size = 28
const count_size = 8
const checksum_size = 4

// Returns the bytes that a night takes apart from its patches.
internal fn overhead(hours: Size, level_bytes: Size) -> Int {
  header_size + count_size * hours + level_bytes + checksum_size
}

// The size of what `to_bytes` returns.
pub spec fn Night.saved_size(self) -> Int {
  32 + 8 * @dropped.size + @levels.codes.size + size_of(@kept)
}

pub fn Night.to_bytes(self) -> List<u8> {
  claim result.size == @saved_size()

  var out = copy magic.bytes
  out.put_le64(u64.wrap(@timeline.start.micros()))
  out.put_le32(u32(@timeline.sample_rate))
  out.put_le64(u64(@timeline.samples))
  out.put_le32(@levels.period)
  for count in @dropped { out.put_le64(u64(count)) }
  out.extend(@levels.codes)
  for each in @kept { write_patch(edit out, each) }
  out.put_le32(crc.crc32(0, out))
  out
}

fn write_patch(edit out: List<u8>, kept: Patch) {
  out.put_le32(kept.first_frame)
  out.put_le32(kept.frames)
  out.put_le32(kept.score)
  out.push(u8(kept.low_band))
  out.push(u8(kept.high_band))
  out.put_le32(u32(kept.body.size))
  out.extend(kept.body)
}

// `malformed` means that the checksum is right, but that no recorder could have written the rest.
pub type Damaged = not_a_night | bad_checksum | malformed

Damaged is Shown {
  fn text(self) -> Text {
    match self {
      :not_a_night => "this isn't a saved night"
      :bad_checksum => "the saved night has been changed or cut short"
      :malformed => "the saved night's parts don't fit together"
    }
  }
}

// Reads what `to_bytes` wrote. It checks every patch, so a night that loads will also play.
pub fn Night.from_bytes(saved: [u8]) -> Night fails Damaged {
  if not saved.starts_with(magic) { fail :not_a_night }
  contents = saved[..saved.size - checksum_size]
  if saved.le32(contents.size) != crc.crc32(0, contents) { fail :bad_checksum }
  read_night(contents) catch _ { fail :malformed }
}

fn read_night(contents: [u8]) -> Night {
  var input = cursor.new(contents)
  _ = input.bytes(magic.size)
  times = read_timeline(edit input) else fail Damaged.malformed
  period = Period.of(input.le32()) else fail Damaged.malformed

  var dropped = List<Size>(), kept = List<Patch>()
  for _ in 0..times.hours() {
    dropped.push(Size.of(input.le64()) else fail Damaged.malformed)
  }

  codes = input.bytes(levels.size_for(times.frames(), period))
  while not input.is_at_end() {
    invariant patch.are_inside(kept, times.frames()) and patch.are_in_order(kept)
    decreases input.remaining()

    next = read_patch(edit input) else fail Damaged.malformed
    if next.end_frame() > times.frames() or not next.is_whole() { fail Damaged.malformed }
    if kept.last() is some(last) and last.first_frame > next.first_frame { fail Damaged.malformed }
    kept.push(next)
  }

  Night.of(times, dropped, Levels { period, codes }, kept)
}

fn read_timeline(edit input: Cursor) -> Timeline? {
  start = try Moment.checked_from_micros(Int.wrap(input.le64()))
  sample_rate = try SampleRate.of(input.le32())
  Timeline.checked(start, sample_rate, try Int.of(input.le64()))
}

fn read_patch(edit input: Cursor) -> Patch? {
  first_frame = input.le32()
  frames = input.le32()
  score = input.le32()
  low_band = try Band.of(input.u8())
  high_band = try Band.of(input.u8())
  size = input.le32()
  Patch { first_frame, frames, score, low_band, high_band, body: input.bytes(size) }
}
