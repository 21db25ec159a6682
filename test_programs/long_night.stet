// Records 13 hours at 48 kHz, which is over 2^31 samples, with a click in each minute. The store is
// too small for them all, so the last hour's louder clicks have to evict earlier ones. With the
// argument `targets`, it also listens for as many targets as it may, and each matches every click.
// That night has a note after each minute too.

import nightcalls { Night, NoteInfo, Recorder, Settings, Target }

const sample_rate = 48_000
const minute = 60 * sample_rate
const click_at = 1_234_567
const store_bytes = 400_000

fn click_targets() -> List<Target> {
  List.filled_by(16, i => Target {
    name: i.zero_pad(32),
    low_hz: 1500 * i,
    high_hz: 1500 * (i + 1),
    shortest: 10ms,
    longest: 9.9s,
    widest_hz: sample_rate / 2,
  })
}

fn record(targets: [Target]) -> List<u8> {
  var recorder =
    Recorder.new(Settings { start: Moment.epoch(), sample_rate, store_bytes, length: 13h, targets })
  var sound = List.filled(minute, i16(0))
  for hour in 0..13 {
    sound[click_at] = if hour == 12 { 20_000 } else { 2000 }
    for i in 0..60 {
      recorder.feed(sound)
      if not targets.is_empty() { recorder.add_note("minute {60 * hour + i + 1}") }
    }
  }

  recorder.finish().to_bytes()
}

fn main() {
  targets = if Env.args() == ["targets"] { click_targets() } else { [] }
  saved = record(targets)
  if saved.size > store_bytes { panic("the night is larger than its store") }

  night = Night.from_bytes(saved)
  hours = night.hours()
  if hours.map(hour => hour.kept + hour.dropped) != List.filled(13, 60) {
    panic("an hour doesn't account for its 60 clicks")
  }

  if hours.any(hour => hour.matches != List.filled(targets.size, 60)) {
    panic("an hour doesn't have 60 matches of each target")
  }

  notes = List.filled_by(if targets.is_empty() { 0 } else { 13 * 60 }, i => NoteInfo {
    text: "minute {i + 1}",
    sample: (i + 1) * minute,
    time: Moment.epoch() + (i + 1) * 1m,
  })

  if night.notes() != notes { panic("a note has changed or moved") }

  names = targets.map(target => target.name)
  if night.patches().any(patch => patch.targets != names) { panic("a patch has the wrong targets") }
  if hours[11].kept != 0 or hours[12].kept != 60 { panic("the wrong clicks were kept") }
  for at in 12 * 60 * minute + click_at..night.samples() by minute {
    if night.play(at - 1000, at + 1000).find_where(x => x.abs() > 10) != 1000 {
      panic("a click has moved")
    }
  }
}
