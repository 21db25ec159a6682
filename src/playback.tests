import random
import ./night { BadStretch, Night }
import ./recording_helpers { odd_settings, record, roomy, the_only }
import ./score { Pitches }
import ./settings { Settings }
import ./sound_helpers { add_call, add_hum, bursts, error_between, hiss, long_roar, loudness, rate }
import ./timeline { Timeline }

test "a click plays back at the very sample where it was heard" {
  at = 2 * batch_samples + each(-513, -512, -1, 0, 1, 255, 256, 3000)
  var sound = hiss(2 * batch_samples + 3001, 10.0)
  sound[at] = 20_000
  played = Night.from_bytes(record(sound).to_bytes()).play(0, sound.size)
  expect (played[at] - 20_000).abs() < 20
  expect played.count(x => x.abs() > 60) == 1
}

test "a click plays back at its very sample, however late in the night" {
  var sound = hiss(20_000, 0.0)
  sound[15_000] = 20_000
  click = the_only(record(sound).kept)

  later = each(1 << 31, 1 << 32, max_length - 40 * hop)
  night = Night.of(
    Timeline { start: Moment.epoch(), sample_rate: 1_000_000, samples: max_length },
    List.filled(306, 0),
    Levels { period: u32.max_value(), codes: List.filled(bands, u8(0)) },
    [],
    [Patch { ..click, first_frame: click.first_frame + u32(later / hop) }],
    [],
  )

  played = Night.from_bytes(night.to_bytes()).play(later, later + sound.size)
  expect played.find_where(x => x.abs() > 10) == 15_000
}

test "a call comes back with less error than the noise that it was heard in" {
  var sound = hiss(3 * rate, 50.0), clean = hiss(3 * rate, 0.0)
  hz = each(40.0, 1250.0, 1300.0, 6350.0)
  add_call(edit sound[20_000..30_000], hz, 2000.0)
  add_call(edit clean[20_000..30_000], hz, 2000.0)

  // The shorter limit cuts the call into several patches.
  night = record(sound, Settings { ..roomy, longest_patch: each(10s, 200ms) })
  played = night.play(0, sound.size, :silence)
  expect error_between(played[20_000..30_000], clean[20_000..30_000]) < 20.0
  expect loudness(played[..17_000]) == 0.0 and loudness(played[33_000..]) == 0.0
}

test "full scale after silence neither overflows nor wraps" {
  var sound = hiss(2 * rate, 0.0)
  period = each(1, 7, 100_000)
  for i in 0..rate {
    sound[rate + i] = if i / period % 2 == 0 { -32_768 } else { 32_767 }
  }

  expect error_between(record(sound).play(0, sound.size), sound) < 1.0
}

test "the background plays at the level of its own period, and a gap stays silent" {
  sound = hiss(4 * rate, 800.0) + hiss(4 * rate, 0.0) + hiss(4 * rate, 30.0)
  night = record(sound, Settings { ..roomy, level_every: 1s })
  expect 760.0 < loudness(night.play(rate, 3 * rate)) < 840.0
  expect loudness(night.play(5 * rate, 7 * rate)) == 0.0
  expect 28.5 < loudness(night.play(9 * rate, 11 * rate)) < 31.5
}

test "the background plays at its own pitch" {
  hz = each(650, 4550)
  var sound = hiss(4 * rate, 0.0)
  add_hum(edit sound, F64(hz), 2000.0)
  second = record(sound, Settings { ..roomy, level_every: 1s }).play(2 * rate, 3 * rate)
  cycles = List.filled_by(rate - 1, i => Int(second[i] < 0 and second[i + 1] >= 0)).sum()
  expect (cycles - hz).abs() < 50
}

test "a dropped call leaves only the background" {
  var sound = hiss(3 * rate, 50.0)
  add_call(edit sound[20_000..30_000], 1250.0, 9000.0)
  night = record(sound, Settings { ..roomy, store_bytes: 200 })
  expect 47.5 < loudness(night.play(20_000, 30_000)) < 52.5
}

fn overlapping_calls() -> Night {
  var sound = hiss(30_000, 50.0)
  add_call(edit sound[9000..29_000], 850.0, 3000.0)
  for at in 10_000..26_000 by 5000 { add_call(edit sound[at..at + 900], 3050.0, 3000.0) }
  record(sound, Settings { ..roomy, level_every: 200ms })
}

type Position = Int where 0 <= it <= 30_000

test "any stretch is the same as that part of the whole" (cuts: List<Position>) {
  night = overlapping_calls()
  var joined = List<i16>()
  for cut in cuts.first_items(8).sorted() + [30_000] { joined.append(night.play(joined.size, cut)) }
  expect joined == night.play(0, 30_000)
}

test "a stretch may start in any frame of a patch" {
  var sound = hiss(20_000, 50.0)
  add_call(edit sound[10_000..14_000], 850.0, 3000.0)
  night = record(sound)
  whole = night.play(0, 20_000)
  for first in 0..19_000 by hop {
    expect night.play(first, first + hop) == whole[first..first + hop]
  }
}

// The plain version unpacks every patch into a grid of the whole night.
fn plain_calls(recorded: Night) -> List<i16> {
  var batches = List.filled(recorded.samples() / batch_samples + 2, grid.silent_batch)
  for each in recorded.kept {
    var reader = Reader.new(each.body)
    for frame in Int(each.first_frame)..each.end_frame() {
      reader.next_row((band, cell) => {
        for i, x in cell {
          batches[frame / lanes][band * cell_size + i][frame % lanes] = x
        }
      })
    }
  }

  var inverse = Inverse.new(), samples = [i16(0); batch_samples], sound = List<i16>()
  for edit batch in batches {
    inverse.run(edit batch, edit samples)
    sound.extend(samples)
  }

  sound[hop..hop + recorded.samples()]
}

test "any stretch of an odd night has every kept patch in it" (seed: u64) {
  var rng = random.new(seed)
  sound = bursts(edit rng)
  night = record(sound, odd_settings(edit rng, sound.size))
  expected = plain_calls(night)
  expect night.play(0, sound.size, :silence) == expected

  first = rng.between(0, sound.size)
  end = rng.between(first, sound.size)
  expect night.play(first, end, :silence) == expected[first..end]
}

test "a huge patch plays to its end, whatever it scores" {
  sound = hiss(rate, 1.0) + long_roar()
  favored: List<Pitches> = [Pitches { low_hz: 0, high_hz: 6400, weight: each(0, 65_535) }]
  night = Night.from_bytes(record(sound, Settings { ..roomy, favored }).to_bytes())
  expect error_between(night.play(9 * rate, 10 * rate), sound[9 * rate..]) < 1.0
}

test "a stretch outside the night is refused" {
  (first, end) = each((-1, 5), (6, 5), (0, 101), (Int.min_value(), Int.max_value()))
  expect record(hiss(100, 50.0)).play(first, end) fails BadStretch { samples: 100 }
  expect record([]).play(0, 0) == []
}

test "the background doesn't repeat from one frame to the next" {
  played = record(hiss(4 * rate, 50.0)).play(rate, 3 * rate)
  for frames in 1..=lanes {
    expect error_between(played[..rate], played[frames * hop..frames * hop + rate]) > 65.0
  }
}
