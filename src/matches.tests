import random { Rng }
import ./plain_matcher

const frog = Pattern {
  name: "frog",
  bands: 0b11_0000,
  shortest: 3,
  longest: 5,
  longest_pause: 1,
  widest: 3,
  share: 75,
  weight: 100,
}

fn matches_in(loud: [u64], patterns: [Pattern]) -> List<Match> {
  var matcher = Matcher.new(patterns), found = List<Match>()
  for row in loud { matcher.hear(row, edit found) }
  found + matcher.finish()
}

// Each character is a frame, which is narrow (n), wide (w), loud only at other pitches (o) or
// quiet.
fn spans_in(frames: Str) -> List<(Int, Int)> {
  loud = frames.bytes.map(frame => match frame {
    'n' => u64(0b1_0000)
    'w' => u64(0b1_1110)
    'o' => u64(0b1111)
    else => u64(0)
  })

  matches_in(loud, [frog]).map(each => (Int(each.first_frame), Int(each.end_frame)))
}

test spans_in {
  ".nn.."         => []
  ".nnn.."        => [(1, 4)]
  ".nnnnn.."      => [(1, 6)]
  ".nnnnnn.."     => []
  "nnnnnn.nnn.."  => []
  "nnnnnnoonnn.." => [(8, 11)]
  "nnn"           => [(0, 3)]
  "nnn."          => [(0, 3)]
  "nn.n"          => [(0, 4)]
  "n.n"           => []
  "nnn..nnn"      => [(0, 3), (5, 8)]
  "nnnw"          => [(0, 4)]
  "wnn.n"         => []
}

test "a frame is narrow unless a wide run overlaps the target's bands" {
  expect is_narrow(0b1_1100, frog) and is_narrow(0b1110_0000, frog)
  expect is_narrow(0b10_1111, frog) and is_narrow(u64.max_value() ^ 0b10_1111 ^ 0b100_0000, frog)
  expect not is_narrow(0b1_1110, frog) and not is_narrow(0b1_1110_0001, frog)
  expect not is_narrow(0, frog) and not is_narrow(0b100_1000, frog)
  expect is_narrow(u64.max_value(), Pattern { ..frog, widest: 64 })
}

fn any_run(edit rng: Rng) -> u64 {
  low = rng.below(8) + 56 * rng.below(2)
  grid.band_range(low, min(low + rng.below(5), 63))
}

test "the matches are those that a plain search finds" (seed: u64) {
  var rng = random.new(seed), loud = List.filled(rng.between(1, 60), u64(0))
  for _ in 0..rng.below(4 * loud.size) { loud[rng.below(loud.size)] |= any_run(edit rng) }

  patterns = List.filled_by(rng.between(1, 16), _ => Pattern {
    ..frog,
    bands: any_run(edit rng),
    shortest: rng.between(1, 4),
    longest: rng.below(15),
    longest_pause: rng.below(4),
    widest: rng.between(1, 8),
    share: rng.between(1, 100),
  })

  expect matches_in(loud, patterns).sorted_by(each => each.target)
    == plain_matcher.matches_in(loud, patterns)
}
