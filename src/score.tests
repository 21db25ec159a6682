// At this rate, each band is 100 Hz wide.
const rate = 12_800
const frog = Pitches { low_hz: 200, high_hz: 400 }

fn scoring_for(favored: [Pitches]) -> Scoring {
  Scoring { weights: weights_for(favored, rate), clear_ratio: 64.0 }
}

// The loud cells are given as (band, rise). The others rise too, but mustn't count.
fn reading_of(cells: [(Int, F32)]) -> Reading {
  var reading = Reading { rises: [7.0; bands] }
  for (band, rise) in cells {
    reading.loud |= u64(1) << band
    reading.rises[band] = rise
  }

  reading
}

// Scores one frame that has these loud cells.
fn score_of(cells: [(Int, F32)], favored: [Pitches] = [frog]) -> u32 {
  (shape, reading) = (Shape { first_frame: 0, rows: [u64.max_value()] }, reading_of(cells))
  of_shape(shape, scoring_for(favored), _ => reading)
}

test "a range weighs just the bands that it overlaps, and the highest weight wins" {
  expect weights_for([frog], rate)[..5] == [1, 1, 10, 10, 1]
  wind = Pitches { low_hz: 0, high_hz: 250, weight: 0 }
  toad = Pitches { low_hz: 399, high_hz: 401, weight: 30 }
  expect weights_for([toad, frog, wind], rate)[..6] == [0, 0, 10, 30, 30, 1]
}

test "a score is tenths of a decibel, times the weight" {
  expect score_of([(9, 100.0)]) == 200 and score_of([(2, 100.0)]) == 2000 and score_of([]) == 0
  expect score_of([(3, 100.0), (4, 25.0)]) == 1640
}

test "a faint frog beats a loud cricket, and a loud splash across its pitch" {
  faint_frog = score_of([(2, 10.0)])
  expect faint_frog > score_of([(45, 1.0e6)])
  expect faint_frog > score_of(List.filled_by(bands, band => (Int(band), F32(1.0e6))))
}

test "a call is scored apart only if it rises far enough, and a quiet band is beside it" {
  expect score_of([(0, 1.0e6), (2, 64.0), (4, 1.0e6)]) == 1806
  expect score_of([(0, 1.0e6), (2, 63.9), (4, 1.0e6)]) == 600
  expect score_of([(0, 1.0e6), (3, 64.0), (4, 1.0e6)]) == 600
  expect score_of([(1, 1.0e6), (2, 64.0), (4, 1.0e6)]) == 600
  expect score_of([(3, 100.0), (4, 25.0), (63, 1.0e6)]) == 1640
}

test "a frame keeps the score of all its cells when that's the higher one" {
  expect score_of([(2, 50.0), (9, 100.0)]) == 800
}

test "full scale over silence, at the highest weight, still has a score" {
  expect score_of([(2, 1.0e11)], [Pitches { ..frog, weight: 65_535 }]) == 1100 * 65_535
}

test "a call keeps its score when a louder splash joins it" {
  shape = Shape { first_frame: 7, rows: [0b100, u64.max_value()] }
  readings = [F32(100), 1.0e6].map(rise => Reading { loud: u64.max_value(), rises: [rise; bands] })
  expect of_shape(shape, scoring_for([frog]), frame => readings[frame - 7]) == 2000
}

const peeper = Pattern {
  name: "peeper",
  bands: 0b1100,
  shortest: 1,
  longest: 9,
  longest_pause: 0,
  widest: 3,
  share: 1,
  weight: 7,
}

// Lists a shape of one frame, in which band n rises by 10n decibels if it's loud.
fn listing_of(row: u64, loud: u64, matching: TargetSet) -> (Int, Int) {
  var reading = Reading { loud }
  for band in 0..8 { reading.rises[band] = F32(10.pow(band)) }
  patterns: List<Pattern> = [peeper, Pattern { ..peeper, bands: 0b110, weight: 9 }]
  listing = of_matches(Shape { first_frame: 0, rows: [row] }, patterns, _ => matching, _ => reading)
  (listing.targets, listing.score)
}

test "a target earns its greatest rise in its own bands, and the highest earning wins" {
  expect listing_of(0xff, 0b1_1100, 0b01) == (0b01, 2100)
  expect listing_of(0xff, 0b1_1100, 0b10) == (0b10, 1800)
  expect listing_of(0xff, 0b1_1100, 0b11) == (0b11, 2100)
  expect listing_of(0xff, 0b100, 0b11) == (0b11, 1800)
}

test "a target is listed for any loud cell of a match, but earns only in narrow frames" {
  expect listing_of(0b1_1111, 0b111_1000, 0b11) == (0b01, 0)
  expect listing_of(0xff, 0b1_0000, 0b11) == (0, 0) and listing_of(0xf0, 0b1100, 0b11) == (0, 0)
  expect listing_of(0xff, 0b1100, 0) == (0, 0)
}
