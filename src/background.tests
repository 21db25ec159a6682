import random { Rng }
import ./grid { cell_size }
import ./steadiness { raised_for }

// These tests have 30 frames to the second, and the recorder's usual tuning.
const second = 30

// A Background by itself, which is fed made-up powers in place of sound.
type Rig { rng: Rng, background: Background }

// Gives all of a cell's pitches the same power.
fn flat(powers: Powers) -> Spectrum { [powers; cell_size] }

const tuning = Tuning {
  loud_ratio: 8.0,
  mean_frames: 60.0,
  broad_frames: 60,
  steady_frames: 900,
  cycle_frames: 1,
  low_cut_bands: 3,
}

fn Rig.new(power: F64) -> Rig {
  var rig = Rig { rng: random.new(1), background: Background.new(tuning) }
  first = List.filled_by(16, _ => rig.noise(power))
  rig.start_from(first)
  rig
}

fn Rig.start_from(edit self, frames: [Powers]) {
  @background = Background.new(tuning)
  @background.start_from(frames.map(flat), List.filled(frames.size, false), is_first_batch: true)
}

fn Rig.noise(edit self, power: F64) -> Powers {
  var frame = [F32(0); bands]
  for edit cell in frame {
    // This is distributed as the mean square of eight normal numbers is.
    product = @rng.float() * @rng.float() * @rng.float() * @rng.float()
    cell = F32(-power * product.ln() / 4.0)
  }

  frame
}

// The most bands that a sound can fill without being broad.
const narrow = 47

// Hears some frames of noise, and returns the share of their cells that were loud. The noise is in
// the lowest `width` bands, and the others have a power of 100.
fn Rig.listen(edit self, frames: Int, power: F64, width: Size = bands) -> F64 {
  var loud = 0
  for _ in 0..frames {
    var frame = @noise(power)
    if width < bands { frame[width..].copy_from(@noise(100.0)[width..]) }
    loud += @background.hear(flat(frame), has_gap: power == 0.0).loud.count_ones()
  }

  F64(loud) / F64(frames * width)
}

fn Rig.is_near(self, power: F32) -> Bool {
  @background.powers().all(found => 0.75 * power < found < 1.25 * power)
}

test "steady noise is measured, and is never loud" {
  power = each(10.0, 1.0e8)
  var rig = Rig.new(power)
  expect rig.listen(120 * second, power) == 0.0
  expect rig.is_near(F32(power))
}

test "each band has a background of its own" {
  var rig = Rig.new(1.0), frame = [F32(100); bands]
  frame[3] = 1.0e6
  rig.start_from([frame])
  frame[40] = 801.0
  frame[41] = 800.0
  expect rig.background.hear(flat(frame), has_gap: false).loud == u64(1) << 40
}

test "a slow swell of 20 dB is followed" {
  var rig = Rig.new(100.0)
  for step in 0..=40 {
    expect rig.listen(second, 100.0 * 10.0.pow(F64(step) / 20.0)) == 0.0
  }
}

test "a long chorus doesn't become the background" {
  var rig = Rig.new(100.0)
  for _ in 0..40 {
    expect rig.listen(3 * second, 1.0e5, narrow) == 1.0
    expect rig.listen(second, 100.0) == 0.0
  }

  expect rig.is_near(100.0)
}

test "a drone becomes the background, and is forgotten when it stops" {
  drone = each(2.0e3, 1.0e4, 1.0e7)
  var rig = Rig.new(100.0)
  expect rig.listen(29 * second, drone, narrow) > 0.85
  _ = rig.listen(16 * second, drone, narrow)
  expect rig.listen(15 * second, drone, narrow) == 0.0
  _ = rig.listen(15 * second, 100.0)
  expect rig.is_near(100.0)
}

test "rain in three quarters of the bands is the background after 2 s, until it stops" {
  (rain, width) = (each(2.0e3, 1.0e4, 1.0e7), each(48, 64))
  var rig = Rig.new(100.0)
  _ = rig.listen(15 * second, 100.0)
  expect rig.listen(2 * second, rain, width) > 0.85
  _ = rig.listen(4, rain, width)
  expect rig.listen(15 * second, rain, width) == 0.0
  _ = rig.listen(15 * second, 100.0)
  expect rig.is_near(100.0)
}

test "a broad sound stays a call if it pauses within 2 s, even for one frame" {
  var rig = Rig.new(100.0)
  _ = rig.listen(15 * second, 100.0)
  frames = each(1, 2 * second - 1)
  for _ in 0..10 * second / frames {
    expect rig.listen(frames, 1.0e5) == 1.0
    expect rig.listen(1, 100.0) == 0.0
  }

  expect rig.is_near(100.0)
}

test "a gap neither counts toward rain's 2 s nor starts them again" {
  var rig = Rig.new(100.0)
  _ = rig.listen(15 * second, 100.0)
  _ = rig.listen(second, 1.0e5)
  _ = rig.listen(5 * second, 0.0)
  expect rig.listen(second, 1.0e5) == 1.0
  _ = rig.listen(4, 1.0e5)
  expect rig.listen(second, 1.0e5) == 0.0
}

test "a splash doesn't make a narrower sound the background" {
  var rig = Rig.new(100.0)
  _ = rig.listen(3 * second, 1.0e5, narrow)
  _ = rig.listen(second, 1.0e5)
  expect rig.listen(5 * second, 1.0e5, narrow) == 1.0
}

test "a night that starts in a call soon hears the calls that follow" {
  var rig = Rig.new(1.0e5)
  _ = rig.listen(second, 100.0)
  expect rig.listen(second, 1.0e5) > 0.99
}

test "a gap in the recording leaves the background alone" {
  var rig = Rig.new(1.0e4)
  before = rig.background.powers()
  expect rig.listen(10 * second, 0.0) == 0.0
  expect rig.background.powers() == before
}

test "a gap is found wherever it is in a frame, and a few zeros aren't one" {
  for at in 0..=1024 - 159 {
    var samples = List.filled(1024, i16(-1))
    samples[at..at + 127].fill(0)
    expect not has_gap(samples)
    samples[at..at + 159].fill(0)
    expect has_gap(samples)
  }
}

test "a frame with sound in just one band is heard" {
  band = each(0, 31, 63)
  var rig = Rig.new(0.0), frame = [F32(0); bands]
  frame[band] = 100.0
  expect rig.background.hear(flat(frame), has_gap: false).loud == u64(1) << band
}

test "rounding noise isn't loud against silence" {
  var rig = Rig.new(0.0)
  expect rig.listen(10 * second, 0.001) == 0.0 and rig.listen(second, 0.3) == 0.0
}

test "a drone becomes the background even if steady_after is over 2^24 frames" {
  var rig = Rig.new(100.0)
  rig.background.steadiness = raised_for(16_777_200, steady_frames: 16_777_300)
  expect rig.listen(3 * second, 1.0e5, narrow) == 1.0
  _ = rig.listen(10 * second, 1.0e5, narrow)
  expect rig.listen(second, 1.0e5, narrow) == 0.0
}
