// Notices a broad noise that rises and stays up, such as rain, and measures it.
//
// The measure is of what lasted through the whole wait. So a short call that's heard while the rain
// sets in doesn't become the background with it. A long one is left in, for peaks.stet to take out.

import ./grid { Band, Powers, Spectrum, band_powers, bands, cell_size }

// A cell is up if it's this many times as strong as before. These are low, since noise that has
// only doubled already makes a few cells loud.
const frame_up_ratio: F32 = 1.5
const span_up_ratio: F32 = 2.0

// In a lull, half the cells are under this share of their background. What came before is then
// replaced by `lull_gain` in each frame, and otherwise over `memory_waits` times the wait.
const lull_ratio: F32 = 0.6
const lull_gain: F32 = 0.25
const memory_waits = 4

// What's this many times as strong as the noise before or after it is taken for a call.
const call_ratio: F32 = 3.0

// One frame's cells vary too much to say just which bands are up, so frames are taken in spans.
const span_frames = 8

// Means over a span's frames.
data Span {
  spectrum: Spectrum = grid.silent_spectrum,
  powers: Powers = [0.0; bands],
  strengths: Powers = [0.0; bands],
}

pub type Surge {
  // A ring of the latest spans, which is as long as the wait.
  spans: List<Span>,

  // The strengths that a rise is measured from.
  before: Powers = [F32.max_value(); bands],

  // How long the sound has been up, and how long ago the background caught up with it.
  frames: Size = 0,
  settled_frames: Size = 0,
}

// A noise has to stay up for `wait_frames`, which is rounded up to whole spans.
pub fn Surge.new(wait_frames: Size) -> Surge {
  Surge { spans: List.filled(wait_frames.ceil_div(span_frames), Span {}) }
}

fn Surge.wait_frames(self) -> Size { @spans.size * span_frames }

// Takes the next frame, with the `rises` and `background` of its Reading. Returns whether it's time
// to lift the background to `lasting_sound()`.
pub simd fn Surge.hear(edit self, frame: Spectrum, rises: Powers, background: Powers) -> Bool {
  // A cell's strength is its power, but with the background's hums counting for little.
  var strengths = [F32(0); bands]
  for band in 0..bands { strengths[band] = rises[band] * background[band] }

  is_settled = @frames >= @wait_frames() and not in_half(band => rises[band] > frame_up_ratio)
  @settled_frames = if is_settled { @settled_frames + 1 } else { 0 }

  // The lifting goes on for a little, since the noise's onset makes the first measures too low.
  if @settled_frames > @wait_frames() / 4 {
    @before = background
  } else if in_half(band => strengths[band] > frame_up_ratio * @before[band]) {
    return @add(frame, strengths)
  }

  @frames = 0
  @follow(strengths, background)
  false
}

inline fn in_half(is_so: fn(Band) -> Bool) -> Bool { 2 * count_bands(is_so) >= bands }

inline fn count_bands(is_so: fn(Band) -> Bool) -> Size {
  var count = u32(0)
  for band in 0..bands { count += u32(is_so(band)) }
  count
}

// `before` falls faster than the background in a lull, and rises more slowly. The background alone
// would hide that a wind is broad, since it stays close to the wind's fainter bands.
inline fn Surge.follow(edit self, strengths: Powers, background: Powers) {
  is_lull = in_half(band => strengths[band] < lull_ratio * background[band])
  gain = if is_lull { lull_gain } else { 1.0 / F32(memory_waits * @wait_frames()) }
  for band in 0..bands {
    target = if is_lull { strengths[band] } else { background[band] }
    @before[band] = min(@before[band] + gain * (target - @before[band]), background[band])
  }
}

// Returns whether the frame ends a span, and the sound has been broad for the whole wait.
simd fn Surge.add(edit self, frame: Spectrum, strengths: Powers) -> Bool {
  edit span = @spans[@frames / span_frames % @spans.size]
  if @frames % span_frames == 0 { span = Span {} }
  for band in 0..bands { span.strengths[band] += strengths[band] / F32(span_frames) }
  for i in 0..cell_size {
    for band in 0..bands { span.spectrum[i][band] += frame[i][band] / F32(span_frames) }
  }

  @frames += 1
  if @frames % span_frames != 0 { return false }

  span.powers = band_powers(span.spectrum)
  up = count_bands(band => span.strengths[band] > span_up_ratio * @before[band])
  if 4 * up < 3 * bands { @frames = 0 }
  @frames >= @wait_frames()
}

// Returns each band's mean over the spans in which it isn't far above its quietest.
pub fn Surge.lasting_sound(self) -> Spectrum {
  var sound = grid.silent_spectrum
  for band in 0..bands {
    quietest = @spans.min_by(span => span.powers[band]) else panic("a wait has at least one span")
    var count = F32(0)
    for span in @spans {
      if span.powers[band] > call_ratio * quietest.powers[band] { continue }
      count += 1.0
      for i in 0..cell_size { sound[i][band] += span.spectrum[i][band] }
    }

    for i in 0..cell_size { sound[i][band] /= count }
  }

  sound
}
