// What a caller chooses for a night, and those choices checked and put in the grid's units.

import ./background { Tuning }
import ./grid { Band, bands, hop }
import ./hertz
import ./levels { Period }
import ./score { Pitches, Scoring }
import ./shapes { Sizes }
import ./targets { BadTarget, Pattern, Target, max_targets }
import ./timeline { SampleRate, Timeline, samples_in }

pub data Settings {
  // The time of the first sample.
  start: Moment,
  sample_rate: Int,

  // The most that the saved night may take.
  store_bytes: Int,

  // The most sound that will be fed. The store sets aside levels and counts for all of it.
  length: Duration = 12h,
  favored: List<Pitches> = [],

  // The calls to listen for by name, of which there may be 16.
  targets: List<Target> = [],

  // How far a cell has to rise above its band's background to be loud.
  threshold_db: F64 = 9.0,

  // The least that's kept on each side of a loud cell.
  pad_time: Duration = 50ms,
  pad_hz: Int = 100,

  // A longer sound is cut into several patches. The recorder holds this much sound in memory, and
  // with targets, as much again as their longest call and pause.
  longest_patch: Duration = 10s,

  // A sound that goes on for this long, with hardly a pause, becomes the background.
  steady_after: Duration = 30s,

  // How often the background's rough level is stored.
  level_every: Duration = 1m,
}

// `store_too_small` has the bytes that the night needs before it keeps any patch. Each of the other
// cases names the setting that's out of range.
pub type BadSettings =
  | sample_rate
  | length
  | favored(Pitches)
  | too_many_targets
  | target(BadTarget)
  | threshold_db
  | pad_time
  | pad_hz
  | longest_patch
  | steady_after
  | level_every
  | store_too_small(Int)
  | store_too_large

BadSettings is Shown {
  fn text(self) -> Text {
    match self {
      :sample_rate => "sample_rate has to be from 1 to 1,000,000"
      :length => "length has to be from one sample to 12 days, all within the clock's range"
      :favored(range) => "{range.low_hz} to {range.high_hz} Hz isn't a range that can be heard"
      :too_many_targets => "there may be at most {max_targets} targets"
      :target(bad) => "in targets[{bad.index}], \"{bad.name}\", {bad.fault.rule}"
      :threshold_db => "threshold_db has to be a finite number above 0"
      :pad_time => "pad_time has to be at least 0, and under half of longest_patch"
      :pad_hz => "pad_hz has to be at least 0, and at most 63 of the 64 bands"
      :longest_patch => "longest_patch has to be above 0, and at most 2^29 samples or 12 days"
      :steady_after => "steady_after has to be above 0, and at most 12 days"
      :level_every => "level_every has to be above 0, and at most 12 days"
      :store_too_small(least) => "store_bytes has to be at least {least} for a night of this length"
      :store_too_large => "store_bytes has to be at most 2^56"
    }
  }
}

// A frame never takes 4 KB, so the size of a patch this long still fits the format's 32 bits.
const max_patch_frames = 1 << 20

// How far past the threshold a call has to rise to be scored apart from the sounds beside it.
const clear_db = 9.0

pub data Plan {
  timeline: Timeline,
  scoring: Scoring,
  tuning: Tuning,
  sizes: Sizes,
  period: Period,
  patterns: List<Pattern>,
}

internal fn Settings.plan(self) -> Plan fails BadSettings {
  rate = SampleRate.of(@sample_rate) else fail :sample_rate
  samples = samples_in(@length, rate) else fail :length
  times = Timeline.checked(@start, rate, samples) else fail :length
  if samples == 0 { fail :length }

  for range in @favored {
    if not hertz.can_be_heard(range.low_hz, range.high_hz, rate) { fail :favored(range) }
  }

  period = frames_in(@level_every, rate) else fail :level_every
  Plan {
    timeline: times,
    scoring: Scoring {
      weights: score.weights_for(@favored, rate),
      clear_ratio: ratio_of(@threshold_db + clear_db),
    },
    tuning: @tuning(rate),
    sizes: @sizes(rate),
    period: Period.of(period) else fail :level_every,
    patterns: @patterns(rate),
  }
}

fn Settings.patterns(self, rate: SampleRate) -> List<Pattern> fails BadSettings {
  claim if succeeds {
    targets.can_be_listed(result)
      and result.size == @targets.size
      and every i, pattern in result { pattern.name == @targets[i].name }
  }

  if @targets.size > max_targets { fail :too_many_targets }

  var patterns = List<Pattern>()
  for index, target in @targets {
    pattern = target.plan(patterns, rate, @longest_patch) catch fault {
      fail :target(BadTarget { index, name: target.name, fault })
    }

    patterns.push(pattern)
  }

  patterns
}

// The time constant of the background's running mean. At a low sample rate it has to be longer,
// since a mean of only a few frames would jump about with the noise.
const mean_seconds = 2.0
const least_mean_frames = 30.0

// How long a broad noise, such as rain, has to last to become the background. That too is longer at
// a low rate, since the new background is measured over the wait.
const broad_seconds = 2
const least_broad_frames = 30

// The slower of the world's two mains.
const mains_hz = 50

// The highest that a microphone's low-cut filter is taken to be.
const low_cut_hz = 300

fn Settings.tuning(self, rate: SampleRate) -> Tuning fails BadSettings {
  if not (@threshold_db.is_finite() and @threshold_db > 0.0) { fail :threshold_db }
  steady_frames = frames_in(@steady_after, rate) else fail :steady_after
  if steady_frames == 0 { fail :steady_after }

  // This is the nearest count. Rounding up would take more trills for a buzz, and gain nothing.
  // Past a batch, which is at about 400 kHz, it would only be slow, since each pulse is loud
  // anyway.
  cycle_frames = ((rate / mains_hz + hop / 2) / hop).clamp(1, grid.lanes)
  Tuning {
    loud_ratio: ratio_of(@threshold_db),
    mean_frames: max(mean_seconds * F64(rate) / F64(hop), least_mean_frames),
    broad_frames: max((broad_seconds * rate).ceil_div(hop), least_broad_frames),
    steady_frames: u32(steady_frames),
    cycle_frames: u32(cycle_frames),
    low_cut_bands: hertz.bands_between(0, low_cut_hz, rate).count_ones(),
  }
}

fn Settings.sizes(self, rate: SampleRate) -> Sizes fails BadSettings {
  max_frames = frames_in(@longest_patch, rate) else fail :longest_patch
  if not (1 <= max_frames <= max_patch_frames) { fail :longest_patch }
  pad_frames = frames_in(@pad_time, rate) else fail :pad_time
  if 2 * @pad_time >= @longest_patch { fail :pad_time }
  if not (0 <= @pad_hz <= rate) { fail :pad_hz }
  pad_bands = Band.of((2 * bands * @pad_hz).ceil_div(rate)) else fail :pad_hz
  Sizes { pad_frames, pad_bands, max_frames }
}

fn ratio_of(decibels: F64) -> F32 { F32(10.0.pow(decibels / 10.0)) }

// Rounds a span up to whole frames. Returns none if it's negative, or longer than any night.
fn frames_in(span: Duration, rate: SampleRate) -> Size? {
  if not (0 <= span.micros() <= timeline.max_length) { return none }
  (span.micros() * rate).ceil_div(hop * 1s.micros())
}
