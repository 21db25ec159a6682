// Relates a night's samples and frames to the clock. Everything is counted from the night's start
// in whole numbers, so nothing drifts.

import ./grid { hop }

const second = 1_000_000  // Moments and Durations count microseconds.
const hour = 3600 * second

// Up to this rate, each sample has a Moment of its own.
pub type SampleRate = Int where 1 <= it <= second

// At the highest rate, this many microseconds (over 12 days) is as many frames as an i32 can count.
pub const max_length = 1 << 40

pub type Sample = Int where 0 <= it <= max_length

// Every sample's time has to be a Moment, and so does the start of its hour.
const earliest_start = -((1 << 59) / hour * hour)
const latest_start = (1 << 59) - max_length

pub data Timeline { start: Moment, sample_rate: SampleRate, samples: Sample }
  where samples * second <= max_length * sample_rate,
    earliest_start <= start.micros() <= latest_start

// Returns none if the night would be too long, or too near either end of the clock's range.
pub fn Timeline.checked(start: Moment, sample_rate: SampleRate, samples: Int) -> Timeline? {
  if samples < 0 or samples > max_length * sample_rate / second { return none }
  if not (earliest_start <= start.micros() <= latest_start) { return none }
  Timeline { start, sample_rate, samples }
}

// Returns how many whole samples fit in a span, or none if it's negative or longer than any night.
pub fn samples_in(span: Duration, sample_rate: SampleRate) -> Sample? {
  micros = try Sample.of(span.micros())
  micros * sample_rate / second
}

// Returns the frames that it takes to put every sample in two of them.
pub fn Timeline.frames(self) -> Size {
  claim if @samples > 0 { 512 * (result - 2) < @samples <= 512 * (result - 1) }

  if @samples == 0 { 0 } else { @samples.ceil_div(hop) + 1 }
}

// Returns the first sample that a frame covers. Half of frame 0 is before the night.
pub fn first_sample(frame: u32) -> Size { max(Int(frame) - 1, 0) * hop }

// Returns the microsecond in which a sample was taken.
pub fn Timeline.time_of(self, sample: Sample) -> Moment {
  require sample <= @samples
  spec elapsed = result.micros() - @start.micros()
  claim elapsed * @sample_rate <= sample * 1_000_000 < (elapsed + 1) * @sample_rate

  @start + sample * second / @sample_rate * 1us
}

// Returns the first sample whose time isn't before `time`, or `samples` if there's no such sample.
pub fn Timeline.sample_at(self, time: Moment) -> Sample {
  if time <= @start { return 0 }
  if time > @time_of(@samples) { return @samples }
  ((time - @start).micros() * @sample_rate).ceil_div(second)
}

// Returns a sample's hour of the UTC clock, where 0 is the hour in which the night starts.
pub fn Timeline.hour_of(self, sample: Sample) -> Size {
  require sample <= @samples
  spec hour_start = @start.micros().floor_div(3_600_000_000) + result
  claim hour_start * 3_600_000_000 <= @time_of(sample).micros() < (hour_start + 1) * 3_600_000_000

  @time_of(sample).micros().floor_div(hour) - @start.micros().floor_div(hour)
}

// How many times the clock has struck the hour between the night's start and a frame's.
pub spec fn hour_of_frame(frame: Int, timeline: Timeline) -> Int {
  start = timeline.start.micros()
  elapsed = max(512 * frame - 512, 0) * 1_000_000 / timeline.sample_rate
  (start + elapsed).floor_div(3_600_000_000) - start.floor_div(3_600_000_000)
}

// Returns how many of the clock's hours have some of the night in them.
pub fn Timeline.hours(self) -> Size {
  if @samples == 0 { 0 } else { @hour_of(@samples - 1) + 1 }
}

pub fn Timeline.hour_start(self, index: Size) -> Moment { @start.round_down(1h) + index * 1h }
