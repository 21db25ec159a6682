import time

fn at(text: Str) -> Moment { time.parse(text) else panic("the test's time is valid") }

test "the last sample of a long night hasn't drifted" {
  night = Timeline {
    start: at("2027-01-08T19:00:00Z"),
    sample_rate: 44_100,
    samples: 1_905_120_000,
  }

  expect samples_in(12h, 44_100) == night.samples
  expect night.time_of(night.samples - 1) == at("2027-01-09T06:59:59.999977Z")
  expect night.hours() == 12
}

test "hours turn with the clock, even before 1970" {
  day = each("2027-01-08", "1969-06-01")
  night = Timeline { start: at("{day}T19:59:59Z"), sample_rate: 8000, samples: 8001 }
  expect night.hour_of(7999) == 0 and night.hour_of(8000) == 1 and night.hours() == 2
  expect night.hour_start(0) == at("{day}T19:00:00Z")
  expect night.hour_start(1) == at("{day}T20:00:00Z")
}

test "a time outside the night gives its nearer end" {
  night = Timeline { start: Moment.epoch(), sample_rate: 8000, samples: 100 }
  expect night.sample_at(night.start - 1h) == 0 and night.sample_at(night.start + 1h) == 100
  expect night.sample_at(night.start + 126us) == 2
}

test "every sample is in two frames" {
  (samples, frames) = each((0, 0), (1, 2), (512, 2), (513, 3))
  expect Timeline { start: Moment.epoch(), sample_rate: 8000, samples }.frames() == frames
  expect first_sample(0) == 0 and first_sample(1) == 0 and first_sample(2) == 512
}

test "a night that can't be timed is refused" {
  expect Timeline.checked(Moment.epoch(), 1, 12 * 86_400) is not none
  expect Timeline.checked(Moment.epoch(), 1, 13 * 86_400) is none
  expect Timeline.checked(Moment.epoch(), 1, -1) is none
  expect Timeline.checked(Moment.from_seconds(576_460_752_303), 8000, 8000) is none
  expect samples_in(-1us, 8000) is none and samples_in(13 * 24h, 8000) is none
}

test "a night is refused if its first hour begins before the earliest Moment" {
  first_hour = Moment.from_seconds(-160_127_986 * 3600)
  expect Timeline.checked(first_hour - 1us, 8000, 1) is none
  expect Timeline.checked(first_hour, 8000, 1)?.hour_start(0) == first_hour
}
