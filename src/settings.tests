const usual = Settings { start: Moment.epoch(), sample_rate: 48_000, store_bytes: 1_000_000 }

test "spans and pitches are rounded up to whole frames and bands" {
  plan = usual.plan()
  expect plan.timeline.samples == 12 * 3600 * 48_000 and plan.period == 5625
  expect plan.sizes == Sizes { pad_frames: 5, pad_bands: 1, max_frames: 938 }
  expect 7.94 < plan.tuning.loud_ratio < 7.95
  expect 63.09 < plan.scoring.clear_ratio < 63.1
  expect plan.tuning.mean_frames == 187.5 and plan.tuning.steady_frames == 2813
  expect plan.tuning.broad_frames == 188
}

test "a cycle of the mains is the nearest count of frames, from one to a batch" {
  (sample_rate, frames) = each((1, 1), (32_000, 1), (44_100, 2), (96_000, 4), (1_000_000, 16))
  expect Settings { ..usual, sample_rate, pad_hz: 0 }.plan().tuning.cycle_frames == frames
}

test "a setting that's out of range is named" {
  expect Settings { ..usual, sample_rate: 0 }.plan() fails :sample_rate
  expect Settings { ..usual, sample_rate: 1_000_001 }.plan() fails :sample_rate
  expect Settings { ..usual, pad_time: 5s }.plan() fails :pad_time
  expect Settings { ..usual, pad_time: -1us }.plan() fails :pad_time
  expect Settings { ..usual, longest_patch: 4h }.plan() fails :longest_patch
  for pad_hz in [-1, 24_000, Int.max_value()] {
    expect Settings { ..usual, pad_hz }.plan() fails :pad_hz
  }

  for threshold_db in [0.0, 0.0 / 0.0, F64.infinity()] {
    expect Settings { ..usual, threshold_db }.plan() fails :threshold_db
  }

  for span in [-1s, 0s, 13 * 24h] {
    expect Settings { ..usual, length: span }.plan() fails :length
    expect Settings { ..usual, longest_patch: span }.plan() fails :longest_patch
    expect Settings { ..usual, steady_after: span }.plan() fails :steady_after
    expect Settings { ..usual, level_every: span }.plan() fails :level_every
  }
}

test "a favored range has to have some pitch that the recorder can hear" {
  (low_hz, high_hz) = each((-1, 100), (500, 500), (600, 500), (24_000, 30_000))
  expect Settings { ..usual, favored: [Pitches { low_hz, high_hz }] }.plan() fails :favored(_)

  partly = Pitches { low_hz: 23_999, high_hz: 30_000 }
  expect Settings { ..usual, favored: [partly] }.plan().scoring.weights[62..] == [1, 10]
}

test "no settings make planning panic" (settings: Settings, sample_rate: SampleRate) {
  _ = Settings { ..settings, sample_rate }.plan() catch _ { return }
}
