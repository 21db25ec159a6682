test "both peaks of every bullfrog call outlast the louder animals" {
  saved = record(marsh.sound(60, sample_rate))
  night = Night.from_bytes(saved)
  expect saved.size <= 6000 and night.hours().all(hour => hour.dropped > 0)
  for second in 5..60 by 10 {
    middle = night.start() + second * 1s + 400ms
    for hz in [250.0, 1350.0] {
      expect night.patches()
        .any(each => each.start < middle < each.end and each.low_hz < hz < each.high_hz)
    }
  }
}
