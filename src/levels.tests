test "each period has its own mean, even a short last one" {
  var meter = Meter.new(100, 2, cycle_frames: 1)
  for power in [F32(50), 150.0, 0.0, 0.0, 1.0e4] { meter.add([power; bands], [1.0; bands], 0) }
  levels = meter.finish()
  expect levels.codes.size == 3 * bands
  expect List.filled_by(5, frame => levels.amplitude(frame, 63)) == [10.0, 10.0, 0.0, 0.0, 100.0]
}

test "a call doesn't raise the level" {
  var meter = Meter.new(1, 1, cycle_frames: 1)
  meter.add([1.0e6; bands], [100.0; bands], 0b10)
  levels = meter.finish()
  expect levels.amplitude(0, 0) == 1000.0 and levels.amplitude(0, 1) == 10.0
}

test "every power that can be heard is kept to half a decibel" {
  for tenths in -290..=1100 {
    decibels = F64(tenths) / 10.0
    amplitude = F64(amplitudes[code_of(10.0.pow(decibels / 10.0))])
    expect (20.0 * amplitude.log10() - decibels).abs() < 0.501
  }
}

test "a noise in under a quarter of a period is left out, and one in over a third isn't" {
  (period, at) = (each(100, 256, 257, 5625), each(0, 37, 60))
  (percent, amplitude) = each((24, F32(10)), (40, F32(100)))
  var meter = Meter.new(period, u32(period), cycle_frames: 1)
  for frame in 0..period {
    is_noisy = at <= 100 * frame / period < at + percent
    meter.add([if is_noisy { 24_850.0 } else { 100.0 }; bands], [1.0; bands], 0)
  }

  expect meter.finish().amplitude(0, 0) == amplitude
}
