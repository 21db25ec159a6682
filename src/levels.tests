test "each period has its own mean, even a short last one" {
  var meter = Meter.new(100, 2)
  for power in [F32(50), 150.0, 0.0, 0.0, 1.0e4] { meter.add([power; bands], [1.0; bands], 0) }
  levels = meter.finish()
  expect levels.codes.size == 3 * bands
  expect List.filled_by(5, frame => levels.amplitude(frame, 63)) == [10.0, 10.0, 0.0, 0.0, 100.0]
}

test "a call doesn't raise the level" {
  var meter = Meter.new(1, 1)
  meter.add([1.0e6; bands], [100.0; bands], 0b10)
  levels = meter.finish()
  expect levels.amplitude(0, 0) == 1000.0 and levels.amplitude(0, 1) == 10.0
}

test "every power that can be heard is kept to half a decibel" {
  for tenths in -290..=1100 {
    decibels = F64(tenths) / 10.0
    amplitude = F64(amplitudes[code_of(10.0.pow(decibels / 10.0))])
    expect (20.0 * amplitude.log10() - decibels).abs() < 0.501
  }
}
