// What a whole recorder takes for the marsh's noise, and what it takes for a call.

import ./sounds { hiss, rate, record }

test "steady noise isn't kept when samples keep getting lost" {
  var sound = hiss(15 * rate, 50.0)
  for at in rate..14 * rate by 4000 { sound[at..at + 1000].fill(0) }
  expect record(sound).patches().size == 0
}
