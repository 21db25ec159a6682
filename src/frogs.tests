// Listens for named frogs at real sample rates.

import codec
import sha256
import ./night { Night }
import ./pond { Pond, frog_hz }
import ./settings { Settings }
import ./sounds

fn Pond.listen(self) -> Night {
  sounds.record(@sound, Settings { ..@settings(), favored: [] })
}

// The long call's padding touches the frog's.
fn frog_beside_a_long_call(sample_rate: Int) -> Pond {
  var marsh = Pond.new(sample_rate, 12s)
  marsh.add_call(3s, if sample_rate == 48_000 { 2400.0 } else { 1700.0 }, 3000.0, length: 8s)
  marsh.add_call(7s, frog_hz, 100.0)
  marsh
}

// The version before targets saved these bytes, so don't take them again to make the test pass.
test "with no targets, a night saves the bytes that it always did" {
  (sample_rate, digest) = each(
    (48_000, "b0f26315d364186b0f0195a6a1c4b12d54d7db7595bbf3b4251e629aef5ddb74"),
    (16_000, "a83f5c5879c9666c37f025a18b4798d3f612f62ce4572dbe60feacb011913f4d"),
  )

  saved = frog_beside_a_long_call(sample_rate).listen().to_bytes()
  expect codec.hex(sha256.sha256(saved)) == digest
  expect Night.from_bytes(saved).patches().size == 1
}
