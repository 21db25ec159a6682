// Writes notes into whole nights, as the unit does.

import codec
import sha256
import ./night { Night }
import ./pond { Pond, frog_hz }
import ./settings { Settings }
import ./sounds
import ./targets { Target }

// This starts at 21:00 UTC on 1 May 2027.
const evening = Settings {
  start: Moment.from_seconds(1_809_205_200),
  sample_rate: 16_000,
  store_bytes: 4_000_000,
}

const frog = Target { name: "frog", low_hz: 1200, high_hz: 1400, shortest: 300ms, longest: 1s }

fn one_call() -> List<i16> {
  var marsh = Pond.new(16_000, 6s)
  marsh.add_call(3s, frog_hz, 100.0)
  marsh.sound
}

// The version before notes saved these bytes, so don't take them again to make the test pass.
test "with no notes, a night saves the bytes that it always did" {
  (has_target, digest) = each(
    (true, "f9a61fd61d505b5b22c9d126abddc52ed49541ae94a269c51bd6c641c03c02ec"),
    (false, "63b3f5faddd3b67ffb1132fe0a31d7ac2204a816062061abf8d1b9ca16a58996"),
  )

  targets: List<Target> = if has_target { [frog] } else { [] }
  saved = sounds.record(one_call(), Settings { ..evening, length: 6s, targets }).to_bytes()
  expect codec.hex(sha256.sha256(saved)) == digest
  expect Night.from_bytes(saved).notes() == []
}
