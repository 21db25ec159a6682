import ./recording_helpers { frog }
import ./settings { Plan, Settings }

fn plan_for(targets: [Target], sample_rate: Int = 48_000) -> Plan {
  Settings { start: Moment.epoch(), sample_rate, store_bytes: 1_000_000, targets }.plan()
}

fn numbered(count: Size) -> List<Target> {
  List.filled_by(count, i => Target { ..frog, name: "frog {i}" })
}

test "a target is put in frames and bands" {
  expect plan_for([frog]).patterns == [
    Pattern {
      name: "frog",
      bands: 0b1000,
      shortest: 29,
      longest: 93,
      longest_pause: 9,
      widest: 6,
      share: 75,
      weight: 100,
    },
  ]

  expect plan_for([frog], 16_000).patterns[0].bands == 0b1110_0000_0000
}

// At this rate a frame is 40 ms, and a band is 100 Hz wide.
test "times aren't rounded, but the widest sound is rounded up" {
  (time, widest_hz, expected) = each(
    (119_999us, 299, (3, 2, 2, 3)),
    (120ms, 300, (3, 3, 3, 3)),
    (120_001us, 301, (4, 3, 3, 4)),
    (1us, Int.max_value(), (1, 0, 0, 64)),
  )

  target = Target { ..frog, shortest: time, longest: time, longest_pause: time, widest_hz }
  found = plan_for([target], 12_800).patterns[0]
  expect (found.shortest, found.longest, found.longest_pause, found.widest) == expected
}

test "a bad target is refused, with which one it is and why" {
  sample_rate = each(48_000, 16_000)
  toad = Target { ..frog, name: "toad" }
  refusals: List<(Target, TargetFault)> = [
    (Target { ..toad, name: "" }, :name_size),
    (Target { ..toad, name: "a".repeat(33) }, :name_size),
    (Target { ..toad, name: "í".repeat(17) }, :name_size),
    (frog, :name_taken),
    (Target { ..toad, low_hz: -1 }, :pitches),
    (Target { ..toad, low_hz: 1400 }, :pitches),
    (Target { ..toad, low_hz: sample_rate / 2, high_hz: sample_rate }, :pitches),
    (Target { ..toad, shortest: 0s }, :shortest),
    (Target { ..toad, shortest: 2s }, :longest),
    (Target { ..toad, longest_pause: -1us }, :longest_pause),
    (Target { ..toad, widest_hz: 0 }, :widest_hz),
    (Target { ..toad, share: 0 }, :share),
    (Target { ..toad, share: 101 }, :share),
    (Target { ..toad, longest: 10s }, :too_long),
    (Target { ..toad, longest: 9_900_001us }, :too_long),
    (Target { ..toad, longest: (1 << 60) * 1us, longest_pause: (1 << 60) * 1us }, :too_long),
  ]

  for (bad, fault) in refusals {
    expected = BadTarget { index: 1, name: bad.name, fault }
    expect plan_for([frog, bad], sample_rate) fails :target(found) and found == expected
  }

  expect plan_for(numbered(17), sample_rate) fails :too_many_targets
}

test "a refusal says which target and why in words" {
  message = {
    _ = plan_for([Target { ..frog, share: 0 }])
    ""
  } catch e {
    "{e}"
  }

  expect message == `in targets[0], "frog", share has to be from 1 to 100`
}

test "a target may go right up to each limit" {
  sample_rate = each(48_000, 16_000)
  expect plan_for(numbered(16), sample_rate).patterns.size == 16
  for target in [
    Target { ..frog, name: "a" },
    Target { ..frog, name: "a".repeat(32) },
    Target { ..frog, low_hz: sample_rate / 2 - 1, high_hz: sample_rate },
    Target { ..frog, shortest: 1s },
    Target { ..frog, longest: 9.9s },
    Target { ..frog, longest: 10s, longest_pause: 0s },
    Target { ..frog, widest_hz: 1, share: 1, weight: 0 },
    Target { ..frog, share: 100 },
  ] {
    expect plan_for([target], sample_rate) succeeds
  }
}

test "no target makes planning panic" (target: Target, sample_rate: SampleRate) {
  _ = plan_for([Target { ..target, name: "frog" }], sample_rate) catch _ { return }
}
