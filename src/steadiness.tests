// Skips ahead, for a test that can't hear as many frames as it would take.
pub fn raised_for(frames: u32, steady_frames: u32) -> Steadiness {
  Steadiness { ..Steadiness.new(steady_frames, cycle_frames: 1), raised_frames: [frames; bands] }
}

test "a dip counts as raised until it has lasted a cycle, and then as a pause from its start" {
  (dip, count) = each((1, 101), (2, 102), (3, 88), (4, 84))
  var steadiness = Steadiness.new(steady_frames: 1000, cycle_frames: 3)
  for frame in 0..100 + dip { steadiness.count(_ => frame < 100) }
  expect steadiness.raised_frames == [u32(count); bands]
}
