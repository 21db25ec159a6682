import ./grid { Batch }
import ./settings { Settings }
import ./sound_helpers { add_call, hiss, rate }
import ./targets { Target }

// If the ring were too short, or a frame were looked up in the wrong place, a patch would hold the
// sound of some other time.
test "every patch holds the coefficients of its own frames" {
  (max_frames, pad_frames) = each((1, 0), (14, 2), (15, 2), (16, 0), (17, 0), (25, 7), (26, 7))

  // A target holds frames back, whether or not it matches.
  slow = Target {
    name: "frog",
    low_hz: 0,
    high_hz: 1,
    shortest: 1us,
    longest: 1us,
    longest_pause: 0s,
  }

  targets: List<Target> = match each(0..3) {
    0 => []
    1 => [slow]
    else => [Target { ..slow, longest: min(max_frames, 16 - pad_frames) * 40ms }]
  }

  plan = Settings {
    start: Moment.epoch(),
    sample_rate: rate,
    store_bytes: 0,
    targets,
    longest_patch: max_frames * 40ms,
    pad_time: pad_frames * 40ms,
  }.plan()

  // The calls start in each lane in turn, and outlast the longest patch.
  var sound = hiss(6 * batch_samples + hop, 20.0)
  for lane in 0..lanes {
    add_call(edit sound[(24 + lane) * hop..(70 + lane) * hop], F64(150 + 400 * lane), 1000.0)
  }

  var cutter = Cutter.new(plan), meter = Meter.new(6 * lanes, 1, cycle_frames: 1)
  var all_batches = List<Batch>(), patches = List<Patch>(), found = List<Match>()
  var samples = [i16(0); batch_samples + hop], batch = grid.silent_batch
  var spectra = [grid.silent_spectrum; lanes]
  for at in 0..6 * batch_samples by batch_samples {
    samples.copy_from(sound[at..at + samples.size])
    patches.append(cutter.hear(samples, lanes, edit meter, edit found))
    mdct.forward(samples, edit batch, edit spectra)
    all_batches.push(batch)
  }

  patches.append(cutter.finish(edit found))
  expect patches.count(each => each.frames == max_frames) >= lanes
  for each in patches {
    var reader = patch.Reader.new(each.body)
    for frame in Int(each.first_frame)..each.end_frame() {
      reader.next_row((band, cell) => {
        for i, x in cell {
          expect (x - all_batches[frame / lanes][band * cell_size + i][frame % lanes]).abs() <= 16.0
        }
      })
    }
  }
}
