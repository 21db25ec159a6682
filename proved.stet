// Laws about a whole night's calls to the package. This file is only here for their proofs.

import ./nightcalls { Recorder, Settings }

// A recorder keeps its settings' clock and targets, and takes all its sound, so src/laws.stet
// applies to it.
pub fn record(settings: Settings, pieces: [List<i16>]) -> Recorder {
  claim if succeeds { result.has_clock(settings.start, settings.sample_rate) }
  claim if succeeds { result.has_targets(settings.targets) }
  claim if succeeds { result.sound == pieces.flat_map(piece => piece) }

  var recorder = Recorder.new(settings)
  for piece in pieces { recorder.feed(piece) }
  recorder
}

// Whatever the settings and the sound are, the saved night fits in its store.
pub fn record_and_save(settings: Settings, pieces: [List<i16>]) -> List<u8> {
  claim if succeeds { result.size <= settings.store_bytes }

  record(settings, pieces).finish().to_bytes()
}
