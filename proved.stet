// A law about a whole night's calls to the package. This file is only here for its proof.

import ./nightcalls { Recorder, Settings }

// Whatever the settings and the sound are, the saved night fits in its store.
pub fn record_and_save(settings: Settings, pieces: [List<i16>]) -> List<u8> {
  claim if succeeds { result.size <= settings.store_bytes }

  var recorder = Recorder.new(settings)
  for piece in pieces { recorder.feed(piece) }
  recorder.finish().to_bytes()
}
