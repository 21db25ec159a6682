// Records a minute of a made-up marsh into a store that's too small for all its calls, and saves
// the sound, the night and its playback in the folder that it's given.

import io
import nightcalls { Night, Pitches, Recorder, Settings }
import time
import ./marsh

const sample_rate = 16_000

// Returns the bytes that a field recorder would write to its card.
fn record(sound: [i16]) -> List<u8> {
  var recorder = Recorder.new(Settings {
    start: time.parse("2027-05-14T21:59:30Z") else panic("that time is valid"),
    sample_rate,
    length: 1m,
    store_bytes: 6000,

    // A bullfrog's call has these two peaks.
    favored: [Pitches { low_hz: 150, high_hz: 350 }, Pitches { low_hz: 1250, high_hz: 1500 }],
  })

  for piece in sound.chunks(1024) { recorder.feed(piece) }
  recorder.finish().to_bytes()
}

fn print_contents(night: Night) {
  for patch in night.patches() {
    pitches = "{patch.low_hz} to {patch.high_hz} Hz".pad_start(15)
    Console.print("{patch.start}  {pitches}  score {patch.score}, {patch.saved_size} bytes")
  }

  for hour in night.hours() {
    Console.print("The hour from {hour.start}: {hour.kept} kept, {hour.dropped} dropped")
  }
}

fn wav(sound: [i16]) -> List<u8> {
  var out = copy "RIFF".bytes
  out.put_le32(u32(36 + 2 * sound.size))
  out.extend("WAVEfmt ")
  out.put_le32(16)  // The size of the next six fields
  out.put_le16(1)   // PCM
  out.put_le16(1)   // Channels
  out.put_le32(sample_rate)
  out.put_le32(2 * sample_rate)  // Bytes in a second
  out.put_le16(2)                // Bytes in a sample
  out.put_le16(16)               // Bits in a sample
  out.extend("data")
  out.put_le32(u32(2 * sound.size))
  for sample in sound { out.put_le16(u16.wrap(sample)) }
  out
}

fn main() -> u8 {
  [folder] = Env.args() else return io.report(2, "usage: demo FOLDER")
  sound = marsh.sound(60, sample_rate)
  saved = record(sound)

  night = Night.from_bytes(saved)
  print_contents(night)
  Console.print("{2 * sound.size} bytes of sound became {saved.size}.")

  io.make_folders("{folder}")
  io.save("{folder}/heard.wav", wav(sound))
  io.save("{folder}/pond.night", saved)
  io.save("{folder}/rebuilt.wav", wav(night.play(0, night.samples())))
  io.save("{folder}/calls.wav", wav(night.play(0, night.samples(), :silence)))
  0
}
