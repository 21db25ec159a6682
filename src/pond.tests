// A pond like the unit's, for tests at real sample rates. It has a hiss of 30, and its recorder
// favors a frog at 1,300 Hz.

import ./night { Night, PatchInfo }
import ./score { Pitches }
import ./settings { Settings }
import ./sounds { hiss, to_sample }

pub const frog_hz = 1300.0

pub data Pond { sample_rate: Int, sound: List<i16> }

pub fn Pond.new(sample_rate: Int, length: Duration, seed: u64 = 1) -> Pond {
  Pond { sample_rate, sound: hiss(length.ms() * sample_rate / 1000, 30.0, seed) }
}

// Returns the sample that's this far into the night.
pub fn Pond.at(self, time: Duration) -> Int { time.ms() * @sample_rate / 1000 }

pub fn Pond.add_call(edit self, start: Duration, hz: F64, peak: F64, length: Duration = 500ms) {
  (first, end) = (@at(start), @at(start + length))
  sounds.add_call(edit @sound[first..end], hz, peak, @sample_rate)
}

pub fn Pond.add_hum(edit self, start: Duration, stop: Duration, hz: F64, amplitude: F64) {
  (first, end) = (@at(start), @at(stop))
  sounds.add_hum(edit @sound[first..end], hz, amplitude, @sample_rate)
}

// Puts another hiss in place of all that was there.
pub fn Pond.set_hiss(edit self, start: Duration, stop: Duration, deviation: F32) {
  (first, end) = (@at(start), @at(stop))
  @sound[first..end].copy_from(hiss(end - first, deviation, seed: u64(first)))
}

// Adds 3 s of loud noise that falls by a factor of e in each `fade`.
pub fn Pond.add_splash(edit self, start: Duration, fade: Duration, seed: u64) {
  (first, fade_samples) = (@at(start), F64(@at(fade)))
  for i, sample in hiss(@at(3s), 3000.0, seed) {
    @sound[first + i] += to_sample(F64(sample) * (-F64(i) / fade_samples).exp())
  }
}

pub fn Pond.settings(self) -> Settings {
  Settings {
    start: Moment.epoch(),
    sample_rate: @sample_rate,
    store_bytes: 100_000_000,
    length: (@sound.size * 1_000_000).ceil_div(@sample_rate) * 1us,
    favored: [Pitches { low_hz: 1200, high_hz: 1400 }],
  }
}

pub fn Pond.patches(self) -> List<PatchInfo> { sounds.record(@sound, @settings()).patches() }

// Records into a store that has `room` bytes for patches.
pub fn Pond.record(self, room: Int) -> Night {
  full = sounds.record(@sound, @settings())
  reserved = full.to_bytes().size - full.patches().sum(each => each.saved_size)
  sounds.record(@sound, Settings { ..@settings(), store_bytes: reserved + room })
}

// Whether one of the patches has this pitch for all of this time.
pub fn covers(patches: [PatchInfo], start: Duration, stop: Duration, hz: F64) -> Bool {
  patches
    .filter(each => each.low_hz <= hz <= each.high_hz)
    .any(each => each.start <= Moment.epoch() + start and Moment.epoch() + stop <= each.end)
}

// Returns how far into the night the patches reach.
pub fn last_end(patches: [PatchInfo]) -> Duration {
  patches.map(each => each.end - Moment.epoch()).max() else 0s
}
