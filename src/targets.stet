// The animals that a caller listens for by name, and those choices checked and put in the grid's
// units.

import ./grid { bands, hop }
import ./hertz
import ./timeline { SampleRate }

pub const max_targets = 16

pub type TargetIndex = Int where 0 <= it < max_targets

// The lowest bit stands for the first target.
pub type TargetSet = u16

pub type Name = Text where 1 <= it.size <= 32

pub fn has_target(set: TargetSet, target: TargetIndex) -> Bool { (set >> target) & 1 == 1 }

pub fn with_target(set: TargetSet, target: TargetIndex) -> TargetSet {
  claim result.bit_width() == max(set.bit_width(), target + 1) by bits

  set | (u16(1) << target)
}

// A call to count, and to cut out of whatever sounds around it.
pub data Target {
  // This has 1 to 32 bytes, and is unlike the other targets' names.
  name: Text,
  low_hz: Int,
  high_hz: Int,

  // How long a call lasts, pauses included.
  shortest: Duration,
  longest: Duration,

  // A longer pause ends a call. With `longest`, this has to fit in the longest patch.
  longest_pause: Duration = 100ms,

  // A frame is narrow if no sound that reaches the target's pitches is wider than this.
  widest_hz: Int = 2000,

  // The least percentage of a call's frames that are narrow.
  share: Int = 75,

  // What a match's patch earns for each tenth of a decibel that it rises.
  weight: u16 = 100,
}

// `index` is the target's place in the settings' list, from 0.
pub data BadTarget { index: Size, name: Text, fault: TargetFault }

pub table TargetFault | rule: Str {
  name_size           | "name has to have 1 to 32 bytes"
  name_taken          | "name has to be unlike the other targets' names"
  pitches             | "low_hz to high_hz has to be a range that can be heard"
  shortest            | "shortest has to be above 0"
  longest             | "longest has to be at least shortest"
  longest_pause       | "longest_pause has to be at least 0"
  widest_hz           | "widest_hz has to be above 0"
  share               | "share has to be from 1 to 100"
  too_long            | "longest and longest_pause have to add up to at most longest_patch"
}

// A target whose times are in frames, and whose widest sound is in bands.
pub data Pattern {
  name: Name,
  bands: u64,
  shortest: Size,
  longest: Size,
  longest_pause: Size,
  widest: Size,
  share: Size,
  weight: u16,
}

// Whether there aren't too many of these, and each has a name of its own.
pub spec fn can_be_listed(patterns: [Pattern]) -> Bool {
  patterns.size <= 16 and every i, pattern in patterns {
    every j in 0..i { patterns[j].name != pattern.name }
  }
}

// Checks a target that's listed after the `earlier` ones.
internal fn Target.plan(
  self,
  earlier: [Pattern],
  rate: SampleRate,
  longest_patch: Duration,
) -> Pattern fails TargetFault {
  claim if succeeds {
    result.name == @name and every other in earlier { other.name != @name }
  }

  name = Name.of(@name) else fail :name_size
  if earlier.any(other => other.name == name) { fail :name_taken }
  if not hertz.can_be_heard(@low_hz, @high_hz, rate) { fail :pitches }
  if @shortest <= 0s { fail :shortest }
  if @longest < @shortest { fail :longest }
  if @longest_pause < 0s { fail :longest_pause }
  if @widest_hz <= 0 { fail :widest_hz }
  if not (1 <= @share <= 100) { fail :share }
  if @longest + @longest_pause > longest_patch { fail :too_long }

  // Each limit rounds inward, so a count of frames meets it just when its exact time does.
  frame = hop * 1s.micros()
  Pattern {
    name,
    bands: hertz.bands_between(@low_hz, @high_hz, rate),
    shortest: (@shortest.micros() * rate).ceil_div(frame),
    longest: @longest.micros() * rate / frame,
    longest_pause: @longest_pause.micros() * rate / frame,
    widest: if @widest_hz > rate / 2 { bands } else { (2 * bands * @widest_hz).ceil_div(rate) },
    share: @share,
    weight: @weight,
  }
}
