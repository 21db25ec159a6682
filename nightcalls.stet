// Keeps only the patches of time and pitch that rise above the background noise, in a store of a
// fixed size.
//
// Make a Recorder from Settings, feed it samples, and finish it to get a Night. README.md has an
// example.

pub module

import ./src/night
import ./src/playback
import ./src/recorder
import ./src/score
import ./src/settings
import ./src/targets

pub type Settings = settings.Settings
pub type Pitches = score.Pitches
pub type Target = targets.Target
pub type BadSettings = settings.BadSettings
pub type BadTarget = targets.BadTarget
pub type TargetFault = targets.TargetFault

pub type Recorder = recorder.Recorder
pub type NightOver = recorder.NightOver
pub type BadNote = recorder.BadNote

pub type Night = night.Night
pub type PatchInfo = night.PatchInfo
pub type NoteInfo = night.NoteInfo
pub type Hour = night.Hour
pub type Damaged = night.Damaged
pub type Fill = playback.Fill
pub type BadStretch = night.BadStretch
