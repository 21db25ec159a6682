# Reviews

## 2027-01-08, of 8194b0f
I read the code, and tried it from a program that imports the package. All the sounds were made up. Settings are the defaults unless they're given, apart from a `length` of 1 h. *Hiss* is white, with a standard deviation of 30. A *call* is a sine of 0.5 s that swells and fades as half a sine wave.

### Bug: a steady mains buzz is kept all night, and hides the frogs in it
**Input.** At 48,000 samples a second, feed hiss and a 50 Hz buzz, both from the first sample. The buzz's sample i is the sum, for k from 1 to 20, of `300 / k * sin(2π * 50 * k * i / 48000)`.

**The right answer** is no patches, apart from a short one at each end. SPEC.md keeps only what rises above the background, and NOTES.md's rule 6 says that steady noise isn't kept. Even a sound that starts later becomes the background after 30 s. The exception for faint patches of very narrow noise doesn't fit, since this fills three bands and is kept without a break.

**What it did.**
- In 10 minutes, it kept everything from 3.6 s to the end: 61 patches and 641,259 bytes, mostly 10 s long, from 0 to 1,125 Hz, and scoring up to 158. At that rate, 12 hours would be 46 MB.
- **No frog is counted.** In 120 s, add 20 calls at 600 Hz with a peak of 1,000, every 5 s from 15 s on. The target is 500 to 700 Hz, and 0.3 to 1 s. There are 0 matches, and a call is part of a patch of 11,000 bytes. Without the buzz there are 20, and a call takes about 720 bytes. With the buzz at 16,000 samples a second, there are 20 too.
- **Calls are lost.** With 500 to 700 Hz favored and a store of 30,000 bytes, 4 of those 20 calls are kept. At 16,000 samples a second, all are. Calls far from the buzz are lost too: with the same settings, it keeps 4 of 20 at 4,000 Hz with a peak of 60, and all 20 without the buzz.

It also happens with other seeds, at 49.93 and 50.07 Hz, at a third of the strength, and at 44,100 samples a second. At 96,000 it happens for 60 and 100 Hz too. I didn't see it at 32,000, for 60 Hz at 48,000, or with the overtones at random phases.

### For the owner to decide
These follow the rules as they're written, but could hurt. Unless it says otherwise, the rate is 16,000, and the target is 1,200 to 1,400 Hz and 0.3 to 1 s.
- **A note can cost a match's patch.** In a store that just holds three frogs, the note "x" evicts one of 280 bytes to get 18. It's still counted. This is NOTES.md's open question.
- **Raindrops hide frogs from the count, and never become the background.** With 5 ms splashes (fading from a deviation of 3,000) at random times, 20 calls with a peak of 1,000 gave 15 matches at 2 drops a second, 6 at 5, and 1 at 10. That last kept 802,000 bytes in 110 s. README.md warns of a longer sound in a target's bands, but not of many short ones.
- **A chorus is hardly counted.** 250 calls, each starting 0.4 s after the last, gave 8 matches.
- **The nearest frog can go uncounted,** since it's too wide. In hiss of deviation 3, a call that clips isn't a match, and nor is one with a peak of 32,000 at 48,000 samples a second. It scores under 1,000, while one with a peak of 30 scores about 35,000.
- **Wind and pumps can be counted as frogs.** 28 gusts of 0.8 s, mostly below 300 Hz, gave 20 matches for a target of 150 to 400 Hz. At 48,000, steady tones of 1,300 and 1,302 Hz, each with an amplitude of 300, beat together and gave 242 matches in 3 minutes.
- **A quiet 12-bit microphone looks like lost samples.** Hiss of deviation 4, rounded to multiples of 16, was kept for its first 70 s or so (500,000 bytes). Of 20 calls in 2 minutes, 13 were counted.

### What else I tried, and found right
- 2,500 random nights, at 1 to 1,000,000 samples a second, with extreme settings, up to 16 targets, clipping, gaps, and starts around the hour and before 1970. Each was recorded in a roomy store, and then in a tight one with odd notes. None panicked or outgrew its store. The patches, counts and notes agreed, and so did a separate reader of FORMAT.md's outer layout.
- Hiss of any strength, pink and brown noise, hums with few overtones, and rain that jumps, swells, pauses or starts in a gap.
- Known counts of 96 to 296 separate calls, and playback against the sound that was fed.
- README.md's example in a new project, the demo, and the 12-hour busy and storm benchmarks.

## 2027-01-08, of 5f573b4
This is a second review of the same code, so the buzz bug above still stands. It looks at what kept patches sound like, at filtered noise, and at the gaps that NOTES.md names. The caller, the defaults, *hiss* and *call* are as above, and there's hiss throughout. The store is roomy, and all the sounds were made up. Each filter is a second-order Butterworth.

### Bug 1: after a loud noise stops, frogs in a kept patch play back as silence
**Input.** At 48,000 samples a second, in a night of 25 s:
- Rain, which is white noise with a deviation of 3,000, lasts for the first 10 s.
- A toad, which is a level sine at 1,650 Hz with an amplitude of 5,000, sounds from 9 s to 19 s.
- A frog calls at 1,300 Hz with a peak of 60, at 14, 16 and 18 s.

Play the night, and measure the amplitude at 1,300 Hz over the middle 0.3 s of each call.

**The right answer** is about 51, as it is in the sound that was fed. Each call is about 20 dB over the background, and comes at least 4 s after the rain. SPEC.md says that playback rebuilds the calls, and NOTES.md's rules 4 and 6 say that such a call is kept and plays back. With no toad, or with no rain, all three do play at about 51.

**What it did.** They play at 0.5 or less with `:silence`, and at about 1 with `:noise`, so the frog can't be heard at all. Nothing shows the loss. One kept patch covers all three calls (8.94 to 18.95 s, and 0 to 6,375 Hz), and none is counted as dropped. Favoring 1,200 to 1,400 Hz, or making that a target, doesn't help.

It also happens:
- with other seeds, and if the rain fades over 3 s
- with rain of 1,000 and a frog with a peak of 25
- at 16,000 samples a second, with the toad at 1,440 Hz
- with no toad, at either rate, if `pad_time` is 1 s. A near frog calls at 1,300 Hz with a peak of 5,000, every 2 s from 9.2 s to 17.2 s. The faint one's calls at 14.2 and 16.2 s are lost.

### Bug 2: wind that sets in is kept until `steady_after`, if the microphone has a low-cut filter
**Input.** At 48,000 samples a second, in a night of 130 s, two steady noises start at 10 s. One is white, with a deviation of 100. The other is wind: white noise through a low-pass at 400 Hz and a high-pass at 100 Hz, scaled to a deviation of 500.

**The right answer** is no patch after about 13 s, by NOTES.md's rule 9. The noise rises in every band and stays up, so README.md says that it's the background after 2 s, "whatever `steady_after` is". NOTES.md's exception for a peak that rises steeply from the bands on both sides doesn't fit, since this wind is strongest in the lowest band. Without the high-pass, the last patch ends at 12.1 s. If both noises are there from the first sample, nothing is kept.

**What it did.** It kept the low bands (0 to 1,125 Hz) until 43 to 45 s. With a `steady_after` of 10 minutes, it kept them to the night's end. README.md advises raising that setting for a chorus.

**Frogs go uncounted.** Add 20 calls at 250 Hz with a peak of 8,000, every 5 s from 15 s on. The target is 150 to 350 Hz, and 0.3 to 1 s. There are 14 matches, and with the longer `steady_after` there are none. Without the high-pass, or with the noises there from the start, there are 20 with either setting.

Three seeds gave the same counts. It also happens at 16,000 samples a second, with the filters at 100 and 50 Hz.

### For the owner to decide
These follow the rules as they're written, but could hurt. The target is 1,200 to 1,400 Hz, and 0.3 to 1 s.
- **A trilled call isn't counted at the higher rates,** since the pauses between its pulses count against `share`. Of 20 trills, each of seven 50 ms pulses that start 100 ms apart, all were matches at 16,000 samples a second, and none at 32,000, 48,000 or 96,000.
- **One thunderclap spoils a minute's playback.** After 3 s of white noise with a deviation of 5,000, the rest of that minute played at 635 where 30 was heard. That's far louder than a frog that was kept 27 s later.
- **A deep rumble's "faint patches" can fill the store.** White noise that's low-passed twice at 20 Hz, with a deviation of 3,000, left 112 KB in 150 s at 48,000. That's about 32 MB in 12 hours. At 192,000 it left 705 KB, scored up to 282, and hid all 20 calls from the count.
- **Lost samples can make frogs.** One level tone of 20 s at 1,300 Hz, with zeros for the last 0.2 s of each second, gave 20 matches.
- **Lost samples in a hum can fill the store.** With a 100 Hz hum of amplitude 1,000, and 10 ms of zeros four times a second, it kept 256 KB in 2 minutes at 48,000.

### What else I tried, and found right
- A separate reader of patch bodies, written from FORMAT.md, on 12 nights of overlapping calls, sweeps and clipping. No cell was in two patches, and 3,600 sampled coefficients were within about half a step of the textbook's transform.
- A night of 72 hours at 48,000, which is over 2^33 samples. All 4,320 calls were kept and counted, and the last played back at its own time and strength.
- 600 steady noises through random filters, at 8,000 to 192,000 samples a second, some after leading zeros. Only 8 left patches after 7 s, and all of those were deep rumbles at 96,000 or more.
- Pure 50 and 60 Hz hums up to an amplitude of 20,000, and tones that drift by 1 Hz a second or wander by 6 Hz. Loud ones that move further or faster can be kept.
