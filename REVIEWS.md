# Reviews

## 2027-01-08, of 8194b0f
I read the code, and tried it from a program that imports the package. All the sounds were made up. Settings are the defaults unless they're given, apart from a `length` of 1 h. *Hiss* is white, with a standard deviation of 30. A *call* is a sine of 0.5 s that swells and fades as half a sine wave.

### Bug: a steady mains buzz is kept all night, and hides the frogs in it
**Input.** At 48,000 samples a second, feed hiss and a 50 Hz buzz, both from the first sample. The buzz's sample i is the sum, for k from 1 to 20, of `300 / k * sin(2π * 50 * k * i / 48000)`.

**The right answer** is no patches, apart from a short one at each end. SPEC.md keeps only what rises above the background, and NOTES.md's rule 6 says that steady noise isn't kept. Even a sound that starts later becomes the background after 30 s. The exception for faint patches of very narrow noise doesn't fit, since this fills three bands and is kept without a break.

**What it did.**
- In 10 minutes, it kept everything from 3.6 s to the end: 61 patches and 641,259 bytes, mostly 10 s long, from 0 to 1,125 Hz, and scoring up to 158. At that rate, 12 hours would be 46 MB.
- **No frog is counted.** In 120 s, add 20 calls at 600 Hz with a peak of 1,000, every 5 s from 15 s on. The target is 500 to 700 Hz, and 0.3 to 1 s. There are 0 matches, and a call is part of a patch of 11,000 bytes. Without the buzz there are 20, and a call takes about 720 bytes. With the buzz at 16,000 samples a second, there are 20 too.
- **Calls are lost.** With 500 to 700 Hz favored and a store of 30,000 bytes, 4 of those 20 calls are kept. At 16,000 samples a second, all are. Calls far from the buzz are lost too: with the same settings, it keeps 4 of 20 at 4,000 Hz with a peak of 60, and all 20 without the buzz.

It also happens with other seeds, at 49.93 and 50.07 Hz, at a third of the strength, and at 44,100 samples a second. At 96,000 it happens for 60 and 100 Hz too. I didn't see it at 32,000, for 60 Hz at 48,000, or with the overtones at random phases.

### For the owner to decide
These follow the rules as they're written, but could hurt. Unless it says otherwise, the rate is 16,000, and the target is 1,200 to 1,400 Hz and 0.3 to 1 s.
- **A note can cost a match's patch.** In a store that just holds three frogs, the note "x" evicts one of 280 bytes to get 18. It's still counted. This is NOTES.md's open question.
- **Raindrops hide frogs from the count, and never become the background.** With 5 ms splashes (fading from a deviation of 3,000) at random times, 20 calls with a peak of 1,000 gave 15 matches at 2 drops a second, 6 at 5, and 1 at 10. That last kept 802,000 bytes in 110 s. README.md warns of a longer sound in a target's bands, but not of many short ones.
- **A chorus is hardly counted.** 250 calls, each starting 0.4 s after the last, gave 8 matches.
- **The nearest frog can go uncounted,** since it's too wide. In hiss of deviation 3, a call that clips isn't a match, and nor is one with a peak of 32,000 at 48,000 samples a second. It scores under 1,000, while one with a peak of 30 scores about 35,000.
- **Wind and pumps can be counted as frogs.** 28 gusts of 0.8 s, mostly below 300 Hz, gave 20 matches for a target of 150 to 400 Hz. At 48,000, steady tones of 1,300 and 1,302 Hz, each with an amplitude of 300, beat together and gave 242 matches in 3 minutes.
- **A quiet 12-bit microphone looks like lost samples.** Hiss of deviation 4, rounded to multiples of 16, was kept for its first 70 s or so (500,000 bytes). Of 20 calls in 2 minutes, 13 were counted.

### What else I tried, and found right
- 2,500 random nights, at 1 to 1,000,000 samples a second, with extreme settings, up to 16 targets, clipping, gaps, and starts around the hour and before 1970. Each was recorded in a roomy store, and then in a tight one with odd notes. None panicked or outgrew its store. The patches, counts and notes agreed, and so did a separate reader of FORMAT.md's outer layout.
- Hiss of any strength, pink and brown noise, hums with few overtones, and rain that jumps, swells, pauses or starts in a gap.
- Known counts of 96 to 296 separate calls, and playback against the sound that was fed.
- README.md's example in a new project, the demo, and the 12-hour busy and storm benchmarks.
