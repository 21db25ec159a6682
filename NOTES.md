# Notes

## Rules that must always hold
1. A saved night never takes more than `store_bytes`.
2. A patch is kept whole or dropped whole.
3. A new patch never pushes out one with a higher score.
4. Every dropped patch is counted once, in its hour.
5. A call that rises above the background is kept if there's room for it. Steady noise isn't kept and doesn't hide such a call, even if it buzzes or is filtered. If the noise is broad, it stops being kept within a few seconds, however it began.
6. A kept call plays back at the very sample at which it was heard, and at its own strength, however loud the noise was earlier in its patch.
7. A passing noise doesn't drown the playback around it.
8. A favored call that stands clear is never marked down because something louder sounded at the same time.
9. Every match is counted once, for its target and in its hour, however small the store.
10. A match's patch holds only matches' cells, however big the sound around it.
11. An accepted note is in the saved night, unchanged, at the sample where it was added, and a refused one changes nothing.
12. A saved night reads back as it was, and a damaged one is refused.

## Other rules

### The night and its store
- A night can last about 12 days, at up to 1,000,000 samples a second. All its hours have to be within the clock's range, which is about 18,000 years either side of 1970.
- The recorder's working memory doesn't count toward `store_bytes`.
- Neither a patch nor a note can use what's set aside for levels and counts, even if the night is finished early.
- Among patches with equal scores, the one that starts latest is evicted first. An evicted patch is gone for good, even if room opens up later.
- A patch's hour is that of its first sample, padding included, but a match's is that of its own first frame. So a match's patch can be in the hour before the match.
- Where local time is half an hour off UTC, the hours run from half past to half past.

### Patches and scores
- Sounds whose padding touches are one patch, unless one is a match and the other isn't. So an hour's kept and dropped counts are of patches and not of animals.
- Patches that start in the same frame are listed from the lowest pitch up.
- `longest_patch` is rounded up to whole frames, and a patch's times take in one frame more.
- The pieces of a sound that's longer than `longest_patch` are scored, kept and counted separately. Each lists and earns only what it holds, so one that's all padding scores 0 and lists no target.
- In a frame, each run of loud bands counts as one sound. So each of a call's separate overtones has to stand clear by itself.
- A band takes the highest weight of the favored ranges that overlap it. A weight of 0 marks pitches to lose first.
- Each band of a patch is rounded to suit the least noise that it has in that patch. Where a noise has lately fallen by 6 dB, it's taken to have fallen in the bands nearby too, and under any call beside them. So a patch can take more bytes as rain ends, and for a few times `steady_after` after that.

### The background
- The background follows the noise over about 2 s, or 30 frames if that's longer. So when a loud noise that became the background stops, faint calls are missed for a few seconds.
- A sound that's under way when the night starts, or that swells by under about 4 dB a second (nearer 5 from 38.4 kHz up), is the background whatever `steady_after` is, and only shows in the levels.
- A dip that's shorter than a cycle of the mains (20 ms, to the nearest frame, and 16 frames at most) isn't a pause. So a call that pulses as fast as a buzz becomes the background after `steady_after`, and a buzz that begins later waits that long too, however broad it is.
- A cell's rise is the mean of its 8 pitches' rises, so a steady hum or a DC offset only hides fainter calls that are close to its own pitch. It may leave a short patch at each end of the night and of a gap.
- A rumble is deep enough to leave patches if it's nearly all below 1/10,000 of the sample rate.

### Broad noise
- The wait for broad noise is rounded up to a multiple of 8 frames, and a pause of one frame starts it again.
- A band has risen if it's about 3 dB over its recent background, or over a lull. So a wind that's fainter than that in over a quarter of the bands waits for `steady_after`.
- The new background is what lasted through the whole wait, less any peak that rises steeply from the bands on both sides. So an unbroken call that fills the wait goes into it too, if it's wide or has gentle sides.
- A low-cut filter's slope isn't such a side. Under 300 Hz but above the lowest band, a call stays a call if it has a sharp lower edge, as a tone does.
- A hum that starts along with broad noise, such as a pump's, is a call until it counts as steady.

### Zeros, which may be silence or lost samples
- The background starts from the night's first 8,192 samples, so a call that fills most of those is missed. From 38.4 kHz up, the call counts as up to a cycle of the mains longer than it is.
- If half of those are zeros, the background is silence until some sound fills half the bands for 2 s with few gaps, or goes on for `steady_after`. Then it starts from that, less any narrow call that began in the meantime. So the noise after a microphone's first zeros leaves one patch of about that length. A faint or slowly swelling call that's just beginning at that moment can be missed.
- Once the background has started, it ignores any frame that runs of zeros fill an eighth of. Such a frame doesn't count toward the wait for broad noise either, so lost samples make that longer.

### Levels and playback
- The levels leave out all loud cells, so a dropped call plays back as plain background.
- A band's level also leaves out any noise that's about 5 dB over the rest of its period, and fills under a third of it. A night's last period is only as long as what was heard. So rain that sets in late in a period plays as plain background until the next.
- A longer noise counts toward the level of its whole period. So can dozens of short bursts that aren't loud, since a period is only measured in 256 slices at most. So does whatever part of a long call isn't loud, as when it begins under thunder and becomes the background.
- A DC offset is part of the lowest band's level, so it plays back as a rumble that's just as strong.
- Playback clips at full scale.

### Targets
- Names are compared byte for byte. Of two targets with the same name, the later is the bad one. Only the first bad target is reported.
- A target's longest call and pause are checked against `longest_patch` as it was given, before it's rounded up.
- A target is accepted even if no whole number of frames lies between its shortest and longest call. It never matches.
- A loud cell in a match's padding belongs to the match's patch, and has no padding of its own.
- Other sounds are joined after the matches' cells are taken out. So a match can part a sound into several patches, and two matches can leave a scrap of its padding, which scores 0.
- Where a match's edge cuts through a favored call, each part is scored by its own cells. Rule 8 asks no more than that, so one part can be dropped before the other.
- What a target earns is rounded once, after its weight is applied. A target with a weight of 0 is still counted, cut out and listed.
- A patch that lists a target takes 2 bytes more.

### Field notes
- A note may evict any patch, even a match's, and stops as soon as it fits. So a few bytes can cost a large patch, and later patches may use what's left over.
- A note that's refused for lack of room doesn't stop a shorter one that fits.
- A note's text isn't trimmed or normalized, and may hold any character, even a zero byte.
