# Notes

## Rules that must always hold
1. A night never takes more bytes than I gave it.
2. A patch is kept whole or dropped whole.
3. A new patch never pushes out one with a higher score.
4. A kept call plays back at the very sample at which it was heard.
5. Every dropped patch is counted once, in its hour.
6. A call that rises above the background is kept if there's room for it, and steady noise isn't.
7. A saved night reads back as it was, and a damaged one is refused.
8. A favored call that stands clear is never marked down because something louder sounded at the same time.
9. Broad, steady noise stops being kept within a few seconds, however it began, and a call that rises above it is kept if there's room.
10. Every match is counted once, for its target and in its hour, however small the store.
11. A match's patch holds only matches' cells, however big the sound around it.
12. Every note that's accepted is in the saved night, unchanged, at the sample where it was added.
13. A refused note leaves the night as it was.
14. Steady noise isn't kept and doesn't hide a call above it, even if it buzzes or is filtered.
15. A kept call plays back at its own strength, however loud the noise was earlier in its patch.
16. A passing noise doesn't drown the playback around it.

## Other rules
- The store's size covers every byte of the saved night: patches, levels, counts, names, notes, header and checksum. The recorder's working memory is extra.
- A patch's hour is the UTC hour of its first sample, padding included. Where local time is half an hour off UTC, the hours run from half past to half past.
- A patch has the score of its best frame, so length earns nothing.
- A new patch doesn't displace one with the same score. Among equal scores, the one that starts latest is evicted first.
- Patches that start in the same frame are listed from the lowest pitch up.
- An evicted patch is gone for good, even if room opens up later.
- Sounds whose padding touches are one patch, unless one is a match and the other isn't. So an hour's kept and dropped counts are of patches and not of animals.
- In a frame, each run of loud bands counts as one sound. So each of a call's separate overtones has to stand clear by itself.
- `longest_patch` is rounded up to whole frames, and a patch's times take in one frame more.
- The pieces of a sound that's longer than `longest_patch` are scored, kept and counted separately. A piece that's all padding scores 0.
- A band is 1/128 of the sample rate wide, and takes the highest weight of the favored ranges that overlap it. A weight of 0 marks pitches to lose first.
- The background follows the noise over about 2 s, or 30 frames if that's longer.
- An unbroken chorus is the background after `steady_after`, and then only shows in the levels. So is one that's under way when the night starts, or that swells by under about 4 dB a second (nearer 5 from 38.4 kHz up), whatever `steady_after` is.
- A dip that's shorter than a cycle of the mains (20 ms, to the nearest frame, and 16 frames at most) isn't a pause. So a call that pulses as fast as a buzz is an unbroken one, and a buzz that begins later waits for `steady_after`, however broad it is.
- Broad noise has to stay up for 2 s or 30 frames, rounded up to a multiple of 8 frames. A pause of one frame starts the wait again. Frames that are an eighth zeros don't count, so lost samples make it longer.
- For that rule, a band has risen if it's about 3 dB over its recent background, or over a lull. So a wind that's fainter than that in over a quarter of the bands waits for `steady_after`.
- The new background is what lasted through the whole wait, less any peak that rises steeply from the bands on both sides. So an unbroken call that fills the wait goes into it too, if it's wide or has gentle sides.
- The slope of a low-cut filter, at up to 300 Hz, isn't such a side. So an unbroken call in the lowest band that starts with the wind may become the background with it. Elsewhere under 300 Hz, a call stays a call if it has a sharp lower edge, as a tone does.
- A hum that starts along with broad noise, such as a pump's, is a call until it counts as steady.
- When a loud noise that became the background stops, faint calls are missed for a few seconds while the background falls.
- Each band of a patch is rounded to suit the least noise that it has in that patch. Where a noise has lately fallen by 6 dB, it's taken to have fallen in the bands nearby too, and under any call beside them. So a patch can take more bytes as rain ends, and for a few times `steady_after` after that.
- A caller can't say whether zeros are silence or lost samples, so the next three rules decide.
- The background starts from the night's first 8,192 samples, so a call that fills most of those is missed. From 38.4 kHz up, it counts as up to a cycle of the mains longer than it is.
- If half of those are zeros, the background is silence until some sound fills half the bands for 2 s with few gaps, or goes on for `steady_after`. Then it starts from that, less any narrow call that began in the meantime. So the noise after a microphone's first zeros leaves one patch of about that length. A faint or slowly swelling call that's just beginning at that moment can be missed.
- Once the background has started, runs of zeros leave it as it was, and so does any frame that they fill an eighth of.
- A cell's rise is the mean of its 8 pitches' rises, so a steady hum or a DC offset only hides fainter calls that are close to its own pitch. It may leave a short patch at each end of the night and of a gap.
- A DC offset isn't taken out. It's part of the lowest band's level, so it plays back as a rumble that's just as strong.
- A steady noise that's much narrower than a band, or a rumble that's nearly all below 1/10,000 of the sample rate, can still leave faint patches.
- The levels leave out all loud cells, so a dropped call plays back as plain background.
- A band's level also leaves out any noise that's about 5 dB over the rest of its period, and fills under a third of it. A night's last period is only as long as what was heard. So rain that sets in late in a period plays as plain background until the next.
- A longer noise counts toward the level of its whole period. So can dozens of short bursts that aren't loud, since a period is only measured in 256 slices at most. So does whatever part of a long call isn't loud, as when it begins under thunder and becomes the background.
- The store sets aside levels and counts, those of matches included, for the whole `length`, even if the night is finished early.
- Playback clips at full scale.
- A night can last about 12 days, at up to 1,000,000 samples a second. All its hours have to be within the clock's range, which is about 18,000 years either side of 1970.

## Other rules for targets
- Names are compared byte for byte. Of two targets with the same name, the later is the bad one. Only the first bad target is reported.
- A target's longest call and pause are checked against `longest_patch` as it was given, before it's rounded up.
- A target is accepted even if no whole number of frames lies between its shortest and longest call. It never matches.
- A match's hour is that of its own first frame. Its patch starts earlier by the padding, so it can be in the hour before.
- A match's cells include its padding. A loud cell there belongs to the match's patch, and has no padding of its own.
- Other sounds are joined after the matches' cells are taken out. So a match can part a sound into several patches, and two matches can leave a scrap of its padding, which scores 0.
- Where a match's edge cuts through a favored call, each part is scored by its own cells. Rule 8 asks no more than that, so one part can be dropped before the other.
- Where matches are cut at `longest_patch`, each piece lists and earns only what it holds. One that's all padding lists no target.
- What a target earns is rounded once, after its weight is applied. A target with a weight of 0 is still counted, cut out and listed.
- A patch that lists a target takes 2 bytes more.

## Other rules for notes
- A note evicts the lowest-scoring patches, even a match's, and is refused only if it wouldn't fit with no patches.
- It evicts them in the usual order, and stops as soon as it fits. So a few bytes can cost a large patch, and later patches may use what's left over.
- A note can't use what's set aside for levels and counts, even if the night is then finished early.
- A note that's refused for lack of room doesn't stop a shorter one that fits.
- A note's text isn't trimmed or normalized, and may hold any character, even a zero byte.
