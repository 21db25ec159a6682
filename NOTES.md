# Notes

## Open questions
- **Which hour is a patch's hour?** We take the hour of the UTC clock in which its first sample falls, padding included. Where local time is half an hour off UTC, the hours run from half past to half past.
- **What does the store's size cover?** We take it to be every byte of the saved night: patches, levels, counts, header and checksum. The recorder's working memory is extra.
- **What makes a patch valuable?** We take how far it rises above the background, times the weight of its pitches. Length earns nothing, or a downpour would beat a frog.

## Rules that must always hold
1. A night never takes more bytes than I gave it.
2. A patch is kept whole or dropped whole.
3. A new patch never pushes out one with a higher score.
4. A kept call plays back at the very sample at which it was heard.
5. Every dropped patch is counted once, in its hour.
6. A call that rises above the background is kept if there's room for it, and steady noise isn't.
7. A saved night reads back as it was, and a damaged one is refused.
