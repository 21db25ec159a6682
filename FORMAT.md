# The format of a saved night
Numbers are little-endian. A night of n samples has `ceil(n / 512) + 1` frames, or none if n is 0. Frame f is the orthonormal MDCT, under Vorbis's window, of the 1,024 samples from `512 * (f - 1)` on. Its 512 coefficients make 64 bands of 8.

| Bytes | What they hold |
|-|-|
| 4 | `NCS2` if the night has targets, `NCS3` if it has notes, `NCS4` if it has both, and otherwise `NCS1` |
| 8 | The time of the first sample, in microseconds from 1970 (UTC, signed) |
| 4 | Samples in a second |
| 8 | Samples in the night |
| 4 | Frames in a period |
| 8 for each UTC hour that has a sample | The patches that were dropped |
| 64 for each period | A level c for each band. 0 is silence, and otherwise the mean square of a coefficient is 10^((c - 30) / 10) |
| 1, only in `NCS2` and `NCS4` | The count of targets, from 1 to 16 |
| For each target | The size of its name (1 byte, from 1 to 32), that name in UTF-8, and its matches in each hour (8 bytes each). No two names are the same |
| 8, only in `NCS3` and `NCS4` | The count of notes, which is at least 1 |
| For each note | Its sample (8 bytes), the size of its text (1 byte, from 1 to 200), and that text in UTF-8. A sample is never less than the one before, or more than the samples in the night |
| The rest | Patches, in the order of their first frames |
| 4 | The CRC-32 of all that comes before |

A patch is its first frame (4 bytes), its count of frames (4), its score (4), its lowest band (1), its highest band (1), the size of its body (4), and then the body.

If it lists any targets, 128 is added to its lowest band, and 2 more bytes follow its highest. They have a bit for each target that it lists, from the lowest bit for the night's first target.

## A patch's body
Bits fill each byte from its lowest, and the last byte is padded with zeros. *Unary* n is n zeros and then a one. *Zigzag* numbers 0, -1, 1, -2… as 0, 1, 2, 3… Each frame of the patch has:

1. A bit that's 1 if its bands differ from the last frame's. If so, its runs of bands follow. Each is the lowest band (6 bits), the highest (6 bits), and a bit that's 1 if there's another run.
2. For each band that's new to the patch, from the lowest, a step code s (6 bits). That band's coefficients are multiples of 2^(s/2).
3. For each band, from the lowest, a cell. It starts with the change in the band's width, which is 0 at first, as a unary zigzag. Then come the zigzags of its 8 multiples, each as `zigzag >> width` in unary and then its low `width` bits.

A frame has at most 32 runs, a width is from 0 to 21, and `zigzag >> width` is at most 15. Between them, a patch's frames have just the bands from its lowest to its highest. src/layout.stet has this layout in the form that the proofs use.
