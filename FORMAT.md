# The format of a saved night

## A patch's body
Bits fill each byte from its lowest, and the last byte is padded with zeros. *Unary* n is n zeros and then a one. *Zigzag* numbers 0, -1, 1, -2… as 0, 1, 2, 3… Each frame of the patch has:

1. A bit that's 1 if its bands differ from the last frame's. If so, its runs of bands follow. Each is the lowest band (6 bits), the highest (6 bits), and a bit that's 1 if there's another run.
2. For each band that's new to the patch, from the lowest, a step code s (6 bits). That band's coefficients are multiples of 2^(s/2).
3. For each band, from the lowest, a cell. It starts with the change in the band's width, which is 0 at first, as a unary zigzag. Then come the zigzags of its 8 multiples, each as `zigzag >> width` in unary and then its low `width` bits.
