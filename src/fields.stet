// The bit fields of a patch's body, for proofs.

import cursor/low_bits { Reader, word_at }

// Whether a reader is somewhere in this body.
pub spec fn is_reading(bits: Reader, body: [u8]) -> Bool {
  if body.size > 1 << 48 { return false }
  var other = low_bits.reader(body)
  other.skip(bits.position) catch _ { return false }
  other == bits
}

// No valid unary number is as high as 48, so any that's higher counts as that.
pub spec fn unary_at(body: [u8], at: Int) -> Int {
  opaque

  claim 0 <= result <= 48

  min(word_at(body, at).trailing_zeros(), 48)
}

pub proof fn peek_has_unary(word: u64, body: [u8], at: Int) {
  require low_bits.is_buffer_at(word, body, at, 64 - (at & 7))
  claim min(word.trailing_zeros(), 48) == unary_at(body, at)

  low_bits.buffer_has_number(word, body, at, 64 - (at & 7), 48)
  same_low_bits(word, word_at(body, at))
}

proof fn same_low_bits(a: u64, b: u64) {
  require a & 0xffff_ffff_ffff == b & 0xffff_ffff_ffff
  claim min(a.trailing_zeros(), 48) == min(b.trailing_zeros(), 48) by bits
}
