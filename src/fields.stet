// Writes the bit fields of a patch's body. The claims say what any finished body holds
// where a field was written.

import cursor/low_bits { Reader, Writer, bit_at, number_at, word_at, written_bit }

// Whether a body starts with the bits that have been written.
pub spec fn begins(bits: Writer, body: [u8]) -> Bool {
  opaque

  claim if result { bits.position() <= 8 * body.size }

  bits.position() <= 8 * body.size and every i in 0..bits.position() {
    bit_at(body, i) == written_bit(bits.out, bits.out.size, bits.buffer, i)
  }
}

// Whether a reader is somewhere in this body.
pub spec fn is_reading(bits: Reader, body: [u8]) -> Bool {
  if body.size > 1 << 48 { return false }
  var other = low_bits.reader(body)
  other.skip(bits.position) catch _ { return false }
  other == bits
}

// No valid unary number is as high as 48, so any that's higher counts as that.
pub spec fn unary_at(body: [u8], at: Int) -> Int {
  opaque

  claim 0 <= result <= 48

  min(word_at(body, at).trailing_zeros(), 48)
}

// Writes a value's low `width` bits.
pub inline fn put(edit bits: Writer, value: Size, width: Int) {
  require 0 <= width <= 32
  spec at = (old bits).position()
  claim bits.position() == at + width
  claim every body: List<u8> {
    if begins(bits, body) {
      begins(old bits, body) and (value >= 1 << width or number_at(body, at, width) == value)
    }
  }

  bits.put(value, width)
  prove every body: List<u8> {
    if begins(bits, body) { number_at(body, at, width) == bits.number_at(at, width) }
  } by {
    low_bits.written_number_reads_back(body, bits.out, bits.out.size, bits.buffer, at, width)
  }
}

// Writes this many zeros, and then a one.
pub inline fn put_unary(edit bits: Writer, zeros: Int) {
  require 0 <= zeros < 48
  spec at = (old bits).position()
  claim bits.position() == at + zeros + 1
  claim every body: List<u8> {
    if begins(bits, body) { begins(old bits, body) and unary_at(body, at) == zeros }
  }

  if zeros >= 32 { put(edit bits, 0, 32) }
  put(edit bits, 1 << (zeros % 32), zeros % 32 + 1)
  prove every body: List<u8> {
    if begins(bits, body) { unary_at(body, at) == zeros }
  } by {
    if zeros >= 32 { low_bits.number_splits(body, at, 32, zeros - 31) }
    is_unary(body, at, zeros)
  }
}

pub fn finish(take bits: Writer) -> List<u8> {
  claim begins(old bits, result) and 8 * result.size < (old bits).position() + 8

  bits.align()
  bits.finish()
}

proof fn is_unary(body: [u8], at: Int, zeros: Int) {
  require 0 <= zeros < 48, number_at(body, at, zeros + 1) == 1 << zeros
  claim unary_at(body, at) == zeros

  low_bits.number_is_in_word(body, at, 0, zeros + 1)
}

pub proof fn peek_has_unary(word: u64, body: [u8], at: Int) {
  require low_bits.is_buffer_at(word, body, at, 64 - (at & 7))
  claim min(word.trailing_zeros(), 48) == unary_at(body, at)

  low_bits.buffer_has_number(word, body, at, 64 - (at & 7), 48)
  same_low_bits(word, word_at(body, at))
}

proof fn same_low_bits(a: u64, b: u64) {
  require a & 0xffff_ffff_ffff == b & 0xffff_ffff_ffff
  claim min(a.trailing_zeros(), 48) == min(b.trailing_zeros(), 48) by bits
}
