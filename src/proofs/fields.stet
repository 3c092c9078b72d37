// Shows that one read has the bits of any position that's a little further on.

part of fields

pub proof fn peek_has_field(bytes: [u8], at: Position, skip: Int, width: Int) {
  require 0 <= skip, 0 <= width <= 40, skip + width <= 57
  claim Int((low_bits.peek_at(bytes, at) >> skip) & ((u64(1) << width) - 1))
    == field_at(bytes, at + skip, width)

  if width > 0 { peek_has_bits(bytes, at, skip, width) }
}

pub proof fn peek_has_zeros(bytes: [u8], at: Position, skip: Int, most: Int) {
  require 0 <= skip, 0 <= most, skip + most < 57

  spec peeked = low_bits.peek_at(bytes, at) >> skip
  spec word = low_bits.word_at(bytes, at + skip)
  claim if peeked.trailing_zeros() <= most or word.trailing_zeros() <= most {
    peeked.trailing_zeros() == word.trailing_zeros()
  }

  peek_has_bits(bytes, at, skip, most + 1)
  same_low_zeros(peeked, word, most + 1)
}

proof fn peek_has_bits(bytes: [u8], at: Position, skip: Int, width: Int) {
  require 0 <= skip, 0 < width, skip + width <= 57
  claim same_low_bits(
    low_bits.peek_at(bytes, at) >> skip,
    low_bits.word_at(bytes, at + skip),
    width,
  )

  spec shift = at & 7
  spec word = low_bits.word_at(bytes, 8 * (at >> 3))
  low_bits.shift_advances_word(bytes, 8 * (at >> 3), shift + skip)
  shifts_add_up(word, shift, skip)
  mask_keeps_low_bits(low_bits.word_at(bytes, at + skip), 64 - (shift + skip), width)
}

spec fn same_low_bits(a: u64, b: u64, width: Int) -> Bool {
  0 <= width < 64 and a & ((u64(1) << width) - 1) == b & ((u64(1) << width) - 1)
}

pub proof fn shifts_add_up(word: u64, first: Int, second: Int) {
  require 0 <= first, 0 <= second, first + second < 64
  claim (word >> first) >> second == word >> (first + second) by bits
}

proof fn mask_keeps_low_bits(word: u64, kept: Int, width: Int) {
  require 0 <= width <= kept <= 64, width < 64
  claim same_low_bits(word & low_bits.low_mask(kept), word, width) by bits
}

proof fn same_low_zeros(a: u64, b: u64, width: Int) {
  require 0 <= width < 64, same_low_bits(a, b, width)
  claim if a.trailing_zeros() < width or b.trailing_zeros() < width {
    a.trailing_zeros() == b.trailing_zeros()
  } by bits
}
