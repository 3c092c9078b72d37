// Shows that reading digits two at a time, and rows a word at a time, gives each pixel's bit.

part of sheet

spec fn digit_has(digit: u8, x: Int) -> Bool {
  0 <= x < 4 and ((digit.to_digit(16) else 0) >> (3 - x)) & 1 == 1
}

spec fn is_packed(byte: u8, left: u8, right: u8) -> Bool {
  every x in 0..4 {
    has_bit(byte, x) == digit_has(left, x) and has_bit(byte, x + 4) == digit_has(right, x)
  }
}

spec fn are_packed(packed: PackedRows, digits: [u8], count: Int) -> Bool {
  2 * count <= digits.size
    and count <= packed_size
    and every i in 0..count { is_packed(packed[i], digits[2 * i], digits[2 * i + 1]) }
}

proof fn row_has_its_pixels(digits: [u8], count: Int, x: Int) {
  require 0 <= count <= max_side, 0 <= x < max_side
  claim has_bit(row_from(digits, count), x) == (x < count and digits_have(digits, x))

  if count > 0 {
    row_has_its_pixels(digits, count - 1, x)
    set_bit_if(row_from(digits, count - 1), count - 1, digits_have(digits, count - 1))
  }
}

proof fn word_has_its_bytes(packed: PackedRows, at: Int, size: Int, x: Int) {
  require 0 <= at, at + 8 <= packed_size, 1 <= size <= 8, 0 <= x < max_side
  claim has_bit(packed.load_le64(at) & full_row(8 * size), x)
    == (x < 8 * size and has_bit(packed[at + x / 8], x % 8))

  prove has_bit(packed.load_le64(at), x) == has_bit(packed[at + x / 8], x % 8)
}

proof fn loading_row(packed: PackedRows, digits: [u8], width: Side, height: Side, y: Int) {
  spec size = width.ceil_div(8)

  require digits.size == height * (2 * size),
    are_packed(packed, digits, digits.size / 2),
    0 <= y < height

  claim packed.load_le64(y * size) & full_row(8 * size) == rows_from(digits, width, height)[y]

  at = y * size
  prove 0 <= at and 2 * (at + size) <= digits.size and y * (2 * size) == 2 * at
  own = digits[2 * at..2 * (at + size)]
  row = packed.load_le64(at) & full_row(8 * size)
  prove every x in 0..max_side { has_bit(row, x) == has_bit(row_from(own, max_side), x) } by {
    row_has_its_pixels(own, max_side, x)
    word_has_its_bytes(packed, at, size, x)
    if x < 8 * size { byte_has_its_pixel(packed[at + x / 8], own, x) }
  }

  bitmap.same_pixels_same_row(row, row_from(own, max_side))
}

proof fn byte_has_its_pixel(byte: u8, digits: [u8], x: Int) {
  require 0 <= x,
    2 * (x / 8) + 1 < digits.size,
    is_packed(byte, digits[2 * (x / 8)], digits[2 * (x / 8) + 1])
  claim has_bit(byte, x % 8) == digits_have(digits, x)
}

pub proof fn none_is_missed(lines: [[u8]], cell: Cell) {
  require characters_on(lines, cell).is_empty()
  claim every line in lines { not has_character(line) }

  if lines.size > 0 { none_is_missed(lines[..lines.size - 1], cell) }
}
