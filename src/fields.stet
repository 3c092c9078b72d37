// Reads the fields of a packed font, and refuses to read past the end of their record.

part proofs/fields

import cursor/low_bits
import ./design { Order }

pub table Damaged | message: LogLine {
  not_a_font      | "this isn't a packed font"
  bad_checksum    | "the font is damaged: its checksum doesn't match"
  bad_offset      | "the font is damaged: an offset or a length is out of range"
  bad_number      | "the font is damaged: a number is too long"
  bad_code        | "the font is damaged: its codes are out of range or out of order"
  bad_width       | "the font is damaged: a character is wider than the cell"
  no_such_part    | "the font is damaged: it places a part that it doesn't have"
  outside_cell    | "the font is damaged: it draws outside the cell"
  outside_width   | "the font is damaged: a character has ink beyond its width"
  too_deep        | "the font is damaged: a part contains itself, or nests beyond the depth limit"
  too_many_marks  | "the font is damaged: a character has far more marks than pixels"
}

Damaged is Shown {
  fn text(self) -> LogLine { @message }
}

pub const max_position = 1 << 59

pub type Position = Int where 0 <= it <= max_position

pub type Fields { pub readonly bytes: [u8], pub readonly at: Position, pub readonly end: Position }
  where at <= end

pub fn Fields.new(bytes: [u8]) -> Fields { Fields { bytes, at: 0, end: 8 * bytes.size } }

pub fn Fields.remaining(self) -> Position { @end - @at }

// Returns at least 57 of the next bits, without moving. Those beyond the record mean nothing.
pub inline fn Fields.peek(self) -> u64 { low_bits.peek_at(@bytes, @at) }

// Moves past so many bits, and returns a reader of just those.
pub inline fn Fields.split_off(edit self, bits: Int) -> Fields {
  if not (0 <= bits <= @remaining()) { fail Damaged.bad_offset }
  @at += bits
  Fields { bytes: @bytes, at: @at - bits, end: @at }
}

// Returns a reader of all that comes after so many bits.
pub inline fn Fields.after(self, bits: Int) -> Fields {
  if not (0 <= bits <= @remaining()) { fail Damaged.bad_offset }
  Fields { bytes: @bytes, at: @at + bits, end: @end }
}

// Returns a reader of another stretch of the same bytes.
pub inline fn Fields.between(self, at: Position, end: Position) -> Fields {
  require at <= end

  Fields { bytes: @bytes, at, end }
}

// Whether this is what's left of an earlier reader, once that has moved to `at`.
pub spec fn Fields.is_rest_of(self, earlier: Fields, at: Int) -> Bool {
  @bytes == earlier.bytes and @end == earlier.end and @at == at
}

// The field of this width that starts at a position.
pub spec fn field_at(bytes: [u8], at: Int, width: Int) -> Int {
  opaque

  claim 0 <= result < 1 << 40
  claim if 0 <= width <= 40 { result < 1 << width }

  if 0 <= width <= 40 { Int(low_bits.word_at(bytes, at) & ((u64(1) << width) - 1)) } else { 0 }
}

pub inline fn Fields.unsigned(edit self, width: Int) -> Int {
  require 0 <= width <= 40
  claim if succeeds { 0 <= result < 1 << width and result < 1 << 40 }
  claim succeeds == (old @at + width <= old @end)
  claim if succeeds {
    result == field_at(@bytes, old @at, width) and @is_rest_of(old self, old @at + width)
  }

  if width > @remaining() { fail Damaged.bad_offset }
  word = @peek()
  proof peek_has_field(@bytes, @at, 0, width)
  @at += width
  Int(word & ((u64(1) << width) - 1))
}

pub inline fn Fields.flag(edit self) -> Bool { @unsigned(1) == 1 }

// A number in Exp-Golomb code, and the position after it.
pub spec data Number { value: Int, end: Int }

// The number that starts at a position, or none if it's too long.
pub spec fn number_at(bytes: [u8], at: Int, order: Order) -> Number? {
  opaque

  claim if result is some(number) { 0 <= number.value < 1 << 41 and number.end > at }

  zeros = low_bits.word_at(bytes, at).trailing_zeros()
  width = zeros + order
  if width > 32 { return none }
  Number {
    value: (1 << width) - (1 << order) + field_at(bytes, at + zeros + 1, width),
    end: at + zeros + 1 + width,
  }
}

pub inline fn Fields.number(edit self, order: Order) -> Int {
  spec written = number_at(old @bytes, old @at, order)
  claim if succeeds { 0 <= result < 1 << 41 }
  claim succeeds == (written is some(number) and number.end <= old @end)
  claim if succeeds {
    written is some(number) and result == number.value and @is_rest_of(old self, number.end)
  }

  proof peek_has_zeros(@bytes, @at, 0, 32)
  zeros = @peek().trailing_zeros()
  width = zeros + order
  if width > 32 { fail Damaged.bad_number }

  _ = @split_off(zeros + 1)
  (1 << width) - (1 << order) + @unsigned(width)
}
