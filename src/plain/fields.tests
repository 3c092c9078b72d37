// The plain way to read the fields of a packed font.

import cursor/low_bits
import /src/bitmap { Side }
import /src/design { Order }
import /src/fields { Damaged }

pub type Position = Int where 0 <= it <= 1 << 59

pub type Fields { bytes: [u8], pub readonly at: Position, end: Position } where at <= end

pub fn Fields.new(bytes: [u8]) -> Fields { Fields { bytes, at: 0, end: 8 * bytes.size } }

pub fn Fields.remaining(self) -> Position { @end - @at }

// Moves past so many bits, and returns a reader of just those.
pub fn Fields.split_off(edit self, bits: Int) -> Fields {
  if not (0 <= bits <= @remaining()) { fail Damaged.bad_offset }
  @at += bits
  Fields { bytes: @bytes, at: @at - bits, end: @at }
}

// Returns a reader of all that comes after so many bits.
pub fn Fields.after(self, bits: Int) -> Fields {
  if not (0 <= bits <= @remaining()) { fail Damaged.bad_offset }
  Fields { bytes: @bytes, at: @at + bits, end: @end }
}

pub fn Fields.unsigned(edit self, width: Int) -> Int {
  require 0 <= width <= 40

  if width > @remaining() { fail Damaged.bad_offset }
  word = low_bits.peek_at(@bytes, @at)
  @at += width
  Int(word & ((u64(1) << width) - 1))
}

pub fn Fields.flag(edit self) -> Bool { @unsigned(1) == 1 }

pub fn Fields.row(edit self, width: Side) -> u64 {
  low = u64(@unsigned(min(width, 32)))
  if width > 32 { low | (u64(@unsigned(width - 32)) << 32) } else { low }
}

pub fn Fields.number(edit self, order: Order) -> Int {
  zeros = low_bits.peek_at(@bytes, @at).trailing_zeros()
  width = zeros + order
  if width > 32 { fail Damaged.bad_number }

  _ = @split_off(zeros + 1)
  (1 << width) - (1 << order) + @unsigned(width)
}
