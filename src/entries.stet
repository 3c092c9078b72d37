// Says which characters a packed font has, how wide they are, and where their marks are. Only
// proofs use this.

part proofs/entries

import ./fields { field_at, number_at }
import ./figures { Figure }
import ./font { Font }
import ./layout { block_size, code_bits, coordinate_bits }
import ./sheet

// Where a character's record starts, and the least code that it can have.
pub spec data Start { code: Int, at: Int }

pub spec fn block_start(packed: Font, block: Int) -> Start {
  table = packed.block_table
  at = table.at + block * (code_bits + packed.offset_width)
  Start {
    code: field_at(table.bytes, at, code_bits),
    at: packed.records.at + field_at(table.bytes, at + code_bits, packed.offset_width),
  }
}

// A character's code, and the positions of its marks.
pub spec data Entry { is_readable: Bool, code: Int, at: Int, end: Int }

pub spec fn entry_at(packed: Font, start: Start) -> Entry {
  opaque

  claim result.code >= start.code and start.at <= result.at <= result.end
  claim if result.is_readable {
    result.code <= sheet.max_code and result.end <= packed.records.end
  }

  unreadable = Entry { is_readable: false, code: start.code, at: start.at, end: start.at }
  gap = number_at(packed.records.bytes, start.at, layout.gap_order) else return unreadable
  length = number_at(packed.records.bytes, gap.end, layout.length_order) else return unreadable
  (code, end) = (start.code + gap.value, length.end + length.value)
  Entry {
    is_readable: code <= sheet.max_code and end <= packed.records.end,
    code,
    at: length.end,
    end,
  }
}

pub spec fn start_of(packed: Font, index: Int) -> Start {
  if index <= 0 or index % block_size == 0 { return block_start(packed, index / block_size) }
  previous = entry_at(packed, start_of(packed, index - 1))
  Start { code: previous.code + 1, at: previous.end }
}

pub spec fn entry(packed: Font, index: Int) -> Entry { entry_at(packed, start_of(packed, index)) }

pub spec fn width_at(packed: Font, index: Int) -> Int {
  if not packed.has_widths { return packed.cell.width }
  (table, bits) = (packed.width_table, coordinate_bits(packed.cell.width))
  field_at(table.bytes, table.at + index * bits, bits) + 1
}

// Whether the first so many records can be read, and each comes after the one before.
pub spec fn are_in_order(packed: Font, count: Int) -> Bool {
  if count <= 0 { return true }
  (start, previous) = (start_of(packed, count - 1), entry(packed, count - 2))
  are_in_order(packed, count - 1)
    and entry(packed, count - 1).is_readable
    and (count == 1 or (previous.code < start.code and previous.end <= start.at))
}

// Whether the font's index isn't damaged. A painter can only be made for such a font.
pub spec fn is_indexed(packed: Font) -> Bool { are_in_order(packed, packed.character_count) }

// Which of the first so many characters has this code.
pub spec fn index_of(packed: Font, code: Int, count: Int) -> Int? {
  claim if result is some(index) { 0 <= index < count and entry(packed, index).code == code }
  claim if result is none {
    every i in 0..count { entry(packed, i).code != code }
  }

  if count <= 0 { return none }
  if entry(packed, count - 1).code == code { count - 1 } else { index_of(packed, code, count - 1) }
}

// The width of the character that has this code.
pub spec fn width(packed: Font, code: Int) -> Int {
  index = index_of(packed, code, packed.character_count) else return 0
  width_at(packed, index)
}

// The marks of the character that has this code.
pub spec fn character(packed: Font, code: Int) -> Figure? {
  found = entry(packed, try index_of(packed, code, packed.character_count))
  :marks(found.at, found.end)
}
