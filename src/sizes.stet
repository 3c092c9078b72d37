// Says how many bits a design takes, and how often its parts are placed. Only proofs use this.

part proofs/sizes

import ./bitmap { Cell }
import ./design { Design, Order, Recipes }
import ./layout { block_size, coordinate_bits }
import ./marks { Ink, Mark, Patch }

// Something to add up over some marks: their bits, or their placements of one part.
pub spec type Measure = bits(cell: Cell, order: Order, patches: List<Patch>) | placements(Int)

pub spec fn bits_in(font: Design) -> Measure { :bits(font.cell, font.number_order, font.patches) }

pub spec fn weigh(measure: Measure, ink: Ink) -> Int {
  claim result >= 0

  match measure {
    :placements(part) => if ink is :part(placed) and placed == part { 1 } else { 0 }
    :bits(cell, order, patches) => {
      position = coordinate_bits(cell.width) + coordinate_bits(cell.height)
      match ink {
        :part(number) => position + 1 + number_size(number, order)
        :pixel => position + 2
        :patch(number) => patches.get(number)?.bits else 0
      }
    }
  }
}

pub spec fn total(measure: Measure, listed: [Mark]) -> Int {
  claim result >= 0

  listed.sum(mark => weigh(measure, mark.ink))
}

pub spec fn library_total(measure: Measure, parts: [List<Mark>]) -> Int {
  claim result >= 0

  parts.sum(listed => total(measure, listed))
}

// How many placements each part has, in characters and in other parts.
pub spec fn placements(font: Design) -> [Int] {
  claim result.size == font.parts.size

  range_list(0, font.parts.size).map(part => {
    library_total(:placements(part), font.parts) + total(:placements(part), font.recipes.marks)
  })
}

// Whether these marks place only the first so many parts.
pub spec fn places_below(listed: [Mark], count: Int) -> Bool {
  every mark in listed {
    if mark.ink is :part(part) { part < count }
  }
}

pub spec fn bit_length(number: Int) -> Int {
  claim 0 <= result <= 64

  u64(number.clamp(0, u64.max_value())).bit_width()
}

pub spec fn number_size(number: Int, order: Order) -> Int {
  claim if number >= 0 { result > order }

  2 * bit_length(number + (1 << order)) - order - 1
}

// A character's marks, or none if there's no such character.
pub spec fn listed_in(recipes: Recipes, index: Int) -> [Mark] {
  if not (0 <= index < recipes.ends.size) { return [] }
  (start, end) = (if index == 0 { 0 } else { recipes.ends[index - 1] }, recipes.ends[index])
  if start <= end <= recipes.marks.size { recipes.marks[start..end] } else { [] }
}

// The size of a character's record, given that of its marks.
pub spec fn record_size(codes: [u32], index: Int, marks_size: Int) -> Int {
  gap = if 0 < index < codes.size and index % block_size != 0 {
    codes[index] - codes[index - 1] - 1
  } else {
    0
  }

  number_size(gap, layout.gap_order) + number_size(marks_size, layout.length_order) + marks_size
}

// The size of the first so many characters' records.
pub spec fn records_size(measure: Measure, recipes: Recipes, count: Int) -> Int {
  if count <= 0 { return 0 }
  records_size(measure, recipes, count - 1)
    + record_size(recipes.codes, count - 1, total(measure, listed_in(recipes, count - 1)))
}

// The size of all the parts' and characters' records.
pub spec fn body_size(font: Design) -> Int {
  library_total(bits_in(font), font.parts)
    + records_size(bits_in(font), font.recipes, font.recipes.codes.size)
}

// How wide a field has to be to hold any offset.
pub spec fn offset_width(font: Design) -> Int { bit_length(body_size(font)) }

pub spec fn width_table_size(font: Design) -> Int {
  font.widths.size * coordinate_bits(font.cell.width)
}

// The size of a file that has this much in its records, without any width table, and before it's
// padded to a whole byte.
pub spec fn file_size(part_count: Int, character_count: Int, body: Int) -> Int {
  8 * layout.stream_at
    + layout.header_bits
    + part_count * bit_length(body)
    + character_count.ceil_div(block_size) * (layout.code_bits + bit_length(body))
    + body
}

pub spec fn font_size(font: Design) -> Int {
  file_size(font.parts.size, font.recipes.codes.size, body_size(font)) + width_table_size(font)
}
