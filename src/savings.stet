// Says what it means for a part to be worth keeping, without looking at its account: the font would
// be longer without it. Only proofs use this.

part proofs/savings

import ./design { Design, Order, Recipes }
import ./layout
import ./ledger
import ./marks { Ink, Mark }
import ./sizes { Measure, bits_in, library_total, listed_in, number_size, total, weigh }

// The parts after the one that's removed move down by one.
pub spec fn renumbered(ink: Ink, removed: u32) -> Ink {
  if ink is :part(part) and part > removed { :part(part - 1) } else { ink }
}

// The bits of some marks, once each placement of a part is replaced by that part's own marks.
pub spec fn marks_without(font: Design, removed: u32, listed: [Mark]) -> Int {
  own = (font.parts.get(removed) else []).sum(
    mark => weigh(bits_in(font), renumbered(mark.ink, removed))
  )
  listed.sum(mark => if mark.ink == :part(removed) {
    own
  } else {
    weigh(bits_in(font), renumbered(mark.ink, removed))
  })
}

// The size of the first so many parts' records, and then of the first so many characters'.
spec fn parts_without(font: Design, removed: u32, count: Int) -> Int {
  if not (0 < count <= font.parts.size) { return 0 }
  own = if count - 1 == removed { 0 } else { marks_without(font, removed, font.parts[count - 1]) }
  parts_without(font, removed, count - 1) + own
}

spec fn records_without(font: Design, removed: u32, count: Int) -> Int {
  if count <= 0 { return 0 }
  marks_size = marks_without(font, removed, listed_in(font.recipes, count - 1))
  records_without(font, removed, count - 1)
    + sizes.record_size(font.recipes.codes, count - 1, marks_size)
}

// Whether the whole font, with its tables and length fields, would be longer without this part.
pub spec fn is_worth_keeping(font: Design, part: Int) -> Bool {
  removed = u32.of(part) else return false
  count = font.recipes.codes.size
  body = parts_without(font, removed, font.parts.size) + records_without(font, removed, count)
  sizes.file_size(font.parts.size - 1, count, body) + sizes.width_table_size(font)
    > sizes.font_size(font)
}

// A part whose account pays is worth keeping.
pub proof fn account_is_honest(font: Design, part: Int) {
  require font.recipes.is_whole(), sizes.places_below(font.recipes.marks, font.parts.size)
  require every listed in font.parts { sizes.places_below(listed, font.parts.size) }
  require ledger.pays(font, part), every mark in font.parts[part] { mark.ink != :part(u32(part)) }
  claim is_worth_keeping(font, part)

  (removed, count) = (u32(part), font.recipes.codes.size)
  body = parts_without(font, removed, font.parts.size) + records_without(font, removed, count)
  body_grows(font, removed)
  file_grows(font.parts.size, count, sizes.body_size(font), body)
}
