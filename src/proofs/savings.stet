// Follows the removal of a part through the marks, the records and the tables.

part of savings

// How many more bits a placement takes once it's replaced.
spec fn gain(font: Design, removed: u32) -> Int {
  (font.parts.get(removed) else []).sum(mark => weigh(bits_in(font), renumbered(mark.ink, removed)))
    - weigh(bits_in(font), :part(removed))
}

// How many bits some marks lose when the parts after this one move down.
spec fn loss(order: Order, removed: Int, listed: [Mark]) -> Int {
  claim result >= 0

  last = listed.last() else return 0
  loss(order, removed, listed[..listed.size - 1])
    + if last.ink is :part(part) and part > removed { step(order, part) } else { 0 }
}

spec fn step(order: Order, part: Int) -> Int {
  claim result >= 0 by {
    sizes.lengths_rise(part - 1 + (1 << order), part + (1 << order))
  }

  number_size(part, order) - number_size(part - 1, order)
}

spec fn library_loss(order: Order, removed: Int, parts: [List<Mark>]) -> Int {
  claim result >= 0

  last = parts.last() else return 0
  library_loss(order, removed, parts[..parts.size - 1]) + loss(order, removed, last)
}

proof fn marks_change(font: Design, removed: u32, listed: [Mark]) {
  claim marks_without(font, removed, listed)
    == total(bits_in(font), listed)
      + total(:placements(removed), listed) * gain(font, removed)
      - loss(font.number_order, removed, listed)
  claim marks_without(font, removed, listed) >= 0

  if listed.size > 0 { marks_change(font, removed, listed[..listed.size - 1]) }
}

proof fn parts_change(font: Design, removed: u32, count: Int) {
  require 0 <= count <= font.parts.size, removed < font.parts.size
  require total(:placements(removed), font.parts[removed]) == 0

  spec parts = font.parts[..count]
  claim parts_without(font, removed, count)
    >= library_total(bits_in(font), parts)
      + library_total(:placements(removed), parts) * gain(font, removed)
      - library_loss(font.number_order, removed, parts)
      - if removed < count { total(bits_in(font), font.parts[removed]) } else { 0 }

  if count > 0 {
    parts_change(font, removed, count - 1)
    marks_change(font, removed, font.parts[count - 1])
  }
}

// A length field loses no more bits than the marks do. Those lose them two at a time.
proof fn length_field_changes(before: Int, after: Int, lost: Int) {
  require before >= 0, after >= 0, lost >= 0, lost % 2 == 0, after >= before - lost
  claim number_size(after, layout.length_order) >= number_size(before, layout.length_order) - lost
}

proof fn loss_is_even(order: Order, removed: Int, listed: [Mark]) {
  claim loss(order, removed, listed) % 2 == 0

  if listed.size > 0 { loss_is_even(order, removed, listed[..listed.size - 1]) }
}

proof fn loss_splits(order: Order, removed: Int, listed: [Mark], start: Int, end: Int) {
  require 0 <= start <= end <= listed.size
  claim loss(order, removed, listed[..end])
    == loss(order, removed, listed[..start]) + loss(order, removed, listed[start..end])
  decreases end

  if start < end { loss_splits(order, removed, listed, start, end - 1) }
}

proof fn records_change(font: Design, removed: u32, count: Int) {
  require font.recipes.is_whole(), 0 <= count <= font.recipes.ends.size, gain(font, removed) >= 0

  spec all = font.recipes.marks
  spec end = min(if count == 0 { 0 } else { font.recipes.ends[count - 1] }, all.size)
  claim records_without(font, removed, count)
    >= sizes.records_size(bits_in(font), font.recipes, count)
      + total(:placements(removed), all[..end]) * gain(font, removed)
      - 2 * loss(font.number_order, removed, all[..end])

  if count > 0 {
    records_change(font, removed, count - 1)
    start = if count == 1 { 0 } else { font.recipes.ends[count - 2] }
    listed = listed_in(font.recipes, count - 1)
    prove start <= end and listed == all[start..end]
    prove total(:placements(removed), all[..end])
      == total(:placements(removed), all[..start]) + total(:placements(removed), listed)
    loss_splits(font.number_order, removed, all, start, end)
    loss_is_even(font.number_order, removed, listed)
    marks_change(font, removed, listed)
    length_field_changes(
      total(bits_in(font), listed),
      marks_without(font, removed, listed),
      loss(font.number_order, removed, listed),
    )
  }
}

proof fn loss_by_part(order: Order, part: Int, listed: [Mark]) {
  claim loss(order, part, listed)
    == loss(order, part + 1, listed) + total(:placements(part + 1), listed) * step(order, part + 1)
  claim if sizes.places_below(listed, part + 1) { loss(order, part, listed) == 0 }

  if listed.size > 0 { loss_by_part(order, part, listed[..listed.size - 1]) }
}

proof fn library_loss_by_part(order: Order, part: Int, parts: [List<Mark>]) {
  claim library_loss(order, part, parts)
    == library_loss(order, part + 1, parts)
      + library_total(:placements(part + 1), parts) * step(order, part + 1)
  claim if every listed in parts { sizes.places_below(listed, part + 1) } {
    library_loss(order, part, parts) == 0
  }

  if parts.last() is some(last) {
    library_loss_by_part(order, part, parts[..parts.size - 1])
    loss_by_part(order, part, last)
  }
}

proof fn crowding_is_twice_the_loss(font: Design, part: Int) {
  require 0 <= part < font.parts.size, sizes.places_below(font.recipes.marks, font.parts.size)
  require every listed in font.parts { sizes.places_below(listed, font.parts.size) }

  spec order = font.number_order
  claim ledger.crowding(sizes.placements(font), order, part)
    == 2 * (library_loss(order, part, font.parts) + loss(order, part, font.recipes.marks))

  decreases font.parts.size - part

  loss_by_part(order, part, font.recipes.marks)
  library_loss_by_part(order, part, font.parts)
  if part + 1 < font.parts.size { crowding_is_twice_the_loss(font, part + 1) }
}

proof fn body_grows(font: Design, removed: u32) {
  require font.recipes.is_whole(), sizes.places_below(font.recipes.marks, font.parts.size)
  require every listed in font.parts { sizes.places_below(listed, font.parts.size) }
  require ledger.pays(font, removed),
    every mark in font.parts[removed] { mark.ink != :part(removed) }

  spec count = font.recipes.codes.size
  claim parts_without(font, removed, font.parts.size) + records_without(font, removed, count)
    > sizes.body_size(font) + sizes.offset_width(font)

  crowding_is_twice_the_loss(font, removed)
  placed = library_total(:placements(removed), font.parts)
    + total(:placements(removed), font.recipes.marks)
  prove ledger.saving(bits_in(font), font.parts[removed], removed, sizes.placements(font))
    == placed * gain(font, removed)
  prove gain(font, removed) >= 0
  prove total(:placements(removed), font.parts[removed]) == 0
  parts_change(font, removed, font.parts.size)
  records_change(font, removed, count)
}

proof fn file_grows(parts: Int, characters: Int, before: Int, after: Int) {
  require parts >= 1, characters >= 0, after > before + sizes.bit_length(before)
  require sizes.bit_length(after) >= sizes.bit_length(before)
  claim sizes.file_size(parts - 1, characters, after) > sizes.file_size(parts, characters, before)
}
