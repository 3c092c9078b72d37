// Shows that the counts and sizes that are worked out from stand-ins are the restored font's.

part of aside

pub spec fn Aside.is_for(self, font: Design) -> Bool {
  @recipes.is_whole()
    and are_weights(@weights, @recipes.marks)
    and @correction_bits == corrections(:bits(font.cell, 0, font.patches), @recipes.marks)
    and @empty_bits == empty_size(@recipes.codes, @recipes.codes.size)
}

// What `sizes.placements` will be, once the characters are back in the font.
pub spec fn Aside.placements(self, font: Design) -> [Int] {
  claim result.size == font.parts.size

  range_list(0, font.parts.size).map(part => {
    library_total(:placements(part), font.parts)
      + weighted(:placements(part), font.recipes, @weights, @weights.size)
  })
}

// What `sizes.offset_width` will be.
pub spec fn Aside.offset_width(self, font: Design) -> Int {
  sizes.bit_length(
    library_total(bits_in(font), font.parts)
      + restored_size(bits_in(font), font.recipes, @recipes, @recipes.count())
  )
}

// Whether the marks place each part as often as its weight says, and no other.
spec fn are_weights(weights: [Int], listed: [Mark]) -> Bool {
  (every mark in listed {
    if mark.ink is :part(part) { part < weights.size }
  }) and every part in 0..weights.size { weights[part] == total(:placements(part), listed) }
}

spec fn corrections(measure: Measure, listed: [Mark]) -> Int {
  listed.sum(mark => if mark.ink is :part(_) { 0 } else { weigh(measure, mark.ink) })
}

spec fn empty_size(codes: [u32], count: Int) -> Int {
  if count <= 0 {
    0
  } else {
    empty_size(codes, count - 1) + sizes.record_size(codes, count - 1, 0)
  }
}

// The total of the first so many stand-ins, each times its weight.
spec fn weighted(measure: Measure, stand_ins: Recipes, weights: [Int], count: Int) -> Int {
  if not (0 < count <= weights.size) { return 0 }
  weighted(measure, stand_ins, weights, count - 1)
    + weights[count - 1] * total(measure, listed_in(stand_ins, count - 1))
}

spec fn moved(inner: Mark, placement: Mark) -> Mark {
  Mark { ..inner, x: placement.x +% inner.x, y: placement.y +% inner.y }
}

spec fn replacement(stand_ins: Recipes, mark: Mark) -> [Mark] {
  if mark.ink is :part(part) {
    listed_in(stand_ins, part).map(each => moved(each, mark))
  } else {
    [mark]
  }
}

spec fn replaced(stand_ins: Recipes, listed: [Mark]) -> [Mark] {
  listed.flat_map(mark => replacement(stand_ins, mark))
}

spec fn ends_right(end: Int, stand_ins: Recipes, kept: Recipes, index: Int) -> Bool {
  0 <= index < kept.ends.size
    and kept.ends[index] <= kept.marks.size
    and end == replaced(stand_ins, kept.marks[..kept.ends[index]]).size
}

spec fn is_restored(recipes: Recipes, stand_ins: Recipes, kept: Recipes) -> Bool {
  recipes.codes == kept.codes
    and recipes.marks == replaced(stand_ins, kept.marks)
    and recipes.ends.size == kept.ends.size
    and every i in 0..kept.ends.size { ends_right(recipes.ends[i], stand_ins, kept, i) }
}

// The total that some marks will have, once they're restored.
spec fn restored_total(measure: Measure, stand_ins: Recipes, listed: [Mark]) -> Int {
  claim result >= 0

  listed.sum(mark => if mark.ink is :part(part) {
    total(measure, listed_in(stand_ins, part))
  } else {
    weigh(measure, mark.ink)
  })
}

// The size that the first so many records will have.
spec fn restored_size(measure: Measure, stand_ins: Recipes, kept: Recipes, count: Int) -> Int {
  if count <= 0 { return 0 }
  restored_size(measure, stand_ins, kept, count - 1) + sizes.record_size(
    kept.codes,
    count - 1,
    restored_total(measure, stand_ins, listed_in(kept, count - 1)),
  )
}

proof fn order_is_ignored(cell: Cell, order: Order, patches: [Patch], listed: [Mark]) {
  claim corrections(:bits(cell, order, patches), listed)
    == corrections(:bits(cell, 0, patches), listed)
}

proof fn total_is_restored(measure: Measure, stand_ins: Recipes, listed: [Mark]) {
  claim total(measure, replaced(stand_ins, listed)) == restored_total(measure, stand_ins, listed)

  if listed.last() is some(last) {
    total_is_restored(measure, stand_ins, listed[..listed.size - 1])
    if last.ink is :part(part) {
      prove total(measure, replacement(stand_ins, last))
        == total(measure, listed_in(stand_ins, part))
    }
  }
}

// Adding up by marks and adding up by parts give the same.
proof fn weights_add_up(measure: Measure, stand_ins: Recipes, weights: [Int], listed: [Mark]) {
  require are_weights(weights, listed)
  claim restored_total(measure, stand_ins, listed)
    == corrections(measure, listed) + weighted(measure, stand_ins, weights, weights.size)

  first_weights_add_up(measure, stand_ins, weights, listed, weights.size)
}

spec fn placed_below(measure: Measure, stand_ins: Recipes, listed: [Mark], count: Int) -> Int {
  listed.sum(mark => if mark.ink is :part(part) and part < count {
    total(measure, listed_in(stand_ins, part))
  } else {
    0
  })
}

proof fn first_weights_add_up(
  measure: Measure,
  stand_ins: Recipes,
  weights: [Int],
  listed: [Mark],
  count: Int,
) {
  require are_weights(weights, listed), 0 <= count <= weights.size
  claim weighted(measure, stand_ins, weights, count)
    == placed_below(measure, stand_ins, listed, count)

  if count > 0 {
    first_weights_add_up(measure, stand_ins, weights, listed, count - 1)
    one_weight_adds(measure, stand_ins, listed, count - 1)
  }
}

proof fn one_weight_adds(measure: Measure, stand_ins: Recipes, listed: [Mark], part: Int) {
  claim placed_below(measure, stand_ins, listed, part + 1)
    == placed_below(measure, stand_ins, listed, part)
      + total(:placements(part), listed) * total(measure, listed_in(stand_ins, part))

  if listed.size > 0 {
    one_weight_adds(measure, stand_ins, listed[..listed.size - 1], part)
  }
}

proof fn size_is_bounded(measure: Measure, stand_ins: Recipes, kept: Recipes, count: Int) {
  require kept.is_whole(), 0 <= count <= kept.ends.size

  spec end = if count == 0 { 0 } else { kept.ends[count - 1] }
  spec marks_size = restored_total(measure, stand_ins, kept.marks[..min(end, kept.marks.size)])
  spec least = empty_size(kept.codes, count) + marks_size
  claim least <= restored_size(measure, stand_ins, kept, count) <= least + 2 * (marks_size / 64)

  if count > 0 {
    size_is_bounded(measure, stand_ins, kept, count - 1)
    start = if count == 1 { 0 } else { kept.ends[count - 2] }
    prove marks_size
      == restored_total(measure, stand_ins, kept.marks[..start])
        + restored_total(measure, stand_ins, kept.marks[start..end])
    sizes.length_field_is_short(restored_total(measure, stand_ins, listed_in(kept, count - 1)))
  }
}

proof fn character_is_restored(recipes: Recipes, stand_ins: Recipes, kept: Recipes, index: Int) {
  require kept.is_whole(), is_restored(recipes, stand_ins, kept), 0 <= index < kept.ends.size
  claim listed_in(recipes, index) == replaced(stand_ins, listed_in(kept, index))
}

proof fn size_is_restored(
  measure: Measure,
  recipes: Recipes,
  stand_ins: Recipes,
  kept: Recipes,
  count: Int,
) {
  require kept.is_whole(), is_restored(recipes, stand_ins, kept), count <= kept.ends.size
  claim sizes.records_size(measure, recipes, count)
    == restored_size(measure, stand_ins, kept, count)

  if count > 0 {
    size_is_restored(measure, recipes, stand_ins, kept, count - 1)
    character_is_restored(recipes, stand_ins, kept, count - 1)
    total_is_restored(measure, stand_ins, listed_in(kept, count - 1))
  }
}

proof fn restoring(aside: Aside, stood_in: Design, font: Design) {
  spec (stand_ins, kept, counts) = (stood_in.recipes, aside.recipes, aside.placements(stood_in))

  require aside.is_for(stood_in), is_restored(font.recipes, stand_ins, kept)
  require font.parts == stood_in.parts, bits_in(font) == bits_in(stood_in)

  claim sizes.placements(font) == counts
    and sizes.offset_width(font) == aside.offset_width(stood_in)

  size_is_restored(bits_in(font), font.recipes, stand_ins, kept, kept.count())
  prove every part in 0..counts.size { counts[part] == sizes.placements(font)[part] } by {
    total_is_restored(:placements(part), stand_ins, kept.marks)
    weights_add_up(:placements(part), stand_ins, aside.weights, kept.marks)
    prove corrections(:placements(part), kept.marks) == 0
  }
}
