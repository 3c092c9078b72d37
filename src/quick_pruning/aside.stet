// Sets a design's characters aside while it's pruned, so that a round only costs as much as the
// library. In their place is a stand-in for each part, which begins as one placement of it, and
// ends as whatever the characters' placements of it have to become.

part proofs/aside

import /src/bitmap { Cell }
import /src/design { Design, Order, Recipes }
import /src/layout
import /src/marks { Mark, Patch, place }
import /src/sizes { Measure, bits_in, library_total, listed_in, total, weigh }
import /src/writer

pub type Aside {
  recipes: Recipes,
  // How many placements each stand-in stands for.
  weights: List<Int>,
  // The size of the characters' corrections, and of their records if they had no marks.
  correction_bits: Int,
  empty_bits: Int,
}

pub fn set_aside(edit font: Design) -> Aside {
  proved require font.recipes.is_whole()
  claim result.is_for(font)

  count = font.parts.size
  recipes = replace(edit font.recipes, Recipes {
    codes: List.filled(count, 0),
    ends: List.filled_by(count, part => part + 1),
    marks: List.filled_by(count, part => place(part, 0, 0)),
  })

  var weights = List.filled(count, 0), correction_bits = 0, empty_bits = 0
  for done, mark in recipes.marks {
    invariant are_weights(weights, recipes.marks[..done])

    if mark.ink is :part(part) {
      weights[part] += 1
    } else {
      correction_bits += font.mark_bits(mark)
    }
  }

  for i in 0..recipes.count() {
    invariant empty_bits == empty_size(recipes.codes, i)

    empty_bits += writer.record_bits(recipes, i, 0)
  }

  Aside { recipes, weights, correction_bits, empty_bits }
}

// Returns how many placements each part would have, with the characters back in the font.
pub fn Aside.placement_counts(self, font: Design) -> List<Int> {
  claim result == @placements(font)

  var counts = font.library_counts()
  for i, weight in @weights {
    design.count_placed(font.recipes.marks_of(i), weight, edit counts)
  }

  counts
}

// Returns the width that an offset would have, with the characters back in the font.
pub fn Aside.entry_bits(self, font: Design) -> Int {
  spec measure = bits_in(font)
  proved require @is_for(font)
  claim result == @offset_width(font)

  stand_in_bits = List.filled_by(@weights.size, i => font.marks_bits(font.recipes.marks_of(i)))

  library_bits = font.parts.sum(listed => font.marks_bits(listed))
  prove library_bits == library_total(measure, font.parts)
  var marks_bits = @correction_bits
  for i, weight in @weights {
    invariant marks_bits == @correction_bits + weighted(measure, font.recipes, @weights, i)

    marks_bits += weight * stand_in_bits[i]
  }

  // A length takes at most 2 more bits for every 2^order, so bounds usually settle the width.
  least = library_bits + marks_bits + @empty_bits
  most = least + 2 * (marks_bits >> layout.length_order)
  proof {
    weights_add_up(measure, font.recipes, @weights, @recipes.marks)
    order_is_ignored(font.cell, font.number_order, font.patches, @recipes.marks)
    size_is_bounded(measure, font.recipes, @recipes, @recipes.count())
  }

  if u64(least).bit_width() == u64(most).bit_width() { return u64(least).bit_width() }

  var all_bits = library_bits
  for i in 0..@recipes.count() {
    invariant all_bits == library_bits + restored_size(measure, font.recipes, @recipes, i)

    listed = @recipes.marks_of(i)
    var length = 0
    for done, mark in listed {
      invariant length == restored_total(measure, font.recipes, listed[..done])

      length += if mark.ink is :part(part) { stand_in_bits[part] } else { font.mark_bits(mark) }
    }

    all_bits += writer.record_bits(@recipes, i, length)
  }

  u64(all_bits).bit_width()
}

// Puts the characters back in the font, in place of the stand-ins.
pub fn Aside.put_back(take self, edit font: Design) {
  spec aside = old self
  spec stood_in = old font
  proved require @is_for(font)
  claim font == Design { ..stood_in, recipes: font.recipes }
  claim sizes.placements(font) == aside.placements(stood_in)
  claim sizes.offset_width(font) == aside.offset_width(stood_in)

  font.recipes = @restore(font.recipes)
  proof restoring(aside, stood_in, font)
}

// Returns the characters, with each placement replaced by its stand-in's marks.
fn Aside.restore(take self, stand_ins: Recipes) -> Recipes {
  spec kept = old @recipes
  proved require kept.is_whole()
  claim is_restored(result, stand_ins, kept)

  var recipes = take @recipes, restored = List<Mark>(), start = 0
  restored.reserve(recipes.marks.size)
  for i in 0..recipes.ends.size {
    invariant every j in 0..i { ends_right(recipes.ends[j], stand_ins, kept, j) }

    end = recipes.ends[i]
    for done, mark in recipes.marks[start..end] {
      invariant restored == replaced(stand_ins, kept.marks[..start + done])

      restore_mark(mark, stand_ins, edit restored)
    }

    (start, recipes.ends[i]) = (end, restored.size)
  }

  recipes.marks = restored
  recipes
}

// Returns the same, and leaves the characters set aside.
pub fn Aside.restored(self, font: Design) -> Recipes {
  proved require @is_for(font)

  (copy self).restore(font.recipes)
}

inline fn restore_mark(mark: Mark, stand_ins: Recipes, edit restored: List<Mark>) {
  claim restored == old restored + replacement(stand_ins, mark)

  if mark.ink is :part(part) {
    listed = stand_ins.marks_of(part)
    for inner in listed { restored.push(inner.moved_to(mark)) }
  } else {
    restored.push(mark)
  }
}
