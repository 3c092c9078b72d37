// Keeps a part in the library only if it saves more bits than it occupies.

import ./design { Design, Order, Recipes }
import ./layout
import ./marks { Mark, place }
import ./prices { number_bits }
import ./writer

pub data Account {
  placements: Int,
  // How many more bits the placements would take, if each were replaced by the part's own marks.
  saves: Int,
  // The part's marks, its entry in the part table, and the most that it adds to the rest of the
  // font by pushing later parts to longer numbers.
  occupies: Int,
}

pub fn Account.pays(self) -> Bool { @saves > @occupies }

pub fn accounts(font: Design) -> List<Account> {
  claim result.size == font.parts.size

  accounts_with(font, font.placement_counts(), writer.find_offsets(font).width)
}

// `entry_bits` is the size of an entry in the part table.
fn accounts_with(font: Design, counts: [Int], entry_bits: Int) -> List<Account> {
  claim result.size == font.parts.size

  crowding = crowding_bits(counts, font.number_order)
  List.filled_by(font.parts.size, part => {
    listed = font.parts[part]
    placement_bits = font.mark_bits(place(part, 0, 0))
    replacement_bits = listed.sum(mark => font.mark_bits(renumbered_without(part, mark)))
    Account {
      placements: counts[part],
      saves: counts[part] * (replacement_bits - placement_bits),
      occupies: font.marks_bits(listed) + entry_bits + crowding[part],
    }
  })
}

fn renumbered_without(removed: Int, mark: Mark) -> Mark {
  if mark.ink is :part(part) and part > removed { place(part - 1, mark.x, mark.y) } else { mark }
}

// For each part, returns the most that would be saved if all later parts moved down by one. A bit
// counts twice, since a shorter character may also get a shorter length field.
fn crowding_bits(counts: [Int], order: Order) -> List<Int> {
  var bits = List.filled(counts.size, 0)
  for part in reverse 1..counts.size {
    bits[part - 1] =
      bits[part] + 2 * counts[part] * (number_bits(part, order) - number_bits(part - 1, order))
  }

  bits
}

// Dissolves parts until all that remain pay their way, and numbers those from the most placed down.
//
// The characters are set aside meanwhile, so that a round only costs as much as the library. In
// their place is a stand-in for each part, which begins as one placement of it, and ends as
// whatever the characters' placements of it have to become.
pub fn prune(edit font: Design) {
  require font.recipes.is_whole()
  tested claim every account in accounts(font) { account.saves > account.occupies }

  aside = set_aside(edit font)
  loop {
    counts = rank(edit font, aside.placement_counts(font))
    standing = accounts_with(font, counts, aside.entry_bits(font))
    if standing.all(account => account.pays()) { break }

    is_doomed = choose_losers(font.parts, standing)
    font.keep_only(
      List.filled_by(font.parts.size, part => part).filter(part => not is_doomed[part])
    )
  }

  font.recipes = aside.restore(font.recipes)
}

type Aside {
  recipes: Recipes,
  // How many placements each stand-in stands for.
  weights: List<Int>,
  // The size of the characters' corrections, and of their records if they had no marks.
  correction_bits: Int,
  empty_bits: Int,
}

fn set_aside(edit font: Design) -> Aside {
  count = font.parts.size
  recipes = replace(edit font.recipes, Recipes {
    codes: List.filled(count, 0),
    ends: List.filled_by(count, part => part + 1),
    marks: List.filled_by(count, part => place(part, 0, 0)),
  })

  var weights = List.filled(count, 0), correction_bits = 0, empty_bits = 0
  for mark in recipes.marks {
    if mark.ink is :part(part) {
      weights[part] += 1
    } else {
      correction_bits += font.mark_bits(mark)
    }
  }

  for i in 0..recipes.count() { empty_bits += writer.record_bits(recipes, i, 0) }
  Aside { recipes, weights, correction_bits, empty_bits }
}

fn Aside.placement_counts(self, font: Design) -> List<Int> {
  var counts = List.filled(font.parts.size, 0)
  for listed in font.parts { design.each_placed(listed, part => counts[part] += 1) }
  for i, weight in @weights {
    design.each_placed(font.recipes.marks_of(i), part => counts[part] += weight)
  }

  counts
}

// Returns the width that an offset would have, with the characters back in the font.
fn Aside.entry_bits(self, font: Design) -> Int {
  stand_in_bits = List.filled_by(@weights.size, i => font.marks_bits(font.recipes.marks_of(i)))
  library_bits = font.parts.sum(listed => font.marks_bits(listed))
  var marks_bits = @correction_bits
  for i, weight in @weights { marks_bits += weight * stand_in_bits[i] }

  // A length takes at most 2 more bits for every 2^order, so bounds usually settle the width.
  least = library_bits + marks_bits + @empty_bits
  most = least + 2 * (marks_bits >> layout.length_order)
  if u64(least).bit_width() == u64(most).bit_width() { return u64(least).bit_width() }

  var total = library_bits
  for i in 0..@recipes.count() {
    length = @recipes.marks_of(i)
      .sum(mark => if mark.ink is :part(part) { stand_in_bits[part] } else { font.mark_bits(mark) })
    total += writer.record_bits(@recipes, i, length)
  }

  u64(total).bit_width()
}

// Returns the characters, with each placement replaced by its stand-in's marks.
fn Aside.restore(take self, stand_ins: Recipes) -> Recipes {
  var recipes = take @recipes, restored = List<Mark>(), start = 0
  restored.reserve(recipes.marks.size)
  for edit end in recipes.ends {
    for mark in recipes.marks[start..end] {
      if mark.ink is :part(part) {
        for inner in stand_ins.marks_of(part) { restored.push(inner.moved_to(mark)) }
      } else {
        restored.push(mark)
      }
    }

    (start, end) = (end, restored.size)
  }

  recipes.marks = restored
  recipes
}

// Gives the shortest numbers to the parts that are placed most, and picks the code that suits them.
// Returns the counts in their new order.
fn rank(edit font: Design, counts: [Int]) -> List<Int> {
  var ranking = List.filled_by(counts.size, part => part)
  ranking.sort_by_int(part => -counts[part])
  font.keep_only(ranking)

  totals = List.filled_by(design.max_order + 1, order => {
    var total = 0
    for number, part in ranking { total += counts[part] * number_bits(number, order) }
    total
  })

  font.number_order = totals.find_min_by(total => total) else panic("there's always an order")
  ranking.map(part => counts[part])
}

// Chooses parts that don't pay, worst first. Dissolving a part makes those that it places more
// used, and those that place it larger, so they wait for the next round, when they may pay after
// all.
fn choose_losers(parts: [List<Mark>], standing: [Account]) -> List<Bool> {
  var losers = List.filled_by(parts.size, part => part).filter(part => not standing[part].pays())
  losers.sort_by_int(part => standing[part].saves - standing[part].occupies)

  var is_doomed = List.filled(parts.size, false), is_spared = List.filled(parts.size, false)
  for part in losers {
    places_doomed = parts[part].any(mark => mark.ink is :part(inner) and is_doomed[inner])
    if is_spared[part] or places_doomed { continue }

    is_doomed[part] = true
    design.each_placed(parts[part], inner => is_spared[inner] = true)
  }

  is_doomed
}
