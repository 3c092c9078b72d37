// Keeps a part in the library only if it saves more bits than it occupies.

import ./design { Design, Order }
import ./marks { Mark, place }
import ./prices { number_bits }
import ./writer

pub data Account {
  placements: Int,
  // How many more bits the placements would take, if each were replaced by the part's own marks.
  saves: Int,
  // The part's marks, its entry in the part table, and the most that it adds to the rest of the
  // font by pushing later parts to longer numbers.
  occupies: Int,
}

pub fn Account.pays(self) -> Bool { @saves > @occupies }

pub fn accounts(font: Design) -> List<Account> {
  claim result.size == font.parts.size

  counts = font.placement_counts()
  entry_bits = writer.find_offsets(font).width
  crowding = crowding_bits(counts, font.number_order)
  List.filled_by(font.parts.size, part => {
    listed = font.parts[part]
    placement_bits = font.mark_bits(place(part, 0, 0))
    replacement_bits = listed.sum(mark => font.mark_bits(renumbered_without(part, mark)))
    Account {
      placements: counts[part],
      saves: counts[part] * (replacement_bits - placement_bits),
      occupies: font.marks_bits(listed) + entry_bits + crowding[part],
    }
  })
}

fn renumbered_without(removed: Int, mark: Mark) -> Mark {
  if mark.ink is :part(part) and part > removed { place(part - 1, mark.x, mark.y) } else { mark }
}

// For each part, returns the most that would be saved if all later parts moved down by one. A bit
// counts twice, since a shorter character may also get a shorter length field.
fn crowding_bits(counts: [Int], order: Order) -> List<Int> {
  var bits = List.filled(counts.size, 0)
  for part in reverse 1..counts.size {
    bits[part - 1] =
      bits[part] + 2 * counts[part] * (number_bits(part, order) - number_bits(part - 1, order))
  }

  bits
}

// Dissolves parts until all that remain pay their way, and numbers those from the most placed down.
pub fn prune(edit font: Design) {
  claim every account in accounts(font) { account.saves > account.occupies }

  loop {
    rank(edit font)
    standing = accounts(font)
    if standing.all(account => account.pays()) { return }

    is_doomed = choose_losers(font.parts, standing)
    font.keep_only(
      List.filled_by(font.parts.size, part => part).filter(part => not is_doomed[part])
    )
  }
}

// Gives the shortest numbers to the parts that are placed most, and picks the code that suits them.
fn rank(edit font: Design) {
  counts = font.placement_counts()
  ranking = List.filled_by(counts.size, part => part).sorted_by(part => -counts[part])
  font.keep_only(ranking)

  totals = List.filled_by(design.max_order + 1, order => {
    var total = 0
    for number, part in ranking { total += counts[part] * number_bits(number, order) }
    total
  })

  font.number_order = totals.find_min_by(total => total) else panic("there's always an order")
}

// Chooses parts that don't pay, worst first. Dissolving a part makes those that it places more
// used, and those that place it larger, so they wait for the next round, when they may pay after
// all.
fn choose_losers(parts: [List<Mark>], standing: [Account]) -> List<Bool> {
  var losers = List.filled_by(parts.size, part => part).filter(part => not standing[part].pays())
  losers.sort_by_int(part => standing[part].saves - standing[part].occupies)

  var is_doomed = List.filled(parts.size, false), is_spared = List.filled(parts.size, false)
  for part in losers {
    places_doomed = parts[part].any(mark => mark.ink is :part(inner) and is_doomed[inner])
    if is_spared[part] or places_doomed { continue }

    is_doomed[part] = true
    design.each_placed(parts[part], inner => is_spared[inner] = true)
  }

  is_doomed
}
