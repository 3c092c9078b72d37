// Follows a cascade, in which dissolving one part renumbers the rest, and so makes another stop
// paying. That can go on for about as many rounds as there are parts.
//
// These are the same rounds as pruning.stet's, and have the same result, but each costs only as
// much as it changes. They take longer to set up, and are slower if they change most of the
// library.
//
// Three modules keep up to date what a whole round works out afresh: ranking.stet the parts'
// numbers, library.stet where each part is placed, and books.stet their accounts.

import /src/design { Design, Order, Recipes }
import /src/prices { number_bits }
import ./books { Books, Loser, first_number, tier_count }
import ./library { Library }
import ./ranking { Ranking }

// Returns the parts that are left, from the most placed down.
//
// Each placement is usually priced again a few times at most. But a library can be crafted so that
// its commonest parts trade places in every round. So this stops early, with parts that don't pay,
// once it has taken more than `patience` of those steps for each of the design's marks.
pub fn follow(font: Design, characters: Recipes, patience: Size?) -> List<Int> {
  mark_count = characters.marks.size + font.parts.sum(listed => listed.size)
  var library = Library(font, characters)

  // The best order may go back and forth, so each one's books are kept once they've been opened.
  var opened = Map<Order, Books>()
  loop {
    order = best_order(library.ranking)
    losers = opened.get_or_insert_by(order, () => Books(library, order)).losers(library)
    if losers.is_empty() { break }

    for part in choose(library, losers) {
      for _, edit kept in opened { kept.dissolve(library, part) }
      library.dissolve(part)
    }

    moved = library.rank()
    var steps = 0
    for _, edit kept in opened {
      kept.renumber(library, moved)
      steps += kept.steps
    }

    if patience is some(most) and steps > most * mark_count { break }
  }

  List.filled_by(library.ranking.size(), number => library.ranking.part_at(number))
}

fn best_order(ranking: Ranking) -> Order {
  totals = List.filled_by(design.max_order + 1, order => {
    var bits = 0, shorter = 0
    for tier in 0..tier_count(ranking.size(), order) {
      first = first_number(tier, order)
      bits += (number_bits(first, order) - shorter) * ranking.placements_from(first)
      shorter = number_bits(first, order)
    }

    bits
  })

  totals.find_min_by(bits => bits) else panic("there's always an order")
}

// Chooses as `pruning.dissolve_worst` does: worst first, and never a part and one that it places.
fn choose(library: Library, losers: [Loser]) -> List<Int> {
  worst_first =
    losers.map(loser => (-loser.loss, library.ranking.number_of(loser.part), loser.part)).sorted()
  var doomed = List<Int>(), spared = Set<Int>()
  for (_, _, part) in worst_first {
    if spared.has(part) { continue }

    doomed.push(part)
    library.each_inner(part, inner => spared.add(inner))
    library.each_holder(part, holder => spared.add(holder))
  }

  doomed
}
