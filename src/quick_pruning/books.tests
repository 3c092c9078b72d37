import random
import /src/design { Design }
import /src/designs { from_plain, marginal_design, random_design }
import /src/writer

// Expects the books to agree with the ledger, on a design that has the parts that are left.
fn expect_agreement(edit books: Books, library: Library, take whole: Design) {
  var font = whole
  left = List.filled_by(library.ranking.size(), number => library.ranking.part_at(number))
  font.keep_only(left)
  font.number_order = books.order
  expect books.body_bits == writer.find_offsets(font).end

  var expected = List<Loser>()
  for number, account in ledger.accounts(font) {
    if not account.pays() {
      expected.push(Loser { part: left[number], loss: account.occupies - account.saves })
    }
  }

  expect books.losers(library).sorted_by(loser => library.ranking.number_of(loser.part)) == expected
}

test "whichever parts are dissolved, the books find just the losers that the ledger does" (
  seed: u32,
) {
  var rng = random.new(seed)
  order = rng.below(5)
  font = from_plain(each(random_design(seed), marginal_design(seed, order)))
  var library = Library(font, font.recipes), books = Books(library, order)
  while library.ranking.size() > 0 {
    expect_agreement(edit books, library, font)
    part = library.ranking.part_at(rng.below(library.ranking.size()))
    books.dissolve(library, part)
    library.dissolve(part)
    moved = library.rank()
    if rng.chance(0.05) {
      books = Books(library, rng.below(5))
    } else {
      books.renumber(library, moved)
    }
  }

  expect_agreement(edit books, library, font)
}
