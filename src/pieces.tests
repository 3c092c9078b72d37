import random
import ./bitmap { Cell }
import ./designs
import ./pictures { cut_up, picture }
import ./plain/design as plain { pixel, place }
import ./plain/pieces as plain_pieces
import ./plain/sheet as plain_sheet
import ./sheet { Character, Sheet }

const field = "######### #...#...# #...#...# ######### #...#...# #...#...# #########"
const tree = "....#.... ######### ...###... ..#.#.#.. .#..#..#. #...#...# ....#...."

// Returns the marks for a character that's made by flipping these pictures at these positions. Its
// font also has four fields and two trees, so those are parts 0 and 1.
fn marks_for(stamps: List<(Str, Int, Int)>) -> List<plain.Mark> {
  others: List<(Str, Int, Int)> = [
    (field, 0, 0),
    (field, 10, 0),
    (field, 20, 0),
    (field, 20, 9),
    (tree, 0, 9),
    (tree, 11, 20),
  ]
  given = Sheet {
    cell: Cell { width: 32, height: 32 },
    characters: [stamped(0, stamps), stamped(1, others)],
  }

  found = designs.to_plain(first_design(cut_up(given), 4))
  expect designs.plain_draw(found) == given.characters.map(character => character.rows)
  found.recipes[0].marks
}

fn stamped(code: Int, stamps: [(Str, Int, Int)]) -> Character {
  var rows = List.filled(32, u64(0))
  for (text, x, y) in stamps {
    for i, row in picture(text) { rows[y + i] ^= row << x }
  }

  Character { code, width: 32, rows }
}

test "a component is recognized in a new position" {
  expect marks_for([(tree, 23, 25)]) == [place(1, 23, 25)]
}

test "a retouched component is a placement and a correction" {
  expect marks_for([(field, 5, 5), ("#", 6, 6)]) == [place(0, 5, 5), pixel(6, 6)]
}

test "a component is recognized when a retouch breaks it in two" {
  expect marks_for([(tree, 5, 5), ("#", 9, 9)]) == [place(1, 5, 5), pixel(9, 9)]
}

test "components that touch are told apart, and an overlap is corrected" {
  expect marks_for([(tree, 3, 3), (field, 3, 10)]) == [place(0, 3, 10), place(1, 3, 3)]
  expect marks_for([(tree, 3, 3), (field, 3, 9), ("#", 7, 9)])
    == [place(0, 3, 9), place(1, 3, 3), pixel(7, 9)]
}

// Returns characters of a few overlapping stamps and stray pixels. The second covers of those often
// leave the first ones' trails, as new shapes match or placements get dearer.
fn crowded_sheet(seed: u32) -> Sheet {
  var rng = random.new(seed)
  cell = Cell { width: [9, 20, 33][seed % 3], height: rng.between(6, 16) }
  stamps = List.filled_by(rng.between(2, 12), _ => {
    List.filled_by(rng.between(2, 6), _ => (rng.next() | rng.next()) & bitmap.full_row(6))
  })

  characters = List.filled_by(60, code => {
    var rows = cell.blank()
    for _ in 0..rng.between(1, 4) {
      stamp = stamps[rng.below(stamps.size)]
      (x, y) = (rng.between(0, cell.width - 6), rng.between(0, cell.height - stamp.size))
      for i, row in stamp { rows[y + i] |= row << x }
    }

    for _ in 0..rng.below(3) {
      rows[rng.below(cell.height)] ^= u64(1) << rng.below(cell.width)
    }

    Character { code, width: cell.width, rows }
  })

  Sheet { cell, characters }
}

test "the covers are the plain version's" (seed: u32) {
  given = crowded_sheet(seed)
  expect designs.to_plain(first_design(cut_up(given), 4))
    == plain_pieces.first_design(plain_sheet.parse(given.to_text()), 4)
}
