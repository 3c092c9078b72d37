import ./bitmap { Cell }
import ./design { Recipe, pixel, place }
import ./designs { plain_draw, random_design }

fn grouped(characters: List<List<Mark>>) -> Design {
  recipes = List.filled_by(characters.size, code => Recipe { code, marks: characters[code] })
  before = Design { cell: Cell { width: 64, height: 16 }, depth_limit: 4, recipes }
  var font = copy before
  find_groups(edit font)
  expect plain_draw(font) == plain_draw(before)
  font
}

test "a group is found wherever it is, and in whatever order its marks come" {
  font =
    grouped([[pixel(3, 0), pixel(1, 2)], [pixel(7, 9), pixel(9, 7)], [pixel(0, 0), pixel(2, 2)]])
  expect font.parts == [[pixel(2, 0), pixel(0, 2)]]
  expect font.recipes[0].marks == [place(0, 1, 0)] and font.recipes[1].marks == [place(0, 7, 7)]
  expect font.recipes[2].marks.size == 2
}

test "the commonest pair comes first, and a larger group contains it" {
  font = grouped([
    [pixel(0, 0), pixel(5, 0), pixel(5, 3)],
    [pixel(1, 1), pixel(6, 1), pixel(6, 4)],
    [pixel(9, 0), pixel(9, 3)],
  ])

  expect font.parts == [[pixel(0, 0), pixel(0, 3)], [pixel(0, 0), place(0, 5, 0)]]
}

test "in a row of equal dots, no dot is used twice" {
  count = each(3..32)
  font = grouped([List.filled_by(count, i => pixel(2 * i, 0))])
  expect font.recipes[0].marks.size < count
}

test "grouping changes no pixel" (seed: u32) {
  var font = random_design(seed)
  find_groups(edit font)
  expect plain_draw(font) == plain_draw(random_design(seed))
}
