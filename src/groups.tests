import random
import ./bitmap { Cell }
import ./designs { plain_draw, random_design }
import ./plain/design as plain { Recipe }
import ./plain/groups as plain_groups

fn grouped(characters: List<List<plain.Mark>>) -> plain.Design {
  recipes = List.filled_by(characters.size, code => Recipe { code, marks: characters[code] })
  before = plain.Design { cell: Cell { width: 64, height: 16 }, depth_limit: 4, recipes }
  font = designs.after(before, find_groups)
  expect plain_draw(font) == plain_draw(before)
  font
}

test "a group is found wherever it is, and in whatever order its marks come" {
  font = grouped([
    [plain.pixel(3, 0), plain.pixel(1, 2)],
    [plain.pixel(7, 9), plain.pixel(9, 7)],
    [plain.pixel(0, 0), plain.pixel(2, 2)],
  ])
  expect font.parts == [[plain.pixel(2, 0), plain.pixel(0, 2)]]
  expect font.recipes[0].marks == [plain.place(0, 1, 0)]
    and font.recipes[1].marks == [plain.place(0, 7, 7)]
  expect font.recipes[2].marks.size == 2
}

test "the commonest pair comes first, and a larger group contains it" {
  font = grouped([
    [plain.pixel(0, 0), plain.pixel(5, 0), plain.pixel(5, 3)],
    [plain.pixel(1, 1), plain.pixel(6, 1), plain.pixel(6, 4)],
    [plain.pixel(9, 0), plain.pixel(9, 3)],
  ])

  expect font.parts
    == [[plain.pixel(0, 0), plain.pixel(0, 3)], [plain.pixel(0, 0), plain.place(0, 5, 0)]]
}

test "in a row of equal dots, no dot is used twice" {
  count = each(3..32)
  font = grouped([List.filled_by(count, i => plain.pixel(2 * i, 0))])
  expect font.recipes[0].marks.size < count
}

test "grouping changes no pixel" (seed: u32) {
  font = designs.after(random_design(seed), find_groups)
  expect plain_draw(font) == plain_draw(random_design(seed))
}

test "the groups are the plain version's, even among ties and crowds of marks" (seed: u32) {
  var rng = random.new(seed), expected = random_design(seed)
  for edit recipe in expected.recipes {
    for _ in 0..rng.below(if rng.chance(0.2) { 40 } else { 4 }) {
      recipe.marks.push(plain.pixel(rng.below(7), rng.below(5)))
    }
  }

  font = designs.after(expected, find_groups)
  plain_groups.find_groups(edit expected)
  expect font == expected
}
