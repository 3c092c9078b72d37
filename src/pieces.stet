// The first stage of the search, which makes parts of the connected pieces.

import ./bitmap { Shape }
import ./design { DepthLimit, Design, Mark, Recipe }
import ./sheet { Sheet }

pub fn first_design(given: Sheet, depth_limit: DepthLimit) -> Design {
  var numbers = Map<Shape, Int>()
  recipes = given.characters.map(character => {
    marks = bitmap.cut(character.rows).map(piece => {
      next = numbers.size
      design.place(numbers.get_or_insert(piece.shape, next), piece.x, piece.y)
    })

    Recipe { code: character.code, marks }
  })

  var parts = List<List<Mark>>()
  for shape, _ in numbers { parts.push([Mark { x: 0, y: 0, ink: :patch(shape) }]) }
  Design { cell: given.cell, depth_limit, parts, recipes }
}
