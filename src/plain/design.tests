// The plain form of a design, in which each character has a list of marks.

import /src/bitmap as types { Cell, Coordinate, Shape, Side }
import /src/design { DepthLimit, Order }
import /src/sheet { Code }
import ./bitmap

pub type Ink = part(Int) | pixel | patch(Shape)

// The position is from the top left corner of the character or part that has the mark.
pub data Mark { x: Coordinate, y: Coordinate, ink: Ink }

// A character has a width only if it's narrower than the cell.
pub data Recipe { code: Code, marks: List<Mark>, width: Side? = none }

pub data Design {
  cell: Cell,
  depth_limit: DepthLimit,
  number_order: Order = 0,
  parts: List<List<Mark>> = [],
  recipes: List<Recipe>,
}

pub fn place(part: Int, x: Coordinate, y: Coordinate) -> Mark { Mark { x, y, ink: :part(part) } }

pub fn pixel(x: Coordinate, y: Coordinate) -> Mark { Mark { x, y, ink: :pixel } }

pub fn patch(piece: bitmap.Piece) -> Mark {
  Mark { x: piece.x, y: piece.y, ink: :patch(piece.shape) }
}

pub fn Design.has_widths(self) -> Bool { @recipes.any(recipe => recipe.width is not none) }

// Returns how many placements each part has, in characters and in other parts.
pub fn Design.placement_counts(self) -> List<Int> {
  var counts = List.filled(@parts.size, 0)
  for marks in @parts { each_placed(marks, part => counts[part] += 1) }
  for recipe in @recipes { each_placed(recipe.marks, part => counts[part] += 1) }
  counts
}

pub fn each_placed(marks: [Mark], visit: fn(Int)) {
  for mark in marks {
    if mark.ink is :part(part) { visit(part) }
  }
}

// Replaces each placement of a chosen part by that part's own marks, which draw the same pixels.
pub fn expand(marks: [Mark], parts: [List<Mark>], is_chosen: fn(Int) -> Bool) -> List<Mark> {
  var expanded = List<Mark>()
  for mark in marks {
    if mark.ink is :part(part) and is_chosen(part) {
      for inner in parts[part] {
        expanded.push(Mark { ..inner, x: mark.x + inner.x, y: mark.y + inner.y })
      }
    } else {
      expanded.push(mark)
    }
  }

  expanded
}

// Takes parts out of the library, and writes their marks wherever they were placed. None of them
// may place another. The remaining parts keep their order.
pub fn Design.dissolve(edit self, is_doomed: [Bool]) {
  parts = copy @parts
  @edit_marks((edit marks) => marks = expand(marks, parts, part => is_doomed[part]))
  @renumber(List.filled_by(@parts.size, part => part).filter(part => not is_doomed[part]))
}

// Keeps just these parts, in this order. They have to include all that are placed.
pub fn Design.renumber(edit self, kept: [Int]) {
  var numbers: List<Int?> = List.filled(@parts.size, none)
  for number, part in kept { numbers[part] = number }

  @parts = kept.map(part => @parts[part])
  @edit_marks((edit marks) => {
    for edit mark in marks {
      if mark.ink is :part(part) {
        mark.ink = :part(numbers[part] else panic("a placed part was dropped"))
      }
    }
  })
}

// Calls `change` on the marks of each part and each character.
pub fn Design.edit_marks(edit self, change: pure fn(edit List<Mark>)) {
  @parts.parallel_each((_, edit marks) => change(edit marks))
  @recipes.parallel_each((_, edit recipe) => change(edit recipe.marks))
}
