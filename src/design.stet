// A design says how each character is drawn. The search edits it, and the writer turns it to bits.
//
// Every mark flips the pixels under it. So a correction can add ink or remove it, the order of the
// marks doesn't matter, and a placement can always be replaced by its part's own marks.

import ./bitmap { Cell, Coordinate, Shape }
import ./sheet { Code }

pub const max_depth_limit = 16

pub type DepthLimit = Int where 1 <= it <= max_depth_limit

// The first 2^order parts have the shortest numbers, and each doubling after that takes 2 more
// bits.
pub type Order = Int where 0 <= it <= 15

pub type Ink = part(Int) | pixel | patch(Shape)

// The position is from the top left corner of the character or part that has the mark.
pub data Mark { x: Coordinate, y: Coordinate, ink: Ink }

pub data Recipe { code: Code, marks: List<Mark> }

pub data Design {
  cell: Cell,
  depth_limit: DepthLimit,
  number_order: Order = 0,
  parts: List<List<Mark>> = [],
  recipes: List<Recipe>,
}

pub fn place(part: Int, x: Coordinate, y: Coordinate) -> Mark { Mark { x, y, ink: :part(part) } }

pub fn pixel(x: Coordinate, y: Coordinate) -> Mark { Mark { x, y, ink: :pixel } }

pub fn patch(piece: bitmap.Piece) -> Mark {
  Mark { x: piece.x, y: piece.y, ink: :patch(piece.shape) }
}
