// The marks that characters and parts are drawn with.
//
// Every mark flips the pixels under it. So a correction can add ink or remove it, the order of the
// marks doesn't matter, and a placement can always be replaced by its part's own marks.

import ./bitmap { Canvas, Cell, Shape, Side }
import ./prices

// A patch's number is its index in a list that goes with the marks.
pub type Ink = part(u32) | pixel | patch(u32)

// The position is from the top left corner of the character or part that has the mark.
pub data Mark { x: u8, y: u8, ink: Ink }

// `bits` is what a mark of this patch takes in the font.
pub data Patch { shape: Shape, bits: Size }

// The patch is at the top left of the canvas.
pub simd fn Patch.new(shape: Canvas, width: Side, height: Side, cell: Cell) -> Patch {
  Patch {
    shape: Shape { width, rows: shape[..height] },
    bits: prices.patch_bits(shape, width, height, cell),
  }
}

// Returns where a part's mark lands, given a placement of that part.
pub fn Mark.moved_to(self, placement: Mark) -> Mark {
  Mark { ..self, x: placement.x + @x, y: placement.y + @y }
}

pub fn place(part: Int, x: Int, y: Int) -> Mark {
  Mark { x: u8(x), y: u8(y), ink: :part(u32(part)) }
}

pub fn pixel(x: Int, y: Int) -> Mark { Mark { x: u8(x), y: u8(y), ink: :pixel } }

// Adds a patch to the list, and returns a mark of it.
pub fn patch(take added: Patch, x: Int, y: Int, edit patches: List<Patch>) -> Mark {
  patches.push(added)
  Mark { x: u8(x), y: u8(y), ink: :patch(u32(patches.size - 1)) }
}
