// The plain way to spell out the pixels that no part accounts for.

import /src/bitmap as types { Cell }
import ./bitmap { Piece }
import ./design { Mark }
import ./writer

// Returns pixels and patches that draw these rows. It tries each connected piece by itself, and all
// of the ink together, and takes the shorter.
pub fn spell(rows: [u64], cell: Cell) -> List<Mark> {
  whole = bitmap.crop(rows) else return []
  shorter(bitmap.cut(rows).flat_map(piece => spell_piece(piece, cell)), [design.patch(whole)], cell)
}

// The order of part numbers makes no difference to corrections.
pub fn bits(marks: [Mark], cell: Cell) -> Int { writer.marks_bits(marks, cell, 0) }

fn spell_piece(piece: Piece, cell: Cell) -> List<Mark> {
  patch: List<Mark> = [design.patch(piece)]
  pixel_bits = bits([design.pixel(0, 0)], cell)
  if bits(patch, cell) < bitmap.pixel_count(piece.shape.rows) * pixel_bits { return patch }

  var pixels = List<Mark>()
  bitmap.each_pixel(piece.shape.rows, (x, y) => pixels.push(design.pixel(piece.x + x, piece.y + y)))
  pixels
}

fn shorter(take first: List<Mark>, take second: List<Mark>, cell: Cell) -> List<Mark> {
  if bits(first, cell) <= bits(second, cell) { first } else { second }
}
