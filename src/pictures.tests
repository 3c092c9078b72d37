// Helpers for tests that need bitmaps.

import random
import ./bitmap { Canvas, Cell, Frame, Shape, full_row, max_side }
import ./cuttings { Cuttings }
import ./font
import ./intake
import ./marks
import ./plain/bitmap as plain_bitmap { Piece }
import ./plain/design as plain
import ./shapes
import ./sheet { Character, Sheet }

// Reads a picture such as "#.# .#.", which has a word for each row.
pub fn picture(text: Str) -> List<u64> {
  text.words().map(word => {
    var row = u64(0)
    for x, pixel in word.bytes {
      if pixel == '#' { row |= u64(1) << x }
    }

    row
  })
}

// Returns characters of random pixels, some dense and some sparse, with gaps between their codes.
pub fn noisy_sheet(cell: Cell, count: Size, seed: u32) -> Sheet {
  var rng = random.new(seed), characters = List<Character>(), code = 0
  for _ in 0..count {
    var rows = List.filled(cell.height, full_row(cell.width))
    for _ in 0..rng.below(5) {
      for edit row in rows { row &= rng.next() }
    }

    characters.push(Character { code, width: cell.width, rows })
    code += if rng.chance(0.2) { rng.between(2, 9) } else { 1 }
  }

  Sheet { cell, characters }
}

// Cuts most characters down to a random width. Many are 8 wide, as in Unifont.
pub fn narrowed(take sheet: Sheet, seed: u32) -> Sheet {
  var rng = random.new(seed), cut = sheet
  for edit character in cut.characters {
    character.width =
      min(character.width, [max_side, 8, rng.between(1, character.width)][min(rng.below(4), 2)])
    for edit row in character.rows { row &= full_row(character.width) }
  }

  cut
}

pub fn piece_of(text: Str) -> Piece { plain_bitmap.crop(picture(text)) else panic("no ink") }

pub fn patch_of(text: Str) -> plain.Mark { plain.patch(piece_of(text)) }

pub fn canvas_of(rows: [u64]) -> Canvas {
  var canvas = [u64(0); max_side]
  canvas[..rows.size].copy_from(rows)
  canvas
}

pub fn summary_of(shape: Shape) -> shapes.Summary {
  frame = Frame { x: 0, y: 0, width: shape.width, height: shape.rows.size }
  shapes.summarize(frame, canvas_of(shape.rows), max_side)
}

// Lists what `each_piece` visits.
pub fn pieces_of(rows: [u64]) -> List<Piece> {
  var pieces = List<Piece>()
  bitmap.each_piece(canvas_of(rows), rows.size, (frame, piece) => {
    shape = Shape { width: frame.width, rows: piece[..frame.height] }
    expect piece == canvas_of(shape.rows)
    pieces.push(Piece { x: frame.x, y: frame.y, shape })
  })

  pieces
}

pub fn plain_marks(found: [marks.Mark], patches: [marks.Patch]) -> List<plain.Mark> {
  found.map(mark => plain.Mark {
    x: Int(mark.x),
    y: Int(mark.y),
    ink: match mark.ink {
      :part(part) => :part(Int(part))
      :pixel => :pixel
      :patch(patch) => :patch(patches[patch].shape)
    },
  })
}

pub fn cut_up(sheet: Sheet) -> Cuttings { intake.read_all(sheet.to_text()) }

// Puts each character's pieces back together.
pub fn joined(given: Cuttings) -> Sheet {
  characters = List.filled_by(given.count(), i => {
    var rows = List.filled(given.cell.height, u64(0))
    for piece in given.pieces_of(i) {
      for y, row in given.shapes.rows_of(piece.shape) { rows[piece.y + y] |= row << piece.x }
    }

    Character { code: given.code_of(i), width: given.width_of(i), rows }
  })

  Sheet { cell: given.cell, characters }
}

pub fn parse(text: [u8]) -> Sheet { joined(intake.read_all(text)) }

// Draws every character of a font, without a painter.
pub fn drawn_sheet(file: [u8]) -> Sheet {
  packed = font.open(file)
  characters = packed.codes().map(code => {
    var canvas = [u64(0); max_side]
    width = packed.draw(code, edit canvas) else panic("the font lists it")
    Character { code, width, rows: canvas[..packed.cell.height] }
  })

  Sheet { cell: packed.cell, characters }
}
