// Reads a whole packed font back.

import ./bitmap { Shape, max_side }
import ./design { Design, Ink, Mark, Recipe }
import ./fields { Fields }
import ./font { Font }
import ./sheet { Character, Code, Sheet }

// Draws every character.
pub fn to_sheet(packed: Font) -> Sheet {
  characters = packed.codes().map(code => {
    Character { code, rows: rows_of(packed, code) else panic("a font has each code that it lists") }
  })

  Sheet { cell: packed.cell, characters }
}

pub fn rows_of(packed: Font, code: Code) -> List<u64>? {
  var canvas = [u64(0); max_side]
  if packed.draw(code, edit canvas) { copy canvas[..packed.cell.height] } else { none }
}

// Recovers the design that the font was written from.
pub fn to_design(packed: Font) -> Design {
  parts = List.filled_by(packed.part_count, number => read_marks(packed, packed.part(number)))
  recipes = packed.codes().map(code => {
    Recipe {
      code,
      marks: read_marks(packed, packed.find(code) else panic("a font has each code that it lists")),
    }
  })

  Design {
    cell: packed.cell,
    depth_limit: packed.depth_limit,
    number_order: packed.number_order,
    parts,
    recipes,
  }
}

fn read_marks(packed: Font, record: Fields) -> List<Mark> {
  var marks = List<Mark>(), input = record
  while input.remaining() > 0 {
    head = packed.read_head(edit input, 0, 0)
    ink: Ink = match head.kind {
      :part(number) => :part(number)
      :pixel => :pixel
      :patch(width, height) => {
        var rows = List.filled(height, u64(0))
        font.flip_patch(edit input, width, 0, edit rows)
        :patch(Shape { width, rows })
      }
    }

    marks.push(Mark { x: head.x, y: head.y, ink })
  }

  marks
}
