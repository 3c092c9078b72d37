// Reads a whole packed font back.

import ./bitmap { max_side }
import ./font { Font }
import ./sheet { Character, Code, Sheet }

// Draws every character.
pub fn to_sheet(packed: Font) -> Sheet {
  characters = packed.codes().map(code => {
    Character { code, rows: rows_of(packed, code) else panic("a font has each code that it lists") }
  })

  Sheet { cell: packed.cell, characters }
}

pub fn rows_of(packed: Font, code: Code) -> List<u64>? {
  var canvas = [u64(0); max_side]
  if packed.draw(code, edit canvas) { copy canvas[..packed.cell.height] } else { none }
}
