// Draws many characters from one font, several times faster than `Font.draw` does by itself.
//
// A painter draws each part of the library once, as a stamp, and notes where each character's marks
// are. The characters stay packed. A damaged one is left to `Font.draw`, so the two always give the
// same answer.

import ./bitmap { Canvas, Side, max_side }
import ./directory { Directory }
import ./entries
import ./figures
import ./font { Font }
import ./sheet { Code }
import ./stamps { Stamps }

pub type Painter { pub readonly font: Font, pub readonly directory: Directory, stamps: Stamps }
  claim @directory.is_for(@font) and @stamps.are_for(@font)

// Fails as `Font.codes` does. Other damage is only reported by drawing a character that has it.
pub fn Painter.new(packed: Font) -> Painter {
  claim never panics
  claim terminates
  claim if succeeds { result.font == packed }

  Painter { font: packed, directory: Directory(packed), stamps: Stamps(packed) }
}

// Clears the canvas and draws one character on it. Returns its width, or none if the font has no
// such character.
pub simd fn Painter.draw(self, code: Code, edit canvas: Canvas) -> Side? {
  claim never panics
  claim never allocates
  claim terminates
  claim same as Painter.draw_slowly
  claim if succeeds and result is some(width) {
    entries.character(@font, code) is some(marks)
      and figures.is_drawable(@font, marks)
      and width == entries.width(@font, code)
      and figures.is_within(@font, marks, width)
      and figures.shows(canvas, @font, marks)
  }

  for y in 0..max_side { canvas[y] = 0 }
  record = @directory.find(@font, code) else return none
  if not @stamps.draw(@font, record.marks, edit canvas) { return @font.draw(code, edit canvas) }
  @font.checked_width(record, canvas)
}

// This is only here for the claim on `draw`.
fn Painter.draw_slowly(self, code: Code, edit canvas: Canvas) -> Side? {
  @font.draw(code, edit canvas)
}
