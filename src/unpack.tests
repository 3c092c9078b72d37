import ./bitmap { Cell }
import ./designs { from_plain, plain_draw, random_design, random_design_with_widths }
import ./pictures
import ./plain/design as plain { Recipe, pixel }
import ./plain/sheet as plain_sheet
import ./writer

// Returns the design that a font has, in the plain form. The tests of packing use it too.
pub fn read_back(file: [u8]) -> plain.Design { designs.to_plain(to_design(font.open(file))) }

test "a design reads back as it was written, and draws as the plain version does" (seed: u32) {
  written = each(random_design(seed), random_design_with_widths(seed))
  file = writer.write(from_plain(written))
  expect to_design(font.open(file)) == from_plain(written)
  expect pictures.drawn_sheet(file).characters.map(character => character.rows)
    == plain_draw(written)
}

test "a sheet is printed in order, across many pieces and gaps in its codes" {
  cell = Cell { width: 64, height: 64 }
  codes = [0, 63, 64] + List.filled_by(300, i => 0xFF00 + 5 * i) + [0x20000]
  is_narrow = each(false, true)
  written = plain.Design {
    cell,
    depth_limit: 1,
    recipes: codes.map(code => Recipe {
      code,
      marks: [pixel(code % 64, code % 61)],
      width: if is_narrow { 1 + code % 64 } else { none },
    }),
  }

  file = writer.write(from_plain(written))
  var text = List<u8>()
  print(Painter(font.open(file)), piece => text.extend(piece))
  bitmaps = plain_draw(written)
  characters = List.filled_by(codes.size, i => plain_sheet.Character {
    code: codes[i],
    width: written.recipes[i].width else 64,
    rows: bitmaps[i],
  })

  expect text == plain_sheet.Sheet { cell, characters }.to_text()
}
