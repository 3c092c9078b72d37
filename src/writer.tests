import ./bitmap { Cell }
import ./designs { from_plain, noisy_recipes, random_design, random_design_with_widths, stream_of }
import ./pictures { patch_of }
import ./plain/design as plain { Recipe, pixel, place }
import ./plain/writer as plain_writer

// Checks a mark's fields as they're written, with the first bit on the left.
fn expect_fields(mark: plain.Mark, fields: Str) {
  font = from_plain(plain.Design {
    cell: Cell { width: 8, height: 4 },
    depth_limit: 1,
    number_order: 1,
    parts: [[mark]],
    recipes: [],
  })

  var stream = low_bits.Writer.new()
  put_marks(font, font.parts[0], edit stream)
  size = 8 * stream.out.size + stream.pending
  bytes = stream.finish()
  expect List.filled_by(size, i => "{(bytes[i / 8] >> (i % 8)) & 1}").join("")
    == fields.replace(" ", "")
  expect font.marks_bits(font.parts[0]) == size
}

test "each kind of mark, worked by hand" {
  expect_fields(pixel(1, 2), "100 01 10")
  expect_fields(place(1, 0, 0), "000 00 0 1 1")
  expect_fields(place(3, 0, 0), "000 00 0 01 10")
  expect_fields(patch_of("#. .#"), "000 00 11 100 10 0 10 01")
  expect_fields(
    patch_of("#....# #....# #....# #....."),
    "000 00 11 101 11 1 1 1 1000 1 01 0 0 1 0 1 01",
  )
}

fn expect_plain_bytes(font: plain.Design) {
  expect write(from_plain(font)) == plain_writer.write(font)
  expect font_bits(from_plain(font)) == plain_writer.font_bits(font)
}

test "a design is written as in the plain version" (seed: u32) {
  expect_plain_bytes(each(random_design(seed), random_design_with_widths(seed)))
}

test "patches, gaps and long numbers are written as in the plain version" (cell: Cell, seed: u32) {
  recipes = noisy_recipes(cell, 5, seed).map(recipe => Recipe {
    code: recipe.code * 30_000,
    marks: if recipe.marks.is_empty() { [] } else { recipe.marks + [place(seed, 0, 0)] },
  })

  expect_plain_bytes(plain.Design { cell, depth_limit: 1, number_order: seed % 16, recipes })
}

expect [0, 3, 4, 11, 12].map(number => number_bits(number, 2)) == [3, 3, 5, 5, 7]

test "a whole font, worked by hand" {
  font = from_plain(plain.Design {
    cell: Cell { width: 2, height: 2 },
    depth_limit: 3,
    parts: [[pixel(1, 0)]],
    recipes: [Recipe { code: 65, marks: [place(0, 0, 1)] }],
  })

  // The part takes 4 bits and the character 12, so an offset takes 5.
  header = [(1, 6), (1, 6), (2, 4), (0, 4), (5, 6), (1, 32), (1, 21)]
  rest = [(4, 5), (65, 21), (4, 5), (0b0101, 4), (1, 1), (0b000100_1, 7), (0b1010, 4)]
  expect write(font).starts_with("CHP1") and write(font)[8..] == stream_of(header[..] + rest[..])
}

test "a font with widths, worked by hand" {
  font = from_plain(plain.Design {
    cell: Cell { width: 5, height: 2 },
    depth_limit: 1,
    recipes: [Recipe { code: 65, marks: [], width: 2 }, Recipe { code: 66, marks: [] }],
  })

  // Each character takes 8 bits, so an offset takes 5. A width takes 3.
  header = [(4, 6), (1, 6), (0, 4), (0, 4), (5, 6), (0, 32), (2, 21)]
  rest = [(65, 21), (0, 5), (1, 3), (4, 3), (0b11, 8), (0b11, 8)]
  expect write(font).starts_with("CHP2") and write(font)[8..] == stream_of(header[..] + rest[..])
}
