import ./bitmap { Cell }
import ./designs { font_of_a, noisy_recipes }
import ./pictures { patch_of }
import ./plain/design as plain_design { Design, Mark, Recipe, pixel, place }
import ./plain/font as plain_font
import ./plain/writer

// Checks that a painter draws or refuses each code as the plain version does.
fn expect_plain_answers(file: [u8], codes: [Code] = [0x41]) {
  plain = plain_font.open(file) catch e {
    expect ("{font.open(file).part_count}" catch error { error.name }) == e.name
    return
  }

  painter = Painter(font.open(file)) catch e {
    expect ("{plain.codes()}" catch plain_error { plain_error.name }) == e.name
    return
  }

  for code in codes {
    var canvas = [u64.max_value(); max_side], plain_canvas = [u64.max_value(); max_side]
    drawn = "{painter.draw(code, edit canvas) else 0} {canvas}" catch e { e.name }
    expect drawn
      == ("{plain.draw(code, edit plain_canvas) else 0} {plain_canvas}" catch e { e.name })

    // `Font.draw` goes through every mark, so a font that sent many characters there would be slow.
    if drawn[0] is '1'..='9' {
      record = painter.font.find(code) else panic("it was just drawn")
      expect painter.stamps.draw(painter.font, record.marks, edit canvas)
    }
  }
}

test "a painter agrees with the plain version, whichever bits are flipped" (seed: u32) {
  expect_plain_answers(
    designs.damaged_font(seed, is_narrow: each(false, true)),
    List.filled_by(42, code => code),
  )
}

test "a painter finds each code, however large the characters are" (cell: Cell, seed: u32) {
  recipes = noisy_recipes(cell, [0, 1, 70][seed % 3], seed)
    .map(recipe => Recipe { ..recipe, code: 1000 + recipe.code })

  expect_plain_answers(
    writer.write(Design { cell, depth_limit: 1, recipes }),
    [0, sheet.max_code] + List.filled_by(200, i => 990 + i),
  )
}

test "a painter keeps the depth limit, in whichever order the parts come" {
  (limit, depth) = (each(1, 4, 16), each(1, 2, 4, 5, 16, 17))
  dot: List<Mark> = [pixel(0, 0)]
  expect_plain_answers(
    font_of_a(
      [dot] + List.filled_by(depth - 1, i => [place(i, 0, 0)]),
      [place(depth - 1, 0, 0)],
      limit,
    )
  )
  expect_plain_answers(
    font_of_a(
      List.filled_by(depth - 1, i => [place(i + 1, 0, 0)]) + [dot],
      [place(each(0..depth), 0, 0)],
      limit,
    )
  )
}

test "a painter keeps the limit on marks, and to the cell" {
  // This cell and limit allow 320 marks.
  expect_plain_answers(
    font_of_a(
      [List.filled(each(158, 159, 160, 319, 320, 321), pixel(0, 0))],
      List.filled(each(1, 2), place(0, 0, 0)),
    )
  )
}

test "a painter refuses a circle, and a part that's placed outside the cell" {
  expect_plain_answers(font_of_a([[place(0, 0, 0)]], [each(place(0, 0, 0), pixel(0, 0))]))
  expect_plain_answers(
    font_of_a(
      [[pixel(0, 0)], [place(0, 4, 2)], [patch_of("## ##")]],
      [place(each(0..4), each(3, 4, 7), each(1, 2, 3))],
    )
  )
}

test "a painter gives each character's width, and refuses ink beyond it" {
  // The first character is so long that the directory can't note the others on its page.
  padding = List.filled(each(0, 5000), pixel(0, 0))
  recipes = List.filled_by(100, i => Recipe {
    code: 3 * i,
    marks: if i == 0 { padding } else { [pixel(i % 7, i % 64)] },
    width: 1 + i % 64,
  })

  expect_plain_answers(
    writer.write(Design { cell: Cell { width: 60, height: 64 }, depth_limit: 1, recipes }),
    recipes.map(recipe => recipe.code),
  )
}

test "a painter reads the longest numbers" {
  expect_plain_answers(font_of_a(List.filled(40_000, [pixel(0, 0)]) + [[pixel(1, 1)]], [
    place(40_000, 2, 2),
    pixel(0, 0),
  ]))
}
