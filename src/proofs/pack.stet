// Shows what the check of a packed font means for `Font.draw`.

part of pack

spec fn has_bitmap(packed: Font, given: Given) -> Bool {
  marks = entries.character(packed, given.code) else return false
  0 <= given.code <= sheet.max_code
    and figures.is_drawable(packed, marks)
    and given.width == entries.width(packed, given.code)
    and figures.is_within(packed, marks, given.width)
    and given.rows.size == packed.cell.height
    and every y in 0..given.rows.size {
      every x in 0..max_side {
        has_bit(given.rows[y], x) == figures.is_inked(packed, marks, packed.depth_limit, x, y)
      }
    }
}

proof fn nothing_is_left(packed: Font, given: Given, drawn: Canvas) {
  require 0 <= given.code <= sheet.max_code, given.rows.size == packed.cell.height
  require entries.character(packed, given.code) is some(marks)
    and figures.is_drawable(packed, marks)
    and given.width == entries.width(packed, given.code)
    and figures.is_within(packed, marks, given.width)
    and figures.shows(drawn, packed, marks)
  require every y in 0..packed.cell.height { drawn[y] ^ given.rows[y] == 0 }
  claim has_bitmap(packed, given)
}

proof fn drawing_one(packed: Font, given: Given, code: Code) {
  require entries.is_indexed(packed), has_bitmap(packed, given), code == given.code
  claim unpack.character_of(packed, code) returns some(drawn)
    and drawn.width == given.width
    and drawn.rows == given.rows

  if unpack.character_of(packed, code) returns some(drawn) {
    prove every y in 0..drawn.rows.size { drawn.rows[y] == given.rows[y] } by {
      bitmap.same_pixels_same_row(drawn.rows[y], given.rows[y])
    }
  }
}

proof fn drawing_just(packed: Font, given: [Given]) {
  require entries.is_indexed(packed), given.size == packed.character_count
  require every i in 0..given.size {
    given[i].code == entry(packed, i).code and has_bitmap(packed, given[i])
  }

  claim draws_just(packed, given)

  prove every character in given {
    Code.of(character.code) is some(code)
      and unpack.character_of(packed, code) returns some(drawn)
      and drawn.width == character.width
      and drawn.rows == character.rows
  } by {
    drawing_one(packed, character, character.code)
  }
}
