// Wraps a line in which a W takes 3 pixels and all else takes 1, and puts a bar between strips.
fn wrapped(text: Str, limit: Limit) -> Text {
  characters = text.char_list()
  line = characters.map(c => Letter {
    code: u32(Int(c)),
    width: if c == 'W' { 3 } else { 1 },
    first_row: 0,
  })

  wrap(line, limit)
    .map(strip => characters[strip.start..strip.end].map(c => "{c}").join(""))
    .join("|")
}

test "each strip takes as much as fits, up to a break" {
  expect wrapped("ab cd ef", 8) == "ab cd ef"
  expect wrapped("ab cd ef", each(5, 6, 7)) == "ab cd|ef"
  expect wrapped("aW cd", 6) == "aW|cd"
}

test "spaces at a strip's ends are dropped and don't count, and others are kept" {
  expect wrapped("      a  b      c       ", 4) == "a  b|c"
  expect wrapped(each("", " ", "     "), 2) == ""
}

test "a word that's too long starts a strip, and is cut where it stops fitting" {
  expect wrapped("a bcdefg h", 4) == "a|bcde|fg h"
  expect wrapped("aWWb", 3) == "a|W|W|b"
}

test "a line may break on either side of a character from U+2E80 up" {
  expect wrapped("ab\u{2E80}cd", 4) == "ab\u{2E80}|cd"
  expect wrapped("a bc\u{2E80}", 4) == "a bc|\u{2E80}"
  expect wrapped("ab\u{2E7F}cd", 4) == "ab\u{2E7F}c|d"

  // Only U+0020 is dropped.
  expect wrapped("ab\u{3000}", 2) == "ab|\u{3000}"
  expect wrapped("a b\u{A0}c", 4) == "a|b\u{A0}c"
}
