import random
import ./bitmap { Cell }
import ./font
import ./pack
import ./pictures { cut_up, drawn_sheet, narrowed, noisy_sheet, parse }
import ./plain/typeset as plain
import ./sheet { Sheet }
import ./subset { EmptyText }

// Returns what `text` prints, or its message if the text has a fault.
fn set(given: Sheet, text: [u8], limit: Limit? = none) -> Text {
  set_in(pack.pack(cut_up(given), 4), text, limit)
}

fn set_in(file: [u8], text: [u8], limit: Limit?) -> Text {
  page = Page(Painter(font.open(file)), text, limit) catch BadText(bad) { return "{bad}" }
  var printed = List<u8>()
  page.print(piece => printed.extend(piece))
  printed.utf8_lossy()
}

// Each strip of this font is one line of text.
fn small() -> Sheet {
  parse("size 3x2\n20/1:0000\n61/1:8000\n62/2:0080\n4E00:E0E0\n")
}

test "each character takes just its width, and spaces are kept" {
  expect set(small(), " ab一a  b ") == " ▀▄ ███▀  ▄\n"
}

test "lines end in LF or CR LF, and the last needs neither" {
  expect set(small(), each("a\n\nb", "a\r\n\r\nb\r\n", "\u{FEFF}a\n \r\nb\n")) == "▀\n\n▄\n"
}

test "an empty line is a blank strip, and an empty file is nothing" {
  expect set(small(), each("\n", "\r\n", "\u{FEFF}\n")) == "\n"
  expect set(small(), each("", "\u{FEFF}")) == ""
}

test "a tab, a lone CR and a later byte order mark are characters" {
  expect set(small(), "a\n\tb") == "line 2: the font has no character U+0009"
  expect set(small(), each("a\rb", "a\r", "a\r\r\n")) == "line 1: the font has no character U+000D"
  expect set(small(), "\u{FEFF}\u{FEFF}") == "line 1: the font has no character U+FEFF"
  expect set(small(), "\n\u{FEFF}") == "line 2: the font has no character U+FEFF"
}

test "the earliest fault is named, whatever its kind" {
  // A stray byte, a character that's cut off, a surrogate, an overlong form and a code too high.
  choices: List<List<u8>> = [
    [0xFF],
    [0xE4, 0xB8],
    [0xED, 0xA0, 0x80],
    [0xC1, 0xA1],
    [0xF4, 0x90, 0x80, 0x80],
  ]
  bad = choices[each(0..5)]
  expect set(small(), concat(["a\nb", bad, each("", "c", "\nc")])) == "line 2: the text isn't UTF-8"
  expect set(small(), concat(["a\nc", bad])) == "line 2: the font has no character U+0063"
}

test "a character that's too wide is a fault, even if it's a space that would be dropped" {
  expect set(small(), "a\n一c", 2) == "line 2: U+4E00 is wider than 2 pixels"
  expect set(small(), "bc", 1) == "line 1: U+0062 is wider than 1 pixels"
  expect set(small(), "c一", 2) == "line 1: the font has no character U+0063"
  expect set(small(), "一", 3) == "███\n"
  expect set(parse("size 3x1\n20:00\n61/1:80"), "a ", 2) == "line 1: U+0020 is wider than 2 pixels"
}

const codes = [0x20, 0x61, 0x62, 0xA0, 0x2E7F, 0x2E80, 0x4E00, 0x10FFFF]

// Returns a font of noise, in which even the space has ink.
fn noisy_font(cell: Cell, seed: u32) -> Sheet {
  var given = narrowed(noisy_sheet(cell, codes.size, seed), seed)
  for i, edit character in given.characters { character.code = codes[i] }
  given
}

// Returns a text in those characters. Now and then it has a random byte.
fn random_text(seed: u32) -> List<u8> {
  var rng = random.new(seed), text = List<u8>()
  pieces = [" ", " ", "a", "ab", "bab", "\u{A0}", "\u{2E7F}", "\u{2E80}", "一", "\u{10FFFF}"]
  for _ in 0..rng.below(30) {
    text.extend(pieces[rng.below(pieces.size)])
    if rng.chance(0.15) { text.extend(["\n", "\r\n", "\n\n"][rng.below(3)]) }
    if rng.chance(0.01) { text.push(u8(rng.below(256))) }
  }

  text
}

test "a text is set as in the plain version" (cell: Cell, seed: u32) {
  (given, text) = (noisy_font(cell, seed), random_text(seed))
  limit: Limit? = each(none, 1 + Int(seed) % (6 * cell.width), cell.width, Int.max_value())
  expect set(given, text, limit) == plain.set(given, text, limit)
}

test "a text's subset has just its characters, and sets it the same" (cell: Cell, seed: u32) {
  (given, text) = (noisy_font(cell, seed), random_text(seed))
  used = (text.strip_prefix("\u{FEFF}") else text).replace("\r\n", "").replace("\n", "")
  file = subset.subset(Painter(font.open(pack.pack(cut_up(given), 4))), text) catch e {
    match e {
      BadText(bad) => expect "{bad}" == plain.set(given, text, none)
      EmptyText(_) => expect used.is_empty()
      else => panic("the font isn't damaged")
    }

    return
  }

  wanted = used.utf8_lossy().char_list().map(character => Int(character))
  expect not wanted.is_empty()
  expect drawn_sheet(file).characters
    == given.characters.filter(character => wanted.has(character.code))

  limit: Limit? = each(none, 1 + Int(seed) % (6 * cell.width), cell.width)
  expect set_in(file, text, limit) == plain.set(given, text, limit)
}
