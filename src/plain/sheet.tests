// The plain way to read and write a sheet, a digit at a time.

import /src/bitmap { Cell, Side, full_row, max_side }
import /src/sheet { BadLine, Code, NoCharacters, Problem }

pub data Character { code: Code, width: Side, rows: List<u64> }

// The characters are in rising order of their codes, and each has the cell's height.
pub data Sheet { cell: Cell, characters: List<Character> }

const default_cell = Cell { width: 16, height: 16 }

pub fn parse(text: [u8]) -> Sheet {
  var cell: Cell? = none, characters = List<Character>(), codes = Set<Int>(), number = 0
  lines = (text.strip_prefix("\u{FEFF}") else text).split('\n').list()
  for padded in lines {
    number += 1
    line = padded.trim()
    if line.starts_with("#") and line.has('\r') { fail BadLine { number, problem: :ends_in_cr } }
    if line.is_empty() or line.starts_with("#") { continue }

    if line.strip_prefix("size ") is some(size) {
      if cell is not none or characters.size > 0 { fail BadLine { number, problem: :late_size } }
      cell = some(parse_cell(size) else fail BadLine { number, problem: :bad_size })
      continue
    }

    character = parse_character(line, cell else default_cell, number == lines.size) catch problem {
      fail BadLine { number, problem }
    }

    if codes.has(character.code) { fail BadLine { number, problem: :repeated_code } }
    codes.add(character.code)
    characters.push(character)
  }

  if characters.is_empty() { fail NoCharacters {} }
  characters.sort_by_int(character => character.code)
  Sheet { cell: cell else default_cell, characters }
}

pub fn parse_code(digits: [u8]) -> Code? { Code.of(try digits.parse_digits(16)) }

pub fn code_text(code: Code) -> Text { code.hex(4).upper_ascii() }

fn parse_cell(text: [u8]) -> Cell? {
  (width, height) = text.trim().cut('x')
  Cell { width: try parse_side(width), height: try parse_side(try height) }
}

fn parse_side(digits: [u8]) -> Side? { Side.of(try digits.parse_digits(10)) }

fn parse_character(line: [u8], cell: Cell, is_last: Bool) -> Character {
  (label, some(digits)) = line.cut(':') else fail Problem.bad_code
  (code_digits, stated) = label.cut('/')
  code = parse_code(code_digits) else fail Problem.bad_code
  var width = cell.width
  if stated is some(decimal) {
    width = parse_side(decimal) else fail Problem.bad_width
    if width > cell.width { fail Problem.bad_width }
    if digits.size != cell.height * digits_per_row(width) { fail Problem.wrong_length_for_width }
  } else if cell == default_cell and digits.size == 32 and not is_last {
    width = 8
  } else if digits.size != cell.height * digits_per_row(width) {
    fail Problem.wrong_length
  }

  var rows = List<u64>()
  for row_digits in digits.chunks(digits_per_row(width)) {
    var mirrored = u64(0)
    for i, digit in row_digits {
      value = digit.to_digit(16) else fail Problem.not_hex
      mirrored |= u64(value) << digit_shift(i)
    }

    row = mirrored.reverse_bits()
    if row > full_row(width) {
      fail if stated is none { Problem.ink_in_padding } else { Problem.ink_beyond_width }
    }

    rows.push(row)
  }

  Character { code, width, rows }
}

pub fn Sheet.to_text(self) -> List<u8> {
  var text = "size {@cell.width}x{@cell.height}\n".into_bytes()
  for character in @characters {
    text.extend(code_text(character.code))
    is_unifont = @cell == default_cell and character.width == 8
    if character.width != @cell.width and not is_unifont { text.extend("/{character.width}") }
    text.push(':')
    for row in character.rows {
      mirrored = row.reverse_bits()
      for i in 0..digits_per_row(character.width) {
        text.push("0123456789ABCDEF"[Int((mirrored >> digit_shift(i)) & 15)])
      }
    }

    text.push('\n')
  }

  text
}

fn digits_per_row(width: Side) -> Int { 2 * width.ceil_div(8) }

// Where a row's nth digit goes in a word whose highest bit is the leftmost pixel.
fn digit_shift(n: Int) -> Int { max_side - 4 - 4 * n }
