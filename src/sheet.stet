// A sheet is a font's bitmaps as text, laid out as in GNU Unifont's .hex files:
//
//   size 8x3
//   0041:18247E
//
// Each line has a code point and its rows from the top, in hex. A row is padded with zeros to whole
// bytes, and its highest bit is the leftmost pixel. Without a size line, the cell is 16x16.

import ./bitmap { Cell, Side, full_row, max_side }

pub const max_code = 0x10FFFF

pub type Code = Int where 0 <= it <= max_code
pub data Character { code: Code, rows: List<u64> }

// The characters are in rising order of their codes, and each has the cell's size.
pub data Sheet { cell: Cell, characters: List<Character> }

pub table Problem | message: LogLine {
  bad_size        | "expected a size from 1x1 to 64x64"
  late_size       | "the size has to come first, and only once"
  bad_code        | "expected a code point in hex, up to 10FFFF, and a colon"
  repeated_code   | "this code point already has a bitmap"
  wrong_length    | "the bitmap has the wrong number of digits for the size"
  not_hex         | "the bitmap isn't in hex"
  ink_in_padding  | "the bitmap has a pixel beyond the cell's width"
}

pub data BadLine { number: Int, problem: Problem }

BadLine is Shown {
  fn text(self) -> LogLine { "line {@number}: {@problem.message}" }
}

const default_cell = Cell { width: 16, height: 16 }

pub fn parse(text: [u8]) -> Sheet {
  var cell: Cell? = none, characters = List<Character>(), codes = Set<Int>(), number = 0
  for padded in text.split('\n') {
    number += 1
    line = padded.trim()
    if line.is_empty() or line.starts_with("#") { continue }

    if line.strip_prefix("size ") is some(size) {
      if cell is not none or characters.size > 0 { fail BadLine { number, problem: :late_size } }
      cell = some(parse_cell(size) else fail BadLine { number, problem: :bad_size })
      continue
    }

    character = parse_character(line, cell else default_cell) catch problem {
      fail BadLine { number, problem }
    }

    if codes.has(character.code) { fail BadLine { number, problem: :repeated_code } }
    codes.add(character.code)
    characters.push(character)
  }

  characters.sort_by_int(character => character.code)
  Sheet { cell: cell else default_cell, characters }
}

pub fn parse_code(digits: [u8]) -> Code? { Code.of(try digits.parse_digits(16)) }

pub fn code_text(code: Code) -> Text { code.hex(4).upper_ascii() }

fn parse_cell(text: [u8]) -> Cell? {
  (width, height) = text.trim().cut('x')
  Cell { width: try parse_side(width), height: try parse_side(try height) }
}

fn parse_side(digits: [u8]) -> Side? { Side.of(try digits.parse_digits(10)) }

fn parse_character(line: [u8], cell: Cell) -> Character {
  (code_digits, some(digits)) = line.cut(':') else fail Problem.bad_code
  code = parse_code(code_digits) else fail Problem.bad_code
  if digits.size != cell.height * digits_per_row(cell) { fail Problem.wrong_length }

  var rows = List<u64>()
  for row_digits in digits.chunks(digits_per_row(cell)) {
    var mirrored = u64(0)
    for i, digit in row_digits {
      value = digit.to_digit(16) else fail Problem.not_hex
      mirrored |= u64(value) << digit_shift(i)
    }

    row = mirrored.reverse_bits()
    if row > full_row(cell.width) { fail Problem.ink_in_padding }
    rows.push(row)
  }

  Character { code, rows }
}

pub fn Sheet.to_text(self) -> List<u8> {
  var lines = Lines(@cell, @characters.size)
  for character in @characters { lines.add(character.code, character.rows) }
  concat([size_line(@cell), lines.text()])
}

pub fn size_line(cell: Cell) -> Text { "size {cell.width}x{cell.height}\n" }

pub fn longest_line(cell: Cell) -> Int { "10FFFF:\n".size + cell.height * digits_per_row(cell) }

// A buffer that characters' lines are written to.
pub type Lines { cell: Cell, buffer: List<u8>, size: Size, packed: PackedRows = [0; packed_size] }

// Digits are converted a vector at a time, so the last vector of a line may run past its end.
const vector_size = 32

// A bitmap's rows in as few whole bytes as hold them. There's room to write the last as a word.
type PackedRows = [u8; packed_size]
const packed_size = 8 * max_side + vector_size

// The leftmost pixel is a row's lowest bit, but a digit's highest.
const mirrored_digits: [u8; 16] = [
  '0', '8', '4', 'C', '2', 'A', '6', 'E', '1', '9', '5', 'D', '3', 'B', '7', 'F',
]

// Makes room for so many lines.
pub fn Lines.new(cell: Cell, count: Size) -> Lines {
  Lines { cell, buffer: List.filled(count * longest_line(cell) + 2 * vector_size, 0), size: 0 }
}

pub fn Lines.text(self) -> [u8] { @buffer[..@size] }

pub fn Lines.clear(edit self) { @size = 0 }

pub fn Lines.add(edit self, code: Code, rows: [u64]) {
  @size += put_line(
    code,
    rows[..@cell.height],
    @cell.width.ceil_div(8),
    edit @packed,
    edit @buffer[@size..],
  )
}

// Returns the size of the line.
simd fn put_line(
  code: Code,
  rows: [u64],
  row_size: Int,
  edit packed: PackedRows,
  edit line: [u8],
) -> Int {
  require rows.size <= max_side, 1 <= row_size <= 8

  for y, row in rows { packed.store_le64(y * row_size, row) }

  code_size = max(u64(code).bit_width().ceil_div(4), 4)
  for i in 0..code_size {
    line[code_size - 1 - i] = "0123456789ABCDEF"[(code >> (4 * i)) & 15]
  }

  line[code_size] = ':'

  edit digits = line[code_size + 1..]
  size = rows.size * row_size
  for at in 0..size by vector_size {
    edit out = digits[2 * at..2 * (at + vector_size)]
    for k in 0..vector_size {
      out[2 * k] = mirrored_digits[Int(packed[at + k] & 15)]
      out[2 * k + 1] = mirrored_digits[Int(packed[at + k] >> 4)]
    }
  }

  digits[2 * size] = '\n'
  code_size + 2 * size + 2
}

fn digits_per_row(cell: Cell) -> Int { 2 * cell.width.ceil_div(8) }

// Where a row's nth digit goes in a word whose highest bit is the leftmost pixel.
fn digit_shift(n: Int) -> Int { max_side - 4 - 4 * n }
