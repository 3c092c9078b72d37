// A sheet is a font's bitmaps as text, laid out as in GNU Unifont's .hex files:
//
//   size 8x3
//   0041:18247E
//   0069/2:800080
//
// Each line has a code point and its rows from the top, in hex. A row is padded with zeros to whole
// bytes, and its highest bit is the leftmost pixel. Without a size line, the cell is 16x16. A
// character is as wide as the cell, unless its code is followed by a width. But in a 16x16
// sheet, a line with no width and 32 digits is 8 wide, as in Unifont.

part proofs/sheet

import ./bitmap { Canvas, Cell, Side, full_row, max_side }

pub const max_code = 0x10FFFF

pub type Code = Int where 0 <= it <= max_code
pub data Character { code: Code, width: Side, rows: List<u64> }

// A character as the sheet gives it, for proofs.
pub spec data Given { code: Int, width: Int, rows: List<u64> }

// The characters are in rising order of their codes, and each has the cell's height.
pub data Sheet { cell: Cell, characters: List<Character> }

pub table Problem        | message: LogLine {
  bad_size               | "expected a size from 1x1 to 64x64"
  late_size              | "the size has to come first, and only once"
  ends_in_cr             | "lines have to end in LF or CR LF, and this one ends in CR"
  bad_code               | "expected a code point in hex, up to 10FFFF, and a colon"
  repeated_code          | "this code point already has a bitmap"
  bad_width              | "expected a width in decimal, from 1 to the cell's width"
  wrong_length           | "the bitmap has the wrong number of digits for the size"
  wrong_length_for_width | "the bitmap has the wrong number of digits for its width"
  not_hex                | "the bitmap isn't in hex"
  ink_in_padding         | "the bitmap has a pixel beyond the cell's width"
  ink_beyond_width       | "the bitmap has a pixel beyond its width"
}

pub data BadLine { number: Int, problem: Problem }

BadLine is Shown {
  fn text(self) -> LogLine { "line {@number}: {@problem.message}" }
}

pub data NoCharacters {}

NoCharacters is Shown {
  fn text(self) -> LogLine { "the sheet has no characters" }
}

pub const default_cell = Cell { width: 16, height: 16 }

// In the default cell, a line with half the usual digits needs no width.
const half_width = 8

// Some editors begin a file with this. There, it isn't part of the sheet.
pub const byte_order_mark: [u8] = [0xEF, 0xBB, 0xBF]

pub spec fn without_mark(text: [u8]) -> [u8] {
  if text.starts_with(byte_order_mark) { text[byte_order_mark.size..] } else { text }
}

// A comment counts as blank, unless it runs on past a CR, where an editor would show more lines. A
// size is none if it's malformed.
pub type LineKind = blank | run_on_comment | size(Cell?) | character

pub spec fn has_character(padded: [u8]) -> Bool {
  line = padded.trim()
  not (line.is_empty() or line.starts_with("#") or line.starts_with("size "))
}

pub fn kind_of(padded: [u8]) -> LineKind {
  claim (result is :character) == has_character(padded)

  line = padded.trim()
  if line.is_empty() { return :blank }
  if line.starts_with("#") {
    return if line.has('\r') { :run_on_comment } else { :blank }
  }

  if line.strip_prefix("size ") is some(size) { :size(parse_cell(size)) } else { :character }
}

// Whether a row that's written with these digits has this pixel.
pub spec fn digits_have(digits: [u8], x: Int) -> Bool {
  0 <= x < 4 * digits.size and ((digits[x / 4].to_digit(16) else 0) >> (3 - x % 4)) & 1 == 1
}

// The first so many pixels of that row.
pub spec fn row_from(digits: [u8], count: Int) -> u64 {
  if not (0 < count <= max_side) { return 0 }
  row_from(digits, count - 1)
    | if digits_have(digits, count - 1) { u64(1) <<% (count - 1) } else { 0 }
}

pub spec fn rows_from(digits: [u8], width: Int, height: Int) -> [u64] {
  size = 2 * width.ceil_div(8)
  range_list(0, height)
    .map(y => row_from(digits.slice(y * size, y * size + size) else [], max_side))
}

// Whether a line is 8 wide just because of its length, as the first half of a wide one would be.
pub spec fn may_be_half(line: [u8], cell: Cell) -> Bool {
  (label, digits) = line.trim().cut(':')
  has_character(line)
    and cell.width == 16
    and cell.height == 16
    and label.cut('/').1 is none
    and (digits else []).size == 32
}

// The character on a line, unless it's blank, a comment or the size. One that's malformed is
// refused.
pub spec fn character_on(line: [u8], cell: Cell) -> [Given] {
  if not has_character(line) { return [] }
  (label, digits) = line.trim().cut(':')
  (code, stated) = label.cut('/')
  width = if stated is some(decimal) {
    decimal.parse_digits(10) else 0
  } else if may_be_half(line, cell) {
    8
  } else {
    cell.width
  }

  [
    Given {
      code: code.parse_digits(16) else -1,
      width,
      rows: rows_from(digits else [], width, cell.height),
    },
  ]
}

pub spec fn characters_on(lines: [[u8]], cell: Cell) -> [Given] {
  lines.flat_map(line => character_on(line, cell))
}

// Reads a line that comes after the cell is known. Returns its code and width, or none if it's
// blank. A line that had no LF may have been cut short.
pub fn read_character(line: [u8], had_lf: Bool, cell: Cell, edit rows: Canvas) -> (Code, Side)? {
  claim if succeeds and not had_lf { not may_be_half(line, cell) }
  claim if succeeds {
    character_on(line, cell)
      == if result is some((code, width)) {
        [Given { code, width, rows: rows[..cell.height] }]
      } else {
        []
      }
  }

  match kind_of(line) {
    :blank => return none
    :run_on_comment => fail Problem.ends_in_cr
    :size(_) => fail Problem.late_size
    :character => {}
  }

  (label, some(digits)) = line.trim().cut(':') else fail Problem.bad_code
  (code_digits, stated) = label.cut('/')
  code = parse_code(code_digits) else fail Problem.bad_code
  width = if stated is some(decimal) {
    parse_width(decimal, cell) else fail Problem.bad_width
  } else if had_lf
      and cell == default_cell
      and digits.size == cell.height * digits_per_row(half_width) {
    half_width
  } else {
    cell.width
  }

  if digits.size != cell.height * digits_per_row(width) {
    fail if stated is none { Problem.wrong_length } else { Problem.wrong_length_for_width }
  }

  if read_rows(digits, width, cell.height, edit rows) { return (code, width) }

  // Of two mistakes, the one in the earlier row is reported.
  for y, row_digits in digits.chunks(digits_per_row(width)).list() {
    if not row_digits.all(is_hex_digit) { fail Problem.not_hex }
    if rows[y] > full_row(width) { break }
  }

  fail if stated is none { Problem.ink_in_padding } else { Problem.ink_beyond_width }
}

pub fn parse_code(digits: [u8]) -> Code? { Code.of(try digits.parse_digits(16)) }

pub fn code_text(code: Code) -> Text { code.hex(4).upper_ascii() }

fn parse_cell(text: [u8]) -> Cell? {
  (width, height) = text.trim().cut('x')
  Cell { width: try parse_side(width), height: try parse_side(try height) }
}

fn parse_width(digits: [u8], cell: Cell) -> Side? {
  width = try parse_side(digits)
  if width <= cell.width { width } else { none }
}

fn parse_side(digits: [u8]) -> Side? { Side.of(try digits.parse_digits(10)) }

// Returns false if a digit isn't hex, or a row has ink in its padding.
simd fn read_rows(digits: [u8], width: Side, height: Side, edit rows: Canvas) -> Bool {
  require digits.size <= 2 * 8 * max_side, digits.size == height * digits_per_row(width)
  claim if result { rows[..height] == rows_from(digits, width, height) }

  var packed: PackedRows = [0; packed_size], bad_digits = u8(0)
  for i in 0..digits.size / 2 {
    invariant if bad_digits == 0 { are_packed(packed, digits, i) }

    (left, right) = (digits[2 * i], digits[2 * i + 1])
    bad_digits |= u8(not is_hex_digit(left)) | u8(not is_hex_digit(right))
    packed[i] = pack_digits(left, right)
  }

  row_size = width.ceil_div(8)
  var columns = u64(0)
  for y in 0..height {
    invariant if bad_digits == 0 {
      every done in 0..y { rows[done] == rows_from(digits, width, height)[done] }
    }

    proof if bad_digits == 0 { loading_row(packed, digits, width, height, y) }
    rows[y] = packed.load_le64(y * row_size) & full_row(8 * row_size)
    columns |= rows[y]
  }

  bad_digits == 0 and columns <= full_row(width)
}

inline fn pack_digits(left: u8, right: u8) -> u8 {
  claim if is_hex_digit(left) and is_hex_digit(right) { is_packed(result, left, right) }

  mirrored_values[digit_value(left)] | (mirrored_values[digit_value(right)] <<% 4)
}

inline fn is_hex_digit(byte: u8) -> Bool { (byte -% '0' < 10) | ((byte | 0x20) -% 'a' < 6) }

// The answer means nothing unless the byte is a hex digit.
inline fn digit_value(byte: u8) -> Int {
  Int((if byte > '9' { byte +% 9 } else { byte }) & 15)
}

pub fn Sheet.to_text(self) -> List<u8> {
  var lines = Lines(@cell, @characters.size)
  for character in @characters { lines.add(character.code, character.width, character.rows) }
  concat([size_line(@cell), lines.text()])
}

pub fn size_line(cell: Cell) -> Text { "size {cell.width}x{cell.height}\n" }

pub fn longest_line(cell: Cell) -> Int {
  "10FFFF/63:\n".size + cell.height * digits_per_row(cell.width)
}

// A buffer that characters' lines are written to.
pub type Lines { cell: Cell, buffer: List<u8>, size: Size, packed: PackedRows = [0; packed_size] }

// Digits are converted a vector at a time, so the last vector of a line may run past its end.
const vector_size = 32

// A bitmap's rows in as few whole bytes as hold them. There's room to write the last as a word.
type PackedRows = [u8; packed_size]
const packed_size = 8 * max_side + vector_size

// The leftmost pixel is a row's lowest bit, but a digit's highest.
const mirrored_values: [u8; 16] = [0, 8, 4, 12, 2, 10, 6, 14, 1, 9, 5, 13, 3, 11, 7, 15]

const mirrored_digits: [u8; 16] = [
  '0', '8', '4', 'C', '2', 'A', '6', 'E', '1', '9', '5', 'D', '3', 'B', '7', 'F',
]

// Makes room for so many lines.
pub fn Lines.new(cell: Cell, count: Size) -> Lines {
  Lines { cell, buffer: List.filled(count * longest_line(cell) + 2 * vector_size, 0), size: 0 }
}

pub fn Lines.text(self) -> [u8] { @buffer[..@size] }

pub fn Lines.clear(edit self) { @size = 0 }

pub fn Lines.add(edit self, code: Code, width: Side, rows: [u64]) {
  is_implied = width == @cell.width or (width == half_width and @cell == default_cell)
  @size += put_line(
    code,
    if is_implied { none } else { width },
    rows[..@cell.height],
    width.ceil_div(8),
    edit @packed,
    edit @buffer[@size..],
  )
}

// Returns the size of the line.
simd fn put_line(
  code: Code,
  stated_width: Side?,
  rows: [u64],
  row_size: Int,
  edit packed: PackedRows,
  edit line: [u8],
) -> Int {
  require rows.size <= max_side, 1 <= row_size <= 8

  for y, row in rows { packed.store_le64(y * row_size, row) }

  code_size = max(u64(code).bit_width().ceil_div(4), 4)
  for i in 0..code_size {
    line[code_size - 1 - i] = "0123456789ABCDEF"[(code >> (4 * i)) & 15]
  }

  var colon_at = code_size
  if stated_width is some(width) {
    stated = "/{width}"
    line[colon_at..][..stated.size].copy_from(stated.bytes)
    colon_at += stated.size
  }

  line[colon_at] = ':'

  edit digits = line[colon_at + 1..]
  size = rows.size * row_size
  for at in 0..size by vector_size {
    edit out = digits[2 * at..2 * (at + vector_size)]
    for k in 0..vector_size {
      out[2 * k] = mirrored_digits[Int(packed[at + k] & 15)]
      out[2 * k + 1] = mirrored_digits[Int(packed[at + k] >> 4)]
    }
  }

  digits[2 * size] = '\n'
  colon_at + 2 * size + 2
}

fn digits_per_row(width: Side) -> Int { 2 * width.ceil_div(8) }
