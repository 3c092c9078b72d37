import random
import ./designs { font_of_a, noisy_recipes, stream_of }
import ./pictures { noisy_sheet, patch_of, picture }
import ./plain/design as plain_design { Design, Mark, Recipe, pixel, place }
import ./plain/font as plain_font
import ./plain/writer

fn drawn(file: [u8], code: Code = 65) -> List<u64>? { drawn_with_width(file, code)?.1 }

fn drawn_with_width(file: [u8], code: Code = 65) -> (Side, List<u64>)? {
  font = open(file)
  var canvas = [u64.max_value(); max_side]
  width = try font.draw(code, edit canvas)
  (width, copy canvas[..font.cell.height])
}

fn sample() -> List<u8> {
  font_of_a(
    [[patch_of("## #.")], [place(0, 0, 0), place(0, 3, 1)]],
    [place(1, 2, 1), pixel(2, 1), pixel(0, 0)],
  )
}

test "nested parts add up their positions, and corrections add or remove ink" {
  expect drawn(sample()) == picture("#....... ...#.... ..#..##. .....#..")
}

test "each code draws its own patch, and a missing code draws nothing" (cell: Cell, seed: u32) {
  count = [0, 1, 32, 33, 70][seed % 5]
  given = noisy_sheet(cell, count, seed).characters
  file = writer.write(Design { cell, depth_limit: 1, recipes: noisy_recipes(cell, count, seed) })
  expect open(file).codes() == given.map(character => character.code)
  for code in 0..=(given.last()?.code else 0) + 2 {
    expect drawn(file, code) == given.first_where(character => character.code == code)?.rows
  }
}

test "a character draws without reading its neighbors' marks, or the parts that it doesn't use" {
  recipes = List.filled_by(100, code => Recipe {
    code,
    marks: [if code == 65 { pixel(1, 0) } else { place(0, 0, 0) }],
  })

  file = writer.write(Design {
    cell: Cell { width: 2, height: 1 },
    depth_limit: 4,
    parts: [[place(9, 0, 0)]],
    recipes,
  })

  expect drawn(file) == picture(".#")
  expect drawn(file, each(64, 66)) fails :no_such_part
}

// Returns parts that each place the one before so many times.
fn chain(depth: Size, copies: Size) -> List<List<Mark>> {
  List.filled_by(
    depth,
    i => List.filled(copies, if i == 0 { pixel(0, 0) } else { place(i - 1, 0, 0) }),
  )
}

test "parts nest as far as the limit, and no further" {
  limit = each(1..=16)
  expect drawn(font_of_a(chain(limit, 1), [place(limit - 1, 0, 0)], limit)) == picture("# . . .")
  expect drawn(font_of_a(chain(limit + 1, 1), [place(limit, 0, 0)], limit)) fails :too_deep
}

test "a crafted font is refused, though its checksum is right" {
  expect drawn(font_of_a([[place(0, 0, 0)]], [place(0, 0, 0)])) fails :too_deep
  expect drawn(font_of_a(chain(16, 50), [place(15, 0, 0)], 16)) fails :too_many_marks
  expect drawn(font_of_a([[pixel(4, 0)]], [place(0, 4, 0)])) fails :outside_cell
  expect drawn(
    font_of_a([[patch_of("## ##")]], [each(place(0, 7, 0), place(0, 0, 3))])
  ) fails :outside_cell
}

test "ink beyond a character's width is damage, but marks may cancel there" {
  bar: List<List<Mark>> = [[patch_of("####")]]
  expect drawn_with_width(font_of_a(bar, [place(0, 0, 3)])) == (8, picture(". . . ####"))
  expect drawn_with_width(font_of_a(bar, [place(0, 0, 3)], width: 4)) == (4, picture(". . . ####"))
  expect drawn(font_of_a(bar, [place(0, 0, each(0..4))], width: 3)) fails :outside_width
  expect drawn_with_width(font_of_a(bar, [place(0, 0, 0), pixel(3, 0)], width: 3))
    == (3, picture("### . . ."))
}

test "a character that's wider than the cell is damaged, and the others still draw" {
  file = writer.write(Design {
    cell: Cell { width: 5, height: 1 },
    depth_limit: 1,
    recipes: [
      Recipe { code: 65, marks: [], width: each(6, 8) },
      Recipe { code: 66, marks: [], width: 1 },
    ],
  })

  expect drawn(file) fails :bad_width
  expect drawn_with_width(file, 66) == (1, picture("."))
}

test "any flipped bit or lost byte is noticed" {
  file = sample()
  for size in 0..file.size { expect drawn(file[..size]) fails :not_a_font | :bad_checksum }
  for bit in 0..8 * file.size {
    var damaged = copy file
    damaged[bit / 8] ^= u8(1) << (bit % 8)
    expect drawn(damaged) fails :not_a_font | :bad_checksum
  }
}

test "damage to the magic number can't give a font widths, or take them away" {
  var file = each(sample(), font_of_a([], [], width: 3))
  file[3] ^= '1' ^ '2'
  expect drawn(file) fails :bad_checksum
}

test "damage behind a right checksum never draws outside the cell" (edits: List<(u8, u8)>) {
  var stream = copy sample()[layout.stream_at..]
  for (at, byte) in edits { stream[Int(at) % stream.size] = byte }
  file = writer.seal(stream)
  font = open(file) catch _ { return }
  var canvas = [u64(0); max_side]
  _ = font.draw(65, edit canvas) catch _ { none }
  bitmap.each_pixel(canvas, (x, y) => { expect x < font.cell.width and y < font.cell.height })
}

// Returns the codes of a font of 33 blank characters, given its second block's entry.
fn codes_with_second_block(first_code: Int, offset: Int) -> List<Code> {
  header = [(0, 20), (9, 6), (0, 32), (33, 21)]
  blocks = [(0, 30), (first_code, 21), (offset, 9)]
  file = writer.seal(stream_of(header[..] + blocks[..] + List.filled(33, (0b11, 8))))
  open(file).codes()
}

test "blocks that overlap, or whose codes are wrong, are refused" {
  expect codes_with_second_block(0x10FFFF, 256).last() == 0x10FFFF
  expect codes_with_second_block(32, 248) fails :bad_offset
  expect codes_with_second_block(each(31, 0x110000), 256) fails :bad_code
}

// Returns how many parts a font has, given its part table. There are 16 bits of records.
fn count_parts(ends: [Int]) -> Int {
  header = [(0, 20), (8, 6), (ends.size, 32), (0, 21)]
  file = writer.seal(stream_of(header[..] + ends.map(end => (end, 8)) + [(0, 16)]))
  open(file).part_count
}

test "parts that are empty, overlap or run past the end are refused" {
  expect count_parts([2, 4, 16]) == 3
  expect count_parts([0, 4, 16]) fails :bad_offset
  expect count_parts([2, each(2, 1), 16]) fails :bad_offset
  expect count_parts([2, 4, 24]) fails :bad_offset
}

fn answer(file: [u8], code: Code) -> Text {
  "{drawn_with_width(file, code) else (0, [])}" catch e { e.name }
}

fn plain_answer(file: [u8], code: Code) -> Text {
  var canvas = [u64(0); max_side]
  {
    font = plain_font.open(file)
    if font.draw(code, edit canvas) is some(width) {
      "({width}, {canvas[..font.cell.height]})"
    } else {
      "(0, [])"
    }
  } catch e {
    e.name
  }
}

test "a font is drawn or refused as in the plain version, whichever bits are flipped" (seed: u32) {
  file = designs.damaged_font(seed, is_narrow: each(false, true))
  for code in 0..42 { expect answer(file, code) == plain_answer(file, code) }
}

test "rows that repeat are drawn from their changes, and damage is met as in the plain version" (
  cell: Cell,
  seed: u32,
) {
  var rng = random.new(seed), row = bitmap.full_row(cell.width)
  rows = List.filled_by(cell.height, _ => {
    if rng.chance(0.3) {
      row ^= rng.next() & rng.next() & rng.next() & bitmap.full_row(cell.width)
    }

    row
  })

  marks: List<Mark> = [Mark { x: 0, y: 0, ink: :patch(bitmap.Shape { width: cell.width, rows }) }]
  file = font_of_a([], marks, depth_limit: 1, cell: cell)
  expect drawn(file) == rows

  var stream = copy file[layout.stream_at..]
  stream[stream.size - 1 - rng.below(min(stream.size, 9))] ^= u8(1) << rng.below(8)
  expect answer(writer.seal(stream), 65) == plain_answer(writer.seal(stream), 65)
}
