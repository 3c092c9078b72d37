// Runs the built program, $PROGRAM, on sheets in which dropping one part makes the next stop
// paying, hundreds or thousands of times over.

import exec
import io
import random { Rng }
import /src/bitmap { Cell, Side, max_side }
import /src/font
import /src/prices
import /src/sheet { Character, Sheet }
import ./program { program }

const first_code = 0x10000

// Each command takes about a second at most, so this leaves room for a slow machine.
const limit = 15s

// Returns characters of five random dots each.
fn dots() -> Sheet {
  var rng = random.new(6)
  sheet_of(Cell { width: 32, height: 32 }, List.filled_by(60_000, _ => {
    var rows = List.filled(32, u64(0))
    for _ in 0..5 { rows[rng.below(32)] |= u64(1) << rng.below(32) }
    rows
  }))
}

// Returns a sheet that has so many scribbles three times each, and then so many more twice each.
fn scribbles(cell: Cell, width: Side, height: Side, thrice: Int, twice: Int) -> Sheet {
  var rng = random.new(1), seen = Set<List<u64>>(), bitmaps = List<List<u64>>()
  while seen.size < thrice + twice {
    rows = scribble(cell, width, height, edit rng) else continue
    if seen.has(rows) { continue }

    bitmaps.grow_by(if seen.size < thrice { 3 } else { 2 }, rows)
    seen.add(rows)
  }

  sheet_of(cell, bitmaps)
}

// Returns noise of this size, unless it's in pieces, or shorter as changes between rows.
fn scribble(cell: Cell, width: Side, height: Side, edit rng: Rng) -> List<u64>? {
  var rows = [u64(0); max_side], is_one_piece = true
  for y in 0..height { rows[y] = rng.next() & bitmap.full_row(width) }
  bitmap.each_piece(rows, height, (frame, _) => {
    if frame.width != width or frame.height != height { is_one_piece = false }
  })

  plain_bits = prices.whole_patch_bits(bitmap.Shape { width, rows: rows[..height] }, cell)
  if not is_one_piece or prices.patch_bits(rows, width, height, cell) < plain_bits { return none }
  copy rows[..cell.height]
}

fn sheet_of(cell: Cell, bitmaps: [List<u64>]) -> Sheet {
  Sheet {
    cell,
    characters: List.filled_by(bitmaps.size, i => Character {
      code: first_code + i,
      width: cell.width,
      rows: bitmaps[i],
    }),
  }
}

// Packs a sheet's characters from `start` on as whole.font, and returns its size.
fn pack(given: Sheet, start: Int = 0) -> Int {
  io.save("sheet.hex", Sheet { cell: given.cell, characters: given.characters[start..] }.to_text())
  _ = exec.output("{program()} pack sheet.hex -o whole.font", timeout: limit)
  checked_size("whole.font", given.characters[start..])
}

// Returns the size of the subset of whole.font that has these characters.
fn subset(characters: [Character]) -> Int {
  var text = ""
  for character in characters {
    text.push_char(Char.of(u32(character.code)) else panic("it's a character"))
  }

  io.save("text.txt", text)
  _ = exec.output("{program()} subset whole.font text.txt -o subset.font", timeout: limit)
  checked_size("subset.font", characters)
}

// Returns a font's size, once it's seen to draw these characters as they were given.
fn checked_size(path: Path, characters: [Character]) -> Int {
  bytes = io.read(path)
  packed = font.open(bytes)
  var canvas = [u64(0); max_side]
  for character in characters {
    width = packed.draw(character.code, edit canvas)
    if width != character.width or canvas[..character.rows.size] != character.rows {
      panic("a character isn't drawn as given")
    }
  }

  bytes.size
}

fn expect_at_most(name: Str, size: Int, most: Int) {
  Console.print("{name} takes {size} bytes")
  if size > most { panic("{name} should take at most {most}") }
}

// Removes some characters from a sheet, and from a text that has all of them. Both have to stay
// quick, and the subset mustn't be larger than the font that's packed from those characters.
fn check_removing(name: Str, given: Sheet, counts: [Int]) {
  _ = pack(given)
  sizes = counts.map(count => subset(given.characters[count..]))
  for i, count in counts {
    expect_at_most("{name}, less {count}", sizes[i], pack(given, start: count))
  }
}

// The sizes are what pruning a round at a time comes to, however many rounds that takes.
fn main() {
  dotted = dots()
  _ = pack(dotted)
  expect_at_most("a subset of dots", subset(dotted.characters[..6300]), 50_010)

  scribbled = scribbles(Cell { width: 16, height: 16 }, 6, 10, 16_384, 30_000)
  _ = pack(scribbled)
  expect_at_most("a subset of scribbles", subset(scribbled.characters[3..]), 1_081_518)
  expect_at_most("a sheet of scribbles", pack(scribbled, start: 3), 1_081_518)

  // A scribble that's placed twice only just pays, at these sizes.
  check_removing(
    "16,384 at 24x24",
    scribbles(Cell { width: 24, height: 24 }, 12, 5, 16_384, 32_000),
    [1, 30],
  )
  check_removing("32,768 at 8x9", scribbles(Cell { width: 8, height: 9 }, 7, 9, 32_768, 60_000), [
    2, 3000,
  ])
  check_removing(
    "32,770 at 12x12",
    scribbles(Cell { width: 12, height: 12 }, 6, 10, 32_770, 50_000),
    [6, 7],
  )
}
