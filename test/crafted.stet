// Runs the built program, $PROGRAM, on small fonts that are crafted to keep it busy. In most,
// every character expands to about as many marks as one may, which takes `Font.draw` some
// milliseconds.

import exec
import io
import random
import /src/bitmap { Cell, max_side }
import /src/design { Design }
import /src/font
import /src/marks { Mark, Patch, pixel, place }
import /src/writer
import ./program { program }

const cell = Cell { width: max_side, height: max_side }

// This part expands to 98,303 marks, and a character may have 139,264.
const heavy = 15

// Returns a font with no characters. Its first part fills the cell, and each later one places the
// one before it twice.
fn doubling_parts() -> Design {
  var made = Design { cell, depth_limit: 16 }, rows = [u64(0); max_side]
  for y in 0..max_side { rows[y] = u64(y + 1) *% 0x9E37_79B9_7F4A_7C15 }
  made.parts.push([marks.patch(Patch(rows, max_side, max_side, cell), 0, 0, edit made.patches)])
  for part in 0..heavy { made.parts.push([place(part, 0, 0), place(part, 0, 0)]) }
  made
}

fn add_character(edit made: Design, code: Int, listed: [Mark]) {
  made.recipes.add(code, (edit all) => all.extend(listed))
}

// The first character of each page is so long that a painter's directory can't note the others.
fn far_apart() -> Design {
  var made = doubling_parts()
  for code in 0..10_000 {
    padding = List.filled(if code % 64 == 0 { 5000 } else { 0 }, pixel(0, 0))
    add_character(edit made, code, padding + [place(heavy, 0, 0)])
  }

  made
}

// Each character also has a placement whose number is too long to take from one word.
fn long_numbers() -> Design {
  var made = doubling_parts()
  made.parts.grow_to(70_000, [pixel(0, 0)])
  for code in 0..10_000 {
    add_character(edit made, code, [place(heavy, 0, 0), place(69_999, 0, 0)])
  }

  made
}

// Each character is on a page of its own, and has too many marks.
fn all_damaged() -> Design {
  var made = doubling_parts()
  for page in 0..10_000 {
    add_character(edit made, 64 * page, List.filled(2, place(heavy, 0, 0)))
  }

  made
}

// Each character takes a few bytes, and is different noise. Packing those pixels again would take
// gigabytes.
fn shifted_noise() -> Design {
  var made = Design { cell, depth_limit: 1 }, rng = random.new(1), rows = [u64(0); max_side]
  for y in 0..48 {
    rows[y] = rng.next() & rng.next() & rng.next() & bitmap.full_row(48)
  }

  made.parts.push([marks.patch(Patch(rows, 48, 48, cell), 0, 0, edit made.patches)])
  for code in 0..50_000 {
    add_character(edit made, code, List.filled_by(3, _ => place(0, rng.below(17), rng.below(17))))
  }

  made
}

// The first third of the parts each place one of the second, and only pay while that has a long
// number. Dissolving one of them gives the next one's a short number.
fn dominoes() -> Design {
  count = 16_384
  var made = Design { cell, depth_limit: 2 }
  for i in 0..count { made.parts.push([place(count + i, 0, 0), pixel(0, 0)]) }
  made.parts.grow_to(3 * count, List.filled_by(6, x => pixel(x, 0)))
  for i in 0..count {
    add_character(
      edit made,
      0x20 + i,
      List.filled(6, place(i, 0, 0))
        + List.filled(5, place(count + i, 0, 0))
        + List.filled(6, place(2 * count + i, 0, 0)),
    )
  }

  made
}

// Parts 2 and 3 are placed very often, and equally, and just one of them can have a short number.
// Each of the last parts stops paying when it gets the number of the one before, and dissolving
// them puts those two ahead by turns. That's enough for `subset` to run out of patience.
fn seesaw() -> Design {
  (count, often) = (16_383, 15_000)
  var made = Design { cell, depth_limit: 2 }, placed = List<Mark>()
  for part in 0..2 * count {
    if part < count - 1 {
      made.parts.push(List.filled_by(9, x => pixel(x, 0)))
    } else {
      bar = Patch([bitmap.full_row(53); max_side], 53, 1, cell)
      made.parts.push([
        place(2 + (part + 1) / 2 % 2, 0, 0),
        pixel(0, 0),
        marks.patch(bar, 0, 0, edit made.patches),
      ])
    }

    times = match part {
      0 => 12 * often
      1 => 2 * often
      2 | 3 => often
      else => if part < count - 1 { 3 } else { 2 }
    }

    placed.grow_by(times, place(part, 0, 0))
  }

  for i, listed in placed.chunks(100).list() { add_character(edit made, 0x20 + i, listed) }
  made
}

fn check(name: Str, made: Design, problem: Str) {
  Console.print("checking {name}")
  file = writer.write(made)
  var canvas = [u64(0); max_side]
  width = font.open(file).draw(0x40, edit canvas) catch _ { none }
  if (width is not none) != problem.is_empty() {
    panic("{name}: the font isn't what it's meant to be")
  }

  io.save("crafted.font", file)
  var text = ""
  for code in made.recipes.codes {
    if Char.of(code) is some(character) and character != '\n' { text.push_char(character) }
  }

  // The text has all of the font's characters but LF, and ends in a fault, so that none is printed.
  io.save("crafted.txt", concat([text, [0xFF]]))
  io.save("whole.txt", text)
  commands: List<Command> = [
    "{program()} unpack crafted.font -o crafted.hex",
    "{program()} time crafted.font",
    "{program()} draw crafted.font 40",
    "{program()} explain crafted.font 40",
    "{program()} subset crafted.font whole.txt -o subset.font",
  ]

  for command in commands {
    ran = exec.run(command, timeout: 10s)
    if ran.error != problem or (ran.output_if_ok() is none) == problem.is_empty() {
      panic("{name}: {ran.error.utf8_lossy()}")
    }
  }

  fault = if problem.is_empty() { "charparts: line 1: the text isn't UTF-8\n" } else { problem }
  set = exec.run("{program()} text crafted.font crafted.txt", timeout: 10s)
  if set.error != fault { panic("{name}: {set.error.utf8_lossy()}") }

  // These two draw nothing, so they don't count a character's marks.
  _ = exec.output("{program()} info crafted.font", timeout: 10s)
  _ = exec.output("{program()} parts crafted.font", timeout: 10s)
}

fn main() {
  check("far apart", far_apart(), "")
  check("long numbers", long_numbers(), "")
  check("dominoes", dominoes(), "")
  check("seesaw", seesaw(), "")
  check("shifted noise", shifted_noise(), "")
  check(
    "all damaged",
    all_damaged(),
    "charparts: the font is damaged: a character has far more marks than pixels\n",
  )
}
