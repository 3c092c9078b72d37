import random
import ./bitmap { Cell }
import ./designs { font_of_a }
import ./intake
import ./invent { invent }
import ./layout
import ./pictures { cut_up, drawn_sheet, narrowed, noisy_sheet }
import ./plain/design as plain { Mark, pixel, place }
import ./plain/pack as plain_pack
import ./plain/sheet as plain_sheet
import ./sheet { Sheet }

test "noise of any size is drawn as given" (cell: Cell, depth_limit: DepthLimit, seed: u32) {
  noise = noisy_sheet(cell, 3, seed)
  given = each(noise, narrowed(noise, seed))
  expect drawn_sheet(pack(cut_up(given), depth_limit)) == given
}

test "the check notices a wrong pixel, a missing or extra character, and a broken file" {
  given = invent(5, 16, 1)
  file = pack(cut_up(given), 4)
  var retouched = copy given
  retouched.characters[4].rows[15] ^= 1 << 15
  expect broken_rule(file, cut_up(retouched), 4) == :draws_as_given
  expect broken_rule(file, cut_up(invent(each(4, 6), 16, 1)), 4) == :draws_as_given
  expect broken_rule(file[1..], cut_up(given), 4) == :is_readable
}

// Checks a font whose one character is a single pixel.
fn check_dot(parts: List<List<Mark>>, mark: Mark) -> Rule? {
  given = intake.read_all("size 8x1\n41:80")
  broken_rule(font_of_a(parts, [mark], depth_limit: 1, cell: given.cell), given, 4)
}

test "the check notices a wrong code, width or cell" {
  file = pack(intake.read_all("size 8x1\n41:80"), 4)
  other = each("size 8x1\n42:80", "size 8x1\n41/7:80", "size 7x1\n41:80", "size 8x2\n41:8000")
  expect broken_rule(file, intake.read_all(other), 4) == :draws_as_given
}

test "the check notices bytes that no account covers" {
  given = intake.read_all("size 8x1\n41:80")
  file = pack(given, 4)
  expect broken_rule(writer.seal(concat([file[layout.stream_at..], [0]])), given, 4)
    == :has_counted_size
}

test "the check notices a part that doesn't pay" {
  expect check_dot([], pixel(0, 0)) is none
  expect check_dot([[pixel(0, 0)]], each(place(0, 0, 0), pixel(0, 0))) == :every_part_pays
}

test "the check notices a part that contains itself, even if no character uses it" {
  expect check_dot([[place(0, 0, 0)]], pixel(0, 0)) == :nests_within_limit
}

test "an invented font draws as given, and would be longer without any one of its parts" {
  given = invent(150, each(16, 24), 3)
  written = unpack.read_back(pack(cut_up(given), 4))
  expect designs.plain_draw(written) == given.characters.map(character => character.rows)
  expect written.parts.size > 20
  for part in 0..written.parts.size { expect designs.growth_without(written, part) > 0 }
}

// Returns characters that are each two earlier ones side by side, or overlapping, so that groups
// recur at many levels.
fn self_similar_sheet(cell: Cell, seed: u32) -> Sheet {
  var rng = random.new(seed), bitmaps = List.filled(3, cell.blank())
  for edit rows in bitmaps {
    for y in 0..min(3, cell.height) { rows[y] = rng.next() & bitmap.full_row(min(3, cell.width)) }
  }

  for _ in 0..20 {
    var rows = copy bitmaps[rng.below(bitmaps.size)]
    added = bitmaps[rng.below(bitmaps.size)]
    (right, down) = (rng.below(cell.width), rng.below(cell.height))
    for y in down / 2..cell.height {
      rows[y] |= (added[y - down / 2] <<% (right / 2)) & bitmap.full_row(cell.width)
    }

    bitmaps.push(rows)
  }

  // Each comes three times, so that more of the groups pay.
  Sheet {
    cell,
    characters: List.filled_by(3 * bitmaps.size, code => sheet.Character {
      code,
      width: cell.width,
      rows: bitmaps[code / 3],
    }),
  }
}

test "the spec's rules hold where groups recur at many levels" (cell: Cell, seed: u32) {
  limit = 1 + Int(seed % 3)
  given = self_similar_sheet(cell, seed)
  written = unpack.read_back(pack(cut_up(given), limit))
  expect designs.plain_draw(written) == given.characters.map(character => character.rows)
  for part, marks in written.parts {
    expect designs.growth_without(written, part) > 0
    expect designs.plain_depth(written.parts, marks) <= limit
  }
}

test "parts nest as deep as the limit lets them" {
  limit = each(1..=3)
  parts = unpack.read_back(
    pack(cut_up(self_similar_sheet(Cell { width: 64, height: 64 }, 1)), limit)
  ).parts
  expect parts.map(marks => designs.plain_depth(parts, marks)).max() == limit
}

fn expect_plain_font(given: Sheet, depth_limit: DepthLimit) {
  expect pack(cut_up(given), depth_limit)
    == plain_pack.pack(plain_sheet.parse(given.to_text()), depth_limit)
}

test "an invented script packs to the plain version's bytes" {
  expect_plain_font(invent(200, each(16, 23, 32, 48, 64), 5), 4)
}

test "noise packs to the plain version's bytes" (cell: Cell, limit: DepthLimit, seed: u32) {
  expect_plain_font(noisy_sheet(cell, min(40, 1 + 2000 / (cell.width * cell.height)), seed), limit)
}

test "groups at many levels pack to the plain version's bytes" (cell: Cell, seed: u32) {
  expect_plain_font(self_similar_sheet(cell, seed), 1 + Int(seed % 3))
}

test "a script with widths packs to the plain version's bytes, and every part is worth keeping" {
  given = narrowed(invent(150, each(16, 23), 5), 1)
  expect_plain_font(given, 4)
  written = unpack.read_back(pack(cut_up(given), 4))
  expect written.parts.size > 5
  for part in 0..written.parts.size { expect designs.growth_without(written, part) > 0 }
}

test "widths change no part or mark, and cost under a byte a character" {
  given = narrowed(invent(2000, each(16, 64), 5), 1)
  var padded = copy given
  for edit character in padded.characters { character.width = given.cell.width }

  (file, padded_file) = (pack(cut_up(given), 4), pack(cut_up(padded), 4))
  expect file.size - padded_file.size < 2000
  expect Design { ..unpack.to_design(font.open(file)), widths: [] }
    == unpack.to_design(font.open(padded_file))
}
