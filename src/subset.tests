import random
import ./bitmap { Cell }
import ./design { DepthLimit }
import ./designs { stream_of }
import ./invent { invent }
import ./layout
import ./pack
import ./pictures { cut_up, drawn_sheet, narrowed, noisy_sheet, parse, patch_of }
import ./plain/design as plain { Recipe, pixel, place }
import ./plain/ledger as plain_ledger
import ./plain/writer as plain_writer
import ./sheet { Sheet }

fn kept_of(file: [u8], codes: [Code]) -> List<u8> { keep(Painter(font.open(file)), codes) }

// Picks one of the codes, and any share of the others.
fn some_of(codes: [Code], seed: u32) -> List<Code> {
  var rng = random.new(seed)
  (certain, share) = (codes[rng.below(codes.size)], rng.float())
  var picked = List<Code>()
  for code in codes {
    if code == certain or rng.chance(share) { picked.push(code) }
  }

  picked
}

// Expects the subset to have just these characters, and a library that keeps the spec's rules.
fn expect_subset(file: [u8], codes: [Code]) {
  (whole, small) = (font.open(file), kept_of(file, codes))
  characters = codes.map(code => unpack.character_of(whole, code) else panic("the font has it"))
  expect drawn_sheet(small) == Sheet { cell: whole.cell, characters }

  written = unpack.read_back(small)
  expect written.depth_limit == whole.depth_limit
  expect plain_writer.write(written) == small
  for part, listed in written.parts {
    expect designs.growth_without(written, part) > 0
    expect designs.plain_depth(written.parts, listed) <= whole.depth_limit
  }

  expect kept_of(small, codes) == small
}

test "a subset of an invented script keeps the parts that still pay" {
  script = invent(300, each(16, 24), 3)
  file = pack.pack(cut_up(each(script, narrowed(script, 1))), each(1, 4))
  codes = font.open(file).codes()
  expect_subset(file, codes[100..200])
  expect 0 < font.open(kept_of(file, codes[100..200])).part_count < font.open(file).part_count
  expect kept_of(file, codes) == file
}

test "any subset of noise is drawn as given" (cell: Cell, depth_limit: DepthLimit, seed: u32) {
  file = pack.pack(cut_up(narrowed(noisy_sheet(cell, 4, seed), seed)), depth_limit)
  expect_subset(file, some_of(font.open(file).codes(), seed))
}

test "any characters that a damaged font can draw make a sound one" (seed: u32) {
  file = designs.damaged_font(seed, is_narrow: each(false, true))
  painter = Painter(font.open(file)) catch _ { return }
  codes = painter.font.codes().filter(code => {
    (unpack.character_of(painter.font, code) catch _ { none }) is not none
  })

  if not codes.is_empty() { expect_subset(file, some_of(codes, seed)) }
}

test "a part is kept if it pays, even if only another part places it" {
  (wanted, unwanted) = (patch_of("#.##.#.# .#..###. ##.#..##"), patch_of("###.#..# #..#.##."))
  file = plain_writer.write(plain.Design {
    cell: Cell { width: 32, height: 16 },
    depth_limit: 2,
    parts: [[unwanted], [wanted], List.filled_by(4, i => place(1, 8 * i, 0))],
    recipes: List.filled_by(8, code => Recipe { code, marks: [place(code / 4 * 2, 0, code)] }),
  })

  expect unpack.read_back(kept_of(file, [4, 5, 6, 7])).parts
    == [[wanted], List.filled_by(4, i => place(0, 8 * i, 0))]
  expect unpack.read_back(kept_of(file, [4])).parts == [[wanted]]
  expect unpack.read_back(kept_of(file, [0])).parts == []
}

test "a subset keeps the parts that plain pruning does, however many rounds that takes" (
  seed: u32,
) {
  var expected = designs.marginal_design(seed, 7)
  file = plain_writer.write(expected)
  plain_ledger.prune(edit expected)
  expect kept_of(file, font.open(file).codes()) == plain_writer.write(expected)
}

test "a damaged part that isn't needed is left behind" {
  // It places itself, places a part that the font lacks, or leaves the cell.
  damaged = each(place(0, 0, 0), place(7, 0, 0), pixel(3, 0))
  file = plain_writer.write(plain.Design {
    cell: Cell { width: 3, height: 1 },
    depth_limit: 4,
    parts: [[damaged], [pixel(1, 0)]],
    recipes: List.filled_by(2, code => Recipe { code, marks: [place(code, 0, 0)] }),
  })

  expect kept_of(file, [1]) == pack.pack(cut_up(parse("size 3x1\n1:40")), 4)
}

test "the cell stays, and there's a table of widths only if it's needed" {
  file = pack.pack(cut_up(parse("size 9x1\n41:8080\n69/2:80\n")), 4)
  expect drawn_sheet(kept_of(file, [0x69])) == parse("size 9x1\n69/2:80\n")
  expect not font.open(kept_of(file, [0x41])).has_widths
}

// Returns an 8x1 font whose one character is a patch of the whole cell. Its row is written as these
// bits, which say how it differs from a blank one.
fn font_with_changes(changes: Int, bits: Int) -> List<u8> {
  patch_bits = 9 + bits
  writer.seal(stream_of([
    (7, layout.side_bits),
    (0, layout.side_bits + layout.depth_bits + layout.order_bits + layout.offset_width_bits),
    (0, layout.part_count_bits),
    (1, layout.code_bits),
    (0x41, layout.code_bits),
    (0b11 + 4 * patch_bits, 8),  // No code is skipped, and the marks have this length.
    (0b1_111_11_000, 9),
    (changes, bits),
  ]))
}

test "a patch that's longer than it need be is copied at its shortest" {
  // Its pixels would be shorter written out, or its groups are marked as changed though they
  // aren't.
  (changes, row) = each((0b1001_1_1011_1_1, "D9"), (0b0000_1_0000_1_1, "00"))
  file = font_with_changes(changes, 11)
  expect drawn_sheet(file) == parse("size 8x1\n41:{row}")
  expect_subset(file, [0x41])
}

// Checks a file that's meant to be the A of a font that has an A and a B.
fn check_a(file: [u8]) -> Rule? {
  whole = pack.pack(cut_up(parse("size 8x1\n41/4:80\n42:80")), 4)
  broken_rule(file, Painter(font.open(whole)), [0x41])
}

test "the check notices a wrong pixel, width, code or cell, and an extra character" {
  wrong = each("8x1\n41/4:40", "8x1\n41:80", "8x1\n42:80", "7x1\n41/4:80", "8x1\n41/4:80\n42:80")
  expect check_a(pack.pack(cut_up(parse("size {wrong}")), 4)) == :draws_as_given
}

test "the check notices another depth limit, a part that doesn't pay and a broken file" {
  right = plain.Design {
    cell: Cell { width: 8, height: 1 },
    depth_limit: 4,
    recipes: [Recipe { code: 0x41, marks: [pixel(0, 0)], width: 4 }],
  }

  expect check_a(plain_writer.write(right)) is none
  expect check_a(plain_writer.write(plain.Design { ..right, depth_limit: each(3, 5) }))
    == :nests_within_limit
  expect check_a(plain_writer.write(plain.Design { ..right, parts: [[pixel(0, 0)]] }))
    == :every_part_pays
  expect check_a(plain_writer.write(right)[1..]) == :is_readable
}

test "a tab, a lone CR and a later byte order mark are characters, in any order and number" {
  file = pack.pack(cut_up(parse("size 1x1\n9:80\nA:80\nD:80\n20:00\n41:80\nFEFF:80")), 4)
  painter = Painter(font.open(file))
  expect subset(painter, "\u{FEFF}A\r\n\nA\n") == keep(painter, [0x41])
  expect subset(painter, each("\t \u{FEFF}\r", "\u{FEFF}\u{FEFF}\r\r\n  \t\n\t"))
    == keep(painter, [0x9, 0xD, 0x20, 0xFEFF])
}
