import random
import ./pictures { picture }
import ./plain/corrections as plain_corrections
import ./plain/design as plain { pixel }

const cell = Cell { width: 32, height: 32 }

// Also checks that the quote is the plain version's price for the marks.
fn spelled(rows: [u64], in_cell: Cell = cell) -> List<plain.Mark> {
  var ink = [u64(0); 2 * max_side], found = List<Mark>(), patches = List<Patch>()
  ink[..rows.size].copy_from(rows)
  quoted = quote(ink, in_cell)
  spell(ink, quoted, in_cell, edit found, edit patches)
  written = pictures.plain_marks(found, patches)
  expect quoted.bits == plain_corrections.bits(written, in_cell)
  written
}

test "a stray pixel is listed, and dense ink is one patch" {
  expect spelled([0, 0]) == []
  expect spelled(picture("#....#")) == [pixel(0, 0), pixel(5, 0)]
  expect spelled(picture("###..................# ###"))
    == [pictures.patch_of("### ###"), pixel(21, 0)]
  expect spelled(picture("#.#.#.#")) == [pictures.patch_of("#.#.#.#")]
}

test "ink is spelled as in the plain version" (in_cell: Cell, seed: u32) {
  var rng = random.new(seed), rows = copy pictures.noisy_sheet(in_cell, 1, seed).characters[0].rows
  for y in 1..rows.size {
    if rng.chance(0.6) {
      rows[y] = if rng.chance(0.7) { rows[y - 1] } else { 0 }
    }
  }

  expect spelled(rows, in_cell) == plain_corrections.spell(rows, in_cell)
}
