// Helpers for tests that need bitmaps.

import random
import ./bitmap { Cell, full_row }
import ./design { Mark }
import ./sheet { Character, Sheet }

// Reads a picture such as "#.# .#.", which has a word for each row.
pub fn picture(text: Str) -> List<u64> {
  text.words().map(word => {
    var row = u64(0)
    for x, pixel in word.bytes {
      if pixel == '#' { row |= u64(1) << x }
    }

    row
  })
}

// Returns characters of random pixels, some dense and some sparse, with gaps between their codes.
pub fn noisy_sheet(cell: Cell, count: Size, seed: u32) -> Sheet {
  var rng = random.new(seed), characters = List<Character>(), code = 0
  for _ in 0..count {
    var rows = List.filled(cell.height, full_row(cell.width))
    for _ in 0..rng.below(5) {
      for edit row in rows { row &= rng.next() }
    }

    characters.push(Character { code, rows })
    code += if rng.chance(0.2) { rng.between(2, 9) } else { 1 }
  }

  Sheet { cell, characters }
}

pub fn patch_of(text: Str) -> Mark {
  design.patch(bitmap.crop(picture(text)) else panic("no ink"))
}
