// Shows bitmaps in a terminal.

import ./bitmap { Side, has_pixel }

// Each line shows two rows, in half blocks, so that pixels come out about square.
pub fn blocks(rows: [u64], width: Side) -> List<Text> {
  rows.chunks(2).map(pair => {
    var line = ""
    add_blocks(pair, width, edit line)
    line
  })
}

// Adds the blocks that show two rows, or a bitmap's odd last one.
pub fn add_blocks(pair: [u64], width: Side, edit line: Text) {
  for x in 0..width {
    line.add(block(has_pixel(pair, x, 0), pair.size > 1 and has_pixel(pair, x, 1)))
  }
}

table block(upper: Bool, lower: Bool) -> Str {
  true  | true  => "█"
  true  | false => "▀"
  false | true  => "▄"
  false | false => " "
}

expect blocks([0b0011, 0b0101, 0b1000], 4) == ["█▀▄ ", "   ▀"]
