// Draws a million characters from a font, one at a time and in shuffled order.

import io
import random
import /src/bitmap { max_side }
import /src/font
import /src/painter { Painter }

const draws = 1_000_000

fn main() {
  [path] = Env.args() else panic("usage: draw FONT")
  bytes = io.read("{path}")
  packed = font.open(bytes)
  painter = Painter(packed)
  var codes = packed.codes(), rng = random.new(1), canvas = [u64(0); max_side], digest = u64(0)
  rng.shuffle(edit codes)
  for first in 0..draws by codes.size {
    for i, code in codes.first_items(draws - first) {
      _ = painter.draw(code, edit canvas)
      digest = digest *% 31 +% canvas[i % max_side]
    }
  }

  Console.print(digest.hex(16))
}
