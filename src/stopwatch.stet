// Measures how long one character takes to draw, once a painter has the font.

import random
import ./bitmap { max_side }
import ./font { Font }
import ./painter { Painter }
import ./sheet

// The slowest character is judged by its best pass, which leaves out the scheduler's pauses.
const passes = 3

pub fn time_drawing(packed: Font) -> List<Text> {
  var codes = packed.codes(), rng = random.new(1)
  rng.shuffle(edit codes)  // Text doesn't come in the font's order, which would flatter the caches.

  painter = Painter(packed)
  var best = List.filled(codes.size, forever), total = 0s, canvas = [u64(0); max_side], pixels = 0
  for _ in 0..passes {
    for i, code in codes {
      start = Clock.monotonic()
      _ = painter.draw(code, edit canvas)
      time = Clock.monotonic() - start
      best[i] = min(best[i], time)
      total += time
      pixels += bitmap.pixel_count(canvas[..packed.cell.height])
    }
  }

  slowest = best.find_max_by(time => time) else return ["the font has no characters"]
  [
    "drew {codes.size.with_noun("character")}, with {(pixels / passes).with_noun("pixel")}",
    "mean {(F64(total.micros()) / F64(passes * codes.size)).to_fixed(2)} us",
    "slowest {best[slowest].micros()} us, for U+{sheet.code_text(codes[slowest])}",
  ]
}
