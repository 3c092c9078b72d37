// Measures how long one character takes to draw.

import random
import ./bitmap { max_side }
import ./font { Font }
import ./sheet

// The slowest character is judged by its best pass, which leaves out the scheduler's pauses.
const passes = 3

pub fn time_drawing(packed: Font) -> List<Text> {
  var codes = packed.codes(), rng = random.new(1)
  rng.shuffle(edit codes)  // Text doesn't come in the font's order, which would flatter the caches.

  var times = List.filled(codes.size, List<Duration>()), canvas = [u64(0); max_side], pixels = 0
  for _ in 0..passes {
    for i, code in codes {
      start = Clock.monotonic()
      _ = packed.draw(code, edit canvas)
      times[i].push(Clock.monotonic() - start)
      pixels += bitmap.pixel_count(canvas)
    }
  }

  total_micros = times.sum(tries => tries.sum(time => time.micros()))
  best = times.map(tries => tries.min() else panic("there's at least one pass"))
  slowest = best.find_max_by(time => time) else return ["the font has no characters"]
  [
    "drew {codes.size.with_noun("character")}, with {(pixels / passes).with_noun("pixel")}",
    "mean {(F64(total_micros) / F64(passes * codes.size)).to_fixed(1)} us",
    "slowest {best[slowest].micros()} us, for U+{sheet.code_text(codes[slowest])}",
  ]
}
