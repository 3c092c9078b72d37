// Draws a full-size font as a phone would, with `Font.draw` and no painter, and times that.

import exec
import io
import /src/bitmap { max_side }
import /src/font
import ./program { program }

// This leaves room for a slow machine. Stepping over all the characters before one would take
// several times as long.
const limit = 20us

fn main() {
  _ = exec.output("{program()} invent --count 60000 --size 32 -o sheet.hex", timeout: 60s)
  _ = exec.output("{program()} pack sheet.hex -o packed.font", timeout: 60s)
  bytes = io.read("packed.font")
  packed = font.open(bytes)
  codes = packed.codes()

  // The best pass leaves out the scheduler's pauses.
  var best = forever, canvas = [u64(0); max_side]
  for _ in 0..5 {
    start = Clock.monotonic()
    for code in codes {
      if packed.draw(code, edit canvas) is none { panic("a character is missing") }
    }

    best = min(best, Clock.monotonic() - start)
  }

  Console.print("{codes.size} draws took {best}")
  if best > limit * codes.size { panic("drawing is too slow") }
}
