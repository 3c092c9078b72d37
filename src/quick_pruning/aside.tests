import /src/designs { from_plain }
import /src/plain/design as plain { Recipe, pixel }

test "an offset's width is exact, even if the font's size is near a power of two" {
  for placements in 0..80 {
    var font = from_plain(plain.Design {
      cell: Cell { width: 64, height: 64 },
      depth_limit: 1,
      parts: [[pixel(0, 0)]],
      recipes: List.filled_by(placements, code => Recipe {
        code: 3 * code,
        marks: List.filled(5, plain.place(0, 0, 0)) + [pixel(1, 1)],
      }),
    })

    width = writer.find_offsets(font).width
    aside = set_aside(edit font)
    expect aside.entry_bits(font) == width
  }
}
