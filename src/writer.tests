import ./design { Recipe, pixel, place }
import ./pictures { patch_of }

// Returns a mark's fields as they're written, with the first bit on the left.
fn fields(mark: Mark) -> Text {
  var words = List<Text>()
  put_mark(mark, Cell { width: 8, height: 4 }, 1, (value, width) => {
    words.push(List.filled_by(width, i => "{(value >> i) & 1}").join(""))
  })

  words.join(" ")
}

test "each kind of mark, worked by hand" {
  expect fields(pixel(1, 2)) == "100 01 10"
  expect fields(place(1, 0, 0)) == "000 00 0 1 1"
  expect fields(place(3, 0, 0)) == "000 00 0 01 10"
  expect fields(patch_of("#. .#")) == "000 00 11 100 10 0 10 01"
  expect fields(patch_of("#....# #....# #....# #....."))
    == "000 00 11 101 11 1 1 1 1000 1 01 0 0 1 0 1 01"
}

expect [0, 3, 4, 11, 12].map(number => number_bits(number, 2)) == [3, 3, 5, 5, 7]

test "a whole font, worked by hand" {
  font = Design {
    cell: Cell { width: 2, height: 2 },
    depth_limit: 3,
    parts: [[pixel(1, 0)]],
    recipes: [Recipe { code: 65, marks: [place(0, 0, 1)] }],
  }

  // The part takes 4 bits and the character 12, so an offset takes 5.
  header = [(1, 6), (1, 6), (2, 4), (0, 4), (5, 6), (1, 32), (1, 21)]
  rest = [(4, 5), (65, 21), (4, 5), (0b0101, 4), (1, 1), (0b000100_1, 7), (0b1010, 4)]
  var expected = low_bits.Writer.new()
  for (value, width) in header { expected.put(value, width) }
  for (value, width) in rest { expected.put(value, width) }
  expect write(font).starts_with("CHP1") and write(font)[8..] == expected.finish()
}
