import ./design { pixel, place }
import ./designs { plain_depth, plain_draw, random_design }

test "the check refuses a circle, and one level too many" {
  expect not is_within_limit([[place(0, 0, 0)]], 16)
  expect not is_within_limit([[pixel(0, 0)], [place(2, 0, 0)], [place(1, 0, 0)]], 16)

  three_deep: List<List<Mark>> = [[place(2, 0, 0), place(1, 0, 0)], [place(2, 0, 0)], [pixel(0, 0)]]
  expect is_within_limit(three_deep, 3) and not is_within_limit(three_deep, 2)
  expect is_within_limit([], 1)
}

test "flattening meets the limit, changes no pixel, and leaves a shallow design alone" (
  seed: u32,
  limit: DepthLimit,
) {
  before = Design { ..random_design(seed), depth_limit: limit }
  was_within = before.parts.all(marks => plain_depth(before.parts, marks) <= limit)
  expect is_within_limit(before.parts, limit) == was_within

  var font = copy before
  flatten(edit font)
  expect font.parts.all(marks => plain_depth(font.parts, marks) <= limit)
  expect plain_draw(font) == plain_draw(before)
  expect (font == before) == was_within
}
