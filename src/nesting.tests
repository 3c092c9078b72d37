import ./designs { plain_depth, plain_draw, random_design }
import ./marks { pixel, place }
import ./plain/design as plain

test "the check refuses a circle, and one level too many" {
  expect not is_within_limit([[place(0, 0, 0)]], 16)
  expect not is_within_limit([[pixel(0, 0)], [place(2, 0, 0)], [place(1, 0, 0)]], 16)

  three_deep: List<List<Mark>> = [[place(2, 0, 0), place(1, 0, 0)], [place(2, 0, 0)], [pixel(0, 0)]]
  expect is_within_limit(three_deep, 3) and not is_within_limit(three_deep, 2)
  expect is_within_limit([], 1)
}

test "flattening meets the limit, changes no pixel, and leaves a shallow design alone" (
  seed: u32,
  limit: DepthLimit,
) {
  before = plain.Design { ..random_design(seed), depth_limit: limit }
  was_within = before.parts.all(listed => plain_depth(before.parts, listed) <= limit)
  expect is_within_limit(designs.from_plain(before).parts, limit) == was_within

  font = designs.after(before, flatten)
  expect font.parts.all(listed => plain_depth(font.parts, listed) <= limit)
  expect plain_draw(font) == plain_draw(before)
  expect (font == before) == was_within
}
