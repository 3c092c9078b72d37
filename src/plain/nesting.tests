// The plain way to flatten the parts that nest too deep.

import ./design { Design, Mark }

fn depth_above(marks: [Mark], depths: [Int]) -> Int {
  var deepest = 0
  design.each_placed(marks, part => deepest = max(deepest, depths[part]))
  deepest + 1
}

// Brings a design within its limit. A part that places one of the greatest depth allowed gets that
// one's marks instead.
pub fn flatten(edit font: Design) {
  var depths = List.filled(font.parts.size, 0)
  for part in 0..font.parts.size { flatten_part(edit font, part, edit depths) }
}

// A depth of 0 means that the part hasn't been visited yet.
fn flatten_part(edit font: Design, part: Int, edit depths: [Int]) {
  if depths[part] > 0 { return }

  marks = copy font.parts[part]
  design.each_placed(marks, inner => flatten_part(edit font, inner, edit depths))
  font.parts[part] = design.expand(marks, font.parts, inner => depths[inner] == font.depth_limit)
  depths[part] = depth_above(font.parts[part], depths)
}
