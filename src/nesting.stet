// Parts may contain other parts, but never themselves, and never beyond the depth limit.

import ./design { DepthLimit, Design }
import ./marks { Mark }

// Checks the rule. It ends even if the parts place each other in a circle.
pub fn is_within_limit(parts: [List<Mark>], limit: DepthLimit) -> Bool {
  is_layered(parts, measure(parts, limit), limit)
}

// Whether each part in the chain places the next.
pub spec fn is_chain(parts: [List<Mark>], chain: [Int]) -> Bool {
  (every i in 0..chain.size { 0 <= chain[i] < parts.size }) and every i in 1..chain.size {
    any mark in parts[chain[i - 1]] { mark.ink is :part(inner) and inner == chain[i] }
  }
}

// In a library that passes the check, following placements never leads back to a part, and never
// goes through more parts than the limit.
pub proof fn check_is_sound(parts: [List<Mark>], limit: DepthLimit, chain: [Int]) {
  require is_within_limit(parts, limit), is_chain(parts, chain)
  claim chain.size <= limit
  claim every i in 1..chain.size { chain[i] != chain[0] }

  depths = measure(parts, limit)
  prove every i in 0..chain.size { depths[chain[i]] <= depths[chain[0]] - i } by {
    depth_falls(parts, depths, limit, chain, i)
  }
}

proof fn depth_falls(parts: [List<Mark>], depths: [Int], limit: DepthLimit, chain: [Int], i: Int) {
  require is_layered(parts, depths, limit), is_chain(parts, chain), 0 <= i < chain.size
  claim depths[chain[i]] <= depths[chain[0]] - i

  if i > 0 { depth_falls(parts, depths, limit, chain, i - 1) }
}

// Returns each part's depth, provided that they're within the limit. Each pass settles one level.
pub fn measure(parts: [List<Mark>], limit: DepthLimit) -> List<Int> {
  var depths = List.filled(parts.size, 0)
  for _ in 0..limit { depths = parts.map(listed => depth_above(listed, depths)) }
  depths
}

// Whether each part's depth is within the limit, and above those of the parts that it places.
fn is_layered(parts: [List<Mark>], depths: [Int], limit: DepthLimit) -> Bool {
  depths.size == parts.size and every part in 0..parts.size {
    1 <= depths[part] <= limit and parts[part].all(mark => {
      if mark.ink is :part(inner) {
        0 <= inner < parts.size and depths[inner] < depths[part]
      } else {
        true
      }
    })
  }
}

fn depth_above(listed: [Mark], depths: [Int]) -> Int {
  var deepest = 0
  design.each_placed(listed, part => deepest = max(deepest, depths[part]))
  deepest + 1
}

// Brings a design within its limit. A part that places one of the greatest depth allowed gets that
// one's marks instead.
pub fn flatten(edit font: Design) {
  var depths = List.filled(font.parts.size, 0)
  for part in 0..font.parts.size { flatten_part(edit font, part, edit depths) }
}

// A depth of 0 means that the part hasn't been visited yet.
fn flatten_part(edit font: Design, part: Int, edit depths: [Int]) {
  if depths[part] > 0 { return }

  listed = copy font.parts[part]
  design.each_placed(listed, inner => flatten_part(edit font, inner, edit depths))
  font.parts[part] = design.expand(listed, font.parts, inner => depths[inner] == font.depth_limit)
  depths[part] = depth_above(font.parts[part], depths)
}
