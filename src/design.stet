// A design says how each character is drawn. The search edits it, and the writer turns it to bits.

import ./bitmap { Cell, Side }
import ./marks { Mark, Patch }
import ./prices
import ./sheet { Code }
import ./sizes { bits_in, library_total, total, weigh }

pub const max_depth_limit = 16
pub const max_order = 15

pub type DepthLimit = Int where 1 <= it <= max_depth_limit

// The first 2^order parts have the shortest numbers, and each doubling after that takes 2 more
// bits.
pub type Order = Int where 0 <= it <= max_order

// Every character's marks, one after another. `ends` says where each character's stop.
pub data Recipes { codes: List<u32> = [], ends: List<Size> = [], marks: List<Mark> = [] }

pub fn Recipes.count(self) -> Size { @codes.size }

// Whether each character has an end, and each mark belongs to a character.
pub fn Recipes.is_whole(self) -> Bool {
  @ends.size == @codes.size and @ends.is_sorted() and (@ends.last() else 0) == @marks.size
}

// Adds a character. `add_marks` puts its marks at the end of everyone's, which saves a copy.
pub inline fn Recipes.add<E>(edit self, code: Code, add_marks: fn(edit List<Mark>) fails E) {
  add_marks(edit @marks)
  @codes.push(u32(code))
  @ends.push(@marks.size)
}

pub fn Recipes.code_of(self, index: Int) -> Code { Int(@codes[index]) }

pub fn Recipes.start_of(self, index: Int) -> Size {
  if index == 0 { 0 } else { @ends[index - 1] }
}

pub fn Recipes.marks_of(self, index: Int) -> [Mark] {
  claim result == sizes.listed_in(self, index)

  @marks[@start_of(index)..@ends[index]]
}

pub data Design {
  cell: Cell,
  depth_limit: DepthLimit,
  number_order: Order = 0,
  patches: List<Patch> = [],
  parts: List<List<Mark>> = [],
  recipes: Recipes = Recipes {},
  // Each character's width. If this is empty, they're all as wide as the cell.
  widths: List<u8> = [],
}

pub fn Design.width_of(self, index: Int) -> Side {
  if @widths.is_empty() { @cell.width } else { Int(@widths[index]) }
}

// Takes each character's width. They're only kept if one is narrower than the cell, so that other
// fonts have no table of widths.
pub fn Design.set_widths(edit self, take widths: List<u8>) {
  @widths = if widths.all(width => width == @cell.width) { [] } else { widths }
}

pub inline fn Design.mark_bits(self, mark: Mark) -> Int {
  claim result == weigh(bits_in(self), mark.ink)

  match mark.ink {
    :part(number) => prices.placement_bits(number, @cell, @number_order)
    :pixel => prices.pixel_bits(@cell)
    :patch(number) => @patches[number].bits
  }
}

pub fn Design.marks_bits(self, listed: [Mark]) -> Int {
  claim result == total(bits_in(self), listed)

  listed.sum(mark => @mark_bits(mark))
}

// Returns how many placements each part has, in characters and in other parts.
pub fn Design.placement_counts(self) -> List<Int> {
  claim result == sizes.placements(self)

  var counts = @library_counts()
  count_placed(@recipes.marks, 1, edit counts)
  counts
}

// Returns how many placements each part has in other parts.
pub fn Design.library_counts(self) -> List<Int> {
  claim result.size == @parts.size
  claim every part in 0..result.size { result[part] == library_total(:placements(part), @parts) }

  var counts = List.filled(@parts.size, 0)
  for done, listed in @parts {
    invariant every part in 0..counts.size {
      counts[part] == library_total(:placements(part), @parts[..done])
    }

    count_placed(listed, 1, edit counts)
  }

  counts
}

// Adds `weight` to a part's count for each placement of it.
pub inline fn count_placed(listed: [Mark], weight: Int, edit counts: List<Int>) {
  claim counts.size == old counts.size
  claim every part in 0..counts.size {
    counts[part] == (old counts)[part] + weight * total(:placements(part), listed)
  }

  for mark in listed {
    if mark.ink is :part(part) { counts[part] += weight }
  }
}

pub fn each_placed(listed: [Mark], visit: fn(Int)) {
  for mark in listed {
    if mark.ink is :part(part) { visit(part) }
  }
}

// Replaces each placement of a chosen part by that part's own marks, which draw the same pixels.
pub fn expand(listed: [Mark], parts: [List<Mark>], is_chosen: fn(Int) -> Bool) -> List<Mark> {
  var expanded = List<Mark>()
  for mark in listed {
    if mark.ink is :part(part) and is_chosen(part) {
      for inner in parts[part] { expanded.push(inner.moved_to(mark)) }
    } else {
      expanded.push(mark)
    }
  }

  expanded
}

// Keeps just these parts, in this order. The others are dissolved: their marks are written wherever
// they were placed.
pub fn Design.keep_only(edit self, kept: [Int]) {
  var numbers: List<u32?> = List.filled(@parts.size, none)
  for number, part in kept { numbers[part] = u32(number) }

  var rewritten = List<Mark>(), start = 0
  rewritten.reserve(@recipes.marks.size + @recipes.marks.size / 8)
  for edit end in @recipes.ends {
    rewrite(@recipes.marks[start..end], 0, 0, @parts, numbers, edit rewritten)
    (start, end) = (end, rewritten.size)
  }

  @recipes.marks = rewritten
  @parts = kept.map(part => {
    var listed = List<Mark>()
    rewrite(@parts[part], 0, 0, @parts, numbers, edit listed)
    listed
  })
}

// Writes the marks of a character, or of a part that's placed at x and y.
fn rewrite(
  listed: [Mark],
  x: u8,
  y: u8,
  parts: [List<Mark>],
  numbers: [u32?],
  edit out: List<Mark>,
) {
  for mark in listed {
    moved = Mark { ..mark, x: x + mark.x, y: y + mark.y }
    :part(part) = mark.ink else {
      out.push(moved)
      continue
    }

    if numbers[part] is some(number) {
      out.push(Mark { ..moved, ink: :part(number) })
    } else {
      rewrite(parts[part], moved.x, moved.y, parts, numbers, edit out)
    }
  }
}
