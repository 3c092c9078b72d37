// Draws many characters from one font, several times faster than `Font.draw` does by itself.
//
// A painter draws each part of the library once, as a stamp, and notes where each character's marks
// are. The characters stay packed. Whatever it can't vouch for is left to `Font.draw`, so the two
// always give the same answer, even if the font is damaged.

import cursor/low_bits
import ./bitmap { Canvas, Coordinate, each_row, max_side }
import ./design { max_depth_limit }
import ./directory { Directory }
import ./fields { Fields, Position }
import ./font { Font, MarkHead }
import ./layout { coordinate_bits }
import ./sheet { Code }

// With more zeros than this in its number, a placement might not fit in the 57 bits of one read.
const max_zeros = 15

// How much of the cell some marks take up, how many marks they expand to, and how deep they nest.
data Reach { marks: u32 = 0, width: u8 = 1, height: u8 = 1, depth: u8 = 0 }

// A part's pixels, with those of all the parts in it. `start` is the index of its first row.
data Stamp { start: u32, reach: Reach }

// It fits nowhere, so any character that places it is left to `Font.draw`.
const unusable = Stamp { start: 0, reach: Reach { width: max_side + 1 } }

pub type Painter {
  pub readonly font: Font,
  pub readonly directory: Directory,
  // The first stamp is a single pixel, and the parts' follow.
  stamps: List<Stamp> = [],
  // A canvas's worth of blank rows at each end lets a stamp be read as if it filled the canvas.
  rows: List<u64> = [],
}

// Fails as `Font.codes` does. Other damage is only reported by drawing a character that has it.
pub fn Painter.new(packed: Font) -> Painter {
  var painter = Painter { font: packed, directory: Directory(packed) }
  painter.rows.grow_by(max_side, 0)
  painter.stamps.push(painter.keep([1], Reach {}))
  painter.stamps.grow_by(packed.part_count, unusable)
  var is_tried = List.filled(packed.part_count, false)
  for part in 0..packed.part_count {
    painter.prepare(part, packed.depth_limit, edit is_tried) catch _ {}  // It stays unusable.
  }

  painter.rows.grow_by(max_side, 0)
  painter
}

// Makes the stamps of a part and those in it, down to so many levels.
fn Painter.prepare(edit self, part: Int, levels: Int, edit is_tried: [Bool]) {
  max_depth max_depth_limit + 1

  if levels == 0 or is_tried[part] { return }
  is_tried[part] = true
  var input = @font.part(part), canvas = [u64(0); max_side], reach = Reach {}
  while input.remaining() > 0 {
    head = @font.read_head(edit input, 0, 0)
    if head.kind is :part(inner) { @prepare(inner, levels - 1, edit is_tried) }
    reach = @flip_mark(head, edit input, reach, edit canvas) else return
  }

  if reach.depth < @font.depth_limit {
    @stamps[part + 1] = @keep(canvas[..reach.height], Reach { ..reach, depth: reach.depth + 1 })
  }
}

fn Painter.keep(edit self, rows: [u64], reach: Reach) -> Stamp {
  start = u32.of(@rows.size) else return unusable
  @rows.extend(rows)
  Stamp { start, reach }
}

// Flips a mark's pixels, and returns its reach together with that of the marks before it. Returns
// none if they leave the cell, or expand to too many.
fn Painter.flip_mark(
  self,
  head: MarkHead,
  edit input: Fields,
  before: Reach,
  edit canvas: Canvas,
) -> Reach? {
  MarkHead { x, y, kind } = head
  own = if kind is :patch(width, height) {
    font.flip_patch(edit input, width, x, edit canvas[y..y + height])
    Reach { width: u8(width), height: u8(height) }
  } else {
    stamp = @stamps[if kind is :part(number) { number + 1 } else { 0 }]
    if not @fits(stamp, x, y) { return none }
    for i in 0..stamp.reach.height { canvas[y + i] ^= @rows[stamp.start + i] << x }
    stamp.reach
  }

  marks = 1 + Int(before.marks) + own.marks
  if marks > @font.max_marks() { return none }
  Reach {
    marks: u32(marks),
    width: max(before.width, u8(x + own.width)),
    height: max(before.height, u8(y + own.height)),
    depth: max(before.depth, own.depth),
  }
}

inline fn Painter.fits(self, stamp: Stamp, x: Coordinate, y: Coordinate) -> Bool {
  x + stamp.reach.width <= @font.cell.width and y + stamp.reach.height <= @font.cell.height
}

// Clears the canvas and draws one character on it. Returns false if the font has no such character.
pub simd fn Painter.draw(self, code: Code, edit canvas: Canvas) -> Bool {
  claim never allocates
  claim terminates

  for y in 0..max_side { canvas[y] = 0 }
  marks = @directory.find(@font, code) else return false
  @draw_marks(marks.at, marks.end, edit canvas) or @font.draw(code, edit canvas)
}

// Returns false if the marks may be damaged. A placement or a pixel is taken from one word.
inline fn Painter.draw_marks(self, start: Int, end: Int, edit canvas: Canvas) -> Bool {
  (x_bits, y_bits) = (coordinate_bits(@font.cell.width), coordinate_bits(@font.cell.height))
  order = @font.number_order
  var at = start, marks = 0
  while at < end {
    word = low_bits.peek_at(@font.records.bytes, at)
    x = Int(word & ((u64(1) << x_bits) - 1))
    y = Int((word >> x_bits) & ((u64(1) << y_bits) - 1))
    ink = word >> (x_bits + y_bits)
    marks += 1
    if ink & 3 == 3 {
      at = @draw_patch(at, edit canvas) catch _ { return false }
      continue
    }

    // The zeros are a placement's flag and the start of its number, so a pixel has none.
    zeros = ink.trailing_zeros()
    if zeros > max_zeros { return false }
    top_bit = (1 << (zeros + order)) >> 1
    biased = top_bit + (Int(ink >> (zeros + 1)) & (top_bit - 1))
    at += x_bits + y_bits + if zeros == 0 { 2 } else { 2 * zeros + order }
    stamp = @stamps.get(if zeros == 0 { 0 } else { biased - ((1 << order) - 1) }) else return false
    if not @fits(stamp, x, y) { return false }

    marks += stamp.reach.marks
    @flip_stamp(stamp, x, y, edit canvas)
  }

  at == end and marks <= @font.max_marks()
}

// Every band of the cell is flipped, by blanks if need be, since which ones matter is hard to
// predict.
inline fn Painter.flip_stamp(
  self,
  stamp: Stamp,
  x: Coordinate,
  y: Coordinate,
  edit canvas: Canvas,
) {
  source = @rows[stamp.start - y..][..max_side]
  each_row(@font.cell.height, (row, _) => {
    canvas[row] ^= if u64.wrap(row - y) < u64(stamp.reach.height) { source[row] <<% x } else { 0 }
  })
}

// Draws the patch whose mark starts at this position, and returns where it ends.
fn Painter.draw_patch(self, at: Int, edit canvas: Canvas) -> Position {
  var input = @font.records.after(at - @font.records.at)
  MarkHead { x, y, kind } = @font.read_head(edit input, 0, 0)
  if kind is :patch(width, height) {
    font.flip_patch(edit input, width, x, edit canvas[y..y + height])
  }

  input.at
}
