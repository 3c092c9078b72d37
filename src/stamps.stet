// Keeps each part's pixels as a stamp, so that a placement is drawn in one step, however many marks
// it expands to. Making the stamps and drawing with them take time in proportion to the bits read.

part proofs/stamps

import cursor/low_bits
import ./bitmap { Canvas, Coordinate, Frame, each_row, is_row_among, max_side }
import ./design
import ./fields { Fields, Position }
import ./figures { Figure, bounds, is_flipped, is_inked, mark_at, marks_in }
import ./font { Font, MarkHead }
import ./layout { coordinate_bits }

// With more zeros than this in its number, a placement might not fit in the 57 bits of one read.
const max_zeros = 15

// How much of the cell some marks take up, and how many marks they expand to.
data Reach { marks: u32 = 0, width: u8 = 1, height: u8 = 1 }

// A part's pixels, with those of all the parts in it. `start` is the index of its first row.
data Stamp { start: u32, marks: u32, width: u8, height: u8, depth: u8 }

// It fits nowhere. A damaged part is left with this one.
const unusable = Stamp { start: 0, marks: 0, width: max_side + 1, height: 1, depth: 0 }

const one_pixel = Stamp { start: max_side, marks: 0, width: 1, height: 1, depth: 0 }

pub type Stamps {
  // The first stamp is a single pixel, and the parts' follow.
  stamps: List<Stamp>,
  // A canvas's worth of blank rows at each end lets a stamp be read as if it filled the canvas.
  rows: List<u64>,
}

// Each pass makes the stamps of the parts that have one depth.
pub fn Stamps.new(packed: Font) -> Stamps {
  claim never panics
  claim terminates
  claim result.are_for(packed)

  // So their memory is in proportion to the file.
  claim result.stamps.size == 1 + packed.part_count
  claim result.rows.size <= 1 + max_side * (2 + packed.part_count)

  var made = Stamps {
    stamps: List.filled(1 + packed.part_count, unusable),
    rows: List.filled(2 * max_side + 1, 0),
  }

  made.stamps[0] = one_pixel
  made.rows[one_pixel.start] = 1
  for levels in 0..packed.depth_limit {
    invariant made.are_for(packed) and made.has_no_spare_rows()

    for part in 0..packed.part_count {
      if made.stamps[part + 1] == unusable { made.prepare(packed, part, levels) }
    }
  }

  made
}

// Makes a part's stamp, unless it's damaged, or has more than so many levels of parts below it.
fn Stamps.prepare(edit self, packed: Font, part: Int, levels: Int) {
  require 0 <= part < packed.part_count, 0 <= levels < packed.depth_limit
  proved require @are_for(packed)
  proved require @stamps[part + 1] == unusable and @has_no_spare_rows()
  claim @are_for(packed) and @has_no_spare_rows()

  var canvas = [u64(0); max_side]
  reach = (@flip_part(packed, part, levels, edit canvas) catch _ { none }) else return
  start = u32.of(@rows.size - max_side) else return
  @rows.grow_by(reach.height, 0)
  @rows[start..][..reach.height].copy_from(canvas[..reach.height])
  Reach { marks, width, height } = reach
  stamp = Stamp { start, marks, width, height, depth: u8(levels + 1) }
  @stamps[part + 1] = stamp
}

// Draws a part on a blank canvas, or returns none as `flip_mark` does.
fn Stamps.flip_part(self, packed: Font, part: Int, levels: Int, edit canvas: Canvas) -> Reach? {
  spec whole = figures.marks_of_part(packed, part)
  require 0 <= part < packed.part_count
  proved require @are_for(packed), every row in canvas { row == 0 }
  claim if succeeds and result is some(reach) {
    reach.is_inside(packed)
      and bounds(packed, whole, levels) == reach.bounds()
      and every y in 0..max_side {
        every x in 0..max_side {
          has_bit(canvas[y], x) == is_inked(packed, whole, levels, x, y)
        }
      }
  }

  var input = packed.part(part), reach = Reach {}
  while input.remaining() > 0 {
    invariant input.bytes == packed.records.bytes and reach.is_inside(packed)
    invariant bounds(packed, whole, levels)
      == reach.followed_by(bounds(packed, marks_in(input), levels))
    invariant lacks(canvas, packed, whole, marks_in(input), levels)
    decreases input.remaining()

    spec (at, earlier) = (input.at, canvas)
    reach = try @flip_mark(packed, levels, edit input, reach, edit canvas)
    proof flipping_first(canvas, earlier, packed, whole, at, input.end, levels)
  }

  reach
}

// Reads a mark and flips its pixels, and returns its reach together with that of the marks before
// it. Returns none if they leave the cell, nest too deep or expand to too many.
simd fn Stamps.flip_mark(
  self,
  packed: Font,
  levels: Int,
  edit input: Fields,
  before: Reach,
  edit canvas: Canvas,
) -> Reach? {
  spec mark = mark_at(packed, old input.at)
  spec size = bounds(packed, mark.figure, levels)
  proved require @are_for(packed), input.bytes == packed.records.bytes, before.is_inside(packed)
  claim if succeeds and result is some(reach) {
    input.is_rest_of(old input, mark.end)
      and size.is_sound
      and reach.is_inside(packed)
      and reach.marks == before.marks + 1 + size.marks
      and reach.width == max(before.width, mark.x + size.width)
      and reach.height == max(before.height, mark.y + size.height)
  }

  claim if succeeds and result is not none {
    is_flipped(canvas, old canvas, packed, mark.figure, levels, mark.x, mark.y)
  }

  MarkHead { x, y, kind } = packed.read_head(edit input, 0, 0)
  own = if kind is :patch(width, height) {
    font.flip_patch(edit input, Frame { x, y, width, height }, edit canvas)
    Reach { width: u8(width), height: u8(height) }
  } else {
    stamp = @stamps[if kind is :part(number) { number + 1 } else { 0 }]
    if stamp.depth > levels or not stamp.fits(packed, x, y) { return none }
    @flip_stamp(packed, stamp, x, y, edit canvas)
    proof stamping(self, packed, stamp, mark.figure, levels, x, y, canvas, old canvas)
    Reach { marks: stamp.marks, width: stamp.width, height: stamp.height }
  }

  marks = 1 + Int(before.marks) + own.marks
  if marks > packed.max_marks() { return none }
  Reach {
    marks: u32(marks),
    width: max(before.width, u8(x + own.width)),
    height: max(before.height, u8(y + own.height)),
  }
}

inline fn Stamp.fits(self, packed: Font, x: Coordinate, y: Coordinate) -> Bool {
  x + @width <= packed.cell.width and y + @height <= packed.cell.height
}

// Flips the pixels of a character's marks. Returns false if they're damaged.
pub inline fn Stamps.draw(self, packed: Font, record: Fields, edit canvas: Canvas) -> Bool {
  spec whole = marks_in(record)
  spec levels = packed.depth_limit
  proved require @are_for(packed), record.bytes == packed.records.bytes
  proved require every row in canvas { row == 0 }
  claim if result {
    figures.is_drawable(packed, whole) and figures.shows(canvas, packed, whole)
  }

  var at: Int = record.at, marks = 0
  while at < record.end {
    invariant at >= 0 and 0 <= marks <= packed.max_marks()
    invariant figures.fits(packed, whole, levels, 0, 0)
      == figures.fits(packed, :marks(at, record.end), levels, 0, 0)
    invariant bounds(packed, whole, levels).marks
      == marks + bounds(packed, :marks(at, record.end), levels).marks
    invariant lacks(canvas, packed, whole, :marks(at, record.end), levels)
    decreases record.end - at

    spec (start, earlier) = (at, canvas)
    if read_short(packed, at) is some(mark) {
      stamp = @stamps.get(mark.stamp) else return false
      if not stamp.fits(packed, mark.x, mark.y) { return false }

      @flip_stamp(packed, stamp, mark.x, mark.y, edit canvas)
      proof stamping(
        self,
        packed,
        stamp,
        figure_of(mark.stamp),
        levels,
        mark.x,
        mark.y,
        canvas,
        earlier,
      )
      marks += 1 + stamp.marks
      at += mark.bits
    } else {
      var input = record.between(at, record.end)
      reach = @flip_mark(packed, packed.depth_limit, edit input, Reach {}, edit canvas) catch _ {
        none
      }

      marks += reach?.marks else return false
      at = input.at
    }

    proof flipping_first(canvas, earlier, packed, whole, start, record.end, levels)
    if marks > packed.max_marks() { return false }
  }

  at == record.end
}

// A pixel or a placement, and how many bits it takes.
data ShortMark { x: Coordinate, y: Coordinate, stamp: Size, bits: Size }

// Takes a mark from one word. Returns none if it's a patch, or its number is too long for that.
inline fn read_short(packed: Font, at: Position) -> ShortMark? {
  spec written = mark_at(packed, at)
  claim never panics
  claim if result is some(mark) and mark.stamp <= packed.part_count {
    written == figures.Written {
      x: mark.x,
      y: mark.y,
      figure: figure_of(mark.stamp),
      end: at + mark.bits,
    }
  }

  (x_bits, y_bits) = (coordinate_bits(packed.cell.width), coordinate_bits(packed.cell.height))
  order = packed.number_order
  word = low_bits.peek_at(packed.records.bytes, at)
  ink = word >> (x_bits + y_bits)

  // The zeros are a placement's flag and the start of its number, so a pixel has none.
  zeros = ink.trailing_zeros()
  if ink & 3 == 3 or zeros > max_zeros { return none }

  proof {
    bytes = packed.records.bytes
    fields.peek_has_field(bytes, at, 0, x_bits)
    fields.peek_has_field(bytes, at, x_bits, y_bits)
    short_kind(bytes, at, x_bits + y_bits, order)
  }

  top_bit = (1 << (zeros + order)) >> 1
  biased = top_bit + (Int(ink >> (zeros + 1)) & (top_bit - 1))
  ShortMark {
    x: Int(word & ((u64(1) << x_bits) - 1)),
    y: Int((word >> x_bits) & ((u64(1) << y_bits) - 1)),
    stamp: if zeros == 0 { 0 } else { biased - ((1 << order) - 1) },
    bits: x_bits + y_bits + if zeros == 0 { 2 } else { 2 * zeros + order },
  }
}

// Every band of the cell is flipped, by blanks if need be, since which ones matter is hard to
// predict.
inline fn Stamps.flip_stamp(
  self,
  packed: Font,
  stamp: Stamp,
  x: Coordinate,
  y: Coordinate,
  edit canvas: Canvas,
) {
  proved require @has_rows_of(stamp), y + stamp.height <= packed.cell.height
  claim never panics
  claim @is_stamped(canvas, old canvas, stamp, x, y)

  source = @rows[stamp.start - y..][..max_side]
  each_row(packed.cell.height, (row, _) => {
    canvas[row] ^= if is_row_among(row, y, stamp.height) { source[row] <<% x } else { 0 }
  })
}
