// Keeps each part's pixels as a stamp, so that a placement is drawn in one step, however many marks
// it expands to. Making the stamps and drawing with them take time in proportion to the bits read.

import cursor/low_bits
import ./bitmap { Canvas, Coordinate, Frame, each_row, max_side }
import ./fields { Fields }
import ./font { Font, MarkHead }
import ./layout { coordinate_bits }

// With more zeros than this in its number, a placement might not fit in the 57 bits of one read.
const max_zeros = 15

// How much of the cell some marks take up, and how many marks they expand to.
data Reach { marks: u32 = 0, width: u8 = 1, height: u8 = 1 }

// A part's pixels, with those of all the parts in it. `start` is the index of its first row.
data Stamp { start: u32, marks: u32, width: u8, height: u8, depth: u8 }

// It fits nowhere. A damaged part is left with this one.
const unusable = Stamp { start: 0, marks: 0, width: max_side + 1, height: 1, depth: 0 }

const one_pixel = Stamp { start: max_side, marks: 0, width: 1, height: 1, depth: 0 }

pub type Stamps {
  // The first stamp is a single pixel, and the parts' follow.
  stamps: List<Stamp>,
  // A canvas's worth of blank rows at each end lets a stamp be read as if it filled the canvas.
  rows: List<u64>,
}

// Each pass makes the stamps of the parts that have one depth.
pub fn Stamps.new(packed: Font) -> Stamps {
  var made = Stamps {
    stamps: List.filled(1 + packed.part_count, unusable),
    rows: List.filled(2 * max_side + 1, 0),
  }

  made.stamps[0] = one_pixel
  made.rows[one_pixel.start] = 1
  for levels in 0..packed.depth_limit {
    for part in 0..packed.part_count {
      if made.stamps[part + 1] == unusable { made.prepare(packed, part, levels) }
    }
  }

  made
}

// Makes a part's stamp, unless it's damaged, or has more than so many levels of parts below it.
fn Stamps.prepare(edit self, packed: Font, part: Int, levels: Int) {
  var input = packed.part(part) catch _ { return }
  var canvas = [u64(0); max_side], reach = Reach {}
  while input.remaining() > 0 {
    reach =
      (@flip_mark(packed, levels, edit input, reach, edit canvas) catch _ { none }) else return
  }

  start = u32.of(@rows.size - max_side) else return
  @rows.grow_by(reach.height, 0)
  @rows[start..start + reach.height].copy_from(canvas[..reach.height])
  Reach { marks, width, height } = reach
  @stamps[part + 1] = Stamp { start, marks, width, height, depth: u8(levels + 1) }
}

// Reads a mark and flips its pixels, and returns its reach together with that of the marks before
// it. Returns none if they leave the cell, nest too deep or expand to too many.
fn Stamps.flip_mark(
  self,
  packed: Font,
  levels: Int,
  edit input: Fields,
  before: Reach,
  edit canvas: Canvas,
) -> Reach? {
  proved require input.bytes == packed.records.bytes

  MarkHead { x, y, kind } = packed.read_head(edit input, 0, 0)
  own = if kind is :patch(width, height) {
    font.flip_patch(edit input, Frame { x, y, width, height }, edit canvas)
    Reach { width: u8(width), height: u8(height) }
  } else {
    stamp = @stamps[if kind is :part(number) { number + 1 } else { 0 }]
    if stamp.depth > levels or not stamp.fits(packed, x, y) { return none }
    for i in 0..stamp.height { canvas[y + i] ^= @rows[stamp.start + i] <<% x }
    Reach { marks: stamp.marks, width: stamp.width, height: stamp.height }
  }

  marks = 1 + Int(before.marks) + own.marks
  if marks > packed.max_marks() { return none }
  Reach {
    marks: u32(marks),
    width: max(before.width, u8(x + own.width)),
    height: max(before.height, u8(y + own.height)),
  }
}

inline fn Stamp.fits(self, packed: Font, x: Coordinate, y: Coordinate) -> Bool {
  x + @width <= packed.cell.width and y + @height <= packed.cell.height
}

// Flips the pixels of a character's marks. Returns false if they're damaged.
pub inline fn Stamps.draw(self, packed: Font, record: Fields, edit canvas: Canvas) -> Bool {
  proved require record.bytes == packed.records.bytes

  var at: Int = record.at, marks = 0
  while at < record.end {
    if read_short(packed, at) is some(mark) {
      stamp = @stamps.get(mark.stamp) else return false
      if not stamp.fits(packed, mark.x, mark.y) { return false }

      @flip_stamp(stamp, mark.x, mark.y, packed.cell.height, edit canvas)
      marks += 1 + stamp.marks
      at += mark.bits
    } else {
      var input = record.between(at, record.end)
      reach = @flip_mark(packed, packed.depth_limit, edit input, Reach {}, edit canvas) catch _ {
        none
      }

      marks += reach?.marks else return false
      at = input.at
    }

    if marks > packed.max_marks() { return false }
  }

  at == record.end
}

// A pixel or a placement, and how many bits it takes.
data ShortMark { x: Coordinate, y: Coordinate, stamp: Size, bits: Size }

// Takes a mark from one word. Returns none if it's a patch, or its number is too long for that.
inline fn read_short(packed: Font, at: Int) -> ShortMark? {
  (x_bits, y_bits) = (coordinate_bits(packed.cell.width), coordinate_bits(packed.cell.height))
  order = packed.number_order
  word = low_bits.peek_at(packed.records.bytes, at)
  ink = word >> (x_bits + y_bits)

  // The zeros are a placement's flag and the start of its number, so a pixel has none.
  zeros = ink.trailing_zeros()
  if ink & 3 == 3 or zeros > max_zeros { return none }

  top_bit = (1 << (zeros + order)) >> 1
  biased = top_bit + (Int(ink >> (zeros + 1)) & (top_bit - 1))
  ShortMark {
    x: Int(word & ((u64(1) << x_bits) - 1)),
    y: Int((word >> x_bits) & ((u64(1) << y_bits) - 1)),
    stamp: if zeros == 0 { 0 } else { biased - ((1 << order) - 1) },
    bits: x_bits + y_bits + if zeros == 0 { 2 } else { 2 * zeros + order },
  }
}

// Every band of the cell is flipped, by blanks if need be, since which ones matter is hard to
// predict.
inline fn Stamps.flip_stamp(
  self,
  stamp: Stamp,
  x: Coordinate,
  y: Coordinate,
  cell_height: Int,
  edit canvas: Canvas,
) {
  source = @rows[stamp.start - y..][..max_side]
  each_row(cell_height, (row, _) => {
    canvas[row] ^= if u64.wrap(row - y) < u64(stamp.height) { source[row] <<% x } else { 0 }
  })
}
