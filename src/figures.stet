// Says what a packed font's marks mean, a pixel at a time. Only proofs use this: `Font.draw` and a
// painter are each proved to draw it.

part proofs/figures

import ./bitmap { Canvas, Side }
import ./fields { Fields, Position, field_at, number_at }
import ./font { Font }
import ./layout { coordinate_bits }

// Something that can be drawn. Positions count the bits of the font's stream.
pub spec type Figure =
  | pixel
  | patch(at: Int, width: Side, height: Side)
  | part(Int)
  | marks(at: Int, end: Int)
  | broken

// A figure, where it's placed, and the position after its mark.
pub spec data Written { x: Int, y: Int, figure: Figure, end: Int }

// The mark that starts at a position.
pub spec fn mark_at(packed: Font, at: Int) -> Written {
  opaque

  claim result.x >= 0 and result.y >= 0 and result.end > at
  claim result.figure is not :marks(_, _)

  bytes = packed.records.bytes
  (x_bits, y_bits) = (coordinate_bits(packed.cell.width), coordinate_bits(packed.cell.height))
  (x, y) = (field_at(bytes, at, x_bits), field_at(bytes, at + x_bits, y_bits))
  kind_at = at + x_bits + y_bits
  if field_at(bytes, kind_at, 1) == 0 {
    if number_at(bytes, kind_at + 1, packed.number_order) is some(number)
        and number.value < packed.part_count {
      return Written { x, y, figure: :part(number.value), end: number.end }
    }

    return Written { x, y, figure: :broken, end: kind_at + 1 }
  }

  if field_at(bytes, kind_at + 1, 1) == 0 {
    return Written { x, y, figure: :pixel, end: kind_at + 2 }
  }

  width = field_at(bytes, kind_at + 2, x_bits) + 1
  height = field_at(bytes, kind_at + 2 + x_bits, y_bits) + 1
  start = kind_at + 2 + x_bits + y_bits
  Written {
    x,
    y,
    figure: :patch(start, width, height),
    end: row_after(bytes, start, width, height).end,
  }
}

// A row's pixels, and the position after it.
pub spec data Row { pixels: u64, end: Int }

// The last of so many rows of the patch whose flag is at `at`.
pub spec fn row_after(bytes: [u8], at: Int, width: Side, count: Int) -> Row {
  claim result.end > at and result.pixels <= bitmap.full_row(width)
  decreases count

  if count <= 0 { return Row { pixels: 0, end: at + 1 } }
  above = row_after(bytes, at, width, count - 1)
  if not (0 <= above.end <= fields.max_position) or bytes.size > 1 << 48 { return above }

  is_changes = field_at(bytes, at, 1) == 1
  (word, bits) = font.peek_row(bytes, above.end, width, is_changes)
  Row { pixels: if is_changes { above.pixels ^ word } else { word }, end: above.end + bits }
}

pub spec fn patch_has(bytes: [u8], at: Int, width: Side, height: Side, x: Int, y: Int) -> Bool {
  0 <= y < height and has_bit(row_after(bytes, at, width, y + 1).pixels, x)
}

pub spec fn marks_in(record: Fields) -> Figure { :marks(record.at, record.end) }

pub spec fn marks_of_part(packed: Font, number: Int) -> Figure {
  opaque

  claim result is :marks(_, _) | :broken

  if not (0 <= number < packed.part_count) { return :broken }
  record = packed.part(number) catch _ { return :broken }
  marks_in(record)
}

// Whether the figure flips this pixel, if it may have so many levels of parts.
pub spec fn is_inked(packed: Font, figure: Figure, levels: Int, x: Int, y: Int) -> Bool {
  decreases (max(levels, 0), length(figure))

  match figure {
    :pixel => x == 0 and y == 0
    :patch(at, width, height) => patch_has(packed.records.bytes, at, width, height, x, y)
    :part(number) =>
      levels > 0 and is_inked(packed, marks_of_part(packed, number), levels - 1, x, y)
    :marks(at, end) => {
      if at >= end { return false }
      mark = mark_at(packed, at)
      is_inked(packed, mark.figure, levels, x - mark.x, y - mark.y)
        != is_inked(packed, :marks(mark.end, end), levels, x, y)
    }
    :broken => false
  }
}

// How much of the cell a figure takes up, and how many marks it expands to. It's sound if all of
// those can be read, and none is nested too deep.
pub spec data Bounds { is_sound: Bool = true, width: Int = 1, height: Int = 1, marks: Int = 0 }

pub spec fn bounds(packed: Font, figure: Figure, levels: Int) -> Bounds {
  claim result.width >= 1 and result.height >= 1 and result.marks >= 0
  decreases (max(levels, 0), length(figure))

  match figure {
    :pixel => Bounds {}
    :patch(_, width, height) => Bounds { width, height }
    :part(number) => {
      if levels <= 0 { return Bounds { is_sound: false } }
      bounds(packed, marks_of_part(packed, number), levels - 1)
    }
    :marks(at, end) => {
      if at >= end { return Bounds { is_sound: at == end } }
      mark = mark_at(packed, at)
      own = bounds(packed, mark.figure, levels)
      rest = bounds(packed, :marks(mark.end, end), levels)
      Bounds {
        is_sound: own.is_sound and rest.is_sound,
        width: max(mark.x + own.width, rest.width),
        height: max(mark.y + own.height, rest.height),
        marks: 1 + own.marks + rest.marks,
      }
    }
    :broken => Bounds { is_sound: false }
  }
}

spec fn length(figure: Figure) -> Int {
  if figure is :marks(at, end) { max(end - at, 0) } else { 0 }
}

// Whether a figure is sound, and stays inside the cell if it's placed there.
pub spec fn fits(packed: Font, figure: Figure, levels: Int, left: Int, top: Int) -> Bool {
  size = bounds(packed, figure, levels)
  size.is_sound
    and left + size.width <= packed.cell.width
    and top + size.height <= packed.cell.height
}

// Whether a character's marks aren't damaged.
pub spec fn is_drawable(packed: Font, marks: Figure) -> Bool {
  fits(packed, marks, packed.depth_limit, 0, 0)
    and bounds(packed, marks, packed.depth_limit).marks <= packed.max_marks()
}

// Whether a character that has these marks may have this width.
pub spec fn is_within(packed: Font, marks: Figure, width: Int) -> Bool {
  width <= packed.cell.width and every y in 0..64 {
    every x in width..64 { not is_inked(packed, marks, packed.depth_limit, x, y) }
  }
}

// Whether a canvas differs from an earlier one by just a figure that's placed there.
pub spec fn is_flipped(
  canvas: Canvas,
  earlier: Canvas,
  packed: Font,
  figure: Figure,
  levels: Int,
  left: Int,
  top: Int,
) -> Bool {
  every y in 0..64 {
    every x in 0..64 {
      has_bit(canvas[y], x)
        == (has_bit(earlier[y], x) != is_inked(packed, figure, levels, x - left, y - top))
    }
  }
}

// Whether the canvas has just the pixels of a character that has these marks.
pub spec fn shows(canvas: Canvas, packed: Font, marks: Figure) -> Bool {
  every y in 0..64 {
    every x in 0..64 {
      has_bit(canvas[y], x) == is_inked(packed, marks, packed.depth_limit, x, y)
    }
  }
}
