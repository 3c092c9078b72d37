// Ties stamps to the figures that they stand for.

part of stamps

// Whether each stamp that can be used has its part's pixels and bounds.
pub spec fn Stamps.are_for(self, packed: Font) -> Bool {
  @stamps.size == 1 + packed.part_count
    and @rows.size > 2 * max_side
    and every i in 0..@stamps.size {
      @stamps[i] == unusable or @is_right(packed, @stamps[i], figure_of(i))
    }
}

spec fn Stamps.has_no_spare_rows(self) -> Bool {
  @rows.size <= 1 + max_side * (1 + @stamps.count(stamp => stamp != unusable))
}

spec fn figure_of(index: Int) -> Figure {
  if index == 0 { :pixel } else { :part(index - 1) }
}

spec fn Stamps.has_rows_of(self, stamp: Stamp) -> Bool {
  stamp.start >= max_side and stamp.start + stamp.height + max_side <= @rows.size
}

spec fn Stamps.is_right(self, packed: Font, stamp: Stamp, figure: Figure) -> Bool {
  opaque

  claim if result { @has_rows_of(stamp) and stamp.depth <= packed.depth_limit }

  @has_rows_of(stamp)
    and stamp.depth <= packed.depth_limit
    and bounds(packed, figure, stamp.depth)
      == figures.Bounds { width: stamp.width, height: stamp.height, marks: stamp.marks }
    and every y in 0..stamp.height {
      every x in 0..max_side {
        has_bit(@rows[stamp.start + y], x) == is_inked(packed, figure, stamp.depth, x, y)
      }
    }
}

spec fn Stamps.is_stamped(
  self,
  canvas: Canvas,
  earlier: Canvas,
  stamp: Stamp,
  left: Coordinate,
  top: Int,
) -> Bool {
  @has_rows_of(stamp) and every y in 0..max_side {
    canvas[y]
      == if top <= y < top + stamp.height {
        earlier[y] ^ (@rows[stamp.start + y - top] <<% left)
      } else {
        earlier[y]
      }
  }
}

// Flipping a stamp's rows draws its figure.
proof fn stamping(
  made: Stamps,
  packed: Font,
  stamp: Stamp,
  figure: Figure,
  levels: Int,
  left: Coordinate,
  top: Coordinate,
  canvas: Canvas,
  earlier: Canvas,
) {
  require made.is_right(packed, stamp, figure), stamp.depth <= levels
  require made.is_stamped(canvas, earlier, stamp, left, top)
  claim bounds(packed, figure, levels)
    == figures.Bounds { width: stamp.width, height: stamp.height, marks: stamp.marks }
  claim is_flipped(canvas, earlier, packed, figure, levels, left, top)

  figures.spare_levels(packed, figure, stamp.depth, levels, 0, 0)
  prove every y in 0..max_side {
    every x in 0..max_side {
      has_bit(canvas[y], x)
        == (has_bit(earlier[y], x) != is_inked(packed, figure, levels, x - left, y - top))
    }
  } by {
    figures.spare_levels(packed, figure, stamp.depth, levels, x - left, y - top)
    figures.ink_is_in_bounds(packed, figure, levels, x - left, y - top)
  }
}

spec fn Reach.is_inside(self, packed: Font) -> Bool {
  1 <= @width <= packed.cell.width and 1 <= @height <= packed.cell.height
}

spec fn Reach.bounds(self) -> figures.Bounds {
  figures.Bounds { width: @width, height: @height, marks: @marks }
}

spec fn Reach.followed_by(self, rest: figures.Bounds) -> figures.Bounds {
  figures.Bounds {
    is_sound: rest.is_sound,
    width: max(@width, rest.width),
    height: max(@height, rest.height),
    marks: @marks + rest.marks,
  }
}

// Whether the canvas has all the pixels of a figure but those of its last marks.
spec fn lacks(canvas: Canvas, packed: Font, whole: Figure, rest: Figure, levels: Int) -> Bool {
  every y in 0..max_side {
    every x in 0..max_side {
      has_bit(canvas[y], x)
        == (is_inked(packed, whole, levels, x, y) != is_inked(packed, rest, levels, x, y))
    }
  }
}

proof fn flipping_first(
  canvas: Canvas,
  earlier: Canvas,
  packed: Font,
  whole: Figure,
  at: Int,
  end: Int,
  levels: Int,
) {
  spec mark = mark_at(packed, at)

  require at < end, lacks(earlier, packed, whole, :marks(at, end), levels)
  require is_flipped(canvas, earlier, packed, mark.figure, levels, mark.x, mark.y)

  claim lacks(canvas, packed, whole, :marks(mark.end, end), levels)
}

// What the bits after a short mark's position say.
proof fn short_kind(bytes: [u8], at: Position, skip: Int, order: design.Order) {
  require 0 <= skip <= 12

  spec ink = low_bits.peek_at(bytes, at) >> skip
  spec zeros = ink.trailing_zeros()
  spec top_bit = (1 << (zeros + order)) >> 1

  require ink & 3 != 3, zeros <= max_zeros

  claim fields.field_at(bytes, at + skip, 1) == Int(zeros == 0)
  claim if zeros == 0 { fields.field_at(bytes, at + skip + 1, 1) == 0 }
  claim if zeros > 0 {
    fields.number_at(bytes, at + skip + 1, order) == fields.Number {
      value: top_bit + (Int(ink >> (zeros + 1)) & (top_bit - 1)) - (1 << order),
      end: at + skip + 2 * zeros + order,
    }
  }

  spec word = low_bits.peek_at(bytes, at)
  fields.peek_has_field(bytes, at, skip, 1)
  fields.peek_has_field(bytes, at, skip + 1, 1)
  fields.shifts_add_up(word, skip, 1)
  if zeros > 0 {
    prove (ink >> 1).trailing_zeros() == zeros - 1
    fields.peek_has_zeros(bytes, at, skip + 1, max_zeros)
    fields.peek_has_field(bytes, at, skip + zeros + 1, zeros - 1 + order)
    fields.shifts_add_up(word, skip, zeros + 1)
    prove top_bit == 1 << (zeros - 1 + order)
  }
}
