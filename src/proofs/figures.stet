// Facts about figures that both ways of drawing use.

part of figures

// A figure has no ink outside its bounds.
pub proof fn ink_is_in_bounds(packed: Font, figure: Figure, levels: Int, x: Int, y: Int) {
  spec size = bounds(packed, figure, levels)
  claim if is_inked(packed, figure, levels, x, y) { 0 <= x < size.width and 0 <= y < size.height }

  decreases (max(levels, 0), length(figure))

  if figure is :part(number) and levels > 0 {
    ink_is_in_bounds(packed, marks_of_part(packed, number), levels - 1, x, y)
  }

  if figure is :marks(at, end) and at < end {
    mark = mark_at(packed, at)
    ink_is_in_bounds(packed, mark.figure, levels, x - mark.x, y - mark.y)
    ink_is_in_bounds(packed, :marks(mark.end, end), levels, x, y)
  }
}

// Levels that a figure doesn't need make no difference to it.
pub proof fn spare_levels(packed: Font, figure: Figure, levels: Int, more: Int, x: Int, y: Int) {
  require levels <= more, bounds(packed, figure, levels).is_sound
  claim bounds(packed, figure, more) == bounds(packed, figure, levels)
  claim is_inked(packed, figure, more, x, y) == is_inked(packed, figure, levels, x, y)
  decreases (max(levels, 0), length(figure))

  if figure is :part(number) and levels > 0 {
    spare_levels(packed, marks_of_part(packed, number), levels - 1, more - 1, x, y)
  }

  if figure is :marks(at, end) and at < end {
    mark = mark_at(packed, at)
    spare_levels(packed, mark.figure, levels, more, x - mark.x, y - mark.y)
    spare_levels(packed, :marks(mark.end, end), levels, more, x, y)
  }
}

pub proof fn rows_go_on(bytes: [u8], at: Int, width: Side, count: Int, more: Int) {
  require count <= more
  claim row_after(bytes, at, width, count).end <= row_after(bytes, at, width, more).end
  decreases more - count

  if count < more { rows_go_on(bytes, at, width, count, more - 1) }
}

// Some marks are their first one and the rest.
pub proof fn first_mark(packed: Font, at: Int, end: Int, levels: Int) {
  require at < end

  spec mark = mark_at(packed, at)
  spec all = bounds(packed, :marks(at, end), levels)
  spec own = bounds(packed, mark.figure, levels)
  spec rest = bounds(packed, :marks(mark.end, end), levels)
  claim all.is_sound == (own.is_sound and rest.is_sound) and all.marks == 1 + own.marks + rest.marks
  claim all.width == max(mark.x + own.width, rest.width)
  claim all.height == max(mark.y + own.height, rest.height)
  claim if rest.is_sound { mark.end <= end }
}

pub proof fn only_one_canvas(a: Canvas, b: Canvas, packed: Font, marks: Figure) {
  require shows(a, packed, marks), shows(b, packed, marks)

  about shows(a, packed, marks), shows(b, packed, marks)
  claim a == b

  prove every y in 0..64 { a[y] == b[y] } by { bitmap.same_pixels_same_row(a[y], b[y]) }
}

// Only a narrow character's own rows can have ink beyond its width.
pub proof fn rows_are_within(canvas: Canvas, packed: Font, marks: Figure, width: Side) {
  require is_drawable(packed, marks), shows(canvas, packed, marks), width <= packed.cell.width

  spec levels = packed.depth_limit
  claim is_within(packed, marks, width)
    == (width == packed.cell.width
      or every y in 0..packed.cell.height { canvas[y] <= bitmap.full_row(width) })

  prove every y in 0..64 {
    every x in 0..64 {
      if is_inked(packed, marks, levels, x, y) { x < packed.cell.width and y < packed.cell.height }
    }
  } by {
    ink_is_in_bounds(packed, marks, levels, x, y)
  }

  prove every y in 0..64 {
    (canvas[y] <= bitmap.full_row(width))
      == every x in width..64 { not is_inked(packed, marks, levels, x, y) }
  } by {
    bitmap.row_is_within(canvas[y], width)
  }
}
