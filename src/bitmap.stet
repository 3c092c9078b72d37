// Bitmaps as packed rows. Each row is one word, whose lowest bit is the leftmost pixel.

pub const max_side = 64

// Rows are handled this many at a time, which is one vector.
pub const band = 8

pub type Side = Int where 1 <= it <= max_side
pub type Coordinate = Int where 0 <= it < max_side

// Holds a bitmap of any size. The rows below it are blank.
pub type Canvas = [u64; max_side]

// The size that all characters of a font share.
pub data Cell { width: Side, height: Side }

// A bitmap that's cropped to its ink, so that it's equal to itself wherever it was found.
pub data Shape { width: Side, rows: List<u64> }

pub fn Cell.blank(self) -> List<u64> { List.filled(@height, u64(0)) }

// Returns a row whose first `width` pixels are on.
pub fn full_row(width: Side) -> u64 { u64.max_value() >> (max_side - width) }

pub fn has_pixel(rows: [u64], x: Coordinate, y: Int) -> Bool { (rows[y] >> x) & 1 == 1 }

pub proof fn same_pixels_same_row(a: u64, b: u64) {
  require every x in 0..64 { has_bit(a, x) == has_bit(b, x) }
  claim a == b by bits
}

pub fn pixel_count(rows: [u64]) -> Int { rows.sum(row => row.count_ones()) }

pub fn each_pixel(rows: [u64], visit: fn(Coordinate, Int)) {
  for y, row in rows {
    var left = row
    while left != 0 {
      visit(left.trailing_zeros(), y)
      left &= left - 1
    }
  }
}

// Flips the pixels under the shape's ink. Doing it twice restores the rows.
pub fn Shape.flip(self, edit rows: [u64], x: Coordinate, y: Coordinate) {
  for i, row in @rows { rows[y + i] ^= row << x }
}

// Visits the first `height` rows and the rest of their last band, each with its lane in the band.
// Hot loops pass the cell's height and not a shape's, since a fixed count is always predicted.
pub inline fn each_row(height: Int, visit: fn(Coordinate, Lane)) {
  for b in 0..max_side / band {
    if b * band >= height { break }
    for lane in 0..band { visit(b * band + lane, lane) }
  }
}

pub type Lane = Int where 0 <= it < band

// Whether row `y` is one of so many that start at `top`. For a row above `top`, the difference
// wraps to a huge number, so one comparison tests both ends, and a loop over a band needs no
// branch.
pub inline fn is_row_among(y: Coordinate, top: Int, count: u8) -> Bool {
  claim result == (top <= y < top + count)

  u64.wrap(y - top) < u64(count)
}

// The sum wraps, as a hash needs it to.
pub inline fn sum_rows(height: Int, value: fn(Coordinate) -> u64) -> u64 {
  var lanes = [u64(0); band], sum = u64(0)
  each_row(height, (y, lane) => lanes[lane] +%= value(y))
  for lane in 0..band { sum +%= lanes[lane] }
  sum
}

pub inline fn or_rows(height: Int, value: fn(Coordinate) -> u64) -> u64 {
  var lanes = [u64(0); band], all = u64(0)
  each_row(height, (y, lane) => lanes[lane] |= value(y))
  for lane in 0..band { all |= lanes[lane] }
  all
}

pub inline fn is_blank(canvas: Canvas, height: Side) -> Bool {
  claim if result {
    every y in 0..height { canvas[y] == 0 }
  }

  or_rows(height, y => canvas[y]) == 0
}

// Whether there's no ink beyond this width.
pub inline fn is_within(canvas: Canvas, width: Side, height: Side) -> Bool {
  claim result == every y in 0..height { canvas[y] <= full_row(width) }

  var columns = u64(0)
  for y in 0..height {
    invariant (columns <= full_row(width)) == every done in 0..y { canvas[done] <= full_row(width) }

    columns |= canvas[y]
  }

  columns <= full_row(width)
}

pub proof fn row_is_within(row: u64, width: Side) {
  claim (row <= full_row(width)) == every x in 0..64 { x < width or not has_bit(row, x) } by bits
}

// The rectangle that a piece of ink just fits in.
pub data Frame { x: Coordinate, y: Coordinate, width: Side, height: Side }

// Cuts a bitmap into its connected pieces, and visits them in the reading order of their first
// pixels, each moved to the top left of a canvas. Pixels that only meet at a corner are connected,
// as in a slanting stroke.
pub inline fn each_piece(rows: [u64], height: Side, visit: fn(Frame, Canvas)) {
  require rows.size >= max_side

  var flood = Flood {}, piece = [u64(0); max_side]
  each_row(height, (y, _) => flood.ink[y + 1] = rows[y])
  loop {
    inked = or_rows(height, y => if flood.ink[y + 1] != 0 { u64(1) << y } else { 0 })
    if inked == 0 { return }

    top = inked.trailing_zeros()
    (columns, bottom) = flood.take_piece(top)
    left = columns.trailing_zeros()
    each_row(height, (y, _) => piece[y] = flood.found[top + y] >> left)
    each_row(height, (y, _) => flood.found[y] = 0)
    visit(
      Frame { x: left, y: top, width: columns.bit_width() - left, height: bottom + 1 - top },
      piece,
    )
  }
}

type Flood {
  // The pixels that aren't in a piece yet, with a blank row above and below.
  ink: [u64; max_side + 2] = [0; max_side + 2],
  // The piece in hand, with blank rows enough to read a canvas from its top.
  found: [u64; 2 * max_side] = [0; 2 * max_side],
}

// Moves all that's connected to the top row's first pixel from `ink` to `found`. Returns the
// columns that it has, and its last row.
fn Flood.take_piece(edit self, top: Coordinate) -> (u64, Coordinate) {
  row = @ink[top + 1]
  first = fill_rightward(row & (0 -% row), row)
  @ink[top + 1] = row ^ first
  @found[top] = first

  // The masks have a bit for each row from which there's more to follow, as at the bottom of a U.
  var leading_down = u64(1) << top, leading_up = u64(0), columns = first, bottom = top
  while leading_down != 0 {
    while leading_down != 0 {
      start = leading_down.trailing_zeros()
      leading_down &= leading_down - 1
      bottom = max(bottom, @sweep(start, 1, edit leading_up, edit columns))
    }

    while leading_up != 0 {
      start = leading_up.bit_width() - 1
      leading_up ^= u64(1) << start
      _ = @sweep(start, -1, edit leading_down, edit columns)
    }
  }

  (columns, bottom)
}

// Follows the ink from one row in one direction, and returns the last row that it reaches.
inline fn Flood.sweep(
  edit self,
  start: Coordinate,
  step: Int,
  edit leading_back: u64,
  edit columns: u64,
) -> Coordinate {
  var y = start, near = widen(@found[start]), behind = @ink[start + 1]
  loop {
    row = @ink[y + 1 + step]
    var reached = near & row
    if reached == 0 { return y }

    y += step
    near = widen(reached)
    if near & row != reached {
      reached = fill_rightward(reached, row) | fill_leftward(reached, row)
      near = widen(reached)
    }

    leading_back |= u64(near & behind != 0) << y
    behind = row ^ reached
    @ink[y + 1] = behind
    @found[y] |= reached
    columns |= reached
  }
}

// Adds the pixels to the left and right of the ink.
pub fn widen(row: u64) -> u64 { row | (row <<% 1) | (row >> 1) }

// Adding a seed to its run carries a bit to the run's end, and clears the bits on the way.
fn fill_rightward(seeds: u64, ink: u64) -> u64 { seeds | (ink & ~(ink +% seeds)) }

// No carry runs this way, so the seeds spread by steps that double.
inline fn fill_leftward(seeds: u64, ink: u64) -> u64 {
  var filled = seeds, open = ink
  for doubling in 0..6 {
    filled |= open & (filled >> (1 << doubling))
    open &= open >> (1 << doubling)
  }

  filled
}
