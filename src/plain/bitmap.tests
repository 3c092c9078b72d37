// The plain way to cut a bitmap into pieces.

import /src/bitmap { Coordinate, Shape, Side, max_side }

// A shape, and where its top left corner was.
pub data Piece { x: Coordinate, y: Coordinate, shape: Shape }

// Returns a row whose first `width` pixels are on.
pub fn full_row(width: Side) -> u64 { u64.max_value() >> (max_side - width) }

pub fn pixel_count(rows: [u64]) -> Int { rows.sum(row => row.count_ones()) }

pub fn each_pixel(rows: [u64], visit: fn(Coordinate, Int)) {
  for y, row in rows {
    var left = row
    while left != 0 {
      visit(left.trailing_zeros(), y)
      left &= left - 1
    }
  }
}

// Returns all of the ink as one piece, or none if there's no ink.
pub fn crop(rows: [u64]) -> Piece? {
  top = try rows.find_where(row => row != 0)
  bottom = try rows.find_last_where(row => row != 0)
  inked = rows[top..bottom + 1]
  var columns = u64(0)
  for row in inked { columns |= row }

  left = columns.trailing_zeros()
  shape = Shape { width: columns.bit_width() - left, rows: inked.map(row => row >> left) }
  Piece { x: left, y: top, shape }
}

// Cuts a bitmap into its connected pieces, in the reading order of their first pixels. Pixels that
// only meet at a corner are connected, as in a slanting stroke.
pub fn cut(rows: [u64]) -> List<Piece> {
  require rows.size <= max_side

  var pieces = List<Piece>(), uncut = [u64(0); max_side]
  uncut[..rows.size].copy_from(rows)
  for top in 0..rows.size {
    while uncut[top] != 0 {
      var found = [u64(0); max_side]
      height = flood(uncut[top..rows.size], edit found)
      for i in 0..height { uncut[top + i] ^= found[i] }

      piece = crop(found[..height]) else panic("a flood includes the pixel that it starts from")
      pieces.push(Piece { ..piece, y: top })
    }
  }

  pieces
}

// Fills `found` with all that's connected to the top row's first pixel, and returns its height.
fn flood(ink: [u64], edit found: [u64]) -> Int {
  found[0] = fill_runs(u64(1) << ink[0].trailing_zeros(), ink[0])
  var height = 1, y = 1
  while y < ink.size and y <= height {
    above = if y > 0 { found[y - 1] } else { 0 }
    below = if y + 1 < height { found[y + 1] } else { 0 }
    reached = widen(above | below) & ink[y] & ~found[y]
    if reached == 0 {
      y += 1
    } else {
      found[y] |= fill_runs(reached, ink[y])
      height = max(height, y + 1)
      y = max(y - 1, 0)  // The new pixels may lead back up, as at the bottom of a U.
    }
  }

  height
}

// Adds the pixels to the left and right of the ink.
pub fn widen(row: u64) -> u64 { row | (row <<% 1) | (row >> 1) }

// Returns the horizontal runs of `ink` that have a pixel of `seeds`.
fn fill_runs(seeds: u64, ink: u64) -> u64 {
  fill_rightward(seeds, ink)
    | fill_rightward(seeds.reverse_bits(), ink.reverse_bits()).reverse_bits()
}

// Adding a seed to its run carries a bit to the run's end, and clears the bits on the way.
fn fill_rightward(seeds: u64, ink: u64) -> u64 { seeds | (ink & ~(ink +% seeds)) }
