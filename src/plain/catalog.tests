// The plain catalog, which compares every shape that a landmark suggests.

import /src/bitmap as types { Cell, Coordinate, Shape }
import ./bitmap { Piece, full_row }

// A window that many shapes share says little, so only the first of them are filed under it.
const max_shapes_per_landmark = 64

// A match may lack one pixel in this many of its shape's.
const pixels_per_miss = 6

pub type Catalog {
  pub readonly cell: Cell,
  pub readonly shapes: List<Shape> = [],
  pixel_counts: List<Int> = [],
  numbers: Map<Shape, Int> = Map(),
  landmarks: Map<u64, List<Landmark>> = Map(),
}

data Landmark { shape: u32, x: u8, y: u8 }

// A shape at a position. `gain` is how many fewer pixels are left after it's placed there.
pub data Match { shape: Int, x: Coordinate, y: Coordinate, gain: Int }

pub fn Catalog.new(cell: Cell) -> Catalog { Catalog { cell } }

pub fn Catalog.number_of(self, shape: Shape) -> Int? { @numbers.get(shape) }

pub fn Catalog.add(edit self, shape: Shape) {
  number = @shapes.size
  @shapes.push(shape)
  @pixel_counts.push(bitmap.pixel_count(shape.rows))
  @numbers[shape] = number
  each_landmark(shape, @cell, (key, x, y) => {
    edit filed = @landmarks.get_or_insert(key, [])
    if filed.size < max_shapes_per_landmark {
      filed.push(Landmark { shape: u32(number), x: u8(x), y: u8(y) })
    }
  })
}

// Returns the shapes that share a landmark with the piece, and match the rows that it was cut from.
// A match may be listed more than once.
pub fn Catalog.matches(self, piece: Piece, rows: [u64]) -> List<Match> {
  var found = List<Match>()
  each_landmark(piece.shape, @cell, (key, x, y) => {
    filed = @landmarks.get(key) else return
    for landmark in filed {
      (left, top) = (piece.x + x - landmark.x, piece.y + y - landmark.y)
      if @match_at(landmark.shape, left, top, rows) is some(matched) { found.push(matched) }
    }
  })

  found
}

// Compares a shape with the rows under it. Returns none if it leaves the cell, or lacks too much.
pub fn Catalog.match_at(self, number: Int, x: Int, y: Int, rows: [u64]) -> Match? {
  shape = @shapes[number]
  if not (0 <= x <= @cell.width - shape.width and 0 <= y <= rows.size - shape.rows.size) {
    return none
  }

  var misses = 0
  for i, row in shape.rows {
    misses += (row & ~(rows[y + i] >> x)).count_ones()
    if misses * pixels_per_miss > @pixel_counts[number] { return none }
  }

  Match { shape: number, x, y, gain: @pixel_counts[number] - 2 * misses }
}

// Visits each tip, which is a pixel at one end of a run that has no ink over it, or none under it.
// Its window faces into the shape, away from anything that might touch it there.
fn each_landmark(shape: Shape, cell: Cell, visit: fn(u64, Int, Int)) {
  side = max(cell.width, cell.height)
  for y, row in shape.rows {
    for down in [1, -1] {
      exposed = row & ~bitmap.widen(row_or_blank(shape, y - down))
      for right in [1, -1] {
        tips = exposed & ~(if right == 1 { row <<% 1 } else { row >> 1 })
        bitmap.each_pixel([tips], (x, _) => {
          // A small window survives more damage, and a large one is shared by fewer shapes.
          for size in [side.ceil_div(8), side.ceil_div(5), side.ceil_div(3)] {
            visit(window_hash(shape, x, y, right, down, size), x, y)
          }
        })
      }
    }
  }
}

fn window_hash(shape: Shape, x: Coordinate, y: Int, right: Int, down: Int, size: Int) -> u64 {
  var hash = u64.wrap(8 * size + 2 * down + right)
  for i in 0..size {
    row = row_or_blank(shape, y + i * down)
    window = if right == 1 {
      (row >> x) & full_row(size)
    } else {
      (row <<% (63 - x)) >> (64 - size)
    }

    hash = (hash *% 0x9E37_79B9_7F4A_7C15).rotate_left(29) ^ window
  }

  hash
}

fn row_or_blank(shape: Shape, y: Int) -> u64 { shape.rows.get(y) else 0 }
