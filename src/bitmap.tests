import random
import ./pictures { picture, pieces_of }
import ./plain/bitmap as plain_bitmap { Piece }

test "a shape is the same wherever it's found" {
  pieces = pieces_of(picture("##.... #...## ....#."))
  corner = Shape { width: 2, rows: picture("## #.") }
  expect pieces == [Piece { x: 0, y: 0, shape: corner }, Piece { x: 4, y: 1, shape: corner }]
}

test "a piece follows corners and turns back up" {
  expect pieces_of(picture("#...#.# .#.#..# ..#...#")).size == 2
  expect pieces_of(picture("#.###.# #.#.#.# ###.###")).size == 1
}

test "blank and full bitmaps" {
  expect pieces_of([0, 0]).is_empty()
  full = List.filled(max_side, full_row(max_side))
  expect pieces_of(full) == [Piece { x: 0, y: 0, shape: Shape { width: max_side, rows: full } }]
}

// Finds the pieces a pixel at a time, and returns each as a whole bitmap.
fn plain_cut(rows: [u64]) -> List<List<u64>> {
  var pieces = List<List<u64>>(), seen = Set<(Int, Int)>()
  for start in 0..64 * rows.size {
    var piece = List.filled(rows.size, u64(0))
    var waiting: List<(Int, Int)> = [(start % 64, start / 64)]
    while waiting.pop() is some((x, y)) {
      if not (0 <= x < 64 and 0 <= y < rows.size) { continue }
      if (rows[y] >> x) & 1 == 0 or seen.has((x, y)) { continue }
      seen.add((x, y))
      piece[y] |= u64(1) << x
      for near in 0..9 { waiting.push((x + near % 3 - 1, y + near / 3 - 1)) }
    }

    if piece.any(row => row != 0) { pieces.push(piece) }
  }

  pieces
}

test "cut matches a flood fill of single pixels" (seed: u32) {
  var rng = random.new(seed)
  rows = List.filled_by(1 + rng.below(12), _ => rng.next() & (rng.next() | rng.next()))
  found = pieces_of(rows).map(piece => {
    var whole = List.filled(rows.size, u64(0))
    piece.shape.flip(edit whole, piece.x, piece.y)
    whole
  })

  expect found == plain_cut(rows)
}

test "cut matches the plain version at every height" (height: Side, seed: u32) {
  var rng = random.new(seed)
  rows = List.filled_by(height, _ => rng.next() & (rng.next() | rng.next() | rng.next()))
  expect pieces_of(rows) == plain_bitmap.cut(rows)
}
