import random
import ./bitmap { Cell, Shape, max_side }
import ./corrections
import ./pictures { canvas_of, picture, pieces_of, summary_of }
import ./plain/catalog as plain_catalog

fn catalog_of(cell: Cell, learned: [Shape]) -> Catalog {
  var known = Catalog(cell)
  for shape in learned { known.add(summary_of(shape), canvas_of(shape.rows)) }
  known
}

// Returns every match that's handed out, in order.
fn matches_in(known: Catalog, rows: [u64]) -> List<plain_catalog.Match> {
  var scout = catalog.Scout(known.cell), visits = List<Visit>(), ink = [u64(0); 2 * max_side]
  for piece in pieces_of(rows) {
    scout.find_visits(
      known,
      canvas_of(piece.shape.rows),
      none,
      u8(piece.x),
      u8(piece.y),
      edit visits,
    )
  }

  ink[..rows.size].copy_from(rows)
  var matches = Matches(), found = List<plain_catalog.Match>()
  matches.restart(known, ink)
  matches.follow(known, visits, rows.size, false)
  quoted = corrections.quote(ink, known.cell)
  while matches.next(known, ink, quoted, quoted.largest) is some(next) {
    Placed { shape, x, y } = next.placed
    found.push(plain_catalog.Match { shape: Int(shape), x: Int(x), y: Int(y), gain: next.gain })
  }

  found
}

// Returns where the catalog finds a small window frame in a picture.
fn frames_in(text: Str) -> List<plain_catalog.Match> {
  frame = Shape { width: 5, rows: picture("##### #.#.# #####") }
  matches_in(catalog_of(Cell { width: 10, height: 10 }, [frame]), picture(text))
}

test "a shape is found where it touches other ink" {
  expect frames_in("#....... ######## #..#.#.# #..#####")
    == [plain_catalog.Match { shape: 0, x: 3, y: 1, gain: 13 }]
}

test "a shape is found if it lacks a little, but not if it lacks much" {
  expect frames_in("##### #.#.. #####") == [plain_catalog.Match { shape: 0, x: 0, y: 0, gain: 11 }]
  expect frames_in("####. #.#.. ####.") == []
}

test "a shape is never placed partly outside the cell" {
  known = catalog_of(Cell { width: 10, height: 1 }, [Shape { width: 8, rows: picture("########") }])
  expect matches_in(known, picture("##########")).map(found => found.x) == [0, 2]
  expect matches_in(known, picture("...#######")).map(found => found.x) == [2]
  expect matches_in(known, picture("#######...")).map(found => found.x) == [0]
}

test "the matches and their order are the plain version's, even if drawers fill" (
  cell: Cell,
  seed: u32,
) {
  var rng = random.new(seed), learned = Set<Shape>(), plain = plain_catalog.Catalog(cell)
  for _ in 0..120 {
    width = rng.between(1, min(cell.width, 9))
    rows = List.filled_by(
      rng.between(1, min(cell.height, 6)),
      _ => (rng.next() | rng.next() | 1) & bitmap.full_row(width),
    )
    for piece in pieces_of(rows) { learned.add(piece.shape) }
  }

  for shape in learned { plain.add(shape) }
  rows = List.filled_by(
    rng.between(1, min(cell.height, 10)),
    _ => (rng.next() | rng.next()) & bitmap.full_row(cell.width),
  )
  var expected = pieces_of(rows).flat_map(piece => plain.matches(piece, rows))
  expected.sort_by(found => (-found.gain, found.shape, found.y, found.x))
  expected.dedup()
  expect matches_in(catalog_of(cell, learned.keys()), rows) == expected
}

test "weights keep the order of pixel counts" {
  for pixels in 1..=max_side * max_side {
    weight = Int(weight_of(pixels))
    expect pixels_below(weight) < pixels <= pixels_below(weight + 1)
  }
}
