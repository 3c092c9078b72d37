import ./pictures { picture }

// Returns where the catalog finds a small window frame in a picture.
fn frames_in(text: Str) -> List<Match> {
  var known = Catalog(Cell { width: 10, height: 10 })
  known.add(Shape { width: 5, rows: picture("##### #.#.# #####") })
  rows = picture(text)
  Set.of(bitmap.cut(rows).flat_map(piece => known.matches(piece, rows))).keys()
}

test "a shape is found where it touches other ink" {
  expect frames_in("#....... ######## #..#.#.# #..#####")
    == [Match { shape: 0, x: 3, y: 1, gain: 13 }]
}

test "a shape is found if it lacks a little, but not if it lacks much" {
  expect frames_in("##### #.#.. #####") == [Match { shape: 0, x: 0, y: 0, gain: 11 }]
  expect frames_in("####. #.#.. ####.") == []
}

test "a shape is never placed partly outside the cell" {
  var known = Catalog(Cell { width: 10, height: 1 })
  known.add(Shape { width: 8, rows: picture("########") })
  x = each(-2..5)
  y = each(-1..2)
  expect (known.match_at(0, x, y, picture("##########")) is not none) == (0 <= x <= 2 and y == 0)
}
