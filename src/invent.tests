import ./pictures

test "invented characters fit their cell, and are all different" {
  side = each(16, 23, 32, 47, 64)
  invented = invent(150, side, 7)
  expect Set.of(invented.characters.map(character => character.rows)).size == 150
  expect pictures.parse(invented.to_text()) == invented
}

test "the seed decides the script" {
  expect invent(20, 24, 1) == invent(20, 24, 1)
  expect invent(20, 24, 1) != invent(20, 24, 2)
}
