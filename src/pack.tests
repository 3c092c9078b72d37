import ./bitmap { Cell }
import ./invent { invent }
import ./pictures { noisy_sheet }

test "noise of any size is drawn as given" (cell: Cell, depth_limit: DepthLimit, seed: u32) {
  given = noisy_sheet(cell, 3, seed)
  expect unpack.to_sheet(font.open(pack(given, depth_limit))) == given
}

test "the check notices a wrong pixel, a missing or extra character, and a broken file" {
  given = invent(5, 16, 1)
  file = pack(given, 4)
  var retouched = copy given
  retouched.characters[4].rows[15] ^= 1 << 15
  expect broken_rule(file, retouched) == :draws_as_given
  expect broken_rule(file, invent(each(4, 6), 16, 1)) == :draws_as_given
  expect broken_rule(file[1..], given) == :is_readable
}
