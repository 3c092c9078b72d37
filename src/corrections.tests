import ./design { pixel }
import ./pictures { patch_of, picture }

const cell = Cell { width: 32, height: 32 }

test "a stray pixel is listed, and dense ink is one patch" {
  expect spell([0, 0], cell) == []
  expect spell(picture("#....#"), cell) == [pixel(0, 0), pixel(5, 0)]
  expect spell(picture("###..................# ###"), cell) == [patch_of("### ###"), pixel(21, 0)]
  expect spell(picture("#.#.#.#"), cell) == [patch_of("#.#.#.#")]
}
