import ./bitmap { Cell }
import ./designs { from_plain, random_design }
import ./plain/design as plain { Recipe, pixel }
import ./pruning { prune }

// Returns a font whose one part is two pixels, and is placed so many times.
fn two_dots(placements: Size) -> Design {
  recipes = List.filled_by(placements, code => Recipe { code, marks: [plain.place(0, 0, 0)] })
  from_plain(plain.Design {
    cell: Cell { width: 8, height: 8 },
    depth_limit: 1,
    parts: [[pixel(0, 0), pixel(2, 0)]],
    recipes,
  })
}

test "an account, worked by hand" {
  // A pixel and a placement take 8 bits each. The records total 64 bits, so an offset takes 7.
  expect accounts(two_dots(3)) == [Account { placements: 3, saves: 24, occupies: 23 }]
  expect not Account { placements: 3, saves: 23, occupies: 23 }.pays()
}

test "a part stays from the placement at which it starts to pay" {
  placements = each(0..6)
  var font = two_dots(placements)
  prune(edit font)
  expect font.parts.size == Int(placements >= 3)
}

test "without a part that pays, the whole font grows by at least what its account says" (
  seed: u32,
) {
  font = random_design(seed)
  for part, account in accounts(from_plain(font)) {
    if account.pays() {
      expect designs.growth_without(font, part) >= account.saves - account.occupies
    }
  }
}
