import ./bitmap { Cell }
import ./designs { from_plain, plain_draw, random_design }
import ./plain/design as plain { Recipe, pixel }
import ./plain/ledger as plain_ledger

// Returns a font whose one part is two pixels, and is placed so many times.
fn two_dots(placements: Size) -> Design {
  recipes = List.filled_by(placements, code => Recipe { code, marks: [plain.place(0, 0, 0)] })
  from_plain(plain.Design {
    cell: Cell { width: 8, height: 8 },
    depth_limit: 1,
    parts: [[pixel(0, 0), pixel(2, 0)]],
    recipes,
  })
}

test "an account, worked by hand" {
  // A pixel and a placement take 8 bits each. The records total 64 bits, so an offset takes 7.
  expect accounts(two_dots(3)) == [Account { placements: 3, saves: 24, occupies: 23 }]
  expect not Account { placements: 3, saves: 23, occupies: 23 }.pays()
}

test "a part stays from the placement at which it starts to pay" {
  placements = each(0..6)
  var font = two_dots(placements)
  prune(edit font)
  expect font.parts.size == Int(placements >= 3)
}

test "pruning changes no pixel" (seed: u32) {
  font = designs.after(random_design(seed), prune)
  expect plain_draw(font) == plain_draw(random_design(seed))
}

test "pruning with no patience changes no pixel, and leaves only parts that pay" (seed: u32) {
  given = each(random_design(seed), designs.marginal_design(seed, 3))
  font = designs.after(given, (edit made) => prune(edit made, patience: 0, whole_rounds: 0))
  expect plain_draw(font) == plain_draw(given)
  for part in 0..font.parts.size { expect designs.growth_without(font, part) > 0 }
}

test "pruning keeps the parts that the plain version does" (seed: u32) {
  var expected = random_design(seed)
  plain_ledger.prune(edit expected)
  expect designs.after(random_design(seed), prune) == expected
}

test "it makes no difference in which round a cascade is followed" (seed: u32) {
  given = each(random_design(seed), designs.marginal_design(seed, 4))
  var expected = copy given
  plain_ledger.prune(edit expected)
  for whole_rounds in 0..4 {
    expect designs.after(given, (edit font) => prune(edit font, whole_rounds: whole_rounds))
      == expected
  }
}

test "without a part that pays, the whole font grows by at least what its account says" (
  seed: u32,
) {
  font = random_design(seed)
  for part, account in accounts(from_plain(font)) {
    if account.pays() {
      expect designs.growth_without(font, part) >= account.saves - account.occupies
    }
  }
}
