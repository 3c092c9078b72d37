import ./designs { marginal_design, plain_draw, random_design }
import ./plain/ledger as plain_ledger

test "pruning changes no pixel" (seed: u32) {
  font = designs.after(random_design(seed), prune)
  expect plain_draw(font) == plain_draw(random_design(seed))
}

test "pruning with no patience changes no pixel, and leaves only parts that pay" (seed: u32) {
  given = each(random_design(seed), marginal_design(seed, 3))
  font = designs.after(given, (edit made) => prune(edit made, patience: 0, whole_rounds: 0))
  expect plain_draw(font) == plain_draw(given)
  for part in 0..font.parts.size { expect designs.growth_without(font, part) > 0 }
}

test "pruning keeps the parts that the plain version does" (seed: u32) {
  var expected = random_design(seed)
  plain_ledger.prune(edit expected)
  expect designs.after(random_design(seed), prune) == expected
}

test "it makes no difference in which round a cascade is followed" (seed: u32) {
  given = each(random_design(seed), marginal_design(seed, 4))
  var expected = copy given
  plain_ledger.prune(edit expected)
  for whole_rounds in 0..4 {
    expect designs.after(given, (edit font) => prune(edit font, whole_rounds: whole_rounds))
      == expected
  }
}
