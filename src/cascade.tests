import ./designs { marginal_design, random_design }
import ./plain/ledger as plain_ledger

test "a cascade leaves the parts that plain pruning does, in the same order" (seed: u32) {
  given = each(random_design(seed), marginal_design(seed, Int(seed % 7)))
  var expected = copy given
  plain_ledger.prune(edit expected)
  followed = designs.after(given, (edit font) => font.keep_only(follow(font, font.recipes, none)))
  expect followed.parts == expected.parts and followed.recipes == expected.recipes
}
