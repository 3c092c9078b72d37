import /src/designs { marginal_design, random_design }
import /src/plain/ledger as plain_ledger

test "a cascade leaves the parts that plain pruning does, in the same order" (seed: u32) {
  given = each(random_design(seed), marginal_design(seed, Int(seed % 7)))
  var expected = copy given
  plain_ledger.prune(edit expected)
  followed = designs.after(given, (edit font) => font.keep_only(follow(font, font.recipes, none)))
  expect followed.parts == expected.parts and followed.recipes == expected.recipes
}

test "a cascade is only followed as far as there's patience for" {
  font = designs.from_plain(marginal_design(33, 7))
  (whole, cut_short) = (follow(font, font.recipes, none), follow(font, font.recipes, 0))
  expect whole.size + 100 < cut_short.size < font.parts.size
  expect follow(font, font.recipes, 10) == whole
}
