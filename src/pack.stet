// Packs a sheet. A search proposes a design, and the finished bytes are then checked against the
// rules, so a mistake in the search can't produce a bad font.

import ./corrections
import ./design { DepthLimit, Design, Recipe }
import ./font
import ./sheet { Sheet }
import ./unpack
import ./writer

pub type Rule = is_readable | draws_as_given

pub fn pack(given: Sheet, depth_limit: DepthLimit) -> List<u8> {
  claim broken_rule(result, given) is none

  file = writer.write(search(given, depth_limit))
  if broken_rule(file, given) is some(rule) { panic("the packed font breaks the rule {rule.name}") }
  file
}

fn search(given: Sheet, depth_limit: DepthLimit) -> Design {
  recipes = given.characters.map(character => Recipe {
    code: character.code,
    marks: corrections.spell(character.rows, given.cell),
  })

  Design { cell: given.cell, depth_limit, recipes }
}

pub fn broken_rule(file: [u8], given: Sheet) -> Rule? {
  drawn = unpack.to_sheet(font.open(file)) catch _ { return :is_readable }
  if drawn != given { return :draws_as_given }
  none
}
