// Packs a sheet. A search proposes a design, and the finished bytes are then checked against the
// rules, so a mistake in the search can't produce a bad font.

import ./design { DepthLimit, Design }
import ./font
import ./groups
import ./ledger
import ./nesting
import ./pieces
import ./sheet { Sheet }
import ./unpack
import ./writer

pub type Rule = is_readable | draws_as_given | every_part_pays | nests_within_limit

pub fn pack(given: Sheet, depth_limit: DepthLimit) -> List<u8> {
  claim broken_rule(result, given, depth_limit) is none

  file = writer.write(search(given, depth_limit))
  if broken_rule(file, given, depth_limit) is some(rule) {
    panic("the packed font breaks the rule {rule.name}")
  }

  file
}

fn search(given: Sheet, depth_limit: DepthLimit) -> Design {
  var proposed = pieces.first_design(given, depth_limit)
  groups.find_groups(edit proposed)

  // Pruning comes first too, so that no level is spent on a part that won't stay.
  ledger.prune(edit proposed)
  nesting.flatten(edit proposed)
  ledger.prune(edit proposed)
  proposed
}

pub fn broken_rule(file: [u8], given: Sheet, depth_limit: DepthLimit) -> Rule? {
  (drawn, written) = {
    packed = font.open(file)
    (unpack.to_sheet(packed), unpack.to_design(packed))
  } catch _ {
    return :is_readable
  }

  if drawn != given { return :draws_as_given }
  if not nesting.is_within_limit(written.parts, depth_limit) { return :nests_within_limit }
  if not ledger.accounts(written).all(account => account.pays()) { return :every_part_pays }
  none
}
