// This folder has the plain version of the program, which is slow but easy to follow. The tests
// require the fast one to give the same answers, to the byte, so don't share code between them.

import /src/design as limits { DepthLimit }
import ./design { Design }
import ./groups
import ./ledger
import ./nesting
import ./pieces
import ./sheet { Sheet }
import ./writer

pub fn pack(given: Sheet, depth_limit: DepthLimit) -> List<u8> {
  writer.write(search(given, depth_limit))
}

fn search(given: Sheet, depth_limit: DepthLimit) -> Design {
  var proposed = pieces.first_design(given, depth_limit)
  groups.find_groups(edit proposed)

  // Pruning comes first too, so that no level is spent on a part that won't stay.
  ledger.prune(edit proposed)
  nesting.flatten(edit proposed)
  ledger.prune(edit proposed)
  proposed
}
