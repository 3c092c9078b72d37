// Packs a sheet. A search proposes a design, and the finished bytes are then checked against the
// rules, so a mistake in the search can't produce a bad font.

import parallel
import ./bitmap { max_side, or_rows }
import ./cuttings { Cuttings }
import ./design { DepthLimit, Design }
import ./font
import ./groups
import ./ledger
import ./nesting
import ./painter { Painter }
import ./pieces
import ./unpack
import ./writer

pub type Rule = is_readable | draws_as_given | every_part_pays | nests_within_limit

pub fn pack(given: Cuttings, depth_limit: DepthLimit) -> List<u8> {
  claim broken_rule(result, given, depth_limit) is none

  file = writer.write(search(given, depth_limit))
  if broken_rule(file, given, depth_limit) is some(rule) {
    panic("the packed font breaks the rule {rule.name}")
  }

  file
}

fn search(given: Cuttings, depth_limit: DepthLimit) -> Design {
  var proposed = pieces.first_design(given, depth_limit)
  groups.find_groups(edit proposed)

  // Pruning comes first too, so that no level is spent on a part that won't stay.
  ledger.prune(edit proposed)
  if not nesting.is_within_limit(proposed.parts, depth_limit) {
    nesting.flatten(edit proposed)
    ledger.prune(edit proposed)
  }

  proposed
}

pub fn broken_rule(file: [u8], given: Cuttings, depth_limit: DepthLimit) -> Rule? {
  {
    packed = font.open(file)
    (is_as_given, library_rule) = parallel.both_complete(
      () => draws_as_given(Painter(packed), given),
      () => broken_library_rule(unpack.to_design(packed), depth_limit),
    )

    if is_as_given { library_rule } else { some(Rule.draws_as_given) }
  } catch _ {
    some(Rule.is_readable)
  }
}

fn broken_library_rule(written: Design, depth_limit: DepthLimit) -> Rule? {
  if not nesting.is_within_limit(written.parts, depth_limit) { return :nests_within_limit }
  if not ledger.accounts(written).all(account => account.pays()) { return :every_part_pays }
  none
}

const characters_at_once = 1024

fn draws_as_given(painter: Painter, given: Cuttings) -> Bool {
  if painter.font.cell != given.cell or painter.font.character_count != given.count() {
    return false
  }

  parallel
    .filled_by(given.count().ceil_div(characters_at_once), batch => {
      start = batch * characters_at_once
      each_draws_as_given(painter, given, start, min(start + characters_at_once, given.count()))
    })
    .all(is_as_given => is_as_given)
}

simd fn each_draws_as_given(painter: Painter, given: Cuttings, start: Int, end: Int) -> Bool {
  var canvas = [u64(0); max_side]
  for i in start..end {
    if not painter.draw(given.code_of(i), edit canvas) { return false }
    given.flip(i, edit canvas)
    if or_rows(max_side, y => canvas[y]) != 0 { return false }
  }

  true
}
