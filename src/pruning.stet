// Keeps a part in the library only if it pays, by the accounts of ledger.stet.
//
// Pruning goes in rounds. Each ranks the parts, and then dissolves the worst of those that don't
// pay. That's the rule. The modules in quick_pruning/ only get to the same result sooner.

import ./design { Design }
import ./ledger { Account, accounts, is_account }
import ./prices { number_bits }
import ./quick_pruning/aside { Aside, set_aside }
import ./quick_pruning/cascade

// Invented scripts need up to about 10 rounds. This only decides how fast pruning is, and not which
// parts it keeps.
const usual_rounds = 24

// Dissolves parts until all that remain pay their way, and numbers those from the most placed down.
// Parts that pay are only given up if there's a limit to its `patience`, as `cascade.follow`
// counts that.
pub fn prune(edit font: Design, patience: Size? = none, whole_rounds: Size = usual_rounds) {
  require font.recipes.is_whole()
  claim every account in accounts(font) { account.saves > account.occupies }

  aside = set_aside(edit font)
  var standing = start_round(edit font, aside)

  // A few rounds over the whole library are usually enough.
  for _ in 0..whole_rounds {
    if all_pay(standing) { break }
    losers = parts_where(standing, account => not account.pays())
    dissolve_worst(edit font, losers, standing)
    standing = start_round(edit font, aside)
  }

  // But dissolving a part renumbers others, so just one more may stop paying in each round.
  if not all_pay(standing) {
    font.keep_only(cascade.follow(font, aside.restored(font), patience))
    standing = start_round(edit font, aside)
  }

  // That finishes the job, unless it ran out of patience. Parts that only just pay then go too, by
  // a slack that grows, so that few more rounds are needed.
  var slack = 0
  while not all_pay(standing) {
    invariant are_current(standing, font, aside)

    slack += 1
    marginal = parts_where(standing, account => is_marginal(account, slack))
    dissolve_worst(edit font, marginal, standing)
    standing = start_round(edit font, aside)
  }

  aside.put_back(edit font)
}

// Whether these are the accounts that the font will have, once its characters are put back.
spec fn are_current(standing: [Account], font: Design, aside: Aside) -> Bool {
  aside.is_for(font) and standing.size == font.parts.size and every part, account in standing {
    is_account(account, font, part, aside.placements(font), aside.offset_width(font))
  }
}

// Ranks the parts, and returns their accounts.
fn start_round(edit font: Design, aside: Aside) -> List<Account> {
  proved require aside.is_for(font)
  claim are_current(result, font, aside)

  rank(edit font, aside.placement_counts(font))
  ledger.accounts_with(font, aside.placement_counts(font), aside.entry_bits(font))
}

// Gives the shortest numbers to the parts that are placed most, and picks the code that suits them.
fn rank(edit font: Design, counts: [Int]) {
  var ranking = List.filled_by(counts.size, part => part)
  ranking.sort_by_int(part => -counts[part])
  font.keep_only(ranking)

  totals = List.filled_by(design.max_order + 1, order => {
    var bits = 0
    for number, part in ranking { bits += counts[part] * number_bits(number, order) }
    bits
  })

  font.number_order = totals.find_min_by(bits => bits) else panic("there's always an order")
}

fn all_pay(standing: [Account]) -> Bool { standing.all(account => account.pays()) }

// Whether a part wouldn't pay if each of its placements took `slack` more bits.
fn is_marginal(account: Account, slack: Int) -> Bool {
  account.saves - slack * account.placements <= account.occupies
}

fn parts_where(standing: [Account], is_wanted: fn(Account) -> Bool) -> List<Int> {
  List.filled_by(standing.size, part => part).filter(part => is_wanted(standing[part]))
}

// Dissolves these parts, worst first. Dissolving a part makes those that it places more used, and
// those that place it larger, so they wait for the next round, when they may pay after all.
fn dissolve_worst(edit font: Design, take losers: List<Int>, standing: [Account]) {
  var worst_first = losers
  worst_first.sort_by_int(part => standing[part].saves - standing[part].occupies)

  count = font.parts.size
  var is_doomed = List.filled(count, false), is_spared = List.filled(count, false)
  for part in worst_first {
    places_doomed = font.parts[part].any(mark => mark.ink is :part(inner) and is_doomed[inner])
    if is_spared[part] or places_doomed { continue }

    is_doomed[part] = true
    design.each_placed(font.parts[part], inner => is_spared[inner] = true)
  }

  font.keep_only(List.filled_by(count, part => part).filter(part => not is_doomed[part]))
}
