// Keeps a part in the library only if it saves more bits than it occupies.

import ./bitmap { Cell }
import ./design { Design, Order, Recipes }
import ./layout
import ./marks { Mark, Patch, place }
import ./prices { number_bits }
import ./quick_pruning/aside { set_aside }
import ./quick_pruning/cascade
import ./sizes { Measure, bits_in, library_total, listed_in, number_size, total, weigh }
import ./writer

pub data Account {
  placements: Int,
  // How many more bits the placements would take, if each were replaced by the part's own marks.
  saves: Int,
  // The part's marks, its entry in the part table, and the most that it adds to the rest of the
  // font by pushing later parts to longer numbers.
  occupies: Int,
}

pub fn Account.pays(self) -> Bool { @saves > @occupies }

// What a part saves, given how many placements each part has.
pub spec fn saving(measure: Measure, listed: [Mark], part: u32, counts: [Int]) -> Int {
  replacement = listed.sum(
    mark => weigh(
      measure,
      if mark.ink is :part(inner) and inner > part { :part(inner - 1) } else { mark.ink },
    )
  )
  (counts.get(part) else 0) * (replacement - weigh(measure, :part(part)))
}

// The most that a part adds to the rest of the font, as `crowding_bits` explains.
pub spec fn crowding(counts: [Int], order: Order, part: Int) -> Int {
  decreases counts.size - part

  if part < 0 or part + 1 >= counts.size { return 0 }
  crowding(counts, order, part + 1)
    + 2 * counts[part + 1] * (number_size(part + 1, order) - number_size(part, order))
}

pub spec fn is_account(
  account: Account,
  font: Design,
  part: Int,
  counts: [Int],
  entry_bits: Int,
) -> Bool {
  0 <= part < min(font.parts.size, counts.size)
    and part < 1 << 32
    and account.placements == counts[part]
    and account.saves == saving(bits_in(font), font.parts[part], u32(part), counts)
    and account.occupies
      == total(bits_in(font), font.parts[part])
        + entry_bits
        + crowding(counts, font.number_order, part)
}

// Whether a part saves more bits than it occupies.
pub spec fn pays(font: Design, part: Int) -> Bool {
  counts = sizes.placements(font)
  0 <= part < font.parts.size
    and part < 1 << 32
    and saving(bits_in(font), font.parts[part], u32(part), counts)
      > total(bits_in(font), font.parts[part])
        + sizes.offset_width(font)
        + crowding(counts, font.number_order, part)
}

pub fn accounts(font: Design) -> List<Account> {
  claim result.size == font.parts.size
  claim every part, account in result {
    is_account(account, font, part, sizes.placements(font), sizes.offset_width(font))
  }

  accounts_with(font, font.placement_counts(), writer.find_offsets(font).width)
}

// `entry_bits` is the size of an entry in the part table.
fn accounts_with(font: Design, counts: [Int], entry_bits: Int) -> List<Account> {
  claim result.size == font.parts.size
  claim every part, account in result { is_account(account, font, part, counts, entry_bits) }

  crowded = crowding_bits(counts, font.number_order)
  var standing = List<Account>()
  standing.reserve(font.parts.size)
  for part, listed in font.parts {
    invariant standing.size == part
    invariant every done, account in standing {
      is_account(account, font, done, counts, entry_bits)
    }

    placement_bits = font.mark_bits(place(part, 0, 0))
    replacement_bits = listed.sum(mark => font.mark_bits(renumbered_without(part, mark)))
    standing.push(Account {
      placements: counts[part],
      saves: counts[part] * (replacement_bits - placement_bits),
      occupies: font.marks_bits(listed) + entry_bits + crowded[part],
    })
  }

  standing
}

fn renumbered_without(removed: Int, mark: Mark) -> Mark {
  if mark.ink is :part(part) and part > removed { place(part - 1, mark.x, mark.y) } else { mark }
}

// For each part, returns the most that would be saved if all later parts moved down by one. A bit
// counts twice, since a shorter character may also get a shorter length field.
fn crowding_bits(counts: [Int], order: Order) -> List<Int> {
  claim result.size == counts.size
  claim every part in 0..counts.size { result[part] == crowding(counts, order, part) }

  var bits = List.filled(counts.size, 0)
  for part in reverse 1..counts.size {
    invariant every done in max(part - 1, 0)..counts.size {
      bits[done] == crowding(counts, order, done)
    }

    bits[part - 1] =
      bits[part] + 2 * counts[part] * (number_bits(part, order) - number_bits(part - 1, order))
  }

  bits
}

// Invented scripts need up to about 10 rounds. This only decides how fast pruning is, and not which
// parts it keeps.
const usual_rounds = 24

// Dissolves parts until all that remain pay their way, and numbers those from the most placed down.
//
// The characters are set aside meanwhile, so that a round only costs as much as the library.
//
// Dissolving a part renumbers others, so just one more may stop paying in each round. After
// `whole_rounds`, `cascade.follow` takes over, and finishes unless it runs out of `patience`. Only
// then are there more rounds here, in which parts that only just pay go too, by a slack that grows.
pub fn prune(edit font: Design, patience: Size? = none, whole_rounds: Size = usual_rounds) {
  require font.recipes.is_whole()
  claim every account in accounts(font) { account.saves > account.occupies }

  aside = set_aside(edit font)
  var rounds = 0
  loop {
    // Only the library and the stand-ins change, so what was set aside stays true.
    invariant aside.is_for(font)

    rank(edit font, aside.placement_counts(font))
    standing = accounts_with(font, aside.placement_counts(font), aside.entry_bits(font))
    if standing.all(account => account.pays()) {
      aside.put_back(edit font)
      return
    }

    font.keep_only(
      if rounds == whole_rounds {
        cascade.follow(font, aside.restored(font), patience)
      } else {
        is_doomed = choose_losers(font.parts, standing, slack: max(rounds - whole_rounds, 0))
        List.filled_by(font.parts.size, part => part).filter(part => not is_doomed[part])
      }
    )

    rounds += 1
  }
}

// Gives the shortest numbers to the parts that are placed most, and picks the code that suits them.
fn rank(edit font: Design, counts: [Int]) {
  var ranking = List.filled_by(counts.size, part => part)
  ranking.sort_by_int(part => -counts[part])
  font.keep_only(ranking)

  totals = List.filled_by(design.max_order + 1, order => {
    var bits = 0
    for number, part in ranking { bits += counts[part] * number_bits(number, order) }
    bits
  })

  font.number_order = totals.find_min_by(bits => bits) else panic("there's always an order")
}

// Chooses parts that don't pay, worst first. Dissolving a part makes those that it places more
// used, and those that place it larger, so they wait for the next round, when they may pay after
// all. Each placement is charged `slack` bits more than it takes.
fn choose_losers(parts: [List<Mark>], standing: [Account], slack: Int) -> List<Bool> {
  var losers = List.filled_by(parts.size, part => part).filter(part => {
    account = standing[part]
    account.saves - slack * account.placements <= account.occupies
  })

  losers.sort_by_int(part => standing[part].saves - standing[part].occupies)

  var is_doomed = List.filled(parts.size, false), is_spared = List.filled(parts.size, false)
  for part in losers {
    places_doomed = parts[part].any(mark => mark.ink is :part(inner) and is_doomed[inner])
    if is_spared[part] or places_doomed { continue }

    is_doomed[part] = true
    design.each_placed(parts[part], inner => is_spared[inner] = true)
  }

  is_doomed
}
