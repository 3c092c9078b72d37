// Says whether a part pays: whether it saves more bits than it occupies. pruning.stet drops those
// that don't.

import ./design { Design, Order }
import ./marks { Mark, place }
import ./prices { number_bits }
import ./sizes { Measure, bits_in, number_size, total, weigh }
import ./writer

pub data Account {
  placements: Int,
  // How many more bits the placements would take, if each were replaced by the part's own marks.
  saves: Int,
  // The part's marks, its entry in the part table, and the most that it adds to the rest of the
  // font by pushing later parts to longer numbers.
  occupies: Int,
}

pub fn Account.pays(self) -> Bool { @saves > @occupies }

// What a part saves, given how many placements each part has.
pub spec fn saving(measure: Measure, listed: [Mark], part: u32, counts: [Int]) -> Int {
  replacement = listed.sum(
    mark => weigh(
      measure,
      if mark.ink is :part(inner) and inner > part { :part(inner - 1) } else { mark.ink },
    )
  )
  (counts.get(part) else 0) * (replacement - weigh(measure, :part(part)))
}

// The most that a part adds to the rest of the font, as `crowding_bits` and `crowding_charge`
// explain.
pub spec fn crowding(counts: [Int], order: Order, part: Int) -> Int {
  decreases counts.size - part

  if part < 0 or part + 1 >= counts.size { return 0 }
  crowding(counts, order, part + 1)
    + 2 * counts[part + 1] * (number_size(part + 1, order) - number_size(part, order))
}

pub spec fn is_account(
  account: Account,
  font: Design,
  part: Int,
  counts: [Int],
  entry_bits: Int,
) -> Bool {
  0 <= part < min(font.parts.size, counts.size)
    and part < 1 << 32
    and account.placements == counts[part]
    and account.saves == saving(bits_in(font), font.parts[part], u32(part), counts)
    and account.occupies
      == total(bits_in(font), font.parts[part])
        + entry_bits
        + crowding(counts, font.number_order, part)
}

// Whether a part saves more bits than it occupies.
pub spec fn pays(font: Design, part: Int) -> Bool {
  counts = sizes.placements(font)
  0 <= part < font.parts.size
    and part < 1 << 32
    and saving(bits_in(font), font.parts[part], u32(part), counts)
      > total(bits_in(font), font.parts[part])
        + sizes.offset_width(font)
        + crowding(counts, font.number_order, part)
}

pub fn accounts(font: Design) -> List<Account> {
  claim result.size == font.parts.size
  claim every part, account in result {
    is_account(account, font, part, sizes.placements(font), sizes.offset_width(font))
  }

  accounts_with(font, font.placement_counts(), writer.find_offsets(font).width)
}

// `entry_bits` is the size of an entry in the part table.
pub fn accounts_with(font: Design, counts: [Int], entry_bits: Int) -> List<Account> {
  claim result.size == font.parts.size
  claim every part, account in result { is_account(account, font, part, counts, entry_bits) }

  crowded = crowding_bits(counts, font.number_order)
  var standing = List<Account>()
  standing.reserve(font.parts.size)
  for part, listed in font.parts {
    invariant standing.size == part
    invariant every done, account in standing {
      is_account(account, font, done, counts, entry_bits)
    }

    placement_bits = font.mark_bits(place(part, 0, 0))
    replacement_bits = listed.sum(mark => font.mark_bits(renumbered_without(part, mark)))
    standing.push(Account {
      placements: counts[part],
      saves: counts[part] * (replacement_bits - placement_bits),
      occupies: font.marks_bits(listed) + entry_bits + crowded[part],
    })
  }

  standing
}

fn renumbered_without(removed: Int, mark: Mark) -> Mark {
  if mark.ink is :part(part) and part > removed { place(part - 1, mark.x, mark.y) } else { mark }
}

// What a part is charged for making so many placements of another longer by so many bits. A bit
// counts twice, since a longer character may also get a longer length field.
pub fn crowding_charge(placements: Int, added_bits: Int) -> Int { 2 * placements * added_bits }

// For each part, returns the most that would be saved if all later parts moved down by one.
fn crowding_bits(counts: [Int], order: Order) -> List<Int> {
  claim result.size == counts.size
  claim every part in 0..counts.size { result[part] == crowding(counts, order, part) }

  var bits = List.filled(counts.size, 0)
  for part in reverse 1..counts.size {
    invariant every done in max(part - 1, 0)..counts.size {
      bits[done] == crowding(counts, order, done)
    }

    added_bits = number_bits(part, order) - number_bits(part - 1, order)
    bits[part - 1] = bits[part] + crowding_charge(counts[part], added_bits)
  }

  bits
}
