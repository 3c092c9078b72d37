// Keeps the accounts of ledger.stet up to date as a library changes, for one order of part numbers.
//
// The numbers that have the same length make up a tier. An account depends on the tiers that parts
// are in, and on which part is first in each, but not on their exact numbers. So although
// dissolving a part renumbers all the later ones, it only matters to the few at the ends of their
// tiers.

import /src/design { Order }
import /src/layout
import /src/ledger
import /src/prices { number_bits, number_step_bits }
import ./library { Library }

pub type Books {
  order: Order,
  // The size of a placement in each tier.
  placement_bits: List<Int>,
  // The size of each holder's marks, and of all the parts' and characters' records.
  bits: List<Int>,
  body_bits: Int,
  entries: List<Entry>,
  // Each part is in its tier's queue, at its margin or below. So those that don't pay come first.
  queues: List<Heap<Queued>>,
  // How many times a placement has been priced again.
  pub readonly steps: Int = 0,
}

data Seat { tier: Int, is_first: Bool }

data Entry {
  seat: Seat,
  // How many bits shorter the part's marks would be if the later parts moved down by one.
  discount: Int = 0,
  // The margin that it's queued at.
  queued: Int? = none,
}

// A part's margin is what it saves, less its own marks. It pays if that's above its tier's
// overhead.
data Queued { margin: Int, part: Int }

fn is_lower(a: Queued, b: Queued) -> Bool { a.margin < b.margin }

// A part that doesn't pay, and how many more bits it occupies than it saves.
pub data Loser { part: Int, loss: Int }

// Returns how many tiers so many parts take.
pub fn tier_count(part_count: Int, order: Order) -> Int {
  u64(part_count - 1 + (1 << order)).bit_width() - order
}

pub fn first_number(tier: Int, order: Order) -> Int { ((1 << tier) - 1) << order }

fn seat_of(number: Int, order: Order) -> Seat {
  tier = tier_count(number + 1, order) - 1
  Seat { tier, is_first: number == first_number(tier, order) }
}

pub fn Books.new(library: Library, order: Order) -> Books {
  tiers = tier_count(library.ranking.size(), order)
  var made = Books {
    order,
    placement_bits: List.filled_by(
      tiers,
      tier => prices.placement_bits(first_number(tier, order), library.cell, order),
    ),
    bits: List.filled(library.holder_count(), 0),
    body_bits: library.empty_bits,
    entries: List.filled_by(library.part_count(), part => Entry {
      seat: seat_of(if library.has(part) { library.ranking.number_of(part) } else { 0 }, order),
    }),
    queues: List.filled_by(tiers, _ => Heap()),
  }

  for holder in 0..library.holder_count() {
    if not library.has(holder) { continue }

    made.add_marks(library, holder, holder)
    made.watch(library, holder)
  }

  made
}

// Returns the parts that don't pay, in no particular order.
pub fn Books.losers(edit self, library: Library) -> List<Loser> {
  var found = List<Loser>(), overhead = u64(@body_bits).bit_width()
  for tier in reverse 0..tier_count(library.ranking.size(), @order) {
    var suspects = Set<Int>()
    while @queues[tier].peek() is some(lowest) and lowest.margin <= overhead {
      if library.has(lowest.part) and @entries[lowest.part].seat.tier == tier {
        suspects.add(lowest.part)
      }

      @queues[tier].pop(is_lower)
    }

    for part in suspects {
      loss = overhead - @margin(library, part)
      if loss >= 0 { found.push(Loser { part, loss }) }
      @entries[part].queued = none
      @watch(library, part)
    }

    // Every earlier part crowds this tier's first into a longer number.
    first = library.ranking.part_at(first_number(tier, @order))
    overhead += ledger.crowding_charge(library.ranking.count_of(first), number_step_bits)
  }

  found
}

// This has to be called just before the library dissolves the part.
pub fn Books.dissolve(edit self, library: Library, part: Int) {
  @body_bits -= @bits[part]
  library.each_holder(part, holder => {
    @add_placements(holder, part, -1)
    @add_marks(library, holder, part)
    @watch(library, holder)
  })
}

// Catches up with the library's ranking, given what `Library.rank` returned.
pub fn Books.renumber(edit self, library: Library, moved: Set<Int>) {
  for part in moved {
    _ = @reseat(library, part, library.ranking.number_of(part))
    @watch(library, part)
  }

  // The other parts are in the order that they were, so in each tier the new ones are at the ends.
  size = library.ranking.size()
  for tier in 0..tier_count(size, @order) {
    (start, end) = (first_number(tier, @order), min(first_number(tier + 1, @order), size))
    for step in [1, -1] {
      var number = if step == 1 { start } else { end - 1 }
      while start <= number < end {
        part = library.ranking.part_at(number)
        if not @reseat(library, part, number) and not moved.has(part) { break }
        number += step
      }
    }
  }
}

// Returns false if the part already had the seat that goes with this number.
fn Books.reseat(edit self, library: Library, part: Int, number: Int) -> Bool {
  seat = seat_of(number, @order)
  if seat == @entries[part].seat { return false }

  library.each_holder(part, holder => @add_placements(holder, part, -1))
  @entries[part] = Entry { seat }
  library.each_inner(part, inner => @entries[part].discount += @discount(part, inner))
  @watch(library, part)
  library.each_holder(part, holder => {
    @add_placements(holder, part, 1)
    @watch(library, holder)
  })

  @steps += library.listed_count(part)
  true
}

// Adds all of the marks of `source` to a holder.
fn Books.add_marks(edit self, library: Library, holder: Int, source: Int) {
  @add_bits(holder, library.correction_bits[source])
  library.each_inner(source, part => @add_placements(holder, part, 1))
}

inline fn Books.add_placements(edit self, holder: Int, part: Int, count: Int) {
  @add_bits(holder, count * @placement_bits[@entries[part].seat.tier])
  if @is_part(holder) { @entries[holder].discount += count * @discount(holder, part) }
}

inline fn Books.add_bits(edit self, holder: Int, added: Int) {
  (before, after) = (@bits[holder], @bits[holder] + added)
  @bits[holder] = after
  @body_bits += added
  if not @is_part(holder) {
    @body_bits += number_bits(after, layout.length_order) - number_bits(before, layout.length_order)
  }
}

fn Books.is_part(self, holder: Int) -> Bool { holder < @entries.size }

// Returns how many bits shorter a placement of `inner` would be if `part` had no number.
fn Books.discount(self, part: Int, inner: Int) -> Int {
  seat = @entries[inner].seat
  if seat.is_first and seat.tier > @entries[part].seat.tier { number_step_bits } else { 0 }
}

fn Books.margin(self, library: Library, part: Int) -> Int {
  entry = @entries[part]
  library.ranking.count_of(part) * (@bits[part] - entry.discount - @placement_bits[entry.seat.tier])
    - @bits[part]
}

// Queues a part again if its margin has fallen. The queue keeps its old place too.
inline fn Books.watch(edit self, library: Library, holder: Int) {
  if not @is_part(holder) { return }

  margin = @margin(library, holder)
  if @entries[holder].queued is some(queued) and queued <= margin { return }
  @entries[holder].queued = margin
  @queues[@entries[holder].seat.tier].push(Queued { margin, part: holder }, is_lower)
}
