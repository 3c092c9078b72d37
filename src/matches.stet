// Finds where the catalog's shapes match some ink, and hands out the matches from the best down.
//
// A character's landmarks suggest thousands of placements, but its cover only uses the few largest.
// So they're only compared as they're needed, a range of weights at a time from the heaviest.

import ./bitmap { Side, each_row, max_side }
import ./catalog {
  Catalog, Lead, Placement, TallCanvas, Visit, pixels_below, pixels_per_miss, place_bits, place_of,
  weight_of,
}
import ./corrections { Quote }
import ./shapes { Placed }

// A shape at a position. `gain` is how many fewer pixels of the ink are left if it's placed there.
pub data Match { placed: Placed, gain: u16 }

// A match's rank has its gain above its place. That's inverted, so that of two equal gains, the
// lower shape, y and x rank higher.
type Rank = Int

fn rank_of(placement: Placement, gain: Int) -> Rank { (gain << place_bits) | place_of(~placement) }

fn gain_of(rank: Rank) -> Int { rank >> place_bits }

// The memo is a hash table of places, in which a new one pushes out any other. That only costs a
// second comparison, so it's small enough to stay in the nearest cache.
const memo_bits = 11
const memo_size = 1 << memo_bits

// Each entry has the number of its pass above the place, so the memo only has to be cleared when
// that number would no longer fit.
const max_pass = Int.max_value() >> place_bits

// Multiplying by 2^64 over the golden ratio spreads the bits, and mixes the top ones best.
fn memo_slot(placement: Placement) -> Int {
  Int((u64.wrap(placement) *% 0x9E37_79B9_7F4A_7C15) >> (64 - memo_bits))
}

// So many placements are compared together, with a count for each in one word.
const at_once = 4

// One of the catalog's stored tips, and the ink's tip that led to it. The low half is an index in
// `Catalog.placements`, so adding 1 gives the drawer's next. The high half is the lead's `tip`.
type Source = Int

fn first_source(lead: Lead) -> Source { (Int(lead.tip) << 32) | lead.start }

inline fn placement_from(source: Source, stored: [Placement]) -> Placement {
  stored[source & 0xFFFF_FFFF] + (source >> 32)
}

// The shapes that are wanted of one lead. `chosen` has a bit for each source from `first` on.
data Selection { chosen: u64, first: Source }

// A selection's bits are read this many at a time, whether or not it has as many.
const bits_at_once = 8

pub type Matches {
  ink: TallCanvas = [0; 2 * max_side],
  sampled: TallCanvas = [0; 2 * max_side],
  leads: List<Lead> = [],
  // The rank of the last match that was handed out.
  last_rank: Rank = 0,
  // No shape of this weight or more is left to compare.
  floor: Int = 0,
  // The ranks of the matches that were found and not yet handed out, in rising order.
  ranks: List<Rank> = [],
  // Most placements are suggested by several tips. This holds recent ones, marked with `pass`.
  memo: List<Int> = List.filled(memo_size, 0),
  pass: u16 = 0,
  // Room for the steps of a search, in their order. These lists never shrink, so each step says how
  // many items it has left in its own.
  selections: List<Selection> = [],
  sources: List<Source> = [],
  candidates: List<Placement> = [],
  new_ranks: List<Rank> = [],
}

pub fn Matches.new() -> Matches { Matches {} }

// Starts on new ink, which has no leads yet.
pub inline fn Matches.restart(edit self, known: Catalog, ink: TallCanvas) {
  each_row(known.cell.height, (y, _) => @ink[y] = ink[y])
  known.sample(ink, edit @sampled)
  @last_rank = rank_of(0, 2 * max_side * max_side)
  @ranks.clear()
}

// Adds a match that's already known. They have to come from the best down.
pub fn Matches.recall(edit self, found: Match) {
  @ranks.insert(0, rank_of(catalog.placement_of(found.placed), found.gain))
}

// Takes its further matches from these visits, to all shapes or to just those that aren't old.
pub simd fn Matches.follow(
  edit self,
  known: Catalog,
  visits: [Visit],
  height: Side,
  only_new: Bool,
) {
  known.find_leads(visits, height, only_new, edit @leads)

  // A match gains at least two thirds of its pixels.
  @floor = weight_above(gain_of(@last_rank) * 3 / 2)
  if @pass == max_pass {
    @pass = 0
    @memo.fill(0)
  }

  @pass += 1
}

fn weight_above(pixels: Int) -> Int { Int(weight_of(min(pixels, max_side * max_side))) + 1 }

// Returns the next best match that also matches `rest`, which `quoted` describes and which may only
// lose pixels in number. A good guess at its gain saves work.
pub simd fn Matches.next(
  edit self,
  known: Catalog,
  rest: TallCanvas,
  quoted: Quote,
  guess: Int,
) -> Match? {
  if quoted.pixels == 0 { return none }

  most_pixels = quoted.pixels + quoted.pixels / (pixels_per_miss - 1)
  @floor = min(@floor, weight_above(most_pixels))
  loop {
    // A match gains at most its shape's pixels, so none that's still to be found gains more.
    bound = pixels_below(@floor)
    while @ranks.last() is some(best) and gain_of(best) > bound {
      while @ranks.last() == best { _ = @ranks.pop() }
      placed = catalog.placed_of(~best)
      pixels = Int(known.shapes.summary(placed.shape).pixels)
      if pixels <= most_pixels
          and known.shapes.misses(placed, known.cell.height, rest) * pixels_per_miss <= pixels {
        @last_rank = best
        return Match { placed, gain: u16(gain_of(best)) }
      }
    }

    if @floor == 0 { return none }
    lightest = weight_of(max(if guess <= bound { guess } else { bound * 3 / 4 }, 1))
    selected = @select(known, lightest, u8(@floor - 1))
    suggested = @suggest(known, selected)
    likely = @compare_samples(known, suggested)
    @compare(known, likely)
    @floor = lightest
  }
}

// The loops below store every item and count those that they keep, since a branch would often be
// mispredicted.

// Lists the sources of the shapes that fit and are in this range of weights, and returns how many
// there are.
inline fn Matches.select(edit self, known: Catalog, lightest: u8, heaviest: u8) -> Int {
  @selections.grow_to(@leads.size + 1, Selection { chosen: 0, first: 0 })
  edit selections = @selections[..]
  var selected = 0, total = 0
  for lead in @leads {
    chosen = known.select(lead, lightest, heaviest)
    selections[selected] = Selection { chosen, first: first_source(lead) }
    selected += Int(chosen != 0)
    total += chosen.count_ones()
  }

  @sources.grow_to(total + bits_at_once, 0)
  edit sources = @sources[..]
  var count = 0
  for selection in selections[..selected] {
    var left = selection.chosen
    end = count + left.count_ones()
    while count < end {
      edit out = sources[count..count + bits_at_once]
      for k in 0..bits_at_once {
        out[k] = selection.first +% left.trailing_zeros()
        left &= left -% 1
      }

      count += bits_at_once
    }

    count = end
  }

  count
}

// Makes candidates of the first `count` sources, without most repeats, and returns how many there
// are.
inline fn Matches.suggest(edit self, known: Catalog, count: Int) -> Int {
  @candidates.grow_to(count + at_once, 0)
  edit candidates = @candidates[..count]
  stored = known.placements[..]
  for i, source in @sources[..count] { candidates[i] = placement_from(source, stored) }

  edit memo = @memo[..memo_size]
  pass = Int(@pass) << place_bits
  var kept = 0
  for i in 0..count {
    placement = candidates[i]
    (slot, marked) = (memo_slot(placement), pass | place_of(placement))
    is_new = memo[slot] != marked
    memo[slot] = marked
    candidates[kept] = placement
    kept += Int(is_new)
  }

  kept
}

// Keeps those of the first `count` candidates whose samples match, and returns how many there are.
inline fn Matches.compare_samples(edit self, known: Catalog, count: Int) -> Int {
  edit candidates = @candidates[..count + at_once]

  // These fill up the last group.
  for i in 0..at_once { candidates[count + i] = catalog.unmatchable }
  var kept = 0
  for first in 0..count by at_once {
    group = [candidates[first], candidates[first + 1], candidates[first + 2], candidates[first + 3]]
    misses = known.sample_misses(group, @sampled)
    for k in 0..at_once {
      candidates[kept] = group[k]
      kept += Int(
        Int((misses >> (16 * k)) & 0xFFFF) * pixels_per_miss <= catalog.pixels_of(group[k])
      )
    }
  }

  kept
}

// Ranks the matches among the first `count` candidates.
inline fn Matches.compare(edit self, known: Catalog, count: Int) {
  @new_ranks.grow_to(count, 0)
  edit new_ranks = @new_ranks[..count]
  var kept = 0
  for placement in @candidates[..count] {
    pixels = catalog.pixels_of(placement)
    misses = known.shapes.misses(catalog.placed_of(placement), known.cell.height, @ink)
    rank = rank_of(placement, pixels - 2 * misses)
    new_ranks[kept] = rank
    kept += Int((misses * pixels_per_miss <= pixels) & (rank < @last_rank))
  }

  if kept > 0 {
    @ranks.extend(new_ranks[..kept])
    @ranks.sort()
  }
}
