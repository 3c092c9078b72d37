// Finds where the catalog's shapes match some ink, and hands out the matches from the best down.
//
// A character's landmarks suggest thousands of placements, but its cover only uses the few largest.
// So they're only compared as they're needed, a range of weights at a time from the heaviest.

import ./bitmap { Side, each_row, max_side }
import ./catalog {
  Catalog, Lead, Placement, TallCanvas, Visit, pixels_below, pixels_per_miss, weight_of,
}
import ./corrections { Quote }
import ./shapes { Placed }

// A shape at a position. `gain` is how many fewer pixels of the ink are left if it's placed there.
pub data Match { placed: Placed, gain: u16 }

// A match's rank has its gain above its shape and position. Those are inverted, so that of two
// equal gains, the lower shape, y and x rank higher.
const gain_shift = 48
const place_mask = (1 << gain_shift) - 1

fn rank_of(placement: Placement, gain: Int) -> Int {
  (gain << gain_shift) | (~placement & place_mask)
}

const memo_size = 2048

// So many placements are compared together, with a count for each in one word.
const at_once = 4

// `source` has the lead's tip in its high half, and the index of its first placement in the low.
data Selection { chosen: u64, source: Int }

// A selection's bits are read this many at a time, whether or not it has as many.
const bits_at_once = 8

pub type Matches {
  ink: TallCanvas = [0; 2 * max_side],
  sampled: TallCanvas = [0; 2 * max_side],
  leads: List<Lead> = [],
  // The rank of the last match that was handed out.
  last_rank: Int = 0,
  // No shape of this weight or more is left to compare.
  floor: Int = 0,
  // The ranks of the matches that were found and not yet handed out, in rising order.
  ranks: List<Int> = [],
  // Most placements are suggested by several tips. This holds recent ones, marked with `pass`.
  memo: List<Int> = List.filled(memo_size, 0),
  pass: u16 = 0,
  selections: List<Selection> = [],
  suggested: List<Placement> = [],
  distinct: List<Placement> = [],
}

pub fn Matches.new() -> Matches { Matches {} }

// Starts on new ink, which has no leads yet.
pub inline fn Matches.restart(edit self, known: Catalog, ink: TallCanvas) {
  each_row(known.cell.height, (y, _) => @ink[y] = ink[y])
  known.sample(ink, edit @sampled)
  @last_rank = rank_of(0, 2 * max_side * max_side)
  @ranks.clear()
}

// Adds a match that's already known. They have to come from the best down.
pub fn Matches.recall(edit self, found: Match) {
  @ranks.insert(0, rank_of(catalog.placement_of(found.placed), found.gain))
}

// Takes its further matches from these visits, to all shapes or to just those that aren't old.
pub simd fn Matches.follow(
  edit self,
  known: Catalog,
  visits: [Visit],
  height: Side,
  only_new: Bool,
) {
  known.find_leads(visits, height, only_new, edit @leads)

  // A match gains at least two thirds of its pixels.
  @floor = weight_above((@last_rank >> gain_shift) * 3 / 2)
  @pass += 1
  if @pass == 1 << 14 {
    @pass = 1
    @memo.fill(0)
  }
}

fn weight_above(pixels: Int) -> Int { Int(weight_of(min(pixels, max_side * max_side))) + 1 }

// Returns the next best match that also matches `rest`, which `quoted` describes and which may only
// lose pixels in number. A good guess at its gain saves work.
pub simd fn Matches.next(
  edit self,
  known: Catalog,
  rest: TallCanvas,
  quoted: Quote,
  guess: Int,
) -> Match? {
  if quoted.pixels == 0 { return none }

  most_pixels = quoted.pixels + quoted.pixels / (pixels_per_miss - 1)
  @floor = min(@floor, weight_above(most_pixels))
  loop {
    // A match gains at most its shape's pixels, so none that's still to be found gains more.
    bound = pixels_below(@floor)
    while @ranks.last() is some(best) and best >> gain_shift > bound {
      while @ranks.last() == best { _ = @ranks.pop() }
      placed = catalog.placed_of(~best)
      pixels = Int(known.shapes.summary(placed.shape).pixels)
      if pixels <= most_pixels
          and known.shapes.misses(placed, known.cell.height, rest) * pixels_per_miss <= pixels {
        @last_rank = best
        return Match { placed, gain: u16(best >> gain_shift) }
      }
    }

    if @floor == 0 { return none }
    lightest = weight_of(max(if guess <= bound { guess } else { bound * 3 / 4 }, 1))
    count = @suggest(known, lightest, u8(@floor - 1))
    @compare(known, count)
    @floor = lightest
  }
}

// Lists the placements in this range of weights that might match, and returns how many there are.
// The loops store every item and count those that they keep, since a branch would often be
// mispredicted.
inline fn Matches.suggest(edit self, known: Catalog, lightest: u8, heaviest: u8) -> Int {
  @selections.grow_to(@leads.size + 1, Selection { chosen: 0, source: 0 })
  edit selections = @selections[..]
  var selected = 0, total = 0
  for lead in @leads {
    chosen = known.select(lead, lightest, heaviest)
    selections[selected] = Selection { chosen, source: (Int(lead.tip) << 32) | lead.start }
    selected += Int(chosen != 0)
    total += chosen.count_ones()
  }

  @suggested.grow_to(total + bits_at_once, 0)
  edit suggested = @suggested[..]
  var count = 0
  for selection in selections[..selected] {
    var left = selection.chosen
    end = count + left.count_ones()
    while count < end {
      edit out = suggested[count..count + bits_at_once]
      for k in 0..bits_at_once {
        out[k] = selection.source +% left.trailing_zeros()
        left &= left -% 1
      }

      count += bits_at_once
    }

    count = end
  }

  edit memo = @memo[..memo_size]
  placements = known.placements[..]
  pass = Int(@pass) << gain_shift
  for edit source in suggested[..count] {
    source = placements[source & 0xFFFF_FFFF] + (source >> 32)
  }

  @distinct.grow_to(count + at_once, 0)
  edit distinct = @distinct[..]
  var kept = 0
  for placement in suggested[..count] {
    slot = Int((u64.wrap(placement) *% 0x9E37_79B9_7F4A_7C15) >> 53)
    marked = pass | (placement & place_mask)
    is_new = memo[slot] != marked
    memo[slot] = marked
    distinct[kept] = placement
    kept += Int(is_new)
  }

  kept
}

// Ranks the matches among the first `count` suggestions.
inline fn Matches.compare(edit self, known: Catalog, count: Int) {
  edit suggested = @suggested[..count + at_once]
  edit distinct = @distinct[..count + at_once]

  // The last group is filled with a shape that has -1 pixels, and so can't match.
  for i in 0..at_once { distinct[count + i] = -1 << 48 }
  var kept = 0
  for first in 0..count by at_once {
    group = [distinct[first], distinct[first + 1], distinct[first + 2], distinct[first + 3]]
    misses = known.sample_misses(group, @sampled)
    for k in 0..at_once {
      suggested[kept] = group[k]
      kept += Int(
        Int((misses >> (16 * k)) & 0xFFFF) * pixels_per_miss <= catalog.pixels_of(group[k])
      )
    }
  }

  var ranked = 0
  for placement in suggested[..kept] {
    pixels = catalog.pixels_of(placement)
    misses = known.shapes.misses(catalog.placed_of(placement), known.cell.height, @ink)
    distinct[ranked] = rank_of(placement, pixels - 2 * misses)
    ranked += Int((misses * pixels_per_miss <= pixels) & (distinct[ranked] < @last_rank))
  }

  if ranked > 0 {
    @ranks.extend(distinct[..ranked])
    @ranks.sort()
  }
}
