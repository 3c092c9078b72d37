// Finds where the catalog's shapes match some ink, and hands out the matches from the best down.
//
// A character's landmarks suggest thousands of placements, but its cover only uses the few largest.
// So they're compared a range of weights at a time, from the heaviest, and only when they're
// needed.

import ./catalog { Catalog, Lead, Placement, TallCanvas, pixels_below, shape_of, weight_of }
import ./corrections { Quote }

// A match may lack one pixel in this many of its shape's.
const pixels_per_miss = 6

// A match's rank has its gain, which is how many fewer pixels it leaves, above its placement. The
// latter is inverted, so that of two equal gains, the lower shape, y and x rank higher.
const gain_shift = 48
const placement_mask = (1 << gain_shift) - 1

const memo_size = 2048

data Selection { chosen: u64, lead: Lead }

pub type Matches {
  // No shape of this weight or more is left to compare.
  floor: Int = 0,
  // The ranks of the matches that haven't been handed out, in rising order.
  ranks: List<Int> = [],
  // Most placements are suggested by several tips. This holds recent ones, each under its search.
  memo: List<Int> = List.filled(memo_size, 0),
  search: u16 = 0,
  selections: List<Selection> = [],
  suggested: List<Placement> = [],
}

pub fn Matches.new() -> Matches { Matches {} }

pub fn Matches.restart(edit self) {
  @floor = 256
  @ranks.clear()
  @search += 1
  if @search == 1 << 14 {
    @search = 1
    @memo.fill(0)
  }
}

// Returns the best match with `ink` that's left, passing over any that don't also match `rest`.
// `quoted` describes `rest`, which must only lose pixels in number from one call to the next.
pub simd fn Matches.next(
  edit self,
  known: Catalog,
  leads: [Lead],
  ink: TallCanvas,
  rest: TallCanvas,
  quoted: Quote,
) -> Placement? {
  if quoted.pixels == 0 { return none }

  most_pixels = quoted.pixels + quoted.pixels / (pixels_per_miss - 1)
  @floor = min(@floor, Int(weight_of(min(most_pixels, 64 * 64))) + 1)
  loop {
    // A match can't gain more than its shape's pixels, so one that gains more than this is the
    // best.
    bound = pixels_below(@floor)
    var wanted = if bound >= quoted.largest { quoted.largest * 15 / 16 } else { bound * 3 / 4 }
    while @ranks.last() is some(rank) {
      placement = ~rank & placement_mask
      pixels = Int(known.shapes.summary(shape_of(placement)).pixels)
      is_match = pixels <= most_pixels and known.misses(placement, rest) * pixels_per_miss <= pixels
      if is_match and rank >> gain_shift <= bound {
        wanted = rank >> gain_shift
        break
      }

      if rank >> gain_shift <= bound { break }
      while @ranks.last() == rank { _ = @ranks.pop() }
      if is_match { return placement }
    }

    if @floor == 0 { return none }
    lightest = weight_of(max(wanted, 1))
    @compare(known, leads, ink, lightest, u8(@floor - 1))
    @floor = lightest
  }
}

// Ranks the matches among the shapes in this range of weights. The loops store every item and count
// those that they keep, since a branch would often be mispredicted.
inline fn Matches.compare(
  edit self,
  known: Catalog,
  leads: [Lead],
  ink: TallCanvas,
  lightest: u8,
  heaviest: u8,
) {
  @selections.grow_to(leads.size + 1, Selection {
    chosen: 0,
    lead: Lead { fitting: 0, weights_at: 0, start: 0, tip: 0 },
  })

  var selected = 0, total = 0
  for lead in leads {
    chosen = known.select(lead, lightest, heaviest)
    @selections[selected] = Selection { chosen, lead }
    selected += Int(chosen != 0)
    total += chosen.count_ones()
  }

  @suggested.grow_to(total + 1, 0)
  edit suggested = @suggested[..]
  edit memo = @memo[..memo_size]
  search = Int(@search) << gain_shift
  var count = 0
  for selection in @selections[..selected] {
    var left = selection.chosen
    while left != 0 {
      placement = known.placement(selection.lead, left.trailing_zeros())
      left &= left - 1
      slot = Int((u64.wrap(placement) *% 0x9E37_79B9_7F4A_7C15) >> 53)
      suggested[count] = placement
      count += Int(memo[slot] != search | placement)
      memo[slot] = search | placement
    }
  }

  var kept = 0
  for i in 0..count {
    placement = suggested[i]
    pixels = Int(known.shapes.summary(shape_of(placement)).pixels)
    misses = known.misses(placement, ink)
    suggested[kept] = ((pixels - 2 * misses) << gain_shift) | (~placement & placement_mask)
    kept += Int(misses * pixels_per_miss <= pixels)
  }

  if kept > 0 {
    @ranks.extend(suggested[..kept])
    @ranks.sort()
  }
}
