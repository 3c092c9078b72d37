// Covers a bitmap with placements of the catalog's shapes, and corrections.

import ./bitmap { Canvas, Cell, Frame, Side, each_row, max_side }
import ./catalog { Catalog, Lead, TallCanvas }
import ./corrections { Quote }
import ./landmarks { Survey }
import ./marks { Mark, Patch }
import ./matches { Match, Matches }
import ./prices

// Noise has thousands of small matches that don't help, so a cover gives up after this many.
const max_rejected_matches = 4

// Parts aren't ranked yet, so this supposes that their numbers are all equally long.
pub fn placement_bits(known: Catalog) -> Int {
  prices.placement_bits(0, known.cell, 0) + u64(known.shapes.count()).bit_width()
}

// Placements, and the ink that they leave to be spelled.
type Attempt {
  placements: List<Mark> = [],
  gains: List<Int> = [],
  rest: TallCanvas = [0; 2 * max_side],
  quoted: Quote = Quote {},
}

fn Attempt.clear(edit self) {
  @placements.clear()
  @gains.clear()
  @rest[..max_side].fill(0)
  @quoted = Quote {}
}

fn Attempt.bits(self, known: Catalog) -> Int {
  @placements.size * placement_bits(known) + @quoted.bits
}

// Covers one bitmap after another. Call `start`, then `add_piece` for each piece, and then
// `search`.
pub type Coverer {
  height: Side,
  // This one takes each known piece as it is.
  trusting: Attempt = Attempt {},
  // A known piece may only be a fragment that a retouch broke off, so this one trusts none.
  from_scratch: Attempt = Attempt {},
  // The leads of the unknown pieces, and then of the known ones.
  leads: List<Lead> = [],
  known_leads: List<Lead> = [],
  survey: Survey,
  matches: Matches = Matches(),
}

pub fn Coverer.new(cell: Cell) -> Coverer { Coverer { height: cell.height, survey: Survey(cell) } }

// Placements have to stay within so many rows.
pub fn Coverer.start(edit self, height: Side) {
  @height = height
  @trusting.clear()
  @from_scratch.clear()
  @leads.clear()
  @known_leads.clear()
}

// The piece's shape is at the top left of the canvas. `number` is the catalog's for it, if any.
pub simd fn Coverer.add_piece(
  edit self,
  known: Catalog,
  frame: Frame,
  shape: Canvas,
  number: u32?,
) {
  cell = known.cell
  var quoted = Quote {}
  quoted.add(frame, shape, cell)
  @from_scratch.add_ink(frame, shape, quoted, cell)
  @survey.find_tips(shape, cell.height)
  if number is some(part) {
    @trusting.placements.push(marks.place(part, frame.x, frame.y))
    @trusting.gains.push(quoted.pixels)
  } else {
    @trusting.add_ink(frame, shape, quoted, cell)
  }

  edit leads = if number is none { @leads } else { @known_leads }
  known.find_leads(@survey, frame.x, frame.y, @height, edit leads)
}

inline fn Attempt.add_ink(edit self, frame: Frame, shape: Canvas, quoted: Quote, cell: Cell) {
  each_row(cell.height, (y, _) => @rest[frame.y + y] |= shape[y] <<% frame.x)
  @quoted = Quote {
    bits: @quoted.bits + quoted.bits,
    pixels: @quoted.pixels + quoted.pixels,
    largest: max(@quoted.largest, quoted.largest),
  }
}

// Finds the cover, and returns its size in bits.
pub fn Coverer.search(edit self, known: Catalog) -> Int {
  if @trusting.quoted.pixels == 0 { return @trusting.bits(known) }

  has_known_pieces = not @trusting.placements.is_empty()
  @trusting.improve(known, @leads, Int.max_value(), [], edit @matches)
  if has_known_pieces {
    @leads.extend(@known_leads)
    @trusting.gains.sort()
    @from_scratch.improve(known, @leads, @trusting.bits(known), @trusting.gains, edit @matches)
    if @from_scratch.bits(known) < @trusting.bits(known) {
      swap(edit @trusting, edit @from_scratch)
    }
  }

  @trusting.bits(known)
}

// Adds the marks of the cover that `search` found.
pub fn Coverer.write(self, cell: Cell, edit found: List<Mark>, edit patches: List<Patch>) {
  found.extend(@trusting.placements)
  corrections.spell(@trusting.rest, @trusting.quoted, cell, edit found, edit patches)
}

// Tries the matches from the largest down, and keeps each that shortens the marks. It stops early
// if they can't come to less than `bits_to_beat`.
simd fn Attempt.improve(
  edit self,
  known: Catalog,
  leads: [Lead],
  bits_to_beat: Int,
  likely_gains: [Int],
  edit matches: Matches,
) {
  (cell, price) = (known.cell, placement_bits(known))
  @quoted = @quoted.or_whole(@rest, cell)
  matches.restart(known, @rest)
  var rejected = 0
  while @quoted.bits > price
      and (@placements.size + 1) * price < bits_to_beat
      and rejected < max_rejected_matches {
    guess =
      likely_gains.get(likely_gains.size - 1 - @placements.size) else @quoted.largest * 15 / 16
    Match { placed, gain } = matches.next(known, leads, @rest, @quoted, guess) else return
    known.shapes.flip(placed, cell.height, edit @rest)
    after = corrections.quote(@rest, cell)
    if price + after.bits < @quoted.bits {
      @placements.push(marks.place(placed.shape, placed.x, placed.y))
      @gains.push(gain)
      @quoted = after
    } else {
      known.shapes.flip(placed, cell.height, edit @rest)
      rejected += 1
    }
  }
}
