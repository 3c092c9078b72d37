// Covers a bitmap with placements of the catalog's shapes, and corrections.

import ./bitmap { Canvas, Cell, Frame, Side, each_row, max_side }
import ./catalog { Catalog, Scout, TallCanvas, Visit }
import ./corrections { Quote }
import ./marks { Mark, Patch }
import ./matches { Match, Matches }
import ./prices

// Noise has thousands of small matches that don't help, so a cover gives up after this many.
const max_rejected_matches = 4

// Parts aren't ranked yet, so this supposes that their numbers are all equally long.
pub fn placement_bits(known: Catalog) -> Int {
  prices.placement_bits(0, known.cell, 0) + u64(known.shapes.count()).bit_width()
}

// A match that was tried, whether it was kept, and the quote for what it left. `tried` is none if
// there were no more matches.
pub data Step {
  tried: Match?,
  is_kept: Bool = false,
  bits: u16 = 0,
  pixels: u16 = 0,
  largest: u16 = 0,
}

// The steps of a search that was made before some shapes were added, and how many pieces it knew.
pub data Trail { known_pieces: Size = 0, trusting: [Step] = [], from_scratch: [Step] = [] }

// Placements, and the ink that they leave to be spelled.
type Attempt {
  placements: List<Mark> = [],
  gains: List<Int> = [],
  steps: List<Step> = [],
  rest: TallCanvas = [0; 2 * max_side],
  quoted: Quote = Quote {},
}

fn Attempt.clear(edit self) {
  @placements.clear()
  @gains.clear()
  @steps.clear()
  @rest[..max_side].fill(0)
  @quoted = Quote {}
}

fn Attempt.bits(self, known: Catalog) -> Int {
  @placements.size * placement_bits(known) + @quoted.bits
}

// Covers one bitmap after another. Call `start`, then `add_piece` for each piece, and then
// `search` or `can_beat`.
pub type Coverer {
  height: Side,
  // This one takes each known piece as it is.
  trusting: Attempt = Attempt {},
  // A known piece may only be a fragment that a retouch broke off, so this one trusts none.
  from_scratch: Attempt = Attempt {},
  is_from_scratch_better: Bool = false,
  known_pieces: Size = 0,
  // The visits of the unknown pieces, and then of the known ones.
  visits: List<Visit> = [],
  known_visits: List<Visit> = [],
  scout: Scout,
  matches: Matches = Matches(),
}

pub fn Coverer.new(cell: Cell) -> Coverer { Coverer { height: cell.height, scout: Scout(cell) } }

// Placements have to stay within so many rows.
pub fn Coverer.start(edit self, height: Side) {
  @height = height
  @trusting.clear()
  @from_scratch.clear()
  @is_from_scratch_better = false
  @known_pieces = 0
  @visits.clear()
  @known_visits.clear()
}

// The piece's shape is at the top left of the canvas. `number` is the catalog's for it, if any.
pub simd fn Coverer.add_piece(
  edit self,
  known: Catalog,
  frame: Frame,
  shape: Canvas,
  number: u32?,
) {
  cell = known.cell
  var quoted = Quote {}
  quoted.add(frame, shape, cell)
  @from_scratch.add_ink(frame, shape, quoted, cell)
  if number is some(part) {
    @trusting.placements.push(marks.place(part, frame.x, frame.y))
    @trusting.gains.push(quoted.pixels)
    @known_pieces += 1
  } else {
    @trusting.add_ink(frame, shape, quoted, cell)
  }

  edit visits = if number is none { @visits } else { @known_visits }
  @scout.find_visits(known, shape, number, u8(frame.x), u8(frame.y), edit visits)
}

inline fn Attempt.add_ink(edit self, frame: Frame, shape: Canvas, quoted: Quote, cell: Cell) {
  each_row(cell.height, (y, _) => @rest[frame.y + y] |= shape[y] <<% frame.x)
  @quoted = Quote {
    bits: @quoted.bits + quoted.bits,
    pixels: @quoted.pixels + quoted.pixels,
    largest: max(@quoted.largest, quoted.largest),
  }
}

// Finds the cover. An earlier trail saves work, and changes nothing.
pub fn Coverer.search(edit self, known: Catalog, earlier: Trail) {
  if @trusting.quoted.pixels == 0 { return }

  trail = if earlier.known_pieces == @known_pieces { earlier } else { Trail {} }
  @trusting.improve(
    known,
    Task { visits: @visits, height: @height, earlier: trail.trusting },
    edit @matches,
  )
  if @known_pieces == 0 { return }

  bits_to_beat = @trusting.bits(known)
  @visits.extend(@known_visits)
  @trusting.gains.sort()
  task = Task {
    visits: @visits,
    height: @height,
    earlier: trail.from_scratch,
    bits_to_beat,
    likely_gains: @trusting.gains,
  }

  @from_scratch.improve(known, task, edit @matches)
  @is_from_scratch_better = @from_scratch.bits(known) < bits_to_beat
}

// Says whether `search` would find a cover of fewer bits than this, and stops as soon as it knows.
pub fn Coverer.can_beat(edit self, known: Catalog, bits: Int) -> Bool {
  if @trusting.quoted.pixels == 0 { return @trusting.bits(known) < bits }

  unknown = @visits.size
  @visits.extend(@known_visits)
  task = Task { visits: @visits, height: @height, bits_to_beat: bits, is_any_win_enough: true }
  @trusting.improve(known, Task { ..task, visits: task.visits[..unknown] }, edit @matches)
  if @trusting.bits(known) < bits { return true }
  if @known_pieces == 0 { return false }

  @from_scratch.improve(known, task, edit @matches)
  @from_scratch.bits(known) < bits
}

// Returns the trail of the last search.
pub fn Coverer.trail(self) -> Trail {
  Trail {
    known_pieces: @known_pieces,
    trusting: @trusting.steps,
    from_scratch: @from_scratch.steps,
  }
}

// Adds the marks of the cover that `search` found.
pub fn Coverer.write(self, cell: Cell, edit found: List<Mark>, edit patches: List<Patch>) {
  best = if @is_from_scratch_better { @from_scratch } else { @trusting }
  found.extend(best.placements)
  corrections.spell(best.rest, best.quoted, cell, edit found, edit patches)
}

data Task {
  visits: [Visit],
  height: Side,
  earlier: [Step] = [],
  // An attempt stops early if it can't come to less than this.
  bits_to_beat: Int = Int.max_value(),
  is_any_win_enough: Bool = false,
  // What its placements will probably gain, from the last to the first.
  likely_gains: [Int] = [],
}

// Tries the matches from the largest down, and keeps each that shortens the marks.
//
// As long as it retraces the earlier steps, the next of those is the best match among the old
// shapes, so only the new ones have to be searched.
simd fn Attempt.improve(edit self, known: Catalog, task: Task, edit matches: Matches) {
  (cell, price) = (known.cell, placement_bits(known))
  @quoted = @quoted.or_whole(@rest, cell)
  matches.restart(known, @rest)
  for step in task.earlier {
    if step.tried is some(found) { matches.recall(found) }
  }

  var ahead = task.earlier, is_following_only_new: Bool? = none, rejected = 0
  while @quoted.bits > price
      and (@placements.size + 1) * price < task.bits_to_beat
      and rejected < max_rejected_matches {
    if task.is_any_win_enough and @bits(known) < task.bits_to_beat { return }

    expected = ahead.first()
    if is_following_only_new != some(expected is not none) {
      is_following_only_new = expected is not none
      matches.follow(known, task.visits, task.height, expected is not none)
    }

    guess = if expected is some(step) {
      Int(step.tried?.gain else 1)
    } else {
      task.likely_gains.get(task.likely_gains.size - 1 - @placements.size)
        else @quoted.largest * 15 / 16
    }

    found = matches.next(known, @rest, @quoted, guess) else return @steps.push(Step { tried: none })
    known.shapes.flip(found.placed, cell.height, edit @rest)
    is_retraced = expected?.tried == found
    after = if is_retraced { ahead[0].after() } else { corrections.quote(@rest, cell) }
    is_kept = price + after.bits < @quoted.bits
    @steps.push(Step {
      tried: found,
      is_kept,
      bits: u16(after.bits),
      pixels: u16(after.pixels),
      largest: u16(after.largest),
    })

    if is_kept != (is_retraced and ahead[0].is_kept) {
      ahead = []
    } else if is_retraced {
      ahead = ahead[1..]
    }

    if is_kept {
      @placements.push(marks.place(found.placed.shape, found.placed.x, found.placed.y))
      @gains.push(found.gain)
      @quoted = after
    } else {
      known.shapes.flip(found.placed, cell.height, edit @rest)
      rejected += 1
    }
  }
}

fn Step.after(self) -> Quote { Quote { bits: @bits, pixels: @pixels, largest: @largest } }

// Many trails, one after another.
pub type Trails { steps: List<Step> = [], entries: List<TrailEntry> = [] }

data TrailEntry { known_pieces: u32, start: u32, middle: u32, end: u32 }

pub fn Trails.new() -> Trails { Trails {} }

pub fn Trails.add(edit self, trail: Trail) {
  start = u32(@steps.size)
  @steps.extend(trail.trusting)
  middle = u32(@steps.size)
  @steps.extend(trail.from_scratch)
  @entries.push(TrailEntry {
    known_pieces: u32(trail.known_pieces),
    start,
    middle,
    end: u32(@steps.size),
  })
}

pub fn Trails.get(self, index: Int) -> Trail {
  TrailEntry { known_pieces, start, middle, end } = @entries[index]
  Trail { known_pieces, trusting: @steps[start..middle], from_scratch: @steps[middle..end] }
}
