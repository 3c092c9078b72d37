// The shapes that are known so far, with an index that finds them inside other ink, even where they
// touch a neighbor or have been retouched.
//
// Trying every shape at every position would take minutes. So each is filed under its landmarks.
// Ink that has the same landmark suggests the shape and its position.

import masks
import parallel
import ./bitmap { Canvas, Cell, Coordinate, Side, band, each_row, max_side, sum_rows }
import ./landmarks { Survey, Tip, window_count }
import ./shapes { Placed, Shapes, Summary }

// A window that many shapes share says little, so only the first of them are filed under it.
const max_filed = 64

// A match may lack one pixel in this many of its shape's.
pub const pixels_per_miss = 6

// A shape at a position, in one word. Its low bits are its place: 32 bits of the shape's number,
// and then a byte each for y and x. The shape's count of pixels is above those.
pub type Placement = Int

const y_shift = 8
const shape_shift = 16
pub const place_bits = 48

pub fn pixels_of(placement: Placement) -> Int { placement >> place_bits }
pub fn place_of(placement: Placement) -> Int { placement & ((1 << place_bits) - 1) }
fn shape_of(placement: Placement) -> Int { (placement >> shape_shift) & 0xFFFF_FFFF }

// These masks change nothing in the cell, but they save a guard on each row that's compared.
fn y_of(placement: Placement) -> Coordinate { (placement >> y_shift) & (max_side - 1) }
fn x_of(placement: Placement) -> Coordinate { placement & (max_side - 1) }

// Returns what to add to a placement in order to move it this far.
fn offset_of(x: u8, y: u8) -> u32 { (u32(y) << y_shift) | u32(x) }

// A placement that only has to be told from others can leave out its count of pixels.
pub fn placement_of(placed: Placed, pixels: Int = 0) -> Placement {
  (pixels << place_bits) | (Int(placed.shape) << shape_shift) | offset_of(placed.x, placed.y)
}

pub fn placed_of(placement: Placement) -> Placed {
  Placed { shape: u32(shape_of(placement)), x: u8(x_of(placement)), y: u8(y_of(placement)) }
}

// It has -1 pixels, so even with none missing it's not a match.
pub const unmatchable = placement_of(Placed { shape: 0, x: 0, y: 0 }, pixels: -1)

// The shapes that are filed under one landmark. A tip whose smaller window is in a drawer is only
// counted in those of its larger windows, since any ink that leads there has found it already.
data Drawer { landmark: u64 = 0, start: u32 = 0, stored: u8 = 0, old: u8 = 0, filed: u8 = 0 }

// A drawer has a column of bytes for each of these, so that all of its tips are compared at once.
// The first four are how far the shape reaches from the tip.
const to_left = 0
const to_top = 1
const to_right = 2
const to_bottom = 3
const weights = 4
const column_count = 5

// A drawer that a tip of some ink leads to, and where that tip is.
pub data Visit { start: u32, stored: u8, old: u8, x: u8, y: u8 }

// A visit that's ready to be searched. `fitting` has a bit for each shape that stays in the cell,
// and `tip` is the offset that moves them to the tip.
pub data Lead { fitting: u64, weights_at: Size, start: u32, tip: u32 }

// Most suggestions are ruled out by a sample of the shape's first rows. In a narrow cell each word
// of it has two rows, `sample_size` apart, and it covers the whole shape.
const max_sample_size = 32
type SampleSize = Int where 1 <= it <= max_sample_size

fn is_narrow(cell: Cell) -> Bool { cell.width <= 32 }

pub type Catalog {
  pub readonly cell: Cell,
  pub readonly shapes: Shapes = Shapes(),
  // A sample of each shape, padded with blanks so that comparing it needs no masks.
  samples: List<u64> = List.filled(max_sample_size, 0),
  sample_size: SampleSize,
  // An open hash table, which is at most half full.
  drawers: List<Drawer> = List.filled(64, Drawer {}),
  drawer_count: Size = 0,
  columns: List<u8> = List.filled(max_filed, 0),
  // For each stored tip, where its shape would be if the tip were at 0,0. That's outside the cell,
  // so its fields can only be read once a lead's `tip` has been added.
  pub readonly placements: List<Placement> = [],
  survey: Survey,
  // The first shapes' own visits, if they were noted after the last shape was added.
  own_visits: List<List<Visit>> = [],
}

pub fn Catalog.new(cell: Cell) -> Catalog {
  words = if is_narrow(cell) { cell.height.ceil_div(2) } else { cell.height }
  Catalog { cell, sample_size: min(words.round_up(band), max_sample_size), survey: Survey(cell) }
}

pub fn Catalog.into_shapes(take self) -> Shapes { take @shapes }

// Adds a new shape, which is at the top left of the canvas.
pub simd fn Catalog.add(edit self, summary: Summary, shape: Canvas) {
  number = Int(@shapes.add(summary, shape[..summary.height]))
  @own_visits.clear()
  @samples.grow_by(@sample_size, 0)
  for y in 0..@sample_size { @samples[number * @sample_size + y] = @sample_word(shape, y) }

  @survey.find_tips(shape, @cell.height)
  for i in 0..@survey.tips.size {
    tip = @survey.tips[i]
    var is_stored = false
    for window in 0..window_count {
      slot = @open_drawer(@survey.landmark(tip, window))
      if @drawers[slot].filed == max_filed { continue }

      @drawers[slot].filed += 1
      if not is_stored { @store(slot, number, summary, tip) }
      is_stored = true
    }
  }
}

inline fn Catalog.first_slot(self, landmark: u64) -> Int {
  Int(landmark >> 32) & (@drawers.size - 1)
}

inline fn Catalog.slot_for(self, landmark: u64) -> Int {
  var slot = @first_slot(landmark)
  while (@drawers[slot].landmark != landmark) & (@drawers[slot].landmark != 0) {
    slot = (slot + 1) & (@drawers.size - 1)
  }

  slot
}

// Returns the slot of a landmark's drawer, which it makes if need be.
fn Catalog.open_drawer(edit self, landmark: u64) -> Int {
  if 2 * @drawer_count >= @drawers.size {
    for drawer in replace(edit @drawers, List.filled(2 * @drawers.size, Drawer {})) {
      if drawer.landmark != 0 { @drawers[@slot_for(drawer.landmark)] = drawer }
    }
  }

  slot = @slot_for(landmark)
  @drawer_count += Int(@drawers[slot].landmark == 0)
  @drawers[slot].landmark = landmark
  slot
}

fn Catalog.store(edit self, slot: Int, number: Int, summary: Summary, tip: Tip) {
  if @drawers[slot].stored == capacity_for(@drawers[slot].stored) {
    @drawers[slot] = @enlarged(@drawers[slot])
  }

  edit drawer = @drawers[slot]
  (index, capacity) = (drawer.stored, capacity_for(drawer.stored + 1))
  (x, y) = (tip.x, tip.y)
  values = [x, y, summary.width - x, summary.height - y, weight_of(summary.pixels)]
  for column, value in values {
    @columns[column_at(drawer.start, capacity, column) + index] = value
  }

  at_corner = placement_of(Placed { shape: u32(number), x: 0, y: 0 }, summary.pixels)
  @placements[Int(drawer.start) + index] = at_corner - offset_of(x, y)
  drawer.stored += 1
}

// A drawer has room for 0, 1, 4, 16 or 64 tips.
inline fn capacity_for(stored: u8) -> Int {
  if stored == 0 { 0 } else { 1 << (stored - 1).bit_width().round_up(2) }
}

inline fn column_at(start: u32, capacity: Int, column: Int) -> Int {
  column_count * Int(start) + column * capacity
}

fn Catalog.enlarged(edit self, full: Drawer) -> Drawer {
  (start, capacity) = (u32(@placements.size), capacity_for(full.stored + 1))
  @placements.grow_by(capacity, 0)
  @placements.copy_items(full.start, start, full.stored)
  @columns.grow_by(column_count * capacity, 0)
  for column in 0..column_count {
    @columns.copy_items(
      column_at(full.start, full.stored, column),
      column_at(start, capacity, column),
      full.stored,
    )
  }

  Drawer { ..full, start }
}

// Marks the shapes so far as old, so that a search can leave them out.
pub fn Catalog.mark_old(edit self) {
  @own_visits.clear()
  for edit drawer in @drawers { drawer.old = drawer.stored }
}

// Saves looking the first shapes' landmarks up each time that they're met, until the catalog
// changes.
pub fn Catalog.note_own_visits(edit self, shape_count: Size) {
  noted = parallel.filled_by(shape_count, number => @visits_of(number))
  @own_visits = noted
}

simd fn Catalog.visits_of(self, number: Int) -> List<Visit> {
  var scout = Scout(@cell), shape = [u64(0); max_side], visits = List<Visit>()
  @shapes.load(number, @cell.height, edit shape)
  scout.look_up(self, shape, 0, 0, edit visits)
  visits.shrink_to_fit()
  visits
}

// Finds the drawers that a piece leads to.
pub type Scout { survey: Survey, landmarks: List<u64> = [] }

pub fn Scout.new(cell: Cell) -> Scout { Scout { survey: Survey(cell) } }

// Adds the visits of the piece at the top left of the canvas, as if it were at `left` and `top`.
// `number` is the catalog's for it, if any.
pub fn Scout.find_visits(
  edit self,
  known: Catalog,
  shape: Canvas,
  number: u32?,
  left: u8,
  top: u8,
  edit visits: List<Visit>,
) {
  if number is some(own) and own < known.own_visits.size {
    for visit in known.own_visits[own] {
      visits.push(Visit { ..visit, x: left + visit.x, y: top + visit.y })
    }
  } else {
    @look_up(known, shape, left, top, edit visits)
  }
}

// Takes one size of window at a time, so that the drawers of all tips are loading at once.
simd fn Scout.look_up(
  edit self,
  known: Catalog,
  shape: Canvas,
  left: u8,
  top: u8,
  edit visits: List<Visit>,
) {
  @survey.find_tips(shape, known.cell.height)
  var open_tips = @survey.tips.size, count = visits.size
  @landmarks.grow_to(open_tips, 0)
  visits.grow_by(window_count * open_tips, Visit { start: 0, stored: 0, old: 0, x: 0, y: 0 })
  for window in 0..window_count {
    for i, edit landmark in @landmarks[..open_tips] {
      landmark = @survey.landmark(@survey.tips[i], window)
      known.drawers.prefetch(known.first_slot(landmark))
    }

    var still_open = 0
    for i, landmark in @landmarks[..open_tips] {
      (tip, drawer) = (@survey.tips[i], known.drawers[known.slot_for(landmark)])
      visits[count] = Visit {
        start: drawer.start,
        stored: drawer.stored,
        old: drawer.old,
        x: left + tip.x,
        y: top + tip.y,
      }

      count += Int(drawer.stored > 0)

      // A larger window can only add the shapes that a full drawer turned away.
      @survey.tips[still_open] = tip
      still_open += Int(drawer.filed == max_filed)
    }

    open_tips = still_open
  }

  visits.truncate(count)
}

// Lists the leads for ink that has so many rows, to all shapes or to just those that aren't old.
pub inline fn Catalog.find_leads(
  self,
  visits: [Visit],
  height: Side,
  only_new: Bool,
  edit leads: List<Lead>,
) {
  leads.clear()
  for visit in visits {
    if only_new and visit.old == visit.stored { continue }

    capacity = capacity_for(visit.stored)
    columns = @columns[column_at(visit.start, capacity, 0)..][..weights * capacity + max_filed]
    (x, y) = (visit.x, visit.y)
    (room_right, room_below) = (u8(@cell.width) - x, u8(height) - y)
    fitting = masks.bitmask_x64(k => {
      (columns[to_left * capacity + k] <= x)
        & (columns[to_top * capacity + k] <= y)
        & (columns[to_right * capacity + k] <= room_right)
        & (columns[to_bottom * capacity + k] <= room_below)
    })

    leads.push(Lead {
      fitting: fitting
        & bitmap.full_row(visit.stored)
        & (u64.max_value() <<% (Int(only_new) * visit.old)),
      weights_at: column_at(visit.start, capacity, weights),
      start: visit.start,
      tip: offset_of(x, y),
    })
  }
}

// Returns a bit for each of a lead's shapes that fits, and whose weight is in this range.
pub inline fn Catalog.select(self, lead: Lead, lightest: u8, heaviest: u8) -> u64 {
  column = @columns[lead.weights_at..][..max_filed]
  lead.fitting & masks.bitmask_x64(k => column[k] -% lightest <= heaviest -% lightest)
}

// A bitmap with blank rows enough below it to compare a canvas's worth from any row.
pub type TallCanvas = [u64; 2 * max_side]

inline fn Catalog.sample_word(self, rows: [u64], y: Int) -> u64 {
  if is_narrow(@cell) { rows[y] | (rows[y + @sample_size] <<% 32) } else { rows[y] }
}

// Arranges ink as the samples are.
pub inline fn Catalog.sample(self, ink: TallCanvas, edit sampled: TallCanvas) {
  each_row(@cell.height, (y, _) => sampled[y] = @sample_word(ink, y))
}

// Counts the pixels that sampled ink lacks of four placed shapes' samples. Each count has 16 bits
// of the result, so that they share one sum.
pub inline fn Catalog.sample_misses(self, group: [Placement; 4], sampled: TallCanvas) -> u64 {
  (a, b) = (@sample_of(group[0]), @sample_of(group[1]))
  (c, d) = (@sample_of(group[2]), @sample_of(group[3]))
  sum_rows(@sample_size, y => {
    word_misses(a, group[0], sampled, y)
      | (word_misses(b, group[1], sampled, y) <<% 16)
      | (word_misses(c, group[2], sampled, y) <<% 32)
      | (word_misses(d, group[3], sampled, y) <<% 48)
  })
}

inline fn Catalog.sample_of(self, placement: Placement) -> [u64] {
  start = shape_of(placement) * @sample_size
  @samples[start..start + max_sample_size]
}

// The shift moves some of a word's second row into its first, but only beyond the shape's width.
inline fn word_misses(
  sample: [u64],
  placement: Placement,
  sampled: TallCanvas,
  y: Coordinate,
) -> u64 {
  u64((sample[y] & ~(sampled[y_of(placement) + y] >> x_of(placement))).count_ones())
}

// Puts a count of pixels in a byte, keeping its order. Large counts are rounded down by up to 3%.
pub fn weight_of(pixels: Int) -> u8 {
  require 1 <= pixels <= max_side * max_side

  dropped = max(u64(pixels - 1).bit_width() - 6, 0)
  u8(32 * dropped + ((pixels - 1) >> dropped))
}

// Returns the most pixels that a shape can have and be lighter than this.
pub fn pixels_below(weight: Int) -> Int {
  dropped = max(weight / 32 - 1, 0)
  (weight - 32 * dropped) << dropped
}
