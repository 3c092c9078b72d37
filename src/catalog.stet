// The shapes that are known so far, with an index that finds them inside other ink, even where they
// touch a neighbor or have been retouched.
//
// Trying every shape at every position would take minutes. So each is filed under its landmarks.
// Ink that has the same landmark suggests the shape and its position.

import masks
import ./bitmap { Canvas, Cell, Coordinate, Side, band, each_row, max_side, sum_rows }
import ./landmarks { Survey, Tip, window_count }
import ./shapes { Shapes, Summary }

// A window that many shapes share says little, so only the first of them are filed under it.
const max_filed = 64

// A shape at a position: its number, and then a byte each for y and x.
pub type Placement = Int

pub fn shape_of(placement: Placement) -> Int { placement >> 16 }
pub fn y_of(placement: Placement) -> Coordinate { (placement >> 8) & 63 }
pub fn x_of(placement: Placement) -> Coordinate { placement & 63 }

// The shapes that are filed under one landmark. A tip whose smaller window is in a drawer is only
// counted in those of its larger windows, since any ink that leads there has found it already.
data Drawer { landmark: u64 = 0, start: u32 = 0, capacity: u8 = 0, stored: u8 = 0, filed: u8 = 0 }

// A drawer has a column of bytes for each of these, so that all of its tips are compared at once.
// The first four are how far the shape reaches from the tip.
const to_left = 0
const to_top = 1
const to_right = 2
const to_bottom = 3
const weights = 4
const column_count = 5

// A drawer that a tip of some ink leads to. `fitting` has a bit for each shape that stays in the
// cell.
pub data Lead { fitting: u64, weights_at: Size, start: u32, tip: u32 }

pub type Catalog {
  pub readonly cell: Cell,
  pub readonly shapes: Shapes = Shapes(),
  // Each shape's rows again, padded with blanks to `stride`, so that comparing them needs no masks.
  padded_rows: List<u64> = List.filled(max_side, 0),
  stride: Int,
  // An open hash table, which is at most half full.
  drawers: List<Drawer> = List.filled(64, Drawer {}),
  drawer_count: Size = 0,
  columns: List<u8> = List.filled(max_filed, 0),
  // For each stored tip, where its shape would be if the tip were at 0,0.
  placements: List<Placement> = [],
  survey: Survey,
}

pub fn Catalog.new(cell: Cell) -> Catalog {
  Catalog { cell, stride: cell.height.round_up(band), survey: Survey(cell) }
}

// Adds a new shape, which is at the top left of the canvas.
pub simd fn Catalog.add(edit self, summary: Summary, shape: Canvas) {
  number = Int(@shapes.add(summary, shape[..summary.height]))
  @padded_rows.grow_by(@stride, 0)
  @padded_rows[number * @stride..][..@stride].copy_from(shape[..@stride])

  @survey.find_tips(shape, @cell.height)
  for i in 0..@survey.tips.size {
    tip = @survey.tips[i]
    var is_stored = false
    for window in 0..window_count {
      slot = @open_drawer(@survey.landmark(tip, window))
      if @drawers[slot].filed == max_filed { continue }

      @drawers[slot].filed += 1
      if not is_stored { @store(slot, number, summary, tip) }
      is_stored = true
    }
  }
}

inline fn Catalog.slot_for(self, landmark: u64) -> Int {
  var slot = Int(landmark >> 32) & (@drawers.size - 1)
  while (@drawers[slot].landmark != landmark) & (@drawers[slot].landmark != 0) {
    slot = (slot + 1) & (@drawers.size - 1)
  }

  slot
}

// Returns the slot of a landmark's drawer, which it makes if need be.
fn Catalog.open_drawer(edit self, landmark: u64) -> Int {
  if 2 * @drawer_count >= @drawers.size {
    for drawer in replace(edit @drawers, List.filled(2 * @drawers.size, Drawer {})) {
      if drawer.landmark != 0 { @drawers[@slot_for(drawer.landmark)] = drawer }
    }
  }

  slot = @slot_for(landmark)
  @drawer_count += Int(@drawers[slot].landmark == 0)
  @drawers[slot].landmark = landmark
  slot
}

fn Catalog.store(edit self, slot: Int, number: Int, summary: Summary, tip: Tip) {
  if @drawers[slot].stored == @drawers[slot].capacity { @drawers[slot] = @enlarged(@drawers[slot]) }

  edit drawer = @drawers[slot]
  values = [tip.x, tip.y, summary.width - tip.x, summary.height - tip.y, weight_of(summary.pixels)]
  for column, value in values { @columns[drawer.column_at(column) + drawer.stored] = value }
  @placements[Int(drawer.start) + drawer.stored] = (number << 16) - (Int(tip.y) << 8) - tip.x
  drawer.stored += 1
}

fn Drawer.column_at(self, column: Int) -> Int { column_count * Int(@start) + column * @capacity }

fn Catalog.enlarged(edit self, full: Drawer) -> Drawer {
  larger = Drawer { ..full, start: u32(@placements.size), capacity: max(4 * full.capacity, 1) }
  @placements.grow_by(larger.capacity, 0)
  @placements.copy_items(full.start, larger.start, full.stored)
  @columns.grow_by(column_count * larger.capacity, 0)
  for column in 0..column_count {
    @columns.copy_items(full.column_at(column), larger.column_at(column), full.stored)
  }

  larger
}

// Lists the drawers that the surveyed shape leads to, if it's at this position in so many rows.
pub inline fn Catalog.find_leads(
  self,
  survey: Survey,
  left: Int,
  top: Int,
  height: Side,
  edit leads: List<Lead>,
) {
  for tip in survey.tips {
    (x, y) = (u8(left + tip.x), u8(top + tip.y))
    (room_right, room_below) = (u8(@cell.width) - x, u8(height) - y)
    for window in 0..window_count {
      drawer = @drawers[@slot_for(survey.landmark(tip, window))]
      if drawer.stored > 0 {
        (lefts, tops) = (@column(drawer, to_left), @column(drawer, to_top))
        (rights, bottoms) = (@column(drawer, to_right), @column(drawer, to_bottom))
        fitting = masks.bitmask_x64(k => {
          (lefts[k] <= x) & (tops[k] <= y) & (rights[k] <= room_right) & (bottoms[k] <= room_below)
        })

        leads.push(Lead {
          fitting: fitting & bitmap.full_row(drawer.stored),
          weights_at: drawer.column_at(weights),
          start: drawer.start,
          tip: (u32(y) << 8) | u32(x),
        })
      }

      // A larger window can only add the shapes that a full drawer turned away.
      if drawer.filed < max_filed { break }
    }
  }
}

inline fn Catalog.column(self, drawer: Drawer, column: Int) -> [u8] {
  @columns[drawer.column_at(column)..][..max_filed]
}

// Returns a bit for each of a lead's shapes that fits, and whose weight is in this range.
pub inline fn Catalog.select(self, lead: Lead, lightest: u8, heaviest: u8) -> u64 {
  column = @columns[lead.weights_at..][..max_filed]
  lead.fitting & masks.bitmask_x64(k => column[k] -% lightest <= heaviest -% lightest)
}

pub inline fn Catalog.placement(self, lead: Lead, index: Int) -> Placement {
  @placements[lead.start + index] + lead.tip
}

// A bitmap with blank rows enough below it to compare a canvas's worth from any row.
pub type TallCanvas = [u64; 2 * max_side]

// Counts the pixels of a placed shape that the ink lacks.
pub inline fn Catalog.misses(self, placement: Placement, ink: TallCanvas) -> Int {
  (x, top) = (x_of(placement), y_of(placement))
  shape = @padded_rows[shape_of(placement) * @stride..][..max_side]
  Int(sum_rows(@cell.height, y => u64((shape[y] & ~(ink[top + y] >> x)).count_ones())))
}

// Puts a count of pixels in a byte, keeping its order. Large counts are rounded down by up to 3%.
pub fn weight_of(pixels: Int) -> u8 {
  require 1 <= pixels <= max_side * max_side

  dropped = max(u64(pixels - 1).bit_width() - 6, 0)
  u8(32 * dropped + ((pixels - 1) >> dropped))
}

// Returns the most pixels that a shape can have and be lighter than this.
pub fn pixels_below(weight: Int) -> Int {
  dropped = max(weight / 32 - 1, 0)
  (weight - 32 * dropped) << dropped
}
