// A table of different shapes, which are numbered in the order that they were added.

import ./bitmap { Canvas, Coordinate, Frame, Side, each_row, is_row_among, max_side, sum_rows }

// What's known of a shape without looking at its rows.
pub data Summary { width: u8, height: u8, pixels: u16, hash: u32 }

// A shape of some table, and where its top left corner is.
pub data Placed { shape: u32, x: u8, y: u8 }

data Entry { start: Size, summary: Summary }

pub type Shapes {
  entries: List<Entry> = [],
  // A canvas's worth of blank rows at each end lets a shape be read as if it filled the canvas.
  rows: List<u64> = List.filled(2 * max_side, 0),
  // An open hash table, which is at most half full. It holds each shape's number plus 1, or else 0.
  slots: List<u32> = List.filled(16, 0),
}
  claim @rows.size >= 2 * max_side
  claim every entry in @entries { entry.start + entry.summary.height + max_side <= @rows.size }

// The rows of a shape, or none if there's no such shape.
pub spec fn Shapes.stored(self, number: Int) -> [u64] {
  entry = @entries.get(number) else return []
  if entry.start + entry.summary.height > @rows.size { return [] }
  @rows[entry.start..entry.start + entry.summary.height]
}

// A shape's rows, and where it was put.
pub spec data Laid { rows: List<u64>, x: Int, y: Int }

// The pixels that it has in one row of the cell.
pub spec fn Laid.row(self, y: Int) -> u64 {
  if 0 <= y - @y < @rows.size and 0 <= @x < max_side { @rows[y - @y] <<% @x } else { 0 }
}

pub spec fn Shapes.laid(self, placed: Placed) -> Laid {
  Laid { rows: @stored(placed.shape), x: placed.x, y: placed.y }
}

pub fn Shapes.new() -> Shapes { Shapes {} }

pub fn Shapes.count(self) -> Size { @entries.size }

pub fn Shapes.summary(self, number: Int) -> Summary { @entries[number].summary }

pub fn Shapes.rows_of(self, number: Int) -> [u64] {
  entry = @entries[number]
  @rows[entry.start..entry.start + entry.summary.height]
}

pub fn Shapes.find(self, summary: Summary, rows: [u64]) -> u32? {
  @slots[@slot_for(summary, rows)].checked_sub(1)
}

// Returns the shape's number, and adds it first if it's new.
pub fn Shapes.add(edit self, summary: Summary, rows: [u64]) -> u32 {
  require rows.size == summary.height
  claim result < @count() and @stored(result) == rows
  claim @count() >= (old self).count()
  claim every number in 0..(old self).count() { @stored(number) == (old self).stored(number) }

  slot = @slot_for(summary, rows)
  if @slots[slot] != 0 { return @slots[slot] - 1 }

  start = @rows.size - max_side
  @rows.grow_by(rows.size, 0)
  @rows[start..start + rows.size].copy_from(rows)
  @entries.push(Entry { start, summary })
  @slots[slot] = u32(@entries.size)
  if 2 * @entries.size > @slots.size { @grow() }
  u32(@entries.size - 1)
}

inline fn Shapes.slot_for(self, summary: Summary, rows: [u64]) -> Int {
  claim 0 <= result < @slots.size
  claim @slots[result] == 0 or (@slots[result] <= @count() and @stored(@slots[result] - 1) == rows)

  var slot = Int(summary.hash) & (@slots.size - 1)
  while @slots[slot] != 0 {
    number = Int(@slots[slot]) - 1
    if @summary(number) == summary and @rows_of(number) == rows { break }
    slot = (slot + 1) & (@slots.size - 1)
  }

  slot
}

fn Shapes.grow(edit self) {
  @slots = List.filled(2 * @slots.size, 0)
  for number, entry in @entries {
    var slot = Int(entry.summary.hash) & (@slots.size - 1)
    while @slots[slot] != 0 { slot = (slot + 1) & (@slots.size - 1) }
    @slots[slot] = u32(number + 1)
  }
}

// Flips the pixels under a shape, on a canvas that holds a bitmap of this height.
pub inline fn Shapes.flip(self, placed: Placed, height: Side, edit canvas: [u64]) {
  require canvas.size >= max_side
  claim every y in 0..height { canvas[y] == (old canvas)[y] ^ @laid(placed).row(y) }

  entry = @entries[placed.shape]
  (x, top) = (Coordinate(placed.x), Int(placed.y))
  source = @rows[entry.start - top..][..max_side]
  each_row(height, (y, _) => {
    canvas[y] ^= if is_row_among(y, top, entry.summary.height) { source[y] <<% x } else { 0 }
  })
}

// Puts a shape at the top left of a canvas, in place of another of at most this height.
pub inline fn Shapes.load(self, number: Int, height: Side, edit canvas: Canvas) {
  entry = @entries[number]
  source = @rows[entry.start..][..max_side]
  each_row(height, (y, _) => canvas[y] = if y < entry.summary.height { source[y] } else { 0 })
}

// Counts the pixels of a shape that the ink under it lacks.
pub inline fn Shapes.misses(self, placed: Placed, height: Side, ink: [u64]) -> Int {
  entry = @entries[placed.shape]
  (source, under) = (@rows[entry.start..][..max_side], ink[placed.y..][..max_side])
  x = Coordinate(placed.x)
  Int(sum_rows(height, y => {
    if y < entry.summary.height { u64((source[y] & ~(under[y] >> x)).count_ones()) } else { 0 }
  }))
}

// Sums up the shape at the top left of a canvas, which holds a bitmap of this height.
pub inline fn summarize(frame: Frame, shape: Canvas, height: Side) -> Summary {
  sum = sum_rows(height, y => (shape[y] ^ (shape[y] >> 29)) *% row_keys[y])
  Summary {
    width: u8(frame.width),
    height: u8(frame.height),
    pixels: u16(sum_rows(height, y => u64(shape[y].count_ones()))),
    hash: u32(mix(sum) >> 32),
  }
}

// Odd numbers that look random, one for each row.
pub const row_keys: Canvas = make_row_keys()

fn make_row_keys() -> Canvas {
  var keys = [u64(0); max_side]
  for y in 0..max_side { keys[y] = mix(mix(u64(y + 1)) +% 1) | 1 }
  keys
}

pub fn mix(word: u64) -> u64 { (word ^ (word >> 32)) *% 0x9E37_79B9_7F4A_7C15 }
