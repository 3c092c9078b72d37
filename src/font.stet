// Draws characters straight from a packed font's bytes, which are laid out as in layout.stet. This
// is the code that a phone would run. It builds no tables, and trusts nothing that it reads.

import crc
import ./bitmap { Canvas, Cell, Coordinate, Side, full_row, max_side }
import ./design { DepthLimit, Order, max_depth_limit }
import ./fields { Damaged, Fields }
import ./layout { block_size, code_bits, coordinate_bits, group_size }
import ./sheet { Code }

type OffsetWidth = Int where 0 <= it <= layout.max_offset_bits
type Count = Int where 0 <= it < 1 << layout.part_count_bits

pub type Font {
  pub readonly cell: Cell,
  pub readonly depth_limit: DepthLimit,
  pub readonly number_order: Order,
  pub readonly part_count: Count,
  pub readonly character_count: Count,
  offset_width: OffsetWidth,
  part_table: Fields,
  block_table: Fields,
  pub readonly records: Fields,
}

// The start of a mark. A patch's rows come next.
pub data MarkHead { x: Coordinate, y: Coordinate, kind: MarkKind }
pub type MarkKind = part(Count) | pixel | patch(width: Side, height: Side)

// Verifies the checksum and the part table, and reads the header.
pub fn open(file: [u8]) -> Font {
  claim never panics
  claim never allocates
  claim terminates

  // So a table with an entry for each part is in proportion to the file.
  claim if succeeds { result.part_count <= 8 * file.size }

  if file.size < layout.stream_at or not file.starts_with(layout.magic) { fail Damaged.not_a_font }
  stream = file[layout.stream_at..]
  if file.load_le32(layout.checksum_at) != crc.crc32(0, stream) { fail Damaged.bad_checksum }

  var input = Fields(stream)
  width = input.unsigned(layout.side_bits) + 1
  height = input.unsigned(layout.side_bits) + 1
  depth_limit = input.unsigned(layout.depth_bits) + 1
  number_order = input.unsigned(layout.order_bits)
  offset_width =
    OffsetWidth.of(input.unsigned(layout.offset_width_bits)) else fail Damaged.bad_offset
  part_count = input.unsigned(layout.part_count_bits)
  character_count = input.unsigned(code_bits)
  part_table = input.split_off(part_count * offset_width)
  block_table = input.split_off(character_count.ceil_div(block_size) * (code_bits + offset_width))
  check_part_table(part_table, part_count, offset_width, input.remaining())
  Font {
    cell: Cell { width, height },
    depth_limit,
    number_order,
    part_count,
    character_count,
    offset_width,
    part_table,
    block_table,
    records: input,
  }
}

// Each part has to have some bits of its own. Otherwise a small file could have billions of parts,
// or make a caller that reads them all go over the same marks again and again.
fn check_part_table(part_table: Fields, count: Count, width: OffsetWidth, record_bits: Int) {
  claim if succeeds { count <= record_bits }

  var table = part_table, start = 0
  for done in 0..count {
    invariant done <= start

    end = table.unsigned(width)
    if end <= start { fail Damaged.bad_offset }
    start = end
  }

  if start > record_bits { fail Damaged.bad_offset }
}

// Clears the canvas and draws one character on it. Returns false if the font has no such character.
pub fn Font.draw(self, code: Code, edit canvas: Canvas) -> Bool {
  claim never panics
  claim never allocates
  claim terminates

  canvas.fill(0)
  marks = @find(code) else return false
  @draw_marks(marks, edit canvas)
  true
}

// Without a limit, a few parts that each place the next many times would take years to draw. The
// packer needs under two pixels or patches for each pixel of the cell, and each of those lies under
// at most one placement for each level.
pub fn Font.max_marks(self) -> Size { 2 * @cell.width * @cell.height * (@depth_limit + 1) }

// The marks that a character or a part has left to draw, and where it was placed.
data Level { input: Fields, left: Coordinate, top: Coordinate }

fn Font.draw_marks(self, marks: Fields, edit canvas: Canvas) {
  var level = Level { input: marks, left: 0, top: 0 }
  var outer = [level; max_depth_limit], depth = 0, allowance = @max_marks()
  loop {
    invariant 0 <= depth <= @depth_limit and allowance >= 0
    decreases (allowance, depth)

    if level.input.remaining() == 0 {
      if depth == 0 { return }
      depth -= 1
      level = outer[depth]
      continue
    }

    if allowance == 0 { fail Damaged.too_many_marks }
    allowance -= 1

    MarkHead { x, y, kind } = @read_head(edit level.input, level.left, level.top)
    match kind {
      :part(number) => {
        if depth == @depth_limit { fail Damaged.too_deep }
        outer[depth] = level
        depth += 1
        level = Level { input: @part(number), left: x, top: y }
      }
      :pixel => canvas[y] ^= u64(1) << x
      :patch(width, height) => flip_patch(edit level.input, width, x, edit canvas[y..y + height])
    }
  }
}

// Reads the start of a mark whose owner was placed at `left` and `top`.
pub inline fn Font.read_head(
  self,
  edit input: Fields,
  left: Coordinate,
  top: Coordinate,
) -> MarkHead {
  (x_bits, y_bits) = (coordinate_bits(@cell.width), coordinate_bits(@cell.height))
  x = left + input.unsigned(x_bits)
  y = top + input.unsigned(y_bits)
  if x >= @cell.width or y >= @cell.height { fail Damaged.outside_cell }

  if not input.flag() {
    number = input.number(@number_order)
    if number >= @part_count { fail Damaged.no_such_part }
    return MarkHead { x, y, kind: :part(number) }
  }

  if not input.flag() { return MarkHead { x, y, kind: :pixel } }

  width = input.unsigned(x_bits) + 1
  height = input.unsigned(y_bits) + 1
  if x + width > @cell.width or y + height > @cell.height { fail Damaged.outside_cell }
  MarkHead { x, y, kind: :patch(width, height) }
}

// Reads a row of the patch for each of `rows`, and flips its pixels there, starting at column x.
pub fn flip_patch(edit input: Fields, width: Side, x: Coordinate, edit rows: [u64]) {
  require x + width <= max_side

  is_changes = input.flag()
  var ink = u64(0)
  for edit row in rows {
    invariant ink <= full_row(width)

    ink = if is_changes { ink ^ read_changes(edit input, width) } else { input.row(width) }
    row ^= shifted(ink, width, x)
  }
}

// Moves a row of this width so that it starts at column x.
fn shifted(ink: u64, width: Side, x: Coordinate) -> u64 {
  require x + width <= max_side, ink <= full_row(width)
  claim never panics
  claim result <= full_row(x + width) by bits

  ink << x
}

inline fn read_changes(edit input: Fields, width: Side) -> u64 {
  claim if succeeds { result <= full_row(width) }

  if not input.flag() { return 0 }

  low = read_groups(edit input, min(width, 32))
  if width > 32 { low | (read_groups(edit input, width - 32) << 32) } else { low }
}

// Reads the groups of up to 32 pixels from one word. Which of them changed is too hard to predict,
// so each takes the same steps.
inline fn read_groups(edit input: Fields, width: Side) -> u64 {
  require width <= 32
  claim if succeeds { result <= full_row(width) }

  var word = input.peek(), changes = u64(0), used = 0, extra = 0
  for x in 0..width by group_size {
    is_changed = word & 1 == 1
    changes |= (if is_changed { (word >> 1) & full_row(group_size) } else { 0 }) <<% x
    extra = Int(word & 1) * group_size
    word >>= 1 + extra
    used += 1 + extra
  }

  // The last group may be narrower, and then what was read beyond it belongs to the next field.
  _ = input.split_off(used - min(extra, width.round_up(group_size) - width))
  changes & full_row(width)
}

// Returns a reader of a part's marks.
pub fn Font.part(self, number: Count) -> Fields {
  var table = @part_table.after(max(number - 1, 0) * @offset_width)
  start = if number == 0 { 0 } else { table.unsigned(@offset_width) }
  end = table.unsigned(@offset_width)
  var rest = @records.after(start)
  rest.split_off(end - start)
}

// Returns a reader of a character's marks. It steps over the others in its block by their lengths.
pub fn Font.find(self, code: Code) -> Fields? {
  var low: Count = 0, high: Count = @block_count()
  while low < high {
    middle = (low + high) / 2
    var entry = @block_entry(middle)
    if entry.unsigned(code_bits) <= code { low = middle + 1 } else { high = middle }
  }

  if low == 0 { return none }

  var block = @block(low - 1)
  for _ in 0..block.count {
    (found, marks) = block.read_character()
    if found == code { return marks }
  }

  none
}

// Visits every character's code and marks, in rising order. It refuses blocks that overlap, with
// which a small file could fill the memory of a caller that reads them all.
pub inline fn Font.each_character<E>(self, visit: fn(Code, Fields) fails E | Damaged) {
  var next_code = 0, read_to = 0
  for index in 0..@block_count() {
    var block = @block(index)
    if block.next_code < next_code { fail Damaged.bad_code }
    if block.input.at < read_to { fail Damaged.bad_offset }

    for _ in 0..block.count {
      (code, marks) = block.read_character()
      visit(code, marks)
    }

    (next_code, read_to) = (block.next_code, block.input.at)
  }
}

pub fn Font.codes(self) -> List<Code> {
  var codes = List<Code>()
  @each_character((code, _) => codes.push(code))
  codes
}

type Block { count: Int, next_code: Size, input: Fields }

fn Font.block_count(self) -> Count { @character_count.ceil_div(block_size) }

fn Font.block_entry(self, index: Count) -> Fields {
  @block_table.after(index * (code_bits + @offset_width))
}

fn Font.block(self, index: Count) -> Block {
  var entry = @block_entry(index)
  next_code = entry.unsigned(code_bits)
  input = @records.after(entry.unsigned(@offset_width))
  Block { count: min(block_size, @character_count - index * block_size), next_code, input }
}

inline fn Block.read_character(edit self) -> (Code, Fields) {
  code = Code.of(@next_code + @input.number(layout.gap_order)) else fail Damaged.bad_code
  @next_code = code + 1
  length = @input.number(layout.length_order)
  (code, @input.split_off(length))
}
