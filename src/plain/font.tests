// The plain way to draw from a packed font, a field at a time.

import crc
import /src/bitmap { Cell, Coordinate, Side, max_side }
import /src/design { DepthLimit, Order, max_depth_limit }
import /src/fields as errors { Damaged }
import ./fields { Fields }
import /src/layout { block_size, code_bits, coordinate_bits, group_size }
import /src/sheet { Code }

pub type Canvas = [u64; max_side]

type OffsetWidth = Int where 0 <= it <= layout.max_offset_bits
type Count = Int where 0 <= it < 1 << layout.part_count_bits

pub type Font {
  pub readonly cell: Cell,
  pub readonly depth_limit: DepthLimit,
  pub readonly number_order: Order,
  pub readonly part_count: Count,
  pub readonly character_count: Count,
  offset_width: OffsetWidth,
  width_table: Fields?,
  part_table: Fields,
  block_table: Fields,
  records: Fields,
}

// The start of a mark. A patch's rows come next.
pub data MarkHead { x: Coordinate, y: Coordinate, kind: MarkKind }
pub type MarkKind = part(Count) | pixel | patch(width: Side, height: Side)

// Verifies the checksum and the part table, and reads the header.
pub fn open(file: [u8]) -> Font {
  has_widths = file.starts_with("CHP2")
  if file.size < layout.stream_at or not (has_widths or file.starts_with("CHP1")) {
    fail Damaged.not_a_font
  }

  stream = file[layout.stream_at..]
  covered = concat([if has_widths { "CHP2" } else { "" }, stream])
  if file.load_le32(layout.checksum_at) != crc.crc32(0, covered) { fail Damaged.bad_checksum }

  var input = Fields(stream)
  width = input.unsigned(layout.side_bits) + 1
  height = input.unsigned(layout.side_bits) + 1
  depth_limit = input.unsigned(layout.depth_bits) + 1
  number_order = input.unsigned(layout.order_bits)
  offset_width =
    OffsetWidth.of(input.unsigned(layout.offset_width_bits)) else fail Damaged.bad_offset
  part_count = input.unsigned(layout.part_count_bits)
  character_count = input.unsigned(code_bits)
  part_table = input.split_off(part_count * offset_width)
  block_table = input.split_off(character_count.ceil_div(block_size) * (code_bits + offset_width))
  width_table = if has_widths {
    some(input.split_off(character_count * coordinate_bits(width)))
  } else {
    none
  }

  font = Font {
    cell: Cell { width, height },
    depth_limit,
    number_order,
    part_count,
    character_count,
    offset_width,
    width_table,
    part_table,
    block_table,
    records: input,
  }

  for number in 0..part_count {
    if font.part(number).remaining() == 0 { fail Damaged.bad_offset }
  }

  font
}

// Clears the canvas and draws one character on it. Returns its width, or none if the font has no
// such character.
pub fn Font.draw(self, code: Code, edit canvas: Canvas) -> Side? {
  canvas.fill(0)
  (index, marks) = @find(code) else return none
  @draw_marks(marks, edit canvas)
  width = @width_of(index)
  if canvas.any(row => row.bit_width() > width) { fail Damaged.outside_width }
  width
}

fn Font.width_of(self, index: Int) -> Side {
  var table = @width_table else return @cell.width
  for _ in 0..index { _ = table.unsigned(coordinate_bits(@cell.width)) }
  width = table.unsigned(coordinate_bits(@cell.width)) + 1
  if width > @cell.width { fail Damaged.bad_width }
  width
}

// Without a limit, a few parts that each place the next many times would take years to draw. The
// packer needs under two pixels or patches for each pixel of the cell, and each of those lies under
// at most one placement for each level.
fn Font.max_marks(self) -> Size { 2 * @cell.width * @cell.height * (@depth_limit + 1) }

// The marks that a character or a part has left to draw, and where it was placed.
data Level { input: Fields, left: Coordinate, top: Coordinate }

fn Font.draw_marks(self, marks: Fields, edit canvas: Canvas) {
  var level = Level { input: marks, left: 0, top: 0 }
  var outer = [level; max_depth_limit], depth = 0, allowance = @max_marks()
  loop {
    if level.input.remaining() == 0 {
      if depth == 0 { return }
      depth -= 1
      level = outer[depth]
      continue
    }

    if allowance == 0 { fail Damaged.too_many_marks }
    allowance -= 1

    MarkHead { x, y, kind } = @read_head(edit level.input, level.left, level.top)
    match kind {
      :part(number) => {
        if depth == @depth_limit { fail Damaged.too_deep }
        outer[depth] = level
        depth += 1
        level = Level { input: @part(number), left: x, top: y }
      }
      :pixel => canvas[y] ^= u64(1) << x
      :patch(width, height) => flip_patch(edit level.input, width, x, edit canvas[y..y + height])
    }
  }
}

// Reads the start of a mark whose owner was placed at `left` and `top`.
pub fn Font.read_head(self, edit input: Fields, left: Coordinate, top: Coordinate) -> MarkHead {
  (x_bits, y_bits) = (coordinate_bits(@cell.width), coordinate_bits(@cell.height))
  x = left + input.unsigned(x_bits)
  y = top + input.unsigned(y_bits)
  if x >= @cell.width or y >= @cell.height { fail Damaged.outside_cell }

  if not input.flag() {
    number = input.number(@number_order)
    if number >= @part_count { fail Damaged.no_such_part }
    return MarkHead { x, y, kind: :part(number) }
  }

  if not input.flag() { return MarkHead { x, y, kind: :pixel } }

  width = input.unsigned(x_bits) + 1
  height = input.unsigned(y_bits) + 1
  if x + width > @cell.width or y + height > @cell.height { fail Damaged.outside_cell }
  MarkHead { x, y, kind: :patch(width, height) }
}

// Reads a row of the patch for each of `rows`, and flips its pixels there, starting at column x.
pub fn flip_patch(edit input: Fields, width: Side, x: Coordinate, edit rows: [u64]) {
  require x + width <= max_side

  is_changes = input.flag()
  var ink = u64(0)
  for edit row in rows {
    ink = if is_changes { ink ^ read_changes(edit input, width) } else { input.row(width) }
    row ^= ink << x
  }
}

fn read_changes(edit input: Fields, width: Side) -> u64 {
  if not input.flag() { return 0 }

  var changes = u64(0)
  for x in 0..width by group_size {
    if input.flag() { changes ^= input.row(min(group_size, width - x)) << x }
  }

  changes
}

// Returns a reader of a part's marks.
pub fn Font.part(self, number: Count) -> Fields {
  var table = @part_table.after(max(number - 1, 0) * @offset_width)
  start = if number == 0 { 0 } else { table.unsigned(@offset_width) }
  end = table.unsigned(@offset_width)
  var rest = @records.after(start)
  rest.split_off(end - start)
}

// Returns a character's index, and a reader of its marks. It steps over the others in its block by
// their lengths.
pub fn Font.find(self, code: Code) -> (Int, Fields)? {
  var low: Count = 0, high: Count = @block_count()
  while low < high {
    middle = (low + high) / 2
    var entry = @block_entry(middle)
    if entry.unsigned(code_bits) <= code { low = middle + 1 } else { high = middle }
  }

  if low == 0 { return none }

  var block = @block(low - 1)
  for i in 0..block.count {
    (found, marks) = block.read_character()
    if found == code { return ((low - 1) * block_size + i, marks) }
  }

  none
}

// Returns the code of every character, in rising order. It refuses blocks that overlap, with which
// a small file could fill the memory of a caller that reads them all.
pub fn Font.codes(self) -> List<Code> {
  var codes = List<Code>(), read_to = 0
  for index in 0..@block_count() {
    var block = @block(index)
    if codes.last() is some(last) and block.next_code <= last { fail Damaged.bad_code }
    if block.input.at < read_to { fail Damaged.bad_offset }

    for _ in 0..block.count { codes.push(block.read_character().0) }
    read_to = block.input.at
  }

  codes
}

type Block { count: Int, next_code: Size, input: Fields }

fn Font.block_count(self) -> Count { @character_count.ceil_div(block_size) }

fn Font.block_entry(self, index: Count) -> Fields {
  @block_table.after(index * (code_bits + @offset_width))
}

fn Font.block(self, index: Count) -> Block {
  var entry = @block_entry(index)
  next_code = entry.unsigned(code_bits)
  input = @records.after(entry.unsigned(@offset_width))
  Block { count: min(block_size, @character_count - index * block_size), next_code, input }
}

fn Block.read_character(edit self) -> (Code, Fields) {
  code = Code.of(@next_code + @input.number(layout.gap_order)) else fail Damaged.bad_code
  @next_code = code + 1
  length = @input.number(layout.length_order)
  (code, @input.split_off(length))
}
