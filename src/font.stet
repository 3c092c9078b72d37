// Draws characters straight from a packed font's bytes, which are laid out as in layout.stet. This
// is the code that a phone would run. It builds no tables, and trusts nothing that it reads.

part proofs/font

import cursor/low_bits
import ./bitmap { Canvas, Cell, Coordinate, Frame, Side, full_row, max_side }
import ./design { DepthLimit, Order, max_depth_limit }
import ./entries { character, entry, is_indexed, start_of }
import ./fields { Damaged, Fields, Position }
import ./figures { Figure, bounds, fits, is_drawable, is_inked, mark_at, marks_in, row_after }
import ./layout { block_size, code_bits, coordinate_bits, group_size }
import ./sheet { Code }

type OffsetWidth = Int where 0 <= it <= layout.max_offset_bits
type Count = Int where 0 <= it < 1 << layout.part_count_bits

pub type Font {
  pub readonly cell: Cell,
  pub readonly depth_limit: DepthLimit,
  pub readonly number_order: Order,
  pub readonly part_count: Count,
  pub readonly character_count: Count,
  pub readonly offset_width: OffsetWidth,
  pub readonly has_widths: Bool,
  part_table: Fields,
  pub readonly block_table: Fields,
  pub readonly width_table: Fields,
  pub readonly records: Fields,
}
  claim @block_table.remaining()
    == @character_count.ceil_div(block_size) * (code_bits + @offset_width)
  claim if @has_widths {
    @width_table.remaining() == @character_count * coordinate_bits(@cell.width)
  }

// The start of a mark. A patch's rows come next.
pub data MarkHead { x: Coordinate, y: Coordinate, kind: MarkKind }
pub type MarkKind = part(Count) | pixel | patch(width: Side, height: Side)

// Verifies the checksum and the part table, and reads the header.
pub fn open(file: [u8]) -> Font {
  claim never panics
  claim never allocates
  claim terminates

  // So a table with an entry for each part is in proportion to the file.
  claim if succeeds { result.part_count <= 8 * file.size }

  has_widths = file.starts_with(layout.magic_with_widths)
  if file.size < layout.stream_at or not (has_widths or file.starts_with(layout.magic)) {
    fail Damaged.not_a_font
  }

  stream = file[layout.stream_at..]
  if file.load_le32(layout.checksum_at) != layout.checksum(stream, has_widths) {
    fail Damaged.bad_checksum
  }

  var input = Fields(stream)
  width = input.unsigned(layout.side_bits) + 1
  height = input.unsigned(layout.side_bits) + 1
  depth_limit = input.unsigned(layout.depth_bits) + 1
  number_order = input.unsigned(layout.order_bits)
  offset_width =
    OffsetWidth.of(input.unsigned(layout.offset_width_bits)) else fail Damaged.bad_offset
  part_count = input.unsigned(layout.part_count_bits)
  character_count = input.unsigned(code_bits)
  part_table = input.split_off(part_count * offset_width)
  block_table = input.split_off(character_count.ceil_div(block_size) * (code_bits + offset_width))
  width_table =
    input.split_off(if has_widths { character_count * coordinate_bits(width) } else { 0 })
  check_part_table(part_table, part_count, offset_width, input.remaining())
  Font {
    cell: Cell { width, height },
    depth_limit,
    number_order,
    part_count,
    character_count,
    offset_width,
    has_widths,
    part_table,
    block_table,
    width_table,
    records: input,
  }
}

// Each part has to have some bits of its own. Otherwise a small file could have billions of parts,
// or make a caller that reads them all go over the same marks again and again.
fn check_part_table(part_table: Fields, count: Count, width: OffsetWidth, record_bits: Int) {
  claim if succeeds { count <= record_bits }

  var table = part_table, start = 0
  for done in 0..count {
    invariant done <= start

    end = table.unsigned(width)
    if end <= start { fail Damaged.bad_offset }
    start = end
  }

  if start > record_bits { fail Damaged.bad_offset }
}

// Clears the canvas and draws one character on it. Returns its width, or none if the font has no
// such character.
pub fn Font.draw(self, code: Code, edit canvas: Canvas) -> Side? {
  spec width = entries.width(self, code)
  claim never panics
  claim never allocates
  claim terminates
  claim if is_indexed(self) {
    match character(self, code) {
      some(marks) => succeeds
          == (is_drawable(self, marks) and figures.is_within(self, marks, width))
        and if succeeds { result == width and figures.shows(canvas, self, marks) }
      none => succeeds and result is none and every row in canvas { row == 0 }
    }
  }

  canvas.fill(0)
  record = @find(code) else return none
  @draw_marks(record.marks, edit canvas)
  @checked_width(record, canvas)
}

// Returns the width of a character that was just drawn, and refuses any ink beyond it. Marks may
// cancel there, so only the finished pixels can tell.
pub inline fn Font.checked_width(self, record: Record, canvas: Canvas) -> Side {
  spec marks = marks_in(record.marks)
  proved require record.index < @character_count
  proved require is_drawable(self, marks) and figures.shows(canvas, self, marks)
  claim succeeds == figures.is_within(self, marks, entries.width_at(self, record.index))
  claim if succeeds { result == entries.width_at(self, record.index) }

  width = @width_of(record.index)
  proof figures.rows_are_within(canvas, self, marks, width)
  if width < @cell.width and not bitmap.is_within(canvas, width, @cell.height) {
    fail Damaged.outside_width
  }

  width
}

// Without a limit, a few parts that each place the next many times would take years to draw. The
// packer needs under two pixels or patches for each pixel of the cell, and each of those lies under
// at most one placement for each level.
pub fn Font.max_marks(self) -> Size { 2 * @cell.width * @cell.height * (@depth_limit + 1) }

// The marks that a character or a part has left to draw, and where it was placed.
data Level { input: Fields, left: Coordinate, top: Coordinate }

fn Font.draw_marks(self, marks: Fields, edit canvas: Canvas) {
  proved require marks.bytes == @records.bytes
  proved require every y in 0..max_side { canvas[y] == 0 }
  claim succeeds == is_drawable(self, marks_in(marks))
  claim if succeeds { figures.shows(canvas, self, marks_in(marks)) }

  var level = Level { input: marks, left: 0, top: 0 }
  var outer = [level; max_depth_limit], depth = 0, allowance = @max_marks()
  loop {
    invariant 0 <= depth <= @depth_limit and allowance >= 0
    invariant @can_resume(level) and every i in 0..depth { @can_resume(outer[i]) }
    invariant is_drawable(self, marks_in(marks))
      == (@level_fits(level, depth)
        and @all_fit(outer[..depth])
        and @level_marks(level, depth) + @all_marks(outer[..depth]) <= allowance)
    invariant @owes(marks, level, outer[..depth], canvas)
    decreases (allowance, depth)

    if level.input.remaining() == 0 {
      if depth == 0 { return }
      depth -= 1
      level = outer[depth]
      continue
    }

    proof figures.first_mark(self, level.input.at, level.input.end, @depth_limit - depth)
    if allowance == 0 { fail Damaged.too_many_marks }
    allowance -= 1

    spec (before, drawn, below) = (level, canvas, outer[..depth])
    MarkHead { x, y, kind } = @read_head(edit level.input, level.left, level.top)
    match kind {
      :part(number) => {
        proof unfold figures.marks_of_part(self, number)
        if depth == @depth_limit { fail Damaged.too_deep }
        outer[depth] = level
        depth += 1
        level = Level { input: @part(number), left: x, top: y }
        proof @entering_part(marks, before, level, outer[..depth], canvas, number)
      }
      :pixel => {
        flip_pixel(x, y, edit canvas)
        proof @flipping_mark(marks, before, level, below, drawn, canvas)
      }
      :patch(width, height) => {
        flip_patch(edit level.input, Frame { x, y, width, height }, edit canvas)
        proof @flipping_mark(marks, before, level, below, drawn, canvas)
      }
    }
  }
}

// Reads the start of a mark whose owner was placed at `left` and `top`.
pub inline fn Font.read_head(
  self,
  edit input: Fields,
  left: Coordinate,
  top: Coordinate,
) -> MarkHead {
  spec mark = mark_at(self, old input.at)
  proved require input.bytes == @records.bytes
  claim if succeeds { result.x == left + mark.x and result.y == top + mark.y }
  claim if succeeds { result.x < @cell.width and result.y < @cell.height }
  claim if succeeds {
    input.is_rest_of(old input, input.at) and input.at > old input.at
  }

  claim if succeeds {
    match result.kind {
      :part(number) =>
        mark.figure == :part(number) and number < @part_count and input.at == mark.end
      :pixel => mark.figure == :pixel and input.at == mark.end
      :patch(width, height) => mark.figure == :patch(input.at, width, height)
        and row_after(input.bytes, input.at, width, height).end == mark.end
        and result.x + width <= @cell.width
        and result.y + height <= @cell.height
    }
  }

  claim if fails {
    mark.end > old input.end or every levels in 0..=max_depth_limit {
      not fits(self, mark.figure, levels, left + mark.x, top + mark.y)
    }
  }

  (x_bits, y_bits) = (coordinate_bits(@cell.width), coordinate_bits(@cell.height))
  x = left + input.unsigned(x_bits)
  y = top + input.unsigned(y_bits)
  if x >= @cell.width or y >= @cell.height { fail Damaged.outside_cell }

  if not input.flag() {
    number = input.number(@number_order)
    if number >= @part_count { fail Damaged.no_such_part }
    return MarkHead { x, y, kind: :part(number) }
  }

  if not input.flag() { return MarkHead { x, y, kind: :pixel } }

  width = input.unsigned(x_bits) + 1
  height = input.unsigned(y_bits) + 1
  if x + width > @cell.width or y + height > @cell.height { fail Damaged.outside_cell }
  MarkHead { x, y, kind: :patch(width, height) }
}

inline fn flip_pixel(x: Coordinate, y: Coordinate, edit canvas: Canvas) {
  claim every row in 0..max_side {
    every column in 0..max_side {
      has_bit(canvas[row], column)
        == (has_bit((old canvas)[row], column) != (column == x and row == y))
    }
  }

  canvas[y] ^= u64(1) << x
}

// Reads a patch's rows, and flips their pixels in its frame.
pub fn flip_patch(edit input: Fields, frame: Frame, edit canvas: Canvas) {
  spec end = row_after(old input.bytes, old input.at, frame.width, frame.height).end
  require frame.y + frame.height <= max_side
  claim succeeds == (end <= old input.end)
  claim if succeeds { input.is_rest_of(old input, end) }
  claim if succeeds {
    every y in 0..max_side {
      every x in 0..max_side {
        has_bit(canvas[y], x)
          == (has_bit((old canvas)[y], x) != figures.patch_has(
            input.bytes,
            old input.at,
            frame.width,
            frame.height,
            x - frame.x,
            y - frame.y,
          ))
      }
    }
  }

  spec start = input
  is_changes = input.flag()
  var ink = u64(0)
  for i in 0..frame.height {
    spec above = row_after(start.bytes, start.at, frame.width, i)

    invariant ink == above.pixels and input.is_rest_of(start, above.end)

    proof figures.rows_go_on(start.bytes, start.at, frame.width, i + 1, frame.height)
    (word, bits) = peek_row(input.bytes, input.at, frame.width, is_changes)
    _ = input.split_off(bits)
    ink = if is_changes { ink ^ word } else { word }
    canvas[frame.y + i] ^= ink <<% frame.x
  }
}

// Returns the pixels or the changes of the row at this position, and how many bits it takes.
pub inline fn peek_row(bytes: [u8], at: Position, width: Side, is_changes: Bool) -> (u64, Int) {
  claim never panics
  claim terminates
  claim result.0 <= full_row(width) and 0 <= result.1 <= 81

  first = low_bits.peek_at(bytes, at)
  if not is_changes {
    high = if width > 32 { low_bits.peek_at(bytes, at + 32) <<% 32 } else { 0 }
    return (((first & full_row(32)) | high) & full_row(width), width)
  }

  if first & 1 == 0 { return (0, 1) }

  (low, low_size) = read_groups(first >> 1, min(width, 32))
  if width <= 32 { return (low, 1 + low_size) }

  (high, high_size) = read_groups(low_bits.peek_at(bytes, at + 1 + low_size), width - 32)
  (low | (high << 32), 1 + low_size + high_size)
}

// Reads the groups of up to 32 pixels from one word, and returns how many bits they take too. Which
// of them changed is too hard to predict, so each takes the same steps.
inline fn read_groups(groups: u64, width: Side) -> (u64, Int) {
  require width <= 32
  claim result.0 <= full_row(width) and 0 <= result.1 <= 40

  var word = groups, changes = u64(0), used = 0, extra = 0
  for x in 0..width by group_size {
    is_changed = word & 1 == 1
    changes |= (if is_changed { (word >> 1) & full_row(group_size) } else { 0 }) <<% x
    extra = Int(word & 1) * group_size
    word >>= 1 + extra
    used += 1 + extra
  }

  // The last group may be narrower, and then what was read beyond it belongs to the next field.
  (changes & full_row(width), used - min(extra, width.round_up(group_size) - width))
}

// Returns the width of the character that has so many before it.
pub inline fn Font.width_of(self, index: Int) -> Side {
  proved require 0 <= index < @character_count
  claim succeeds == (entries.width_at(self, index) <= @cell.width)
  claim if succeeds { result == entries.width_at(self, index) }

  if not @has_widths { return @cell.width }

  bits = coordinate_bits(@cell.width)
  var table = @width_table.after(index * bits)
  width = table.unsigned(bits) + 1
  if width > @cell.width { fail Damaged.bad_width }
  width
}

// Returns a reader of a part's marks.
pub fn Font.part(self, number: Count) -> Fields {
  var table = @part_table.after(max(number - 1, 0) * @offset_width)
  start = if number == 0 { 0 } else { table.unsigned(@offset_width) }
  end = table.unsigned(@offset_width)
  var rest = @records.after(start)
  rest.split_off(end - start)
}

// How many characters come before one, and a reader of its marks.
pub data Record { index: Size, marks: Fields }

// Finds a character. It steps over the others in its block by their lengths.
pub fn Font.find(self, code: Code) -> Record? {
  claim if succeeds and result is some(record) {
    record.index < @character_count and record.marks.bytes == @records.bytes
  }

  claim if is_indexed(self) { succeeds and is_character(result, self, code) }

  blocks = @blocks_up_to(code)
  if blocks == 0 { return none }

  proof if is_indexed(self) {
    entries.each_is_readable(self, @character_count, (blocks - 1) * block_size)
  }

  first = (blocks - 1) * block_size
  var cursor = @block(blocks - 1)
  for index in first..min(first + block_size, @character_count) {
    invariant index == first + block_size or cursor.is_at(self, start_of(self, index))
    invariant if is_indexed(self) {
      every i in 0..index { entry(self, i).code != code }
    }

    proof if is_indexed(self) { entries.only_one_has(self, index) }

    (found, marks) = cursor.read_character(self)
    if found == code { return Record { index, marks } }
  }

  none
}

// Whether this is the record of the character that has this code, or none if there isn't one.
pub spec fn is_character(found: Record?, packed: Font, code: Code) -> Bool {
  if found is some(record) {
    entries.index_of(packed, code, packed.character_count) == record.index
      and character(packed, code) == marks_in(record.marks)
  } else {
    character(packed, code) is none
  }
}

// Returns how many blocks start at or before this code.
fn Font.blocks_up_to(self, code: Code) -> Count {
  claim succeeds and result <= @block_count()
  claim if succeeds and is_indexed(self) {
    every i in 0..@character_count {
      if entry(self, i).code == code { (result - 1) * block_size <= i < result * block_size }
    }
  }

  var low: Count = 0, high: Count = @block_count()
  while low < high {
    invariant low <= high <= @block_count()
    invariant low == 0 or entries.block_start(self, low - 1).code <= code
    invariant high == @block_count() or entries.block_start(self, high).code > code

    middle = (low + high) / 2
    var table = @block_entry(middle)
    if table.unsigned(code_bits) <= code { low = middle + 1 } else { high = middle }
  }

  proof if is_indexed(self) {
    if low > 0 { entries.block_divides(self, low - 1) }
    if low < @block_count() { entries.block_divides(self, low) }
  }

  low
}

// Reads every character's code and marks, in rising order. It refuses blocks that overlap, with
// which a small file could fill the memory of a caller that reads them all.
pub type Walk { pub readonly font: Font, pub readonly done: Count, cursor: Cursor }
  claim @done <= @font.character_count and entries.are_in_order(@font, @done)
  claim @done == 0 or @cursor.is_after(@font, entry(@font, @done - 1))

pub fn Font.walk(self) -> Walk {
  claim result.font == self and result.done == 0

  Walk { font: self, done: 0, cursor: Cursor { next_code: 0, input: @records } }
}

pub inline fn Walk.next(edit self) -> (Code, Fields) {
  spec expected = entry(old @font, old @done)
  require @done < @font.character_count
  claim @font == old @font
  claim if succeeds {
    @done == old @done + 1 and is_entry(result.0, result.1, @font, expected)
  }

  var cursor = @cursor
  if @done % block_size == 0 {
    cursor = @font.block(@done / block_size)
    if cursor.next_code < @cursor.next_code { fail Damaged.bad_code }
    if cursor.input.at < @cursor.input.at { fail Damaged.bad_offset }
  }

  found = cursor.read_character(@font)
  @cursor = cursor
  @done += 1
  found
}

pub spec fn is_entry(code: Code, marks: Fields, packed: Font, expected: entries.Entry) -> Bool {
  expected.is_readable
    and code == expected.code
    and marks.bytes == packed.records.bytes
    and marks.at == expected.at
    and marks.end == expected.end
}

pub fn Font.codes(self) -> List<Code> {
  claim if succeeds { is_indexed(self) and result.size == @character_count }
  claim if succeeds {
    every i, code in result { code == entry(self, i).code }
  }

  var codes = List<Code>(), walk = @walk()
  while walk.done < @character_count { codes.push(walk.next().0) }

  codes
}

// The next character's record, and the least code that it can have.
type Cursor { next_code: Size, input: Fields }

spec fn Cursor.is_at(self, packed: Font, start: entries.Start) -> Bool {
  @next_code == start.code and @input.is_rest_of(packed.records, start.at)
}

spec fn Cursor.is_after(self, packed: Font, last: entries.Entry) -> Bool {
  @next_code == last.code + 1 and @input.is_rest_of(packed.records, last.end)
}

fn Font.block_count(self) -> Count { @character_count.ceil_div(block_size) }

fn Font.block_entry(self, index: Count) -> Fields {
  claim if index < @block_count() {
    succeeds
      and result.is_rest_of(@block_table, @block_table.at + index * (code_bits + @offset_width))
      and result.remaining() >= code_bits + @offset_width
  }

  @block_table.after(index * (code_bits + @offset_width))
}

fn Font.block(self, index: Count) -> Cursor {
  spec start = entries.block_start(self, index)
  proved require index < @block_count()
  claim succeeds == (start.at <= @records.end)
  claim if succeeds { result.is_at(self, start) }

  var table = @block_entry(index)
  next_code = table.unsigned(code_bits)
  Cursor { next_code, input: @records.after(table.unsigned(@offset_width)) }
}

inline fn Cursor.read_character(edit self, _packed: Font) -> (Code, Fields) {
  spec start = entries.Start { code: old @next_code, at: old @input.at }
  spec expected = entries.entry_at(_packed, start)
  proved require @input.is_rest_of(_packed.records, @input.at)
  claim succeeds == expected.is_readable
  claim if succeeds {
    is_entry(result.0, result.1, _packed, expected) and @is_after(_packed, expected)
  }

  code = Code.of(@next_code + @input.number(layout.gap_order)) else fail Damaged.bad_code
  @next_code = code + 1
  length = @input.number(layout.length_order)
  (code, @input.split_off(length))
}
