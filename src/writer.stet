// Writes a design as layout.stet describes.

import cursor/low_bits
import ./bitmap { Shape, Side }
import ./design { Design, Order, Recipes }
import ./layout { block_size, code_bits, coordinate_bits, group_size }
import ./marks { Mark }
import ./prices { number_bits }
import ./sizes { bits_in, library_total }

pub fn write(font: Design) -> List<u8> {
  offsets = find_offsets(font)
  var stream = low_bits.Writer.new()
  put(font.cell.width - 1, layout.side_bits, edit stream)
  put(font.cell.height - 1, layout.side_bits, edit stream)
  put(font.depth_limit - 1, layout.depth_bits, edit stream)
  put(font.number_order, layout.order_bits, edit stream)
  put(offsets.width, layout.offset_width_bits, edit stream)
  put(font.parts.size, layout.part_count_bits, edit stream)
  put(font.recipes.count(), code_bits, edit stream)

  for end in offsets.part_ends { put(end, offsets.width, edit stream) }
  for block, start in offsets.block_starts {
    put(font.recipes.code_of(block * block_size), code_bits, edit stream)
    put(start, offsets.width, edit stream)
  }

  for width in font.widths {
    put(width - 1, coordinate_bits(font.cell.width), edit stream)
  }

  for listed in font.parts { put_marks(font, listed, edit stream) }
  for i in 0..font.recipes.count() {
    listed = font.recipes.marks_of(i)
    put_number(gap_before(font.recipes, i), layout.gap_order, edit stream)
    put_number(font.marks_bits(listed), layout.length_order, edit stream)
    put_marks(font, listed, edit stream)
  }

  seal(stream.finish(), has_widths: not font.widths.is_empty())
}

// Puts the magic number and the checksum in front of a stream.
pub fn seal(stream: [u8], has_widths: Bool = false) -> List<u8> {
  magic = if has_widths { layout.magic_with_widths } else { layout.magic }
  concat([magic, layout.checksum(stream, has_widths).le_bytes(), stream])
}

pub fn font_bits(font: Design) -> Int {
  claim result == sizes.font_size(font)

  offsets = find_offsets(font)
  8 * layout.stream_at
    + layout.header_bits
    + offsets.part_ends.size * offsets.width
    + offsets.block_starts.size * (code_bits + offsets.width)
    + font.widths.size * coordinate_bits(font.cell.width)
    + offsets.end
}

// Where each part ends, each block starts and the last one ends, and how wide a field has to be to
// hold those offsets.
pub data Offsets { part_ends: List<Int>, block_starts: List<Int>, end: Int, width: Int }

pub fn find_offsets(font: Design) -> Offsets {
  claim result.end == sizes.body_size(font) and result.width == sizes.offset_width(font)
  claim result.part_ends.size == font.parts.size
  claim result.block_starts.size == font.recipes.count().ceil_div(block_size)

  var part_ends = List<Int>(), block_starts = List<Int>(), at = 0
  for done, listed in font.parts {
    invariant at == library_total(bits_in(font), font.parts[..done])

    at += font.marks_bits(listed)
    part_ends.push(at)
  }

  for i in 0..font.recipes.count() {
    invariant at
      == library_total(bits_in(font), font.parts)
        + sizes.records_size(bits_in(font), font.recipes, i)

    if i % block_size == 0 { block_starts.push(at) }
    at += record_bits(font.recipes, i, font.marks_bits(font.recipes.marks_of(i)))
  }

  Offsets { part_ends, block_starts, end: at, width: u64(at).bit_width() }
}

// Returns the size of a character's record, given that of its marks.
pub inline fn record_bits(recipes: Recipes, index: Int, marks_bits: Int) -> Int {
  proved require 0 <= index < recipes.count()
  claim result == sizes.record_size(recipes.codes, index, marks_bits)

  number_bits(gap_before(recipes, index), layout.gap_order)
    + number_bits(marks_bits, layout.length_order)
    + marks_bits
}

inline fn gap_before(recipes: Recipes, index: Int) -> Int {
  if index % block_size == 0 { 0 } else { recipes.code_of(index) - recipes.code_of(index - 1) - 1 }
}

inline fn put_marks(font: Design, listed: [Mark], edit stream: low_bits.Writer) {
  (x_bits, y_bits) = (coordinate_bits(font.cell.width), coordinate_bits(font.cell.height))
  for mark in listed {
    position = Int(mark.x) | (Int(mark.y) << x_bits)
    match mark.ink {
      :part(number) => {
        put(position, x_bits + y_bits + 1, edit stream)
        put_number(number, font.number_order, edit stream)
      }
      :pixel => put(position | (0b01 << (x_bits + y_bits)), x_bits + y_bits + 2, edit stream)
      :patch(number) => {
        patch = font.patches[number]
        put(position | (0b11 << (x_bits + y_bits)), x_bits + y_bits + 2, edit stream)
        put(patch.shape.width - 1, x_bits, edit stream)
        put(patch.shape.rows.size - 1, y_bits, edit stream)
        put_rows(
          patch.shape,
          patch.bits < prices.whole_patch_bits(patch.shape, font.cell),
          edit stream,
        )
      }
    }
  }
}

fn put_rows(shape: Shape, is_changes: Bool, edit stream: low_bits.Writer) {
  put(Int(is_changes), 1, edit stream)
  var above = u64(0)
  for row in shape.rows {
    if is_changes {
      put_changes(row ^ above, shape.width, edit stream)
    } else {
      put(Int(u32.wrap(row)), min(shape.width, 32), edit stream)
      put(Int(row >> 32), max(shape.width - 32, 0), edit stream)
    }

    above = row
  }
}

// The groups that are the same are a zero each, so a run of them is written with the next group.
inline fn put_changes(changes: u64, width: Side, edit stream: low_bits.Writer) {
  put(Int(changes != 0), 1, edit stream)
  if changes == 0 { return }

  var left = changes, groups_done = 0
  while left != 0 {
    index = left.trailing_zeros() / group_size
    (x, skipped) = (index * group_size, index - groups_done)
    group = (left >> x) & bitmap.full_row(group_size)
    put((1 + 2 * Int(group)) << skipped, skipped + 1 + min(group_size, width - x), edit stream)
    left ^= group << x
    groups_done = index + 1
  }

  put(0, width.ceil_div(group_size) - groups_done, edit stream)
}

inline fn put_number(number: Int, order: Order, edit stream: low_bits.Writer) {
  biased = number + (1 << order)
  width = u64(biased).bit_width() - 1
  (zeros, low) = (width - order, biased - (1 << width))
  if zeros + 1 + width <= 32 {
    stream.put((1 + 2 * low) << zeros, zeros + 1 + width)
  } else {
    put(1 << zeros, zeros + 1, edit stream)
    put(low, width, edit stream)
  }
}

inline fn put(value: Int, width: Int, edit stream: low_bits.Writer) {
  stream.put(value, min(width, 32))
  if width > 32 { stream.put(value >> 32, width - 32) }
}
