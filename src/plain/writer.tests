// The plain writer, which measures each size by writing it with a `put` that only counts.

import crc
import cursor/low_bits
import /src/bitmap as types { Cell, Shape }
import ./bitmap
import /src/design as limits { Order }
import ./design { Design, Mark }
import /src/layout { block_size, coordinate_bits, group_size }

pub fn write(font: Design) -> List<u8> {
  var stream = low_bits.Writer.new()
  put_font(font, (value, width) => {
    stream.put(u32.wrap(value), min(width, 32))
    if width > 32 { stream.put(Int(value >> 32), width - 32) }
  })

  seal(stream.finish(), font.has_widths())
}

// Puts the magic number and the checksum in front of a stream.
pub fn seal(stream: [u8], has_widths: Bool = false) -> List<u8> {
  if has_widths {
    return concat(["CHP2", crc.crc32(0, concat(["CHP2", stream])).le_bytes(), stream])
  }

  concat([layout.magic, crc.crc32(0, stream).le_bytes(), stream])
}

pub fn font_bits(font: Design) -> Int {
  var bits = 8 * layout.stream_at
  put_font(font, (_, width) => bits += width)
  bits
}

pub fn marks_bits(marks: [Mark], cell: Cell, order: Order) -> Int {
  marks.sum(mark => mark_bits(mark, cell, order))
}

pub fn mark_bits(mark: Mark, cell: Cell, order: Order) -> Int {
  var bits = 0
  put_mark(mark, cell, order, (_, width) => bits += width)
  bits
}

pub fn number_bits(number: Int, order: Order) -> Int {
  var bits = 0
  put_number(number, order, (_, width) => bits += width)
  bits
}

// Where each part ends and each block starts, and how wide a field has to be to hold those offsets.
pub data Offsets { part_ends: List<Int>, block_starts: List<Int>, width: Int }

pub fn find_offsets(font: Design) -> Offsets {
  var part_ends = List<Int>(), block_starts = List<Int>(), at = 0
  for marks in font.parts {
    at += marks_bits(marks, font.cell, font.number_order)
    part_ends.push(at)
  }

  for i in 0..font.recipes.size {
    if i % block_size == 0 { block_starts.push(at) }
    put_character(font, i, (_, width) => at += width)
  }

  Offsets { part_ends, block_starts, width: u64(at).bit_width() }
}

fn put_font(font: Design, put: fn(u64, Int)) {
  offsets = find_offsets(font)
  put(u64(font.cell.width - 1), layout.side_bits)
  put(u64(font.cell.height - 1), layout.side_bits)
  put(u64(font.depth_limit - 1), layout.depth_bits)
  put(u64(font.number_order), layout.order_bits)
  put(u64(offsets.width), layout.offset_width_bits)
  put(u64(font.parts.size), layout.part_count_bits)
  put(u64(font.recipes.size), layout.code_bits)

  for end in offsets.part_ends { put(u64(end), offsets.width) }
  for block, start in offsets.block_starts {
    put(u64(font.recipes[block * block_size].code), layout.code_bits)
    put(u64(start), offsets.width)
  }

  if font.has_widths() {
    for recipe in font.recipes {
      put(u64((recipe.width else font.cell.width) - 1), coordinate_bits(font.cell.width))
    }
  }

  for marks in font.parts {
    for mark in marks { put_mark(mark, font.cell, font.number_order, put) }
  }

  for i in 0..font.recipes.size { put_character(font, i, put) }
}

fn put_character(font: Design, index: Int, put: fn(u64, Int)) {
  recipe = font.recipes[index]
  gap = if index % block_size == 0 { 0 } else { recipe.code - font.recipes[index - 1].code - 1 }
  put_number(gap, layout.gap_order, put)
  put_number(marks_bits(recipe.marks, font.cell, font.number_order), layout.length_order, put)
  for mark in recipe.marks { put_mark(mark, font.cell, font.number_order, put) }
}

fn put_mark(mark: Mark, cell: Cell, order: Order, put: fn(u64, Int)) {
  put(u64(mark.x), coordinate_bits(cell.width))
  put(u64(mark.y), coordinate_bits(cell.height))
  match mark.ink {
    :part(number) => {
      put(0, 1)
      put_number(number, order, put)
    }
    :pixel => put(0b01, 2)
    :patch(shape) => {
      put(0b11, 2)
      put(u64(shape.width - 1), coordinate_bits(cell.width))
      put(u64(shape.rows.size - 1), coordinate_bits(cell.height))
      put_rows(shape, put)
    }
  }
}

fn put_rows(shape: Shape, put: fn(u64, Int)) {
  var changes_bits = 0
  put_changes(shape, (_, width) => changes_bits += width)
  if changes_bits < shape.width * shape.rows.size {
    put(1, 1)
    put_changes(shape, put)
  } else {
    put(0, 1)
    for row in shape.rows { put(row, shape.width) }
  }
}

fn put_changes(shape: Shape, put: fn(u64, Int)) {
  var above = u64(0)
  for row in shape.rows {
    changes = row ^ above
    above = row
    put(u64(changes != 0), 1)
    if changes == 0 { continue }

    for x in 0..shape.width by group_size {
      group = (changes >> x) & bitmap.full_row(group_size)
      put(u64(group != 0), 1)
      if group != 0 { put(group, min(group_size, shape.width - x)) }
    }
  }
}

fn put_number(number: Int, order: Order, put: fn(u64, Int)) {
  biased = u64(number + (1 << order))
  width = biased.bit_width() - 1
  put(u64(1) << (width - order), width - order + 1)
  put(biased - (u64(1) << width), width)
}
