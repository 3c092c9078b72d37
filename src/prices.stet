// How many bits each kind of mark takes in the layout of layout.stet.

import ./bitmap { Canvas, Cell, Shape, Side, full_row, max_side, sum_rows }
import ./layout { coordinate_bits, group_size }

pub fn position_bits(cell: Cell) -> Int {
  coordinate_bits(cell.width) + coordinate_bits(cell.height)
}

pub fn pixel_bits(cell: Cell) -> Int { position_bits(cell) + 2 }

// Numbers get longer by this many bits at a time.
pub const number_step_bits = 2

pub fn number_bits(number: Int, order: Int) -> Int {
  number_step_bits * u64(number + (1 << order)).bit_width() - order - 1
}

pub fn placement_bits(number: Int, cell: Cell, order: Int) -> Int {
  position_bits(cell) + 1 + number_bits(number, order)
}

// Prices the shape at the top left of a canvas.
pub inline fn patch_bits(shape: Canvas, width: Side, height: Side, cell: Cell) -> Int {
  patch_head_bits(cell) + min(changes_bits(shape, width, height, cell.height), width * height)
}

// What a patch would take with each row's pixels written out.
pub fn whole_patch_bits(shape: Shape, cell: Cell) -> Int {
  patch_head_bits(cell) + shape.width * shape.rows.size
}

fn patch_head_bits(cell: Cell) -> Int { 2 * position_bits(cell) + 3 }

// Returns the size of a patch's rows, if each is written as how it differs from the one above.
inline fn changes_bits(shape: Canvas, width: Side, height: Side, cell_height: Side) -> Int {
  flags = u64(width.ceil_div(group_size))
  height + Int(sum_rows(cell_height, y => {
    changes = if y == 0 { shape[0] } else { shape[y] ^ shape[y - 1] }
    pairs = changes | (changes >> 1)
    firsts = (pairs | (pairs >> 2)) & 0x1111_1111_1111_1111
    groups = ((firsts <<% 4) -% firsts) & full_row(width)
    if (changes != 0) & (y < height) { flags +% u64(groups.count_ones()) } else { 0 }
  }))
}
