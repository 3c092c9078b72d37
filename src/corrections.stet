// Spells out the pixels that no part accounts for. It tries each connected piece by itself, and all
// of the ink together, and takes the shorter.

import ./bitmap { Canvas, Cell, Coordinate, Frame, Shape, each_row, max_side, or_rows, sum_rows }
import ./marks { Mark, Patch }
import ./prices

// What some ink would take to spell, and how many pixels it and its largest piece have.
pub data Quote { bits: Int = 0, pixels: Int = 0, largest: Int = 0 }

// Adds a piece to a quote for pieces that are spelled one by one.
pub inline fn Quote.add(edit self, frame: Frame, shape: Canvas, cell: Cell) {
  pixels = Int(sum_rows(cell.height, y => u64(shape[y].count_ones())))
  @bits += min(
    prices.patch_bits(shape, frame.width, frame.height, cell),
    pixels * prices.pixel_bits(cell),
  )
  @pixels += pixels
  @largest = max(@largest, pixels)
}

// Takes a quote for the ink's pieces, and returns it or that for one patch, whichever is lower.
pub inline fn Quote.or_whole(self, ink: [u64], cell: Cell) -> Quote {
  if @pixels == @largest { return self }

  var shape = [u64(0); max_side]
  frame = crop(ink, cell, edit shape)
  Quote { ..self, bits: min(@bits, prices.patch_bits(shape, frame.width, frame.height, cell)) }
}

// The ink has to have a canvas's worth of blank rows below it.
pub simd fn quote(ink: [u64], cell: Cell) -> Quote { quote_pieces(ink, cell).or_whole(ink, cell) }

inline fn quote_pieces(ink: [u64], cell: Cell) -> Quote {
  var total = Quote {}
  bitmap.each_piece(ink, cell.height, (frame, shape) => total.add(frame, shape, cell))
  total
}

// Adds the marks that draw the ink, given its quote.
pub simd fn spell(
  ink: [u64],
  quoted: Quote,
  cell: Cell,
  edit found: List<Mark>,
  edit patches: List<Patch>,
) {
  if quoted.pixels == 0 { return }

  (mark_count, patch_count) = (found.size, patches.size)
  var total = 0
  bitmap.each_piece(ink, cell.height, (frame, shape) => {
    bits = prices.patch_bits(shape, frame.width, frame.height, cell)
    pixels_bits = bitmap.pixel_count(shape[..frame.height]) * prices.pixel_bits(cell)
    total += min(bits, pixels_bits)
    if bits < pixels_bits {
      found.push(patch_of(frame, shape, bits, edit patches))
    } else {
      bitmap.each_pixel(
        shape[..frame.height],
        (x, y) => found.push(marks.pixel(frame.x + x, frame.y + y)),
      )
    }
  })

  if total > quoted.bits {
    found.truncate(mark_count)
    patches.truncate(patch_count)
    var shape = [u64(0); max_side]
    frame = crop(ink, cell, edit shape)
    found.push(patch_of(frame, shape, quoted.bits, edit patches))
  }
}

fn patch_of(frame: Frame, shape: Canvas, bits: Int, edit patches: List<Patch>) -> Mark {
  patch = Patch { shape: Shape { width: frame.width, rows: shape[..frame.height] }, bits }
  marks.patch(patch, frame.x, frame.y, edit patches)
}

// Moves all of the ink, of which there has to be some, to the top left of a canvas.
inline fn crop(ink: [u64], cell: Cell, edit shape: Canvas) -> Frame {
  rows = ink[..max_side]
  columns = or_rows(cell.height, y => rows[y])
  inked = or_rows(cell.height, y => if rows[y] != 0 { u64(1) << y } else { 0 })
  (x, top) = (Coordinate(columns.trailing_zeros()), inked.trailing_zeros())
  source = ink[top..][..max_side]
  each_row(cell.height, (y, _) => shape[y] = source[y] >> x)
  Frame { x, y: top, width: columns.bit_width() - x, height: inked.bit_width() - top }
}
