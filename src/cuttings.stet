// A sheet whose bitmaps have been cut into their connected pieces. Most pieces recur, and each is
// kept once, so this takes a fraction of the bitmaps' memory.

import ./bitmap { Canvas, Cell, Side, each_row, max_side, or_rows }
import ./shapes { Placed, Shapes, Summary }
import ./sheet { Code }

// A character's pieces are those from `start` on, in the reading order of their first pixels.
data Character { code: u32, count: u32, start: Size }

pub type Cuttings {
  pub readonly cell: Cell,
  pub readonly shapes: Shapes = Shapes(),
  characters: List<Character> = [],
  pieces: List<Placed> = [],
}

pub fn Cuttings.new(cell: Cell) -> Cuttings { Cuttings { cell } }

pub fn Cuttings.count(self) -> Size { @characters.size }

pub fn Cuttings.code_of(self, index: Int) -> Code { Int(@characters[index].code) }

pub fn Cuttings.pieces_of(self, index: Int) -> [Placed] {
  character = @characters[index]
  @pieces[character.start..character.start + character.count]
}

// Starts loading a character's shapes, which are seldom in the cache.
pub fn Cuttings.prefetch(self, index: Int) {
  for piece in @pieces_of(index) {
    rows = @shapes.rows_of(piece.shape)
    for y in 0..@cell.height by bitmap.band { rows.prefetch(y) }
  }
}

// Flips the pixels of one character.
pub inline fn Cuttings.flip(self, index: Int, edit canvas: Canvas) {
  for piece in @pieces_of(index) { @shapes.flip(piece, @cell.height, edit canvas) }
}

pub fn Cuttings.add(edit self, batch: Batch) {
  offset = @pieces.size
  for character in batch.characters {
    @characters.push(Character { ..character, start: offset + character.start })
  }

  var at = max_side
  for piece in batch.pieces {
    shape = @shapes.add(piece.summary, batch.rows[at..at + piece.summary.height])
    @pieces.push(Placed { shape, x: piece.x, y: piece.y })
    at += piece.summary.height
  }
}

pub fn Cuttings.sort_by_code(edit self) {
  is_sorted = every i in 1..@characters.size { @characters[i - 1].code < @characters[i].code }
  if not is_sorted { @characters.sort_by_int(character => character.code) }
}

// Characters that one core has cut up, and that haven't been compared with the others yet.
pub type Batch {
  height: Side,
  characters: List<Character> = [],
  pieces: List<Piece> = [],
  // Each piece's rows in turn, with a canvas's worth of blank rows at each end.
  rows: List<u64> = List.filled(2 * max_side, 0),
}

data Piece { x: u8, y: u8, summary: Summary }

pub fn Batch.new(cell: Cell) -> Batch { Batch { height: cell.height } }

// The bitmap itself isn't kept, so this checks that the pieces which are kept add up to it.
pub simd fn Batch.add(edit self, code: Code, rows: Canvas) {
  (start, height) = (@pieces.size, @height)
  var missing = rows
  bitmap.each_piece(rows, height, (frame, shape) => {
    summary = shapes.summarize(frame, shape, height)
    @pieces.push(Piece { x: u8(frame.x), y: u8(frame.y), summary })
    at = @rows.size - max_side
    @rows.grow_by(frame.height, 0)
    edit kept = @rows[at..][..max_side]
    each_row(height, (y, _) => kept[y] = shape[y])

    source = @rows[at - frame.y..][..max_side]
    each_row(height, (y, _) => {
      missing[y] ^= if u64.wrap(y - frame.y) < u64(frame.height) {
        source[y] <<% frame.x
      } else {
        0
      }
    })
  })

  if or_rows(height, y => missing[y]) != 0 { panic("a character's pieces don't add up to it") }
  @characters.push(Character { code: u32(code), count: u32(@pieces.size - start), start })
}
