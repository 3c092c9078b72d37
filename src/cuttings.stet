// A sheet whose bitmaps have been cut into their connected pieces. Most pieces recur, and each is
// kept once, so this takes a fraction of the bitmaps' memory.

part proofs/cuttings

import ./bitmap { Canvas, Cell, Frame, Side, each_row, is_row_among, max_side }
import ./shapes { Laid, Placed, Shapes, Summary }
import ./sheet { Code, Given }

// A character's pieces are those from `start` on, in the reading order of their first pixels.
// Only proofs can see the bitmap that they were cut from, and it takes no memory.
data Character { code: u32, width: u8, count: u16, start: Size, bitmap: ProofOnly<List<u64>> }

pub type Cuttings {
  pub readonly cell: Cell,
  pub readonly shapes: Shapes = Shapes(),
  characters: List<Character> = [],
  pieces: List<Placed> = [],
}
  claim every piece in @pieces { piece.shape < @shapes.count() }
  // Each character's pieces, as they're stored, add up to its bitmap.
  claim all_add_up(@characters, laid_out(@pieces, @shapes), @cell.height)

// The characters, as they were before they were cut up.
pub spec fn Cuttings.given(self) -> [Given] { given_of(@characters) }

pub fn Cuttings.new(cell: Cell) -> Cuttings {
  claim result.cell == cell and result.given() == []

  Cuttings { cell }
}

pub fn Cuttings.count(self) -> Size { @characters.size }

pub fn Cuttings.code_of(self, index: Int) -> Code { Int(@characters[index].code) }

pub fn Cuttings.width_of(self, index: Int) -> Side { Int(@characters[index].width) }

pub fn Cuttings.pieces_of(self, index: Int) -> [Placed] {
  character = @characters[index]
  @pieces[character.start..character.start + character.count]
}

// Starts loading a character's shapes, which are seldom in the cache.
pub fn Cuttings.prefetch(self, index: Int) {
  for piece in @pieces_of(index) {
    rows = @shapes.rows_of(piece.shape)
    for y in 0..@cell.height by bitmap.band { rows.prefetch(y) }
  }
}

// Flips the pixels of one character.
pub inline fn Cuttings.flip(self, index: Int, edit canvas: Canvas) {
  claim 0 <= index < @given().size and @given()[index].rows.size == @cell.height
  claim every y in 0..@cell.height { canvas[y] == (old canvas)[y] ^ @given()[index].rows[y] }

  pieces = @pieces_of(index)
  spec (character, laid) = (@characters[index], laid_out(@pieces, @shapes))
  for done, piece in pieces {
    spec before = canvas
    @shapes.flip(piece, @cell.height, edit canvas)
    proof one_more(canvas, before, old canvas, laid, character.start, done, @cell.height)
  }
}

pub fn Cuttings.add(edit self, batch: Batch) {
  require batch.cell == @cell
  claim @given() == (old self).given() + batch.given()

  offset = @pieces.size
  spec (earlier, laid) = (@characters, laid_out(@pieces, @shapes))
  store(batch.pile, edit @pieces, edit @shapes)
  for done, character in batch.characters {
    invariant @characters == earlier + batch.characters[..done].map(each => moved(each, offset))

    @characters.push(Character { ..character, start: offset + character.start })
  }

  proof joining(earlier, laid, batch.characters, batch.pile.laid(), @cell.height)
}

fn store(pile: Pile, edit pieces: List<Placed>, edit table: Shapes) {
  proved require every piece in pieces { piece.shape < table.count() }
  claim every piece in pieces { piece.shape < table.count() }
  claim laid_out(pieces, table) == laid_out(old pieces, old table) + pile.laid()

  for done, piece in pile.pieces {
    invariant every each in pieces { each.shape < table.count() }
    invariant laid_out(pieces, table) == laid_out(old pieces, old table) + pile.laid()[..done]

    shape = table.add(piece.summary, pile.rows[piece.start..piece.start + piece.summary.height])
    pieces.push(Placed { shape, x: piece.x, y: piece.y })
  }
}

pub fn Cuttings.sort_by_code(edit self) {
  claim is_permutation(@given(), (old self).given())

  is_sorted = every i in 1..@characters.size { @characters[i - 1].code < @characters[i].code }
  if not is_sorted { @characters.sort_by_int(character => character.code) }
}

// Characters that one core has cut up, and that haven't been compared with the others yet.
pub type Batch { pub readonly cell: Cell, characters: List<Character> = [], pile: Pile = Pile {} }
  claim all_add_up(@characters, @pile.laid(), @cell.height)

pub spec fn Batch.given(self) -> [Given] { given_of(@characters) }

type Pile {
  pieces: List<Piece> = [],
  // Each piece's rows in turn, with a canvas's worth of blank rows at each end.
  rows: List<u64> = List.filled(2 * max_side, 0),
}
  claim @rows.size >= 2 * max_side
  claim every piece in @pieces { piece.start + piece.summary.height + max_side <= @rows.size }

// `start` is the index of its first row in the pile.
data Piece { x: u8, y: u8, summary: Summary, start: Size }

pub fn Batch.new(cell: Cell) -> Batch {
  claim result.cell == cell and result.given() == []

  Batch { cell }
}

// The bitmap itself isn't kept, so this checks that the pieces which are kept add up to it.
pub simd fn Batch.add(edit self, code: Code, width: Side, rows: Canvas) {
  claim @cell == old @cell
  claim @given() == (old self).given() + [Given { code, width, rows: rows[..@cell.height] }]

  (start, height) = (@pile.pieces.size, @cell.height)
  spec earlier = @pile.laid()
  missing = @pile.cut(rows, height)
  if not bitmap.is_blank(missing, height) { panic("a character's pieces don't add up to it") }

  proof still_add_up(@characters, earlier, @pile.laid(), height)
  count = u16(@pile.pieces.size - start)
  @characters.push(Character {
    code: u32(code),
    width: u8(width),
    count,
    start,
    bitmap: proof_only(rows[..height]),
  })
}

// Adds a bitmap's pieces, and returns the pixels that they get wrong.
inline fn Pile.cut(edit self, rows: Canvas, height: Side) -> Canvas {
  spec start = old @pieces.size
  claim (old self).laid().is_prefix_of(@laid())
  claim differ_by(result, rows, @laid(), start, @pieces.size - start, height)

  var missing = rows
  bitmap.each_piece(rows, height, (frame, shape) => {
    // This holds whatever pieces are found, so nothing has to be proved about finding them.
    invariant differ_by(missing, rows, @laid(), start, @pieces.size - start, height)

    spec (earlier, before) = (@laid(), missing)
    @add(frame, shape, height, edit missing)
    proof {
      still_differ_by(before, rows, earlier, @laid(), start, height)
      one_more(missing, before, rows, @laid(), start, earlier.size - start, height)
    }
  })

  missing
}

// Adds a piece, and flips its pixels as they were stored.
inline fn Pile.add(edit self, frame: Frame, shape: Canvas, height: Side, edit missing: Canvas) {
  spec last = old @pieces.size
  claim @pieces.size == last + 1 and (old self).laid().is_prefix_of(@laid())
  claim every y in 0..height { missing[y] == (old missing)[y] ^ @laid()[last].row(y) }

  summary = shapes.summarize(frame, shape, height)
  start = @rows.size - max_side
  @rows.grow_by(frame.height, 0)
  edit kept = @rows[start..][..max_side]
  each_row(height, (y, _) => kept[y] = shape[y])
  @pieces.push(Piece { x: u8(frame.x), y: u8(frame.y), summary, start })
  @flip_last(height, edit missing)
}

inline fn Pile.flip_last(self, height: Side, edit canvas: Canvas) {
  require not @pieces.is_empty()
  claim every y in 0..height {
    canvas[y] == (old canvas)[y] ^ laid_in(@rows, @pieces[@pieces.size - 1]).row(y)
  }

  piece = @pieces[@pieces.size - 1]
  (x, top) = (bitmap.Coordinate(piece.x), Int(piece.y))
  source = @rows[piece.start - top..][..max_side]
  each_row(height, (y, _) => {
    canvas[y] ^= if is_row_among(y, top, piece.summary.height) { source[y] <<% x } else { 0 }
  })
}
