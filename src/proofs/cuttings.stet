// Says what it means for stored pieces to add up to a bitmap.

part of cuttings

spec fn given_of(characters: [Character]) -> [Given] {
  characters.map(character => Given {
    code: character.code,
    width: character.width,
    rows: character.bitmap,
  })
}

spec fn laid_out(pieces: [Placed], table: Shapes) -> [Laid] {
  pieces.map(piece => table.laid(piece))
}

spec fn Pile.laid(self) -> [Laid] { @pieces.map(piece => laid_in(@rows, piece)) }

spec fn laid_in(rows: [u64], piece: Piece) -> Laid {
  end = piece.start + piece.summary.height
  Laid { rows: if end <= rows.size { rows[piece.start..end] } else { [] }, x: piece.x, y: piece.y }
}

// One row of what so many pieces draw together.
spec fn joined_row(laid: [Laid], start: Int, count: Int, y: Int) -> u64 {
  if count <= 0 or not (0 <= start + count - 1 < laid.size) { return 0 }
  joined_row(laid, start, count - 1, y) ^ laid[start + count - 1].row(y)
}

spec fn adds_up(character: Character, laid: [Laid], height: Int) -> Bool {
  character.start + character.count <= laid.size
    and character.bitmap.size == height
    and every y in 0..height {
      character.bitmap[y] == joined_row(laid, character.start, character.count, y)
    }
}

spec fn all_add_up(characters: [Character], laid: [Laid], height: Int) -> Bool {
  every character in characters { adds_up(character, laid, height) }
}

spec fn moved(character: Character, offset: Int) -> Character {
  Character { ..character, start: Size.of(offset + character.start) else 0 }
}

proof fn same_pieces_same_row(
  a: [Laid],
  a_start: Int,
  b: [Laid],
  b_start: Int,
  count: Int,
  y: Int,
) {
  require 0 <= a_start, a_start + count <= a.size, 0 <= b_start, b_start + count <= b.size
  require every i in 0..count { a[a_start + i] == b[b_start + i] }
  claim joined_row(a, a_start, count, y) == joined_row(b, b_start, count, y)

  if count > 0 { same_pieces_same_row(a, a_start, b, b_start, count - 1, y) }
}

proof fn still_adds_up(
  character: Character,
  laid: [Laid],
  later: Character,
  more: [Laid],
  height: Int,
) {
  require adds_up(character, laid, height),
    later.count == character.count,
    later.bitmap == character.bitmap
  require later.start + later.count <= more.size
  require every i in 0..character.count { laid[character.start + i] == more[later.start + i] }
  claim adds_up(later, more, height)

  prove every y in 0..height {
    later.bitmap[y] == joined_row(more, later.start, later.count, y)
  } by {
    same_pieces_same_row(laid, character.start, more, later.start, character.count, y)
  }
}

proof fn still_add_up(characters: [Character], laid: [Laid], more: [Laid], height: Int) {
  require all_add_up(characters, laid, height), laid.is_prefix_of(more)
  claim every character in characters { adds_up(character, more, height) }
}

proof fn joining(
  earlier: [Character],
  laid: [Laid],
  added: [Character],
  more: [Laid],
  height: Int,
) {
  require all_add_up(earlier, laid, height),
    all_add_up(added, more, height),
    laid.size + more.size <= 1 << 56
  claim all_add_up(earlier + added.map(each => moved(each, laid.size)), laid + more, height)

  prove every character in added { adds_up(moved(character, laid.size), laid + more, height) } by {
    still_adds_up(character, more, moved(character, laid.size), laid + more, height)
  }
}

// Whether two canvases differ by just so many pieces.
spec fn differ_by(
  a: Canvas,
  b: Canvas,
  laid: [Laid],
  start: Int,
  count: Int,
  height: Side,
) -> Bool {
  every y in 0..height { a[y] == b[y] ^ joined_row(laid, start, count, y) }
}

proof fn one_more(
  now: Canvas,
  before: Canvas,
  first: Canvas,
  laid: [Laid],
  start: Int,
  count: Int,
  height: Side,
) {
  require 0 <= start,
    0 <= count,
    start + count < laid.size,
    differ_by(before, first, laid, start, count, height)
  require every y in 0..height { now[y] == before[y] ^ laid[start + count].row(y) }
  claim every y in 0..height { now[y] == first[y] ^ joined_row(laid, start, count + 1, y) }
}

proof fn still_differ_by(
  a: Canvas,
  b: Canvas,
  laid: [Laid],
  more: [Laid],
  start: Int,
  height: Side,
) {
  spec count = laid.size - start

  require 0 <= start, laid.is_prefix_of(more), differ_by(a, b, laid, start, count, height)

  claim every y in 0..height { a[y] == b[y] ^ joined_row(more, start, count, y) }
}
