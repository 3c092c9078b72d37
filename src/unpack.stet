// Reads a whole packed font back.

import parallel
import ./bitmap { Frame, max_side }
import ./design { Design }
import ./directory { page_size }
import ./fields { Damaged, Fields }
import ./font { Font, MarkHead }
import ./marks { Mark, Patch }
import ./painter { Painter }
import ./sheet { Character, Code, Lines, Sheet }

// Text is made a few pieces at a time, on all cores. Each is small enough to stay in the cache.
const piece_bytes = 256 * 1024
const pieces_at_once = 4

// Passes the text of the font's sheet to `add`, a piece at a time.
pub fn print<E>(painter: Painter, add: fn([u8]) fails E | Damaged) {
  cell = painter.font.cell
  add(sheet.size_line(cell))

  piece_pages = piece_bytes.ceil_div(page_size * sheet.longest_line(cell))
  piece_lines = min(piece_pages * page_size, painter.font.character_count)
  var pieces = List.filled_by(
    min(pieces_at_once, painter.directory.page_count()),
    _ => Lines(cell, piece_lines),
  )
  for first in 0..painter.directory.page_count() by pieces_at_once * piece_pages {
    pieces.parallel_each((i, edit lines) => {
      start = first + i * piece_pages
      lines.clear()
      var canvas = [u64(0); max_side]
      for page in start..min(start + piece_pages, painter.directory.page_count()) {
        painter.directory.each_code(page, code => {
          _ = painter.draw(code, edit canvas)
          lines.add(code, canvas)
        })
      }
    })

    for lines in pieces { add(lines.text()) }
  }
}

// Each share stops at its first damaged character. One of those can take milliseconds to refuse, so
// there are only a few shares.
const share_count = 16

// Fails as drawing the first damaged character does, if there is one.
pub fn verify(painter: Painter) {
  pages = painter.directory.page_count()
  parallel.each_index(share_count, share => {
    var canvas = [u64(0); max_side]
    for page in share * pages / share_count..(share + 1) * pages / share_count {
      painter.directory.each_code(page, code => _ = painter.draw(code, edit canvas))
    }
  })
}

pub fn rows_of(packed: Font, code: Code) -> List<u64>? {
  claim never panics
  claim terminates

  var canvas = [u64(0); max_side]
  if packed.draw(code, edit canvas) { copy canvas[..packed.cell.height] } else { none }
}

// Recovers the design that the font was written from.
pub fn to_design(packed: Font) -> Design {
  var written = Design {
    cell: packed.cell,
    depth_limit: packed.depth_limit,
    number_order: packed.number_order,
  }

  for number in 0..packed.part_count {
    var listed = List<Mark>()
    read_marks(packed, packed.part(number), edit listed, edit written.patches)
    written.parts.push(listed)
  }

  var walk = packed.walk()
  while walk.done < packed.character_count {
    (code, record) = walk.next()
    read_marks(packed, record, edit written.recipes.marks, edit written.patches)
    written.recipes.codes.push(u32(code))
    written.recipes.ends.push(written.recipes.marks.size)
  }

  written
}

inline fn read_marks(
  packed: Font,
  record: Fields,
  edit listed: List<Mark>,
  edit patches: List<Patch>,
) {
  proved require record.bytes == packed.records.bytes

  var input = record
  while input.remaining() > 0 {
    MarkHead { x, y, kind } = packed.read_head(edit input, 0, 0)
    listed.push(match kind {
      :part(number) => marks.place(number, x, y)
      :pixel => marks.pixel(x, y)
      :patch(width, height) => {
        var shape = [u64(0); max_side]
        font.flip_patch(edit input, Frame { x: 0, y: 0, width, height }, edit shape)
        marks.patch(Patch(shape, width, height, packed.cell), x, y, edit patches)
      }
    })
  }
}
