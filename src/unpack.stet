// Reads a whole packed font back.

part proofs/unpack

import parallel
import ./bitmap { Frame, Shape, max_side }
import ./design { Design, Recipes }
import ./directory { page_size }
import ./entries { entry }
import ./fields { Damaged, Fields }
import ./figures { mark_at }
import ./font { Font, MarkHead }
import ./layout
import ./marks { Mark, Patch }
import ./painter { Painter }
import ./sheet { Character, Code, Lines }
import ./sizes { listed_in }

// Text is made a few pieces at a time, on all cores. Each is small enough to stay in the cache.
const piece_bytes = 256 * 1024
const pieces_at_once = 4

// Passes the text of the font's sheet to `add`, a piece at a time.
pub fn print<E>(painter: Painter, add: fn([u8]) fails E | Damaged) {
  cell = painter.font.cell
  add(sheet.size_line(cell))

  piece_pages = piece_bytes.ceil_div(page_size * sheet.longest_line(cell))
  piece_lines = min(piece_pages * page_size, painter.font.character_count)
  var pieces = List.filled_by(
    min(pieces_at_once, painter.directory.page_count()),
    _ => Lines(cell, piece_lines),
  )
  for first in 0..painter.directory.page_count() by pieces_at_once * piece_pages {
    pieces.parallel_each((i, edit lines) => {
      start = first + i * piece_pages
      lines.clear()
      var canvas = [u64(0); max_side]
      for page in start..min(start + piece_pages, painter.directory.page_count()) {
        painter.directory.each_code(page, code => {
          width = painter.draw(code, edit canvas) else panic("the directory lists it")
          lines.add(code, width, canvas)
        })
      }
    })

    for lines in pieces { add(lines.text()) }
  }
}

// Each share stops at its first damaged character. One of those can take milliseconds to refuse, so
// there are only a few shares.
const share_count = 16

// Fails as drawing the first damaged character does, if there is one.
pub fn verify(painter: Painter) {
  claim never panics
  claim terminates

  pages = painter.directory.page_count()
  parallel.each_index(share_count, share => {
    var canvas = [u64(0); max_side]
    for page in share * pages / share_count..(share + 1) * pages / share_count {
      painter.directory.each_code(page, code => _ = painter.draw(code, edit canvas))
    }
  })
}

pub fn character_of(packed: Font, code: Code) -> Character? {
  claim never panics
  claim terminates

  var canvas = [u64(0); max_side]
  width = try packed.draw(code, edit canvas)
  Character { code, width, rows: canvas[..packed.cell.height] }
}

// Whether a design has just the font's widths, and its marks, in order, each priced at the bits
// that it takes there.
pub spec fn is_read_from(written: Design, packed: Font) -> Bool {
  written.cell == packed.cell
    and written.number_order == packed.number_order
    and written.parts.size == packed.part_count
    and written.recipes.count() == packed.character_count
    and written.recipes.is_whole()
    and sizes.places_below(written.recipes.marks, packed.part_count)
    and parts_are_read(packed, written.patches, written.parts)
    and characters_are_read(packed, written.patches, written.recipes)
    and widths_are_read(packed, written.widths)
}

spec fn widths_are_read(packed: Font, widths: [u8]) -> Bool {
  widths.size == (if packed.has_widths { packed.character_count } else { 0 })
    and every i, width in widths { width == entries.width_at(packed, i) }
}

spec fn parts_are_read(packed: Font, patches: [Patch], parts: [List<Mark>]) -> Bool {
  every part, listed in parts {
    figures.marks_of_part(packed, part) is :marks(at, end)
      and spelled_to(packed, patches, listed, at) == end
  }
}

spec fn characters_are_read(packed: Font, patches: [Patch], recipes: Recipes) -> Bool {
  every i, code in recipes.codes {
    code == entry(packed, i).code
      and spelled_to(packed, patches, listed_in(recipes, i), entry(packed, i).at)
        == entry(packed, i).end
  }
}

// Where these marks end, if they're the ones that the font has at this position.
spec fn spelled_to(packed: Font, patches: [Patch], listed: [Mark], at: Int) -> Int? {
  claim if result is not none { sizes.places_below(listed, packed.part_count) }

  last = listed.last() else return at
  start = try spelled_to(packed, patches, listed[..listed.size - 1], at)
  if is_written_at(packed, patches, last, start) { mark_at(packed, start).end } else { none }
}

spec fn is_written_at(packed: Font, patches: [Patch], mark: Mark, at: Int) -> Bool {
  written = mark_at(packed, at)
  mark.x == written.x
    and mark.y == written.y
    and sizes.weigh(:bits(packed.cell, packed.number_order, patches), mark.ink) == written.end - at
    and match mark.ink {
      :part(number) => written.figure == :part(number) and number < packed.part_count
      :pixel => written.figure == :pixel
      :patch(number) => written.figure is :patch(_, _, _) and number < patches.size
    }
}

// Recovers the design that the font was written from.
pub fn to_design(packed: Font) -> Design {
  // Only a font of gigabytes can have more patches than a mark can number.
  claim never panics except [marks.patch]
  claim terminates
  claim if succeeds { is_read_from(result, packed) }

  var patches = List<Patch>()
  parts = read_parts(packed, edit patches)
  spec earlier = patches
  recipes = read_characters(packed, edit patches)
  proof parts_stay_read(packed, earlier, patches, parts)
  Design {
    cell: packed.cell,
    depth_limit: packed.depth_limit,
    number_order: packed.number_order,
    patches,
    parts,
    recipes,
    widths: read_widths(packed),
  }
}

fn read_widths(packed: Font) -> List<u8> {
  claim if succeeds { widths_are_read(packed, result) }

  var widths = List<u8>()
  if packed.has_widths {
    for index in 0..packed.character_count { widths.push(u8(packed.width_of(index))) }
  }

  widths
}

fn read_parts(packed: Font, edit patches: List<Patch>) -> List<List<Mark>> {
  claim if succeeds {
    result.size == packed.part_count and parts_are_read(packed, patches, result)
  }

  var parts = List<List<Mark>>()
  for number in 0..packed.part_count {
    invariant parts.size == number and parts_are_read(packed, patches, parts)

    spec earlier = patches
    var listed = List<Mark>()
    proof unfold figures.marks_of_part(packed, number)
    read_marks(packed, packed.part(number), edit listed, edit patches)
    proof parts_stay_read(packed, earlier, patches, parts)
    parts.push(listed)
  }

  parts
}

fn read_characters(packed: Font, edit patches: List<Patch>) -> Recipes {
  claim if succeeds { (old patches).is_prefix_of(patches) }
  claim if succeeds {
    result.count() == packed.character_count and result.is_whole()
  }

  claim if succeeds { sizes.places_below(result.marks, packed.part_count) }
  claim if succeeds { characters_are_read(packed, patches, result) }

  var recipes = Recipes {}, walk = packed.walk()
  while walk.done < packed.character_count {
    invariant walk.font == packed and recipes.count() == walk.done and recipes.is_whole()
    invariant (old patches).is_prefix_of(patches) and characters_are_read(packed, patches, recipes)
    decreases packed.character_count - walk.done

    spec (earlier, before) = (patches, recipes)
    (code, record) = walk.next()
    recipes.add(code, (edit listed) => read_marks(packed, record, edit listed, edit patches))
    proof one_more_character(packed, earlier, patches, before, recipes)
  }

  recipes
}

// Adds the marks of a character or a part to a list.
pub inline fn read_marks(
  packed: Font,
  record: Fields,
  edit listed: List<Mark>,
  edit patches: List<Patch>,
) {
  proved require record.bytes == packed.records.bytes
  claim if succeeds {
    (old listed).is_prefix_of(listed) and (old patches).is_prefix_of(patches)
  }

  claim if succeeds {
    spelled_to(packed, patches, listed[old listed.size..], record.at) == record.end
  }

  var input = record
  while input.remaining() > 0 {
    invariant input.is_rest_of(record, input.at)
    invariant (old listed).is_prefix_of(listed) and (old patches).is_prefix_of(patches)
    invariant spelled_to(packed, patches, listed[old listed.size..], record.at) == input.at
    decreases input.remaining()

    spec (earlier, done) = (patches, listed[old listed.size..])
    mark = read_mark(packed, edit input, edit patches)
    listed.push(mark)
    proof stays_spelled(packed, earlier, patches, done, record.at)
    prove listed[old listed.size..] == done + [mark] and (done + [mark])[..done.size] == done
  }
}

// A patch is priced at the bits that were read, whether or not it could have been shorter.
inline fn read_mark(packed: Font, edit input: Fields, edit patches: List<Patch>) -> Mark {
  proved require input.bytes == packed.records.bytes
  claim if succeeds {
    input.is_rest_of(old input, mark_at(packed, old input.at).end)
  }

  claim if succeeds {
    (old patches).is_prefix_of(patches) and is_written_at(packed, patches, result, old input.at)
  }

  start = input.at
  proof mark_has_its_price(packed, start)
  MarkHead { x, y, kind } = packed.read_head(edit input, 0, 0)
  match kind {
    :part(number) => marks.place(number, x, y)
    :pixel => marks.pixel(x, y)
    :patch(width, height) => {
      var rows = [u64(0); max_side]
      font.flip_patch(edit input, Frame { x: 0, y: 0, width, height }, edit rows)
      patch = Patch { shape: Shape { width, rows: rows[..height] }, bits: input.at - start }
      marks.patch(patch, x, y, edit patches)
    }
  }
}
