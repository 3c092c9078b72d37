// Says what's in a packed font, and how a character is built.

import ./bitmap { Side, has_pixel }
import ./design { Design, max_depth_limit }
import ./ledger
import ./marks as mark_kinds { Mark }
import ./nesting
import ./writer

pub fn summary(font: Design) -> List<Text> {
  count = font.recipes.count()
  widths = List.filled_by(count, i => font.width_of(i))
  plain_bytes = (widths.sum() * font.cell.height).ceil_div(8)
  up_to = if widths.any(width => width < font.cell.width) { "up to " } else { "" }
  total_bits = writer.font_bits(font)
  marks = font.recipes.marks
  placements = marks.filter(mark => mark.ink is :part(_))
  pixels = marks.filter(mark => mark.ink is :pixel)
  patches = marks.filter(mark => mark.ink is :patch(_))
  library_bits = font.parts.sum(part => font.marks_bits(part))
  deepest = nesting.measure(font.parts, font.depth_limit).max() else 0
  [
    size_line(
      8 * plain_bytes,
      "as plain bitmaps: {count.with_noun("character", "characters")} of {up_to}{font.cell.width}x{font.cell.height}",
    ),
    size_line(total_bits, "packed, of which"),
    size_line(
      library_bits,
      "  {font.parts.size.with_noun("part", "parts")}, nested {deepest} deep (the limit is {font.depth_limit})",
    ),
    size_line(
      font.marks_bits(placements),
      "  {placements.size.with_noun("placement", "placements")}",
    ),
    size_line(
      font.marks_bits(pixels),
      "  {pixels.size.with_noun("corrected pixel", "corrected pixels")}",
    ),
    size_line(font.marks_bits(patches), "  {patches.size.with_noun("patch", "patches")}"),
    size_line(total_bits - library_bits - font.marks_bits(marks), "  header and indexes"),
  ]
}

fn size_line(bit_count: Int, what: Str) -> Text {
  "{bit_count.ceil_div(8).with_commas().pad_start(11)} bytes {what}"
}

// Lists each part's account, in bits.
pub fn parts(font: Design) -> List<Text> {
  depths = nesting.measure(font.parts, font.depth_limit)
  var lines: List<Text> = [columns(["part", "depth", "placed", "saves", "occupies"])]
  for part, account in ledger.accounts(font) {
    lines.push(columns([part, depths[part], account.placements, account.saves, account.occupies]))
  }

  lines
}

fn columns<T: Shown>(values: [T]) -> Text { values.map(value => "{value}".pad_start(9)).join(" ") }

// Maps which placement draws each pixel, and lists the marks. They have to be those of a character
// that draws without an error.
pub fn explain(font: Design, marks: [Mark], width: Side) -> List<Text> {
  placements = marks.filter(mark => mark.ink is :part(_))
  corrections = marks.filter(mark => mark.ink is not :part(_))
  var lines = pixel_map(font, placements, corrections, width)
  for i, mark in placements { list_mark(font, mark, "{letter(i)} ", edit lines) }
  for mark in corrections { list_mark(font, mark, "± ", edit lines) }
  lines
}

fn pixel_map(font: Design, placements: [Mark], corrections: [Mark], width: Side) -> List<Text> {
  drawn = ink_of(font, placements + corrections)
  var grid = List.filled(font.cell.height, List.filled(font.cell.width, Char('.')))
  for i, mark in placements {
    bitmap.each_pixel(ink_of(font, [mark]), (x, y) => {
      if has_pixel(drawn, x, y) { grid[y][x] = letter(i) }
    })
  }

  bitmap.each_pixel(ink_of(font, corrections), (x, y) => {
    grid[y][x] = if has_pixel(drawn, x, y) { '+' } else { '-' }
  })

  grid.map(row => row[..width].map(symbol => "{symbol}").join(" "))
}

// The letters start again after Z.
fn letter(index: Int) -> Char { Char("ABCDEFGHIJKLMNOPQRSTUVWXYZ"[index % 26]) }

fn ink_of(font: Design, marks: [Mark]) -> List<u64> {
  var flat = copy marks, rows = font.cell.blank()
  for _ in 0..font.depth_limit { flat = design.expand(flat, font.parts, _ => true) }
  for mark in flat {
    match mark.ink {
      :part(_) => panic("a character that draws is within the depth limit")
      :pixel => rows[mark.y] ^= u64(1) << mark.x
      :patch(patch) => font.patches[patch].shape.flip(edit rows, Int(mark.x), Int(mark.y))
    }
  }

  rows
}

fn list_mark(font: Design, mark: Mark, prefix: Str, edit lines: List<Text>) {
  max_depth max_depth_limit + 1

  what = match mark.ink {
    :part(part) => "part {part}"
    :pixel => "pixel"
    :patch(patch) => {
      shape = font.patches[patch].shape
      "{shape.width}x{shape.rows.size} patch"
    }
  }

  lines.push("{prefix}{what} at {mark.x},{mark.y}")
  if mark.ink is :part(part) {
    indent = " ".repeat(prefix.char_count() + 2)
    for inner in font.parts[part] { list_mark(font, inner, indent, edit lines) }
  }
}
