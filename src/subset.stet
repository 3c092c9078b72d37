// Makes a smaller font that has just the characters of a text.
//
// They keep their marks, and aren't packed again from their pixels. A few bytes of a font can stand
// for a thousand specks, so that search could take time and memory out of all proportion to it.

import ./bitmap { max_side }
import ./design { Design }
import ./font { Font }
import ./marks { Mark, Patch }
import ./pack { Rule }
import ./painter { Painter }
import ./pruning
import ./sheet { Code }
import ./typeset { Page }
import ./unpack
import ./writer

// How many times pruning may price each mark again, on average, before it gives up parts that pay.
// README.md has this number too.
const patience = 256

pub data EmptyText {}

EmptyText is Shown {
  fn text(self) -> LogLine { "the text has no characters" }
}

// Whether `Font.draw` draws this character from both fonts, with the same width and pixels.
pub spec fn is_copied(small: Font, whole: Font, code: Code) -> Bool {
  unpack.character_of(whole, code) returns some(original)
    and unpack.character_of(small, code) returns some(copied)
    and copied.width == original.width
    and copied.rows == original.rows
}

pub spec fn has_just(small: Font, whole: Font, codes: [Code]) -> Bool {
  small.cell == whole.cell and every code: Code {
    if codes.has(code) {
      is_copied(small, whole, code)
    } else {
      unpack.character_of(small, code) returns none
    }
  }
}

// Whether this file has just these characters of a font, and a library that keeps the rules.
pub spec fn is_subset(file: [u8], whole: Font, codes: [Code]) -> Bool {
  font.open(file) returns small
    and has_just(small, whole, codes)
    and small.depth_limit == whole.depth_limit
    and unpack.to_design(small) returns written
    and pack.has_sound_library(written, small, file.size, whole.depth_limit)
}

// Fails as setting the text would, or if it has no characters.
pub fn subset(painter: Painter, text: [u8]) -> List<u8> {
  claim if succeeds {
    Page(painter, text, none) returns page
      and not page.codes().is_empty()
      and is_subset(result, painter.font, page.codes())
  }

  codes = Page(painter, text, none).codes()
  if codes.is_empty() { fail EmptyText {} }
  keep(painter, codes)
}

// The codes have to be in rising order, and be those of characters that the painter can draw.
fn keep(painter: Painter, codes: [Code]) -> List<u8> {
  claim if succeeds { is_subset(result, painter.font, codes) }

  var kept = read_needed(painter.font, codes)

  // A part that paid its way in the whole font may not with fewer placements.
  pruning.prune(edit kept, patience)
  file = writer.write(kept)
  if broken_rule(file, painter, codes) is some(rule) {
    panic("the subset breaks the rule {rule.name}")
  }

  file
}

// Reads just these characters and the parts that they need, since any of the rest may be damaged.
fn read_needed(whole: Font, codes: [Code]) -> Design {
  var kept = Design { cell: whole.cell, depth_limit: whole.depth_limit }, widths = List<u8>()
  for code in codes {
    record = whole.find(code) else panic("it has been drawn")
    kept.recipes.add(code, (edit listed) => {
      unpack.read_marks(whole, record.marks, edit listed, edit kept.patches)
    })

    widths.push(u8(whole.width_of(record.index)))
  }

  kept.set_widths(widths)
  read_placed_parts(whole, edit kept)
  price_patches(edit kept)
  kept
}

// Reads the parts that the characters place, directly or through others. They keep their order.
fn read_placed_parts(whole: Font, edit kept: Design) {
  // A font has no empty parts, so an empty one here hasn't been read.
  kept.parts = List.filled(whole.part_count, List<Mark>())
  var waiting = List<Int>()
  design.each_placed(kept.recipes.marks, part => waiting.push(part))
  while waiting.pop() is some(part) {
    if not kept.parts[part].is_empty() { continue }

    unpack.read_marks(whole, whole.part(part), edit kept.parts[part], edit kept.patches)
    design.each_placed(kept.parts[part], inner => waiting.push(inner))
  }

  kept.keep_only(
    List.filled_by(whole.part_count, part => part).filter(part => not kept.parts[part].is_empty())
  )
}

// A font may spell a patch at any length, but the writer only knows the shortest way.
fn price_patches(edit kept: Design) {
  for edit patch in kept.patches {
    var shape = [u64(0); max_side]
    patch.shape.flip(edit shape, 0, 0)
    patch = Patch(shape, patch.shape.width, patch.shape.rows.size, kept.cell)
  }
}

// Checks the finished bytes, as `pack` checks its own.
fn broken_rule(file: [u8], whole: Painter, codes: [Code]) -> Rule? {
  claim if result is none { is_subset(file, whole.font, codes) }

  {
    small = font.open(file)
    if not draws_the_same(Painter(small), whole, codes) { return :draws_as_given }
    if small.depth_limit != whole.font.depth_limit { return :nests_within_limit }
    pack.broken_library_rule(unpack.to_design(small), small, file.size, small.depth_limit)
  } catch _ {
    some(Rule.is_readable)
  }
}

fn draws_the_same(small: Painter, whole: Painter, codes: [Code]) -> Bool {
  claim if succeeds and result { has_just(small.font, whole.font, codes) }

  if small.font.cell != whole.font.cell or small.font.codes() != codes { return false }

  var copied = [u64(0); max_side], original = [u64(0); max_side]
  for done, code in codes {
    invariant every earlier in codes[..done] { is_copied(small.font, whole.font, earlier) }

    width = whole.draw(code, edit original) else return false
    if small.draw(code, edit copied) != width or copied != original { return false }
  }

  true
}
