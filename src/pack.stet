// Packs a sheet. A search proposes a design, and the finished bytes are then checked against the
// rules, so a mistake in the search can't produce a bad font.

part proofs/pack

import parallel
import ./bitmap { Canvas, max_side }
import ./cuttings { Cuttings }
import ./design { DepthLimit, Design }
import ./entries { entry }
import ./figures
import ./font { Font }
import ./groups
import ./ledger
import ./nesting
import ./painter { Painter }
import ./pieces
import ./pruning
import ./savings
import ./sheet { Code, Given }
import ./sizes
import ./unpack
import ./writer

pub type Rule =
  | is_readable
  | draws_as_given
  | has_counted_size
  | every_part_pays
  | nests_within_limit

// Whether `Font.draw` draws each given character at its width and pixel for pixel, and finds no
// other.
pub spec fn draws_just(packed: Font, given: [Given]) -> Bool {
  (every character in given {
    Code.of(character.code) is some(code)
      and unpack.character_of(packed, code) returns some(drawn)
      and drawn.width == character.width
      and drawn.rows == character.rows
  })
    and every code: Code {
      given.any(character => character.code == code)
        or unpack.character_of(packed, code) returns none
    }
}

// Whether this is the design that a font of so many bytes has, and its library keeps the rules.
// `nesting.check_is_sound` says what the nesting check means.
pub spec fn has_sound_library(
  written: Design,
  packed: Font,
  size: Int,
  depth_limit: DepthLimit,
) -> Bool {
  unpack.is_read_from(written, packed)
    and sizes.font_size(written).ceil_div(8) == size
    and nesting.is_within_limit(written.parts, depth_limit)
    and every part in 0..written.parts.size {
      ledger.pays(written, part) and savings.is_worth_keeping(written, part)
    }
}

pub fn pack(given: Cuttings, depth_limit: DepthLimit) -> List<u8> {
  // A font with no characters is of no use, and would replace one that is.
  proved require given.count() > 0
  claim font.open(result) returns packed
    and any code: Code { unpack.character_of(packed, code) returns some(_) }

  claim broken_rule(result, given, depth_limit) is none
  claim font.open(result) returns packed
    and packed.cell == given.cell
    and draws_just(packed, given.given())
  claim font.open(result) returns packed
    and unpack.to_design(packed) returns written
    and has_sound_library(written, packed, result.size, depth_limit)

  file = writer.write(search(given, depth_limit))
  if broken_rule(file, given, depth_limit) is some(rule) {
    panic("the packed font breaks the rule {rule.name}")
  }

  prove font.open(file) returns packed
    and Code.of(given.given()[0].code) is some(code)
    and unpack.character_of(packed, code) returns some(_)
  file
}

fn search(given: Cuttings, depth_limit: DepthLimit) -> Design {
  var proposed = pieces.first_design(given, depth_limit)
  groups.find_groups(edit proposed)

  // Pruning comes first too, so that no level is spent on a part that won't stay.
  pruning.prune(edit proposed)
  if not nesting.is_within_limit(proposed.parts, depth_limit) {
    nesting.flatten(edit proposed)
    pruning.prune(edit proposed)
  }

  proposed
}

pub fn broken_rule(file: [u8], given: Cuttings, depth_limit: DepthLimit) -> Rule? {
  claim if result is none {
    font.open(file) returns packed
      and packed.cell == given.cell
      and draws_just(packed, given.given())
  }

  claim if result is none {
    font.open(file) returns packed
      and unpack.to_design(packed) returns written
      and has_sound_library(written, packed, file.size, depth_limit)
  }

  {
    packed = font.open(file)
    (is_as_given, library_rule) = parallel.both_complete(
      () => draws_as_given(Painter(packed), given),
      () => broken_library_rule(unpack.to_design(packed), packed, file.size, depth_limit),
    )

    if is_as_given { library_rule } else { some(Rule.draws_as_given) }
  } catch _ {
    some(Rule.is_readable)
  }
}

pub fn broken_library_rule(
  written: Design,
  _packed: Font,
  size: Int,
  depth_limit: DepthLimit,
) -> Rule? {
  proved require unpack.is_read_from(written, _packed)
  claim if result is none { has_sound_library(written, _packed, size, depth_limit) }

  if writer.font_bits(written).ceil_div(8) != size { return :has_counted_size }
  if not nesting.is_within_limit(written.parts, depth_limit) { return :nests_within_limit }
  if not ledger.accounts(written).all(account => account.pays()) { return :every_part_pays }
  prove every part in 0..written.parts.size { savings.is_worth_keeping(written, part) } by {
    savings.account_is_honest(written, part)
  }

  none
}

const characters_at_once = 1024

fn draws_as_given(painter: Painter, given: Cuttings) -> Bool {
  claim if succeeds and result {
    painter.font.cell == given.cell and draws_just(painter.font, given.given())
  }

  codes = painter.font.codes()
  if painter.font.cell != given.cell or codes.size != given.count() { return false }
  if any i in 0..codes.size { codes[i] != given.code_of(i) } { return false }

  verdicts = parallel.filled_by(codes.size.ceil_div(characters_at_once), batch => {
    start = batch * characters_at_once
    each_draws_as_given(painter, given, start, min(start + characters_at_once, given.count()))
  })

  if verdicts.has(false) { return false }
  prove every i in 0..codes.size { has_bitmap(painter.font, given.given()[i]) } by {
    prove verdicts[i / characters_at_once]
  }

  proof drawing_just(painter.font, given.given())
  true
}

// A character that's damaged isn't drawn as given.
simd fn each_draws_as_given(painter: Painter, given: Cuttings, start: Int, end: Int) -> Bool {
  proved require 0 <= start and end <= given.count() and painter.font.cell == given.cell
  claim if result {
    every i in start..end { has_bitmap(painter.font, given.given()[i]) }
  }

  var canvas = [u64(0); max_side]
  for i in start..end {
    width = painter.draw(given.code_of(i), edit canvas) catch _ { none }
    if width != given.width_of(i) { return false }
    spec drawn = canvas
    given.flip(i, edit canvas)
    if not bitmap.is_blank(canvas, given.cell.height) { return false }
    proof nothing_is_left(painter.font, given.given()[i], drawn)
  }

  true
}
