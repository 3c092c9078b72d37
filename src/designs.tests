// Helpers for tests that need designs, or fonts that are made by hand. Tests write designs in the
// plain form.

import random { Rng }
import cursor/low_bits
import ./bitmap { Cell, Side }
import ./design as compact { DepthLimit }
import ./layout
import ./marks as compact_marks { Patch }
import ./pictures
import ./plain/bitmap as plain_bitmap
import ./plain/design { Design, Mark, Recipe }
import ./plain/ledger
import ./plain/writer

// Returns a font whose only character is A.
pub fn font_of_a(
  parts: List<List<Mark>>,
  marks: List<Mark>,
  depth_limit: DepthLimit = 4,
  width: Side? = none,
  cell: Cell = Cell { width: 8, height: 4 },
) -> List<u8> {
  writer.write(Design { cell, depth_limit, parts, recipes: [Recipe { code: 0x41, marks, width }] })
}

// Returns the stream that has these fields, each of which is a value and its width in bits.
pub fn stream_of(fields: [(Int, Int)]) -> List<u8> {
  var stream = low_bits.Writer.new()
  for (value, width) in fields { stream.put(value, width) }
  stream.finish()
}

// Returns the characters of a noisy sheet, each as one patch, or as no marks if it's blank.
pub fn noisy_recipes(cell: Cell, count: Size, seed: u32) -> List<Recipe> {
  pictures.noisy_sheet(cell, count, seed).characters.map(character => Recipe {
    code: character.code,
    marks: if plain_bitmap.crop(character.rows) is some(piece) {
      [design.patch(piece)]
    } else {
      []
    },
  })
}

// Returns up to 12 parts, which may place earlier ones, and characters that place those.
pub fn random_design(seed: u32) -> Design {
  var rng = random.new(seed)
  parts = List.filled_by(rng.below(13), part => random_marks(edit rng, part))
  recipes = List.filled_by(rng.below(40), code => Recipe {
    code,
    marks: random_marks(edit rng, parts.size),
  })

  Design {
    cell: Cell { width: 40, height: 32 },
    depth_limit: 16,
    number_order: rng.below(3),
    parts,
    recipes,
  }
}

// Returns such a design in which most characters are narrow. Some end just at their ink.
pub fn random_design_with_widths(seed: u32) -> Design {
  var rng = random.new(seed), font = random_design(seed)
  for i, rows in plain_draw(font) {
    inked = rows.map(row => row.bit_width()).max() else 0
    width = max(inked, 1) + rng.below(3)
    if width < font.cell.width and rng.chance(0.8) { font.recipes[i].width = width }
  }

  font
}

fn random_marks(edit rng: Rng, part_count: Int) -> List<Mark> {
  List.filled_by(rng.between(1, 3), _ => {
    (x, y) = (rng.below(3), rng.below(3))
    if part_count > 0 and rng.chance(0.7) { return design.place(rng.below(part_count), x, y) }

    piece = plain_bitmap.crop(List.filled_by(rng.below(5), _ => rng.next() & 255))
      else return design.pixel(x, y)
    Mark { x, y, ink: :patch(piece.shape) }
  })
}

// Returns a design whose rarest parts only just pay, so that dissolving one often makes another
// stop paying. They come after about 2^order commoner ones, and some of them place earlier parts.
pub fn marginal_design(seed: u32, order: Int) -> Design {
  var rng = random.new(seed)
  (common, rare) =
    (max((1 << order) - rng.between(1, 2), 0), rng.between(3 << order, 4 << order) / 2)
  (nesting_chance, inner_count) = ([0.0, 0.05, 0.5][rng.below(3)], rng.between(1, common + rare))
  inner = List.filled_by(common + rare, part => {
    is_nesting = part >= max(common, inner_count) and rng.chance(nesting_chance)
    if is_nesting { some(rng.below(min(inner_count, part))) } else { none }
  })

  var placed = List<Mark>()
  for part in 0..common + rare {
    placed.grow_by(if part < common { 3 } else { 2 }, design.place(part, 0, 0))
  }

  rng.shuffle(edit placed)
  var recipes = List<Recipe>()
  for marks in placed.chunks(rng.between(1, 8)) {
    recipes.push(Recipe { code: recipes.size, marks })
  }

  var font = Design {
    cell: Cell { width: 64, height: 1 },
    depth_limit: 2,
    number_order: order,
    recipes,
  }

  // This finds the least size at which the last part pays.
  var bits = 2 * order + 32
  loop {
    font.parts = inner.map(part => marks_taking(bits, part, font))
    if ledger.accounts(font)[font.parts.size - 1].pays() { break }
    bits += 1
  }

  // Most get the same few bits to spare, and the rest any number.
  (usual, odd_chance) = (rng.between(1, 3), [0.0, 0.02, 0.3][rng.below(3)])
  font.parts = inner.map(part => {
    marks_taking(bits + if rng.chance(odd_chance) { rng.below(8) } else { usual }, part, font)
  })

  font
}

// Returns a placement of the part, if there is one, and a bar that brings them to so many bits.
fn marks_taking(bits: Int, part: Int?, font: Design) -> List<Mark> {
  var marks: List<Mark> = [pictures.patch_of("#")]
  if part is some(inner) { marks.push(design.place(inner, 0, 0)) }
  missing = bits - writer.marks_bits(marks, font.cell, font.number_order)
  marks[0] = pictures.patch_of("#".repeat(1 + missing))
  marks
}

// Draws each character a pixel at a time, with none of the program's code.
pub fn plain_draw(font: Design) -> List<List<u64>> {
  font.recipes.map(recipe => {
    var rows = List.filled(font.cell.height, u64(0))
    plain_flip(font.parts, recipe.marks, 0, 0, edit rows)
    rows
  })
}

fn plain_flip(parts: [List<Mark>], marks: [Mark], left: Int, top: Int, edit rows: [u64]) {
  for mark in marks {
    (x, y) = (left + mark.x, top + mark.y)
    match mark.ink {
      :part(part) => plain_flip(parts, parts[part], x, y, edit rows)
      :pixel => rows[y] ^= u64(1) << x
      :patch(shape) => for i, row in shape.rows {
        for j in 0..shape.width { rows[y + i] ^= ((row >> j) & 1) << (x + j) }
      }
    }
  }
}

// Returns how many bits longer the whole font would be without one part.
pub fn growth_without(font: Design, part: Int) -> Int {
  var without = copy font
  without.dissolve(List.filled_by(font.parts.size, other => other == part))
  writer.font_bits(without) - writer.font_bits(font)
}

// Returns the depth of a part that has these marks.
pub fn plain_depth(parts: [List<Mark>], marks: [Mark]) -> Int {
  inner =
    marks.map(mark => if mark.ink is :part(part) { plain_depth(parts, parts[part]) } else { 0 })
  1 + (inner.max() else 0)
}

// Returns the font of a random design, with up to three bits flipped behind a right checksum.
pub fn damaged_font(seed: u32, is_narrow: Bool) -> List<u8> {
  font = if is_narrow { random_design_with_widths(seed) } else { random_design(seed) }
  var rng = random.new(seed), stream = copy writer.write(font)[layout.stream_at..]
  for _ in 0..rng.below(4) {
    bit = rng.below(8 * stream.size)
    stream[bit / 8] ^= u8(1) << (bit % 8)
  }

  writer.seal(stream, font.has_widths())
}

// Returns the form that the program uses.
pub fn from_plain(font: Design) -> compact.Design {
  var made = compact.Design {
    cell: font.cell,
    depth_limit: font.depth_limit,
    number_order: font.number_order,
  }

  for marks in font.parts {
    made.parts.push(compact_of(marks, font.cell, edit made.patches))
  }

  for recipe in font.recipes {
    marks = compact_of(recipe.marks, font.cell, edit made.patches)
    made.recipes.add(recipe.code, (edit all) => all.extend(marks))
  }

  if font.has_widths() {
    made.widths = font.recipes.map(recipe => u8(recipe.width else font.cell.width))
  }

  made
}

fn compact_of(marks: [Mark], cell: Cell, edit patches: List<Patch>) -> List<compact_marks.Mark> {
  marks.map(mark => match mark.ink {
    :part(part) => compact_marks.place(part, mark.x, mark.y)
    :pixel => compact_marks.pixel(mark.x, mark.y)
    :patch(shape) => {
      patch = Patch(pictures.canvas_of(shape.rows), shape.width, shape.rows.size, cell)
      compact_marks.patch(patch, mark.x, mark.y, edit patches)
    }
  })
}

pub fn to_plain(font: compact.Design) -> Design {
  Design {
    cell: font.cell,
    depth_limit: font.depth_limit,
    number_order: font.number_order,
    parts: font.parts.map(marks => pictures.plain_marks(marks, font.patches)),
    recipes: List.filled_by(font.recipes.count(), i => Recipe {
      code: font.recipes.code_of(i),
      marks: pictures.plain_marks(font.recipes.marks_of(i), font.patches),
      width: if font.width_of(i) < font.cell.width { font.width_of(i) } else { none },
    }),
  }
}

// Returns what one of the program's steps makes of a design.
pub fn after(font: Design, step: fn(edit compact.Design)) -> Design {
  var made = from_plain(font)
  step(edit made)
  to_plain(made)
}
