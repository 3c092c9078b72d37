// The plain way to learn shapes, and to cover characters with them.

import parallel
import /src/bitmap as types { Shape }
import ./bitmap { Piece }
import ./catalog { Catalog }
import ./corrections
import /src/design as limits { DepthLimit }
import ./design { Design, Mark, Recipe }
import ./sheet { Sheet }
import ./writer

// Each round learns from the patches that the last one left, if they occur this often. So the
// second finds components that always touch another, or that are never quite the same twice.
const least_counts = [2, 1]

// Noise has thousands of small matches that don't help, so a cover gives up after this many.
const max_rejected_matches = 4

// Returns a design with a part for each shape that was learned, whether or not it pays.
pub fn first_design(given: Sheet, depth_limit: DepthLimit) -> Design {
  var known = Catalog(given.cell)
  var recipes = parallel.map(given.characters, character => Recipe {
    code: character.code,
    marks: bitmap.cut(character.rows).map(design.patch),
  })

  for least_count in least_counts {
    learn(edit known, recipes, least_count)
    recipes = parallel.map(given.characters, character => Recipe {
      code: character.code,
      marks: cover(known, character.rows),
      width: if character.width < given.cell.width { character.width } else { none },
    })
  }

  parts: List<List<Mark>> = known.shapes.map(shape => [Mark { x: 0, y: 0, ink: :patch(shape) }])
  Design { cell: given.cell, depth_limit, parts, recipes }
}

// Adds the patches' shapes to the catalog, commonest first, unless it can already draw them
// cheaply. That passes over retouched copies, and blobs of components that touch.
fn learn(edit known: Catalog, recipes: [Recipe], least_count: Int) {
  var counts = Map<Shape, Int>()
  for recipe in recipes {
    for mark in recipe.marks {
      if mark.ink is :patch(shape) { counts.increment(shape) }
    }
  }

  var candidates = counts.entry_list()
    .filter(entry => entry.value >= least_count and bitmap.pixel_count(entry.key.rows) > 1)
  candidates.sort_by(entry => (-entry.value, bitmap.pixel_count(entry.key.rows)))
  for entry in candidates {
    if is_worth_learning(known, entry.key, entry.value) { known.add(entry.key) }
  }
}

fn is_worth_learning(known: Catalog, shape: Shape, count: Int) -> Bool {
  if known.number_of(shape) is not none { return false }

  patch_bits = estimate(known, [Mark { x: 0, y: 0, ink: :patch(shape) }])
  cover_bits = estimate(known, cover(known, shape.rows))
  cover_bits >= patch_bits or count * (cover_bits - placement_bits(known)) > patch_bits
}

// Returns marks that draw the rows exactly.
fn cover(known: Catalog, rows: [u64]) -> List<Mark> {
  var marks = List<Mark>(), rest = copy rows, unknown = List<Piece>()
  pieces = bitmap.cut(rows)
  for piece in pieces {
    if known.number_of(piece.shape) is some(number) {
      marks.push(design.place(number, piece.x, piece.y))
      piece.shape.flip(edit rest, piece.x, piece.y)
    } else {
      unknown.push(piece)
    }
  }

  if unknown.is_empty() { return marks }

  // A known piece may only be a fragment that a retouch broke off, so try without trusting those
  // too.
  from_scratch = cover_loosely(known, rows, pieces)
  if marks.is_empty() { return from_scratch }

  marks += cover_loosely(known, rest, unknown)
  if estimate(known, from_scratch) < estimate(known, marks) { from_scratch } else { marks }
}

// Tries the matches in these pieces from the largest down, and keeps each that shortens the marks.
fn cover_loosely(known: Catalog, rows: [u64], pieces: [Piece]) -> List<Mark> {
  var matches = pieces.flat_map(piece => known.matches(piece, rows))
  matches.sort_by(found => (-found.gain, found.shape, found.y, found.x))
  matches.dedup()

  var placements = List<Mark>(), rest = copy rows, spelled = corrections.spell(rows, known.cell)
  var rejected = 0
  for found in matches {
    if known.match_at(found.shape, found.x, found.y, rest) is none { continue }

    var after = copy rest
    known.shapes[found.shape].flip(edit after, found.x, found.y)
    respelled = corrections.spell(after, known.cell)
    if placement_bits(known) + estimate(known, respelled) < estimate(known, spelled) {
      placements.push(design.place(found.shape, found.x, found.y))
      (rest, spelled) = (after, respelled)
    } else {
      rejected += 1
      if rejected == max_rejected_matches { break }
    }
  }

  placements + spelled
}

fn estimate(known: Catalog, marks: [Mark]) -> Int {
  marks.sum(mark => if mark.ink is :part(_) {
    placement_bits(known)
  } else {
    writer.mark_bits(mark, known.cell, 0)
  })
}

// Parts aren't ranked yet, so this supposes that their numbers are all equally long.
fn placement_bits(known: Catalog) -> Int {
  writer.mark_bits(design.place(0, 0, 0), known.cell, 0) + u64(known.shapes.size).bit_width()
}
