// The first stage of the search. It learns the shapes that characters are made of, and covers each
// character with placements of those, and corrections.

import parallel
import ./bitmap { Canvas, Frame, Shape, Side, max_side }
import ./catalog { Catalog }
import ./cover { Coverer, Trail, Trails, placement_bits }
import ./cuttings { Cuttings }
import ./design { DepthLimit, Design }
import ./marks { Mark, Patch }
import ./prices
import ./shapes { Placed, Shapes }

const characters_at_once = 512

// The marks of some characters, one after another, and where each character's end.
data Covers { marks: List<Mark> = [], ends: List<Size> = [], patches: List<Patch> = [] }

// What's kept of the first covers of some characters: which had an unknown piece, the trails of
// those, and the patches that they needed.
data Draft { searched: List<u32> = [], trails: Trails = Trails(), patches: List<Patch> = [] }

// Returns a design with a part for each shape that was learned, whether or not it pays.
pub fn first_design(given: Cuttings, depth_limit: DepthLimit) -> Design {
  (parts, covers) = search_all(given)
  var font = Design { cell: given.cell, depth_limit }, shape = [u64(0); max_side]
  for number in 0..parts.count() {
    summary = parts.summary(number)
    parts.load(number, given.cell.height, edit shape)
    patch = Patch(shape, Int(summary.width), Int(summary.height), given.cell)
    font.parts.push([marks.patch(patch, 0, 0, edit font.patches)])
  }

  font.set_widths(List.filled_by(given.count(), i => u8(given.width_of(i))))
  font.recipes.codes = List.filled_by(given.count(), i => u32(given.code_of(i)))
  font.recipes.ends.reserve(given.count())
  font.recipes.marks.reserve(covers.sum(batch => batch.marks.size))
  for batch in take covers { add_covers(edit font, batch) }
  font
}

// Returns the shapes that were learned, and every character's cover.
fn search_all(given: Cuttings) -> (Shapes, List<Covers>) {
  var known = Catalog(given.cell)
  learn_pieces(edit known, given)
  recurring = known.shapes.count()
  known.note_own_visits(recurring)
  var drafts = draft_all(known, given)

  known.mark_old()
  learn_patches(edit known, drafts)
  for edit draft in drafts { draft.patches = [] }
  known.note_own_visits(recurring)
  covers = cover_all(known, given, drafts)
  (known.into_shapes(), covers)
}

fn add_covers(edit font: Design, take batch: Covers) {
  for end in batch.ends { font.recipes.ends.push(font.recipes.marks.size + end) }
  for mark in batch.marks {
    font.recipes.marks.push(
      if mark.ink is :patch(number) {
        Mark { ..mark, ink: :patch(u32(font.patches.size + number)) }
      } else {
        mark
      }
    )
  }

  font.patches.append(take batch.patches)
}

// Learns from the pieces that occur more than once.
fn learn_pieces(edit known: Catalog, given: Cuttings) {
  var counts = List.filled(given.shapes.count(), 0), in_order = List<u32>()
  for i in 0..given.count() {
    for piece in given.pieces_of(i) {
      if counts[piece.shape] == 0 { in_order.push(piece.shape) }
      counts[piece.shape] += 1
    }
  }

  learn(edit known, given.shapes, in_order.filter(shape => counts[shape] > 1), counts)
}

// Learns from the patches that the first covers needed. That finds components that always touch
// another, or that are never quite the same twice.
simd fn learn_patches(edit known: Catalog, batches: [Draft]) {
  var found = Shapes(), counts = List<Int>()
  for batch in batches {
    for patch in batch.patches {
      var shape = [u64(0); max_side]
      rows = patch.shape.rows
      shape[..rows.size].copy_from(rows)
      frame = Frame { x: 0, y: 0, width: patch.shape.width, height: rows.size }
      number = found.add(shapes.summarize(frame, shape, known.cell.height), rows)
      counts.grow_to(found.count(), 0)
      counts[number] += 1
    }
  }

  learn(edit known, found, List.filled_by(found.count(), number => u32(number)), counts)
}

// Adds candidates to the catalog, commonest first, unless it can already draw them cheaply. That
// passes over retouched copies, and blobs of components that touch.
simd fn learn(edit known: Catalog, table: Shapes, take candidates: List<u32>, counts: [Int]) {
  var ranked = candidates
  ranked.retain(number => table.summary(number).pixels > 1)
  ranked.sort_by_int(number => Int(table.summary(number).pixels) - (counts[number] << 16))

  var coverer = Coverer(known.cell), shape = [u64(0); max_side]
  for number in ranked {
    summary = table.summary(number)
    if known.shapes.find(summary, table.rows_of(number)) is not none { continue }

    table.load(number, known.cell.height, edit shape)
    patch_bits = prices.patch_bits(shape, Int(summary.width), Int(summary.height), known.cell)

    // A shape is learned if its cover is no shorter than its patch, or if its placements would save
    // more than the patch takes.
    worth_learning_from = min(patch_bits, placement_bits(known) + patch_bits / counts[number] + 1)
    if not has_cover_under(worth_learning_from, known, shape, Int(summary.height), edit coverer) {
      known.add(summary, shape)
    }
  }
}

simd fn has_cover_under(
  bits: Int,
  known: Catalog,
  shape: Canvas,
  height: Side,
  edit coverer: Coverer,
) -> Bool {
  coverer.start(height)
  bitmap.each_piece(shape, height, (frame, piece) => {
    number = known.shapes.find(shapes.summarize(frame, piece, height), piece[..frame.height])
    coverer.add_piece(known, frame, piece, number)
  })

  coverer.can_beat(known, bits)
}

// Returns the catalog's number for each of the sheet's shapes that it knows.
fn known_numbers(known: Catalog, given: Cuttings) -> List<u32?> {
  List.filled_by(given.shapes.count(), shape => {
    known.shapes.find(given.shapes.summary(shape), given.shapes.rows_of(shape))
  })
}

fn draft_all(known: Catalog, given: Cuttings) -> List<Draft> {
  numbers = known_numbers(known, given)
  parallel.filled_by(given.count().ceil_div(characters_at_once), batch => {
    var draft = Draft {}, coverer = Coverer(known.cell), unused = List<Mark>()
    for i in batch * characters_at_once..min((batch + 1) * characters_at_once, given.count()) {
      if given.pieces_of(i).any(piece => numbers[piece.shape] is none) {
        draft.searched.push(u32(i))
      }
    }

    for k, i in draft.searched {
      if draft.searched.get(k + 1) is some(next) { given.prefetch(next) }
      search(known, given, numbers, i, Trail {}, edit coverer)
      draft.trails.add(coverer.trail())
      unused.clear()
      coverer.write(known.cell, edit unused, edit draft.patches)
    }

    draft
  })
}

fn cover_all(known: Catalog, given: Cuttings, drafts: [Draft]) -> List<Covers> {
  numbers = known_numbers(known, given)
  parallel.filled_by(drafts.size, batch => {
    draft = drafts[batch]
    var covers = Covers {}, coverer = Coverer(known.cell), searched = 0
    for i in batch * characters_at_once..min((batch + 1) * characters_at_once, given.count()) {
      if draft.searched.get(searched) == u32(i) {
        if draft.searched.get(searched + 1) is some(next) { given.prefetch(next) }
        search(known, given, numbers, i, draft.trails.get(searched), edit coverer)
        coverer.write(known.cell, edit covers.marks, edit covers.patches)
        searched += 1
      } else {
        for piece in given.pieces_of(i) {
          number = numbers[piece.shape] else panic("its pieces were all known before")
          covers.marks.push(marks.place(number, piece.x, piece.y))
        }
      }

      covers.ends.push(covers.marks.size)
    }

    covers
  })
}

// Searches for one character's cover, which the coverer then holds.
simd fn search(
  known: Catalog,
  given: Cuttings,
  numbers: [u32?],
  index: Int,
  earlier: Trail,
  edit coverer: Coverer,
) {
  var shape = [u64(0); max_side]
  coverer.start(known.cell.height)
  for piece in given.pieces_of(index) {
    summary = given.shapes.summary(piece.shape)
    given.shapes.load(piece.shape, known.cell.height, edit shape)
    frame = Frame {
      x: Int(piece.x),
      y: Int(piece.y),
      width: Int(summary.width),
      height: Int(summary.height),
    }

    coverer.add_piece(known, frame, shape, numbers[piece.shape])
  }

  coverer.search(known, earlier)
}
