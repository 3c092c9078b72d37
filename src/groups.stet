// Finds groups of marks that recur at the same distances from each other, and makes parts of them.
//
// This is Re-Pair in two dimensions. The commonest pair of marks becomes a part, whose placements
// then pair up with their own neighbors, until no pair occurs twice. Many of those parts are only
// steps toward a larger one, and are left for the ledger to dissolve.

import ./design { Design }
import ./marks as mark_kinds { Mark, pixel, place }

// A mark is paired with this many on each side of it in reading order. That's all of them in a real
// character, and keeps the work linear in one that has hundreds of specks.
const reach = 12

// Two marks, and how far the second is from the first. A part of none stands for a pixel.
data Pair { first: u32?, second: u32?, right: i8, down: i8 }

// Where a pair occurs: a character, and two of its slots.
data Site { character: u32, first: u16, second: u16 }

data Candidate { pair: Pair, sites: List<Site> }

type Grouping {
  // Each character's marks. A slot is emptied, and not removed, so that sites stay valid.
  slots: List<List<Mark?>>,
  // A candidate may list sites that have since been merged, so its count is an upper bound.
  queue: Heap<Candidate>,
}

pub fn find_groups(edit font: Design) {
  var grouping = Grouping(font)
  while grouping.pop_commonest() is some(candidate) {
    grouping.merge(candidate, font.parts.size)
    font.parts.push(candidate.pair.marks())
  }

  font.recipes.marks.clear()
  for i, slots in grouping.slots {
    font.recipes.marks.extend(slots.filter_map(slot => slot))
    font.recipes.ends[i] = font.recipes.marks.size
  }
}

fn Grouping.new(font: Design) -> Grouping {
  slots = List.filled_by(
    font.recipes.count(),
    i => font.recipes.marks_of(i).sorted_by(mark => (mark.y, mark.x)).map(mark => some(mark)),
  )

  var found = Map<Pair, List<Site>>()
  for character, marks in slots {
    for i in 0..marks.size {
      for j in i + 1..min(i + 1 + reach, marks.size) {
        note_pair(marks, character, i, j, edit found)
      }
    }
  }

  var grouping = Grouping { slots, queue: Heap() }
  grouping.enqueue(found)
  grouping
}

fn Grouping.enqueue(edit self, found: Map<Pair, List<Site>>) {
  for pair, sites in found {
    if sites.size >= 2 { @queue.push(Candidate { pair, sites }, is_commoner) }
  }
}

fn is_commoner(a: Candidate, b: Candidate) -> Bool { a.sites.size > b.sites.size }

fn Grouping.pop_commonest(edit self) -> Candidate? {
  loop {
    var candidate = try @queue.pop(is_commoner)
    (pair, listed) = (candidate.pair, candidate.sites.size)
    candidate.sites.retain(site => @still_has(pair, site))
    if candidate.sites.size == listed { return candidate }
    if candidate.sites.size >= 2 { @queue.push(candidate, is_commoner) }
  }
}

fn Grouping.still_has(self, pair: Pair, site: Site) -> Bool {
  pair_at(@slots[site.character], site.first, site.second) == pair
}

// Replaces the pair by a placement of `part` wherever it occurs, and queues the pairs that this
// makes.
fn Grouping.merge(edit self, candidate: Candidate, part: Int) {
  var found = Map<Pair, List<Site>>()
  for site in candidate.sites {
    // Sites can share a mark, as in a row of three equal dots.
    if not @still_has(candidate.pair, site) { continue }

    edit marks = @slots[site.character]
    first = marks[site.first].take() else panic("the site has its pair")
    second = marks[site.second].take() else panic("the site has its pair")
    marks[site.first] = place(part, min(first.x, second.x), min(first.y, second.y))
    each_neighbor(
      marks,
      site.first,
      other => note_pair(marks, site.character, site.first, other, edit found),
    )
  }

  @enqueue(found)
}

fn each_neighbor(marks: [Mark?], slot: Int, visit: fn(Int)) {
  for step in [-1, 1] {
    var other = slot + step, visited = 0
    while 0 <= other < marks.size and visited < reach {
      if marks[other] is not none {
        visit(other)
        visited += 1
      }

      other += step
    }
  }
}

// Records a pair with its marks in reading order, so that it has one spelling wherever it occurs.
fn note_pair(marks: [Mark?], character: Int, i: Int, j: Int, edit found: Map<Pair, List<Site>>) {
  pair = pair_at(marks, i, j) else return
  if pair.down < 0 or (pair.down == 0 and pair.right < 0) {
    return note_pair(marks, character, j, i, edit found)
  }

  found.get_or_insert(pair, [])
    .push(Site { character: u32(character), first: u16(i), second: u16(j) })
}

// A patch that recurs is already a part, so patches don't pair.
fn pair_at(marks: [Mark?], i: Int, j: Int) -> Pair? {
  some(first) = marks[i] else return none
  some(second) = marks[j] else return none
  if first.ink is :patch(_) or second.ink is :patch(_) { return none }

  Pair {
    first: part_of(first),
    second: part_of(second),
    right: i8(Int(second.x) - first.x),
    down: i8(Int(second.y) - first.y),
  }
}

fn part_of(mark: Mark) -> u32? {
  if mark.ink is :part(part) { u32(part) } else { none }
}

fn Pair.marks(self) -> List<Mark> {
  right = Int(@right)
  [mark_of(@first, max(-right, 0), 0), mark_of(@second, max(right, 0), @down)]
}

fn mark_of(part: u32?, x: Int, y: Int) -> Mark {
  if part is some(number) { place(number, x, y) } else { pixel(x, y) }
}
