// Finds groups of marks that recur at the same distances from each other, and makes parts of them.
//
// This is Re-Pair in two dimensions. The commonest pair of marks becomes a part, whose placements
// then pair up with their own neighbors, until no pair occurs twice. Many of those parts are only
// steps toward a larger one, and are left for pruning to dissolve.

import parallel
import ./design { Design }
import ./marks { Mark }
import ./shapes { mix }

// A mark is paired with this many on each side of it in reading order. That's all of them in a real
// character, and keeps the work linear in one that has hundreds of specks.
const reach = 12

// A slot is emptied, and not removed, so that sites stay valid. There's a border around each
// character's. A patch that recurs is already a part, so patches don't pair.
type Content = pairable | patch | empty | border

// A pairable slot's `item` is 0 for a pixel, or its part's number plus 1.
data Slot { content: Content, x: u8 = 0, y: u8 = 0, item: u32 = 0 }

// Where a pair occurs: its two slots, in reading order.
data Site { first: u32, second: u32 }

// A pair of items, and where its sites are listed. Some may have been merged since they were
// counted.
data Candidate { count: u32, first: u32, second: u32, start: Size }

// Pairs that occur more than once.
data Pairs { candidates: List<Candidate> = [], sites: List<Site> = [] }

type Grouping { slots: List<Slot>, sites: List<Site>, queue: Heap<Candidate> = Heap() }

pub fn find_groups(edit font: Design) {
  slots = slots_of(font)
  first = first_pairs(slots, font.parts.size + 1)
  var grouping = Grouping { slots, sites: first.sites }, tally = Tally {}, found = List<Candidate>()
  for candidate in first.candidates { grouping.queue.push(candidate, is_commoner) }
  while grouping.pop_commonest() is some(candidate) {
    font.parts.push(grouping.marks_of(candidate))
    item = u32(font.parts.size)
    grouping.merge(candidate, item, edit tally)
    found.clear()
    tally.collect(item, edit found, edit grouping.sites)
    for next in found { grouping.queue.push(next, is_commoner) }
  }

  var count = 0, character = 0
  for slot in grouping.slots[1..] {
    match slot.content {
      :pairable | :patch => {
        font.recipes.marks[count] = slot.mark()
        count += 1
      }
      :empty => {}
      :border => {
        font.recipes.ends[character] = count
        character += 1
      }
    }
  }

  font.recipes.marks.truncate(count)
}

// Returns each character's marks in reading order.
fn slots_of(font: Design) -> List<Slot> {
  recipes = font.recipes
  var slots = List.filled(recipes.marks.size + recipes.count() + 1, Slot { content: :border })
  batches = recipes.count().ceil_div(characters_at_once)
  bounds = List.filled_by(batches + 1, batch => {
    index = min(batch * characters_at_once, recipes.count())
    recipes.start_of(index) + index + 1
  })

  parallel.parts(edit slots, bounds, (batch, edit own) => {
    var at = 0
    for i in batch * characters_at_once..min((batch + 1) * characters_at_once, recipes.count()) {
      listed = recipes.marks_of(i)
      for k, mark in listed { own[at + k] = Slot(mark) }
      own[at..at + listed.size].sort_by(slot => slot.position())
      at += listed.size + 1
    }
  })

  slots
}

const characters_at_once = 4096

fn Slot.new(mark: Mark) -> Slot {
  match mark.ink {
    :part(part) => Slot { content: :pairable, x: mark.x, y: mark.y, item: part + 1 }
    :pixel => Slot { content: :pairable, x: mark.x, y: mark.y }
    :patch(patch) => Slot { content: :patch, x: mark.x, y: mark.y, item: patch }
  }
}

// Positions rise in reading order.
fn Slot.position(self) -> Int { (Int(@y) << 8) | @x }

fn Slot.mark(self) -> Mark {
  ink: marks.Ink = if @content is :patch {
    :patch(@item)
  } else if @item == 0 {
    :pixel
  } else {
    :part(@item - 1)
  }

  Mark { x: @x, y: @y, ink }
}

// Finds the pairs that the characters start with, in the order that they first occur. It takes one
// first item at a time, which keeps each tally small enough for the cache.
fn first_pairs(slots: [Slot], item_count: Int) -> Pairs {
  var starts = List.filled(item_count + 1, 0)
  for slot in slots {
    if slot.content is :pairable { starts[slot.item + 1] += 1 }
  }

  for item in 0..item_count { starts[item + 1] += starts[item] }
  var by_item = List.filled(starts[item_count], u32(0)), next = copy starts
  for i, slot in slots {
    if slot.content is :pairable {
      by_item[next[slot.item]] = u32(i)
      next[slot.item] += 1
    }
  }

  shares = parallel.filled_by(share_count, share => {
    var pairs = Pairs {}, tally = Tally {}
    for item in share..item_count by share_count {
      for k in starts[item]..starts[item + 1] {
        if by_item.get(k + look_ahead) is some(later) { slots.prefetch(later) }
        note_following(slots, by_item[k], edit tally)
      }

      tally.collect(u32(item), edit pairs.candidates, edit pairs.sites)
    }

    pairs
  })

  var all = Pairs {}
  for share in take shares {
    for candidate in share.candidates {
      all.candidates.push(Candidate { ..candidate, start: all.sites.size + candidate.start })
    }

    all.sites.extend(share.sites)
  }

  all.candidates.sort_by_int(candidate => {
    site = all.sites[candidate.start]
    Int(site.first) * reach + (site.second - site.first - 1)
  })

  all
}

const share_count = 16

// A slot is prefetched so many turns before its own.
const look_ahead = 8

inline fn note_following(slots: [Slot], i: Int, edit tally: Tally) {
  for j in i + 1..=i + reach {
    if slots[j].content is :border { return }
    if slots[j].content is :pairable { tally.note(slots, i, j, slots[i].item) }
  }
}

fn is_commoner(a: Candidate, b: Candidate) -> Bool { a.count > b.count }

fn Grouping.pop_commonest(edit self) -> Candidate? {
  loop {
    candidate = try @queue.pop(is_commoner)
    if @queue.peek() is some(next) {
      for site in @sites[next.start..][..2] { @slots.prefetch(site.first) }
    }

    edit sites = @sites[candidate.start..][..candidate.count]
    var count = 0
    for i in 0..sites.size {
      sites[count] = sites[i]
      count += Int(has_pair(@slots, sites[i], candidate))
    }

    if count == sites.size { return candidate }
    if count >= 2 {
      @queue.push(Candidate { ..candidate, count: u32(count) }, is_commoner)
    }
  }
}

// A slot only moves when it gets a new item, so the distance needs no checking.
inline fn has_pair(slots: [Slot], site: Site, candidate: Candidate) -> Bool {
  (first, second) = (slots[site.first], slots[site.second])
  (first.content is :pairable)
    & (first.item == candidate.first)
    & (second.content is :pairable)
    & (second.item == candidate.second)
}

fn Grouping.marks_of(self, candidate: Candidate) -> List<Mark> {
  site = @sites[candidate.start]
  (first, second) = (@slots[site.first], @slots[site.second])
  left = min(first.x, second.x)
  [
    Mark { ..first.mark(), x: first.x - left, y: 0 },
    Mark { ..second.mark(), x: second.x - left, y: second.y - first.y },
  ]
}

// Replaces the pair by a new item wherever it occurs, and notes the pairs that this makes.
fn Grouping.merge(edit self, candidate: Candidate, item: u32, edit tally: Tally) {
  for site in @sites[candidate.start..][..candidate.count] {
    // Sites can share a mark, as in a row of three equal dots.
    if not has_pair(@slots, site, candidate) { continue }

    first = @slots[site.first]
    @slots[site.first] = Slot { ..first, x: min(first.x, @slots[site.second].x), item }
    @slots[site.second].content = :empty
    note_neighbors(@slots, site.first, -1, edit tally)
    note_neighbors(@slots, site.first, 1, edit tally)
  }
}

inline fn note_neighbors(slots: [Slot], i: Int, step: Int, edit tally: Tally) {
  var j = i + step, visited = 0
  while visited < reach and slots[j].content is not :border {
    if slots[j].content is :pairable {
      is_before = slots[j].position() < slots[i].position()
      tally.note(slots, if is_before { j } else { i }, if is_before { i } else { j }, slots[i].item)
    }

    visited += Int(slots[j].content is not :empty)
    j += step
  }
}

// Counts pairs that all have one item in common.
type Tally {
  notes: List<Note> = [],
  // An open hash table of indexes into `kinds`, plus 1.
  table: List<u32> = [],
  kinds: List<Kind> = [],
}

// `kind` is the pair's key until the notes are counted, and then its index among the kinds.
data Note { kind: u64, site: Site }

// A pair that was noted. `next` is where its next site goes, once it's known to be a candidate.
data Kind { key: u64, count: u32, next: Size = 0 }

// The slots have to be in reading order, so that a pair has one key wherever it occurs.
inline fn Tally.note(edit self, slots: [Slot], i: Int, j: Int, common: u32) {
  (first, second) = (slots[i], slots[j])
  is_first_common = first.item == common
  other = if is_first_common { second.item } else { first.item }
  distance = (u64(second.y - first.y) << 8) | u64(second.x -% first.x)
  key = (u64(other) << 32) | (distance << 1) | u64(is_first_common)
  @notes.push(Note { kind: key, site: Site { first: u32(i), second: u32(j) } })
}

// Adds the pairs that were noted more than once, in the order of their first notes, and starts
// anew.
fn Tally.collect(edit self, common: u32, edit candidates: List<Candidate>, edit sites: List<Site>) {
  bits = u64(@notes.size).bit_width() + 2
  @table.clear()
  @table.grow_by(1 << bits, 0)
  @kinds.clear()
  for edit note in @notes {
    var at = Int(mix(note.kind) >> (64 - bits))
    while @table[at] != 0 and @kinds[@table[at] - 1].key != note.kind {
      at = (at + 1) & (@table.size - 1)
    }

    if @table[at] == 0 {
      @kinds.push(Kind { key: note.kind, count: 0 })
      @table[at] = u32(@kinds.size)
    }

    note.kind = u64(@table[at] - 1)
    @kinds[@table[at] - 1].count += 1
  }

  var end = sites.size
  for edit kind in @kinds {
    if kind.count < 2 { continue }

    other = u32(kind.key >> 32)
    (first, second) = if kind.key & 1 == 1 { (common, other) } else { (other, common) }
    candidates.push(Candidate { count: kind.count, first, second, start: end })
    kind.next = end
    end += kind.count
  }

  sites.grow_to(end, Site { first: 0, second: 0 })
  for note in @notes {
    edit kind = @kinds[Int(note.kind)]
    if kind.count >= 2 {
      sites[kind.next] = note.site
      kind.next += 1
    }
  }

  @notes.clear()
}
