// Says which parts are placed where, and keeps that true as parts are dissolved. It has only what
// their accounts depend on, so it leaves out positions, and knows corrections just by their size.
//
// A holder is a part or a character. A part is always known by the number that it had at first, and
// the characters come after the parts.

import /src/bitmap { Cell }
import /src/design { Design, Recipes }
import /src/marks { Mark }
import /src/writer
import ./ranking { Ranking }

pub type Library {
  pub readonly cell: Cell,
  pub readonly ranking: Ranking,
  // For each holder, the size of its corrections.
  pub readonly correction_bits: List<Int>,
  // The size of the characters' records, if they had no marks.
  pub readonly empty_bits: Int,
  // Each placement is listed under its part, and under its holder. It stays there after the other
  // has been dissolved, since finding it would take too long.
  holders: List<List<u32>>,
  inner: List<List<u32>>,
  is_dissolved: List<Bool>,
  // The changes to counts that the ranking hasn't been given yet.
  gains: Map<Int, Int> = Map(),
}

// Takes a design's parts, and the characters that place them.
pub fn Library.new(font: Design, characters: Recipes) -> Library {
  count = font.parts.size + characters.count()
  var holders = List.filled(font.parts.size, List<u32>()), inner = List.filled(count, List<u32>())
  var correction_bits = List.filled(count, 0)
  for holder in 0..count {
    listed: [Mark] = if holder < font.parts.size {
      font.parts[holder]
    } else {
      characters.marks_of(holder - font.parts.size)
    }

    for mark in listed {
      if mark.ink is :part(part) {
        holders[part].push(u32(holder))
        inner[holder].push(part)
      } else {
        correction_bits[holder] += font.mark_bits(mark)
      }
    }
  }

  var empty_bits = 0
  for i in 0..characters.count() { empty_bits += writer.record_bits(characters, i, 0) }
  ranking = Ranking(holders.map(listed => listed.size))
  Library {
    cell: font.cell,
    ranking,
    correction_bits,
    empty_bits,
    holders,
    inner,
    is_dissolved: List.filled(count, false),
  }
}

// These two include the parts that have been dissolved.
pub fn Library.part_count(self) -> Size { @holders.size }

pub fn Library.holder_count(self) -> Size { @inner.size }

pub fn Library.has(self, holder: Int) -> Bool { not @is_dissolved[holder] }

// Visits the holder of each placement of this part.
pub inline fn Library.each_holder(self, part: Int, visit: fn(Int)) {
  for holder in @holders[part] {
    if @has(holder) { visit(holder) }
  }
}

// Visits the part of each placement that this holder has.
pub inline fn Library.each_inner(self, holder: Int, visit: fn(Int)) {
  for part in @inner[holder] {
    if @has(part) { visit(part) }
  }
}

// Returns how many placements those two have to look at for this part, including dissolved ones.
pub fn Library.listed_count(self, part: Int) -> Int { @holders[part].size + @inner[part].size }

// Gives a part's marks to its holders. The counts of the parts that it places wait for `rank`.
pub fn Library.dissolve(edit self, part: Int) {
  (holders, inner) =
    (@holders[part].filter(holder => @has(holder)), @inner[part].filter(placed => @has(placed)))
  for holder in holders {
    @inner[holder].extend(inner)
    @correction_bits[holder] += @correction_bits[part]
  }

  for placed in inner {
    @holders[placed].extend(holders)
    @gains.get_or_insert(placed, 0) += holders.size - 1
  }

  @is_dissolved[part] = true
  @ranking.remove(part)
}

// Brings the counts up to date, and returns the parts that may have passed others in the ranking.
pub fn Library.rank(edit self) -> Set<Int> {
  gains = replace(edit @gains, Map())
  @ranking.add_counts(gains)
  Set.of(gains.keys())
}
