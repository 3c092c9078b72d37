// Ties a directory to the font's own index.

part of directory

pub spec fn Directory.is_for(self, packed: Font) -> Bool {
  entries.is_indexed(packed) and @lists(packed, packed.character_count)
}

// What a directory says about a code. It's `lost` if the code is present but has no extent.
spec type Place = absent | far | near(index: Int, at: Int, end: Int) | lost

spec fn Directory.place_of(self, code: Int) -> Place {
  if code < 0 { return :absent }
  page = @pages.get(code / page_size - @first_page) else return :absent
  if not has_bit(page.present, code % page_size) { return :absent }

  index = page.earlier + rank_in(page.present, code % page_size)
  extent = @extents.get(index) else return :lost
  start = page.start + extent.offset
  if extent.size == far.size { :far } else { :near(index, start, start + extent.size) }
}

// Whether it has just the first so many characters of the font.
spec fn Directory.lists(self, packed: Font, count: Int) -> Bool {
  every code in 0..sheet.max_code + 1 { @has_place(packed, count, code) }
}

spec fn Directory.has_place(self, packed: Font, count: Int, code: Int) -> Bool {
  index = index_of(packed, code, count) else return @place_of(code) == :absent
  @place_of(code) == :far
    or @place_of(code) == :near(index, entry(packed, index).at, entry(packed, index).end)
}

spec fn Directory.last_page(self) -> Int { @first_page + @pages.size - 1 }

// Whether a character with this code, whose marks start at this position, can come next.
spec fn Directory.ends_before(self, code: Int, at: Int) -> Bool {
  page = @pages.last() else return false
  @last_page() <= code / page_size
    and page.start <= at
    and page.earlier + page.present.count_ones() == @extents.size
    and (@last_page() < code / page_size or page.present >> (code % page_size) == 0)
}

// Whether the last character has this code, and ends at this position.
spec fn Directory.ends_at(self, code: Int, end: Int) -> Bool {
  page = @pages.last() else return false
  code >= 0
    and @last_page() == code / page_size
    and page.start <= end
    and page.earlier + page.present.count_ones() == @extents.size
    and page.present >> (code % page_size) == 1
}

// A bit that's above all the others changes none of their ranks.
proof fn adding_bit(present: u64, bit: Bit) {
  require present >> bit == 0

  spec added = present | (u64(1) << bit)
  claim added >> bit == 1 and added.count_ones() == present.count_ones() + 1
  claim rank_in(added, bit) == present.count_ones()
  claim every other in 0..page_size {
    has_bit(added, other) == (has_bit(present, other) or other == bit)
  }

  claim every other in 0..page_size {
    if has_bit(present, other) { rank_in(added, other) == rank_in(present, other) }
  } by {
    higher_bit_keeps_rank(present, bit, other)
  }
}

proof fn higher_bit_keeps_rank(present: u64, bit: Bit, other: Bit) {
  require present >> bit == 0
  claim if has_bit(present, other) {
    rank_in(present | (u64(1) << bit), other) == rank_in(present, other)
  }

  spec mask = (u64(1) << other) - 1
  prove if has_bit(present, other) { (present | (u64(1) << bit)) & mask == present & mask } by bits
}

proof fn noting(earlier: Directory, later: Directory, packed: Font, index: Int) {
  spec noted = entry(packed, index)

  require index >= 0, earlier.lists(packed, index)
  require later.place_of(noted.code) == :far
    or later.place_of(noted.code) == :near(index, noted.at, noted.end)
  require every other in 0..sheet.max_code + 1 {
    other == noted.code or later.place_of(other) == earlier.place_of(other)
  }

  claim later.lists(packed, index + 1)
}
