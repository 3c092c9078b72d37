// Notes where each character's marks are, so that they're found without a search.

part proofs/directory

import ./entries { entry, index_of }
import ./fields { Fields, Position }
import ./font { Font, Record }
import ./sheet { Code }

// Characters are looked up by pages of so many consecutive codes.
pub const page_size = 64

// Says which of its codes the font has, how many characters come before those, and where
// the marks of the first one start.
data Page { present: u64, earlier: u32, start: Position }

// Where a character's marks are, in bits from the start of its page's.
data Extent { offset: u16, size: u16 }

// Stands for an extent that's too large to note. Only noise has those.
const far = Extent { offset: 0, size: u16.max_value() }

pub type Directory {
  first_page: Size = 0,
  pages: List<Page> = [],
  extents: List<Extent> = [],
  mean_bits: u16 = 0,  // from one character to the next, or 0 if they're far apart
}
  claim @first_page + @pages.size <= (sheet.max_code + 1) / page_size

// Fails as `Font.codes` does.
pub fn Directory.new(packed: Font) -> Directory {
  claim never panics
  claim terminates
  claim if succeeds {
    result.is_for(packed) and result.extents.size == packed.character_count
  }

  var made = Directory {}, walk = packed.walk()
  while walk.done < packed.character_count {
    spec last = entry(packed, walk.done - 1)

    invariant walk.font == packed
      and made.extents.size == walk.done
      and made.lists(packed, walk.done)
    invariant if walk.done == 0 { made.pages.is_empty() } else { made.ends_at(last.code, last.end) }
    decreases packed.character_count - walk.done

    spec earlier = made
    (code, marks) = walk.next()
    made.note(code, marks)
    proof noting(earlier, made, packed, walk.done - 1)
  }

  if made.pages.first() is some(page) {
    made.mean_bits = u16.of((packed.records.end - page.start) / packed.character_count) else 0
  }

  made
}

fn Directory.note(edit self, code: Code, marks: Fields) {
  proved require @extents.size < 1 << 32
  proved require every other in 0..sheet.max_code + 1 { @place_of(other) != :lost }
  proved require @pages.is_empty() or @ends_before(code, marks.at)
  claim never panics
  claim terminates
  claim @extents.size == old @extents.size + 1 and @ends_at(code, marks.end)
  claim @place_of(code) == :far or @place_of(code) == :near(old @extents.size, marks.at, marks.end)
  claim every other in 0..sheet.max_code + 1 {
    other == code or @place_of(other) == (old self).place_of(other)
  }

  @add_pages(code, marks.at)
  edit page = @pages[@pages.size - 1]
  proof adding_bit(page.present, code % page_size)
  page.present |= u64(1) << (code % page_size)
  @extents.push(
    if marks.end - page.start < far.size {
      Extent { offset: u16(marks.at - page.start), size: u16(marks.remaining()) }
    } else {
      far
    }
  )
}

// Adds empty pages, as far as this code's.
fn Directory.add_pages(edit self, code: Code, start: Position) {
  proved require @extents.size < 1 << 32
  proved require @pages.is_empty() or @ends_before(code, start)
  claim never panics
  claim terminates
  claim @extents == old @extents and @ends_before(code, start) and @last_page() == code / page_size
  claim every other in 0..sheet.max_code + 1 { @place_of(other) == (old self).place_of(other) }

  if @pages.is_empty() { @first_page = code / page_size }
  empty = Page { present: 0, earlier: u32(@extents.size), start }
  @pages.grow_to(code / page_size + 1 - @first_page, empty)
}

pub fn Directory.page_count(self) -> Size { @pages.size }

// Visits the codes that the font has on one page, in rising order.
pub inline fn Directory.each_code<E>(self, page: Int, visit: fn(Code) fails E) {
  var left = @pages[page].present
  while left != 0 {
    decreases left

    visit((@first_page + page) * page_size + left.trailing_zeros())
    left &= left - 1
  }
}

// Returns what `Font.find` would.
pub inline fn Directory.find(self, packed: Font, code: Code) -> Record? {
  proved require @is_for(packed)
  claim never panics
  claim succeeds and font.is_character(result, packed, code)
  claim if succeeds and result is some(record) { record.marks.bytes == packed.records.bytes }

  proof if index_of(packed, code, packed.character_count) is some(index) {
    entries.each_is_readable(packed, packed.character_count, index)
  }

  page = try @pages.get(code / page_size - @first_page)
  if (page.present >> (code % page_size)) & 1 == 0 { return none }

  // A guess at where the marks are lets them load while their extent does.
  rank = rank_in(page.present, code % page_size)
  packed.records.bytes.prefetch((page.start + rank * @mean_bits) / 8)
  index = page.earlier + rank
  extent = @extents[index]
  if extent.size == far.size { return packed.find(code) }

  start = page.start + extent.offset
  Record { index, marks: packed.records.between(start, start + extent.size) }
}

// Returns how many of a page's codes come before this one.
fn rank_in(present: u64, bit: Bit) -> Int { (present & ((u64(1) << bit) - 1)).count_ones() }

type Bit = Int where 0 <= it < page_size
