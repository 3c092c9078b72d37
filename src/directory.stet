// Notes where each character's marks are, so that they're found without a search.

import ./fields { Fields, Position }
import ./font { Font }
import ./sheet { Code }

// Characters are looked up by pages of so many consecutive codes.
pub const page_size = 64

// Says which of its codes the font has, how many characters come before those, and where
// the marks of the first one start.
data Page { present: u64, earlier: u32, start: Position }

// Where a character's marks are, in bits from the start of its page's.
data Extent { offset: u16, size: u16 }

// Stands for an extent that's too large to note. Only noise has those.
const far = Extent { offset: 0, size: u16.max_value() }

pub type Directory {
  first_page: Size = 0,
  pages: List<Page> = [],
  extents: List<Extent> = [],
  mean_bits: u16 = 0,  // from one character to the next, or 0 if they're far apart
}

// Fails as `Font.codes` does.
pub fn Directory.new(packed: Font) -> Directory {
  var made = Directory {}, walk = packed.walk()
  while walk.done < packed.character_count {
    (code, marks) = walk.next()
    made.note(code, marks)
  }

  if made.pages.first() is some(page) {
    made.mean_bits = u16.of((packed.records.end - page.start) / packed.character_count) else 0
  }

  made
}

fn Directory.note(edit self, code: Code, marks: Fields) {
  if @pages.is_empty() { @first_page = code / page_size }
  while @first_page + @pages.size <= code / page_size {
    @pages.push(Page { present: 0, earlier: u32(@extents.size), start: marks.at })
  }

  edit page = @pages[@pages.size - 1]
  page.present |= u64(1) << (code % page_size)
  @extents.push(
    if marks.end - page.start < far.size {
      Extent { offset: u16(marks.at - page.start), size: u16(marks.remaining()) }
    } else {
      far
    }
  )
}

pub fn Directory.page_count(self) -> Size { @pages.size }

// Visits the codes that the font has on one page, in rising order.
pub fn Directory.each_code<E>(self, page: Int, visit: fn(Code) fails E) {
  var left = @pages[page].present
  while left != 0 {
    visit((@first_page + page) * page_size + left.trailing_zeros())
    left &= left - 1
  }
}

// Returns what `Font.find` would.
pub inline fn Directory.find(self, packed: Font, code: Code) -> Fields? {
  page = try @pages.get(code / page_size - @first_page)
  bit = u64(1) << (code % page_size)
  if page.present & bit == 0 { return none }

  // A guess at where the marks are lets them load while their extent does.
  rank = (page.present & (bit - 1)).count_ones()
  packed.records.bytes.prefetch((page.start + rank * @mean_bits) / 8)
  extent = @extents[page.earlier + rank]
  if extent.size == far.size { return packed.find(code) }

  start = page.start + extent.offset
  packed.records.between(start, start + extent.size)
}
