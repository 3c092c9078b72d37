// Shows that a design which is read back has the font's marks and their sizes.

part of unpack

// A part's marks are priced at just the bits that its record has.
pub proof fn prices_match(written: Design, packed: Font) {
  require is_read_from(written, packed)

  spec measure = sizes.bits_in(written)
  claim every part, listed in written.parts {
    figures.marks_of_part(packed, part) is :marks(at, end)
      and sizes.total(measure, listed) == end - at
  } by {
    if figures.marks_of_part(packed, part) is :marks(at, _) {
      spelled_size(packed, written.patches, listed, at)
    }
  }
}

proof fn spelled_size(packed: Font, patches: [Patch], listed: [Mark], at: Int) {
  claim if spelled_to(packed, patches, listed, at) is some(end) {
    sizes.total(:bits(packed.cell, packed.number_order, patches), listed) == end - at
  }

  if listed.size > 0 { spelled_size(packed, patches, listed[..listed.size - 1], at) }
}

// A pixel or a placement can only be written in one way.
proof fn mark_has_its_price(packed: Font, at: Int) {
  spec written = mark_at(packed, at)
  spec position =
    layout.coordinate_bits(packed.cell.width) + layout.coordinate_bits(packed.cell.height)
  claim if written.figure is :pixel { written.end - at == position + 2 }
  claim if written.figure is :part(number) {
    written.end - at == position + 1 + sizes.number_size(number, packed.number_order)
  }
}

proof fn stays_spelled(packed: Font, patches: [Patch], more: [Patch], listed: [Mark], at: Int) {
  require patches.is_prefix_of(more)
  claim if spelled_to(packed, patches, listed, at) is some(end) {
    spelled_to(packed, more, listed, at) == end
  }

  if listed.size > 0 {
    stays_spelled(packed, patches, more, listed[..listed.size - 1], at)
  }
}

proof fn parts_stay_read(packed: Font, patches: [Patch], more: [Patch], parts: [List<Mark>]) {
  require patches.is_prefix_of(more), parts_are_read(packed, patches, parts)
  claim every part, listed in parts {
    figures.marks_of_part(packed, part) is :marks(at, end)
      and spelled_to(packed, more, listed, at) == end
  } by {
    if figures.marks_of_part(packed, part) is :marks(at, _) {
      stays_spelled(packed, patches, more, listed, at)
    }
  }
}

proof fn one_more_character(
  packed: Font,
  patches: [Patch],
  more: [Patch],
  before: Recipes,
  after: Recipes,
) {
  spec added = entry(packed, before.count())

  require patches.is_prefix_of(more),
    before.is_whole(),
    characters_are_read(packed, patches, before)
  require before.marks.is_prefix_of(after.marks), after.ends == before.ends + [after.marks.size]
  require after.count() == before.count() + 1,
    before.codes.is_prefix_of(after.codes),
    after.codes[before.count()] == added.code
  require spelled_to(packed, more, after.marks[before.marks.size..], added.at) == added.end

  claim characters_are_read(packed, more, after)

  prove every i in 0..before.count() {
    spelled_to(packed, more, listed_in(after, i), entry(packed, i).at) == entry(packed, i).end
  } by {
    prove listed_in(after, i) == listed_in(before, i)
    stays_spelled(packed, patches, more, listed_in(before, i), entry(packed, i).at)
  }
}
