// Says what it means for a line to be wrapped. It shares no code with the wrapping.

part of wrap

spec fn width_between(line: [Letter], start: Int, end: Int) -> Int {
  (line.slice(start, end) else []).sum(letter => letter.width)
}

spec fn is_space(line: [Letter], at: Int) -> Bool { 0 <= at < line.size and line[at].code == 0x20 }

spec fn are_spaces(line: [Letter], start: Int, end: Int) -> Bool {
  every at in start..end { is_space(line, at) }
}

// Whether the strips follow one another up to `end`, with nothing but spaces around them.
spec fn covers(strips: [Strip], line: [Letter], end: Int) -> Bool {
  last = strips.last() else return are_spaces(line, 0, end)
  last.start <= last.end <= end
    and are_spaces(line, last.end, end)
    and covers(strips[..strips.size - 1], line, last.start)
}

// Whether this is the line's end, or a place where it may break.
spec fn is_break(line: [Letter], at: Int) -> Bool {
  if not (0 < at < line.size) { return at == line.size }
  (before, after) = (line[at - 1].code, line[at].code)
  before == 0x20 or after == 0x20 or before >= 0x2E80 or after >= 0x2E80
}

// Whether a strip has no space at either end, and no later break would fit. It may only end
// elsewhere than at a break if it has none, and not one more letter fits.
spec fn is_filled(line: [Letter], start: Int, end: Int, limit: Int) -> Bool {
  0 <= start < end <= line.size
    and not is_space(line, start)
    and not is_space(line, end - 1)
    and (every later in end + 1..line.size + 1 {
      if is_break(line, later) and not is_space(line, later - 1) {
        width_between(line, start, later) > limit
      }
    })
    and if not is_break(line, end) {
      width_between(line, start, end + 1) > limit
        and every at in start + 1..end { not is_break(line, at) }
    }
}

proof fn widths_grow(line: [Letter], start: Int, end: Int, later: Int) {
  require 0 <= start <= end <= later <= line.size
  claim width_between(line, start, end) <= width_between(line, start, later)
  decreases later

  if end < later { widths_grow(line, start, end, later - 1) }
}
