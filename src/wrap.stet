// Breaks a line of text into strips that fit a width.

part proofs/wrap

// The most pixels that a strip may take.
pub type Limit = Int where it >= 1, "must be at least 1"

// A character that has been drawn. `first_row` says where its page keeps its pixels.
pub data Letter { code: u32, width: u8, first_row: u32 }

// A strip has its line's letters from `start` up to `end`.
pub data Strip { start: Size, end: Size }

const space = 0x20

// Most scripts from here up have no spaces.
const first_unspaced = 0x2E80

pub fn wrap(line: [Letter], limit: Limit) -> List<Strip> {
  require every letter in line { letter.width <= limit }
  claim terminates

  // The strips have each letter once and in order, but for spaces, and none is too wide.
  claim result.size > 0 and covers(result, line, line.size)
  claim every strip in result { width_between(line, strip.start, strip.end) <= limit }

  claim if are_spaces(line, 0, line.size) {
    result == [Strip { start: 0, end: 0 }]
  } else {
    every strip in result { is_filled(line, strip.start, strip.end, limit) }
  }

  var strips = List<Strip>(), start = skip_spaces(line, 0)
  if start == line.size { return [Strip { start: 0, end: 0 }] }

  while start < line.size {
    end = end_of_strip(line, start, limit)
    strips.push(Strip { start, end })
    start = skip_spaces(line, end)
  }

  strips
}

fn skip_spaces(line: [Letter], start: Size) -> Size {
  var at = start
  while at < line.size and line[at].code == space { at += 1 }
  at
}

fn end_of_strip(line: [Letter], start: Size, limit: Limit) -> Size {
  proved require start < line.size and line[start].code != space and line[start].width <= limit
  claim is_filled(line, start, result, limit) and width_between(line, start, result) <= limit

  var fitting = start, room: Int = limit
  while fitting < line.size and line[fitting].width <= room {
    invariant start <= fitting <= line.size
      and 0 <= room
      and room == limit - width_between(line, start, fitting)

    room -= line[fitting].width
    fitting += 1
  }

  prove every later in fitting + 1..line.size + 1 { width_between(line, start, later) > limit } by {
    widths_grow(line, start, fitting + 1, later)
  }

  var end = fitting
  while end > start and not may_end(line, end) {
    invariant start <= end <= fitting
      and every at in end + 1..fitting + 1 { not is_break(line, at) }

    end -= 1
  }

  if end == start { return fitting }

  while line[end - 1].code == space {
    invariant start < end <= fitting and is_break(line, end)
    invariant every at in end + 1..fitting + 1 { not is_break(line, at) or is_space(line, at - 1) }

    end -= 1
  }

  proof widths_grow(line, start, end, fitting)
  end
}

fn may_end(line: [Letter], at: Size) -> Bool {
  at == line.size or allows_break(line[at - 1]) or allows_break(line[at])
}

fn allows_break(letter: Letter) -> Bool { letter.code == space or letter.code >= first_unspaced }
