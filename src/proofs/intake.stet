// Shows that it doesn't matter where a text is split into pieces.

part of intake

proof fn cutting_first(text: [u8]) {
  spec (head, after) = (text.cut('\n').0, text.cut('\n').1)
  claim text.parts('\n') == [head] + if after is some(rest) { rest.parts('\n') } else { [] }

  cut_is(text, '\n')
  parts_join(head, '\n', after else [])
}

proof fn cutting_last(text: [u8]) {
  spec (before, after) = (text.cut_last('\n').0, text.cut_last('\n').1)
  claim text.parts('\n') == if after is some(tail) { before.parts('\n') + [tail] } else { [text] }

  if after is some(tail) { parts_join(before, '\n', tail) } else { parts_one(text, '\n') }
}

proof fn ending_line(finished: [[u8]], unfinished: [u8], head: [u8], rest: [[u8]]) {
  require not rest.is_empty()
  claim continued(finished + [unfinished], [head] + rest)
    == continued(finished + [unfinished + head] + [[]], rest)
}

proof fn texts_continue(first: [u8], second: [u8]) {
  claim (first + second).parts('\n') == continued(first.parts('\n'), second.parts('\n'))
  decreases first.size

  (head, after) = first.cut('\n')
  cut_is(first, '\n')
  cutting_first(first)
  if after is some(rest) {
    texts_continue(rest, second)
    prove first + second == head + ['\n'] + (rest + second)
    parts_join(head, '\n', rest + second)
  } else {
    line_continues(first, second)
  }
}

proof fn line_continues(line: [u8], text: [u8]) {
  require not line.has('\n')
  claim (line + text).parts('\n') == continued([line], text.parts('\n'))

  (head, after) = text.cut('\n')
  cut_is(text, '\n')
  cutting_first(text)
  parts_one(line + head, '\n')
  if after is some(rest) {
    prove line + text == (line + head) + ['\n'] + rest
    parts_join(line + head, '\n', rest)
  }
}

proof fn no_characters(lines: [[u8]], cell: Cell) {
  require every line in lines { not sheet.has_character(line) }
  claim characters_on(lines, cell) == []
}
