// Shows that it doesn't matter where a text is split into pieces.

part of intake

proof fn cutting_first(text: [u8]) {
  spec (head, after) = (text.cut('\n').0, text.cut('\n').1)
  claim text.parts('\n') == [head] + if after is some(rest) { rest.parts('\n') } else { [] }
}

proof fn cutting_last(text: [u8]) {
  spec (before, after) = (text.cut_last('\n').0, text.cut_last('\n').1)
  claim text.parts('\n') == if after is some(tail) { before.parts('\n') + [tail] } else { [text] }
}

proof fn texts_continue(first: [u8], second: [u8]) {
  claim (first + second).parts('\n') == continued(first.parts('\n'), second.parts('\n'))
  decreases first.size

  (head, after) = first.cut('\n')
  if after is some(rest) {
    texts_continue(rest, second)
    parts_join(head, '\n', rest + second)
  } else {
    line_continues(first, second)
  }
}

proof fn line_continues(line: [u8], text: [u8]) {
  require not line.has('\n')
  claim (line + text).parts('\n') == continued([line], text.parts('\n'))

  (head, after) = text.cut('\n')
  if after is some(rest) { prove line + text == (line + head) + ['\n'] + rest }
}

proof fn more_lines(lines: [[u8]], more: [[u8]]) {
  claim unmarked(lines + more)
    == unmarked(lines) + if lines.is_empty() { unmarked(more) } else { more }
}

proof fn mark_is_in_first_line(text: [u8]) {
  claim unmarked(text.parts('\n')) == without_mark(text).parts('\n')

  cutting_first(text)
  if text.starts_with(byte_order_mark) { line_continues(byte_order_mark, without_mark(text)) }
}
