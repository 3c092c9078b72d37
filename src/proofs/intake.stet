// Shows that it doesn't matter where a text is split into pieces.

part of intake

proof fn cutting_first(text: [u8]) {
  spec (head, after) = (text.cut('\n').0, text.cut('\n').1)
  claim text.parts('\n') == [head] + if after is some(rest) { rest.parts('\n') } else { [] }
}

proof fn cutting_last(text: [u8]) {
  spec (before, after) = (text.cut_last('\n').0, text.cut_last('\n').1)
  claim text.parts('\n') == if after is some(tail) { before.parts('\n') + [tail] } else { [text] }
}

proof fn texts_continue(first: [u8], second: [u8]) {
  claim (first + second).parts('\n') == continued(first.parts('\n'), second.parts('\n'))
  decreases first.size

  (head, after) = first.cut('\n')
  if after is some(rest) {
    texts_continue(rest, second)
    parts_join(head, '\n', rest + second)
  }
}

proof fn mark_is_in_first_line(text: [u8]) {
  claim unmarked(text.parts('\n')) == without_mark(text).parts('\n')
}
