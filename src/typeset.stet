// Sets a text in a font, as strips that are as high as the cell.

import ./bitmap { max_side }
import ./painter { Painter }
import ./sheet { Code, code_text }
import ./view
import ./wrap { Letter, Limit }

pub type Fault = not_utf8 | no_such_character(Code) | too_wide(Code, Limit)
pub data BadText { line: Int, fault: Fault }

BadText is Shown {
  fn text(self) -> LogLine {
    match @fault {
      :not_utf8 => "line {@line}: the text isn't UTF-8"
      :no_such_character(code) => "line {@line}: the font has no character U+{code_text(code)}"
      :too_wide(code, limit) => "line {@line}: U+{code_text(code)} is wider than {limit} pixels"
    }
  }
}

// A text that has no fault, with each of its characters drawn once. Its lines are only wrapped
// if it has a limit.
pub type Page {
  text: [u8],
  limit: Limit?,
  height: Int,
  letters: Map<Code, Letter>,
  rows: List<u64>,
}

// Fails at the text's earliest fault, or at a damaged character if that comes first.
pub fn Page.new(painter: Painter, text: [u8], limit: Limit?) -> Page {
  var page = Page { text, limit, height: painter.font.cell.height, letters: Map(), rows: [] }
  var number = 0
  each_line(text, line => {
    number += 1
    page.draw_letters(painter, line) catch Fault(fault) { fail BadText { line: number, fault } }
  })

  page
}

// Returns the code of each different character in the text, in rising order.
pub fn Page.codes(self) -> List<Code> { @letters.keys().sorted() }

fn each_line<E>(text: [u8], visit: fn([u8]) fails E) {
  var rest = text.strip_prefix(sheet.byte_order_mark) else text
  while not rest.is_empty() {
    (line, some(after)) = rest.cut('\n') else return visit(rest)
    visit(line.strip_suffix("\r") else line)
    rest = after
  }
}

fn Page.draw_letters(edit self, painter: Painter, line: [u8]) {
  var canvas = [u64(0); max_side], at = 0
  while at < line.size {
    (character, size) = line.decode_char(at) else fail Fault.not_utf8
    at += size
    code = Int(character)
    if @letters.has(code) { continue }

    width = painter.draw(code, edit canvas) else fail Fault.no_such_character(code)
    if @limit is some(limit) and width > limit { fail Fault.too_wide(code, limit) }
    @letters[code] = Letter { code: u32(code), width: u8(width), first_row: u32(@rows.size) }
    @rows.extend(canvas[..@height])
  }
}

// Passes the strips' text to `add`, a piece at a time.
pub fn Page.print<E>(self, add: fn([u8]) fails E) {
  each_line(@text, line => {
    letters = @letters_of(line)
    limit = @limit else return @print_strip(letters, add)
    for strip in wrap.wrap(letters, limit) { @print_strip(letters[strip.start..strip.end], add) }
  })
}

fn Page.letters_of(self, line: [u8]) -> List<Letter> {
  characters = (line.utf8() else panic("the text has no fault")).char_list()
  characters.map(character => @letters.get(Int(character)) else panic("they've all been drawn"))
}

// A strip may be of any length, so it's never held whole, as pixels or as text.
fn Page.print_strip<E>(self, strip: [Letter], add: fn([u8]) fails E) {
  var piece = ""
  for y in 0..@height by 2 {
    // As in `draw`, a line stops at its last ink.
    if strip.find_last_where(letter => @pair(letter, y).any(row => row != 0)) is some(last) {
      for i, letter in strip[..=last] {
        piece.clear()
        view.add_blocks(@pair(letter, y), Int(letter.width), edit piece)
        add(if i == last { piece.trim_end() } else { piece })
      }
    }

    add("\n")
  }
}

// Returns the rows that one line of text shows. The last line may have just one.
fn Page.pair(self, letter: Letter, y: Int) -> [u64] {
  @rows[letter.first_row + y..letter.first_row + min(y + 2, @height)]
}
