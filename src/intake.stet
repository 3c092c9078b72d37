// Reads a sheet's text in pieces of any size, and cuts up its characters as they come.
//
// Once the cell is known, any core can `scan` a piece. The scans are then added in order, which is
// when the lines that were split between two pieces are read.

import ./bitmap { Cell, max_side }
import ./cuttings { Batch, Cuttings }
import ./sheet { BadLine, Code, Problem }

// A piece of this size, and what's made of it, stay in one core's cache.
pub const piece_size = 128 * 1024

pub type Intake {
  // This is none until the size line or the first character.
  given: Cuttings? = none,
  lines_read: Size = 0,
  unfinished: List<u8> = [],
  // A bit for each code that has been read.
  codes: List<u64> = List.filled(sheet.max_code / 64 + 1, 0),
}

// What's in some whole lines, as far as the first mistake. They're numbered from 1.
type Findings { batch: Batch, codes: List<Sighting>, line_count: Size, mistake: BadLine? }

data Sighting { code: Code, line: Size }

// `head` ends a line that an earlier piece began. `tail` begins one, or is none if `head` doesn't
// end.
pub type Scan { head: List<u8>, findings: Findings, tail: List<u8>? }

pub fn Intake.new() -> Intake { Intake {} }

pub fn Intake.cell(self) -> Cell? { @given?.cell }

pub fn read_all(text: [u8]) -> Cuttings {
  var intake = Intake()
  for piece in text.chunks(piece_size) { intake.add_text(piece) }
  intake.finish()
}

pub fn Intake.add_text(edit self, text: [u8]) {
  var rest = text
  loop {
    if @cell() is some(cell) { return @add_scan(scan(rest, cell)) }

    (head, after) = rest.cut('\n')
    @unfinished.extend(head)
    rest = after else return
    @end_line()
  }
}

pub fn Intake.add_scan(edit self, found: Scan) {
  @unfinished.extend(found.head)
  tail = found.tail else return
  @end_line()
  @add_findings(found.findings)
  @unfinished.extend(tail)
}

// Returns the characters in rising order of their codes.
pub fn Intake.finish(take self) -> Cuttings {
  var intake = self
  intake.end_line()
  var given = intake.given.take() else Cuttings(sheet.default_cell)
  given.sort_by_code()
  given
}

fn Intake.end_line(edit self) {
  line = replace(edit @unfinished, [])
  if @given is none {
    match sheet.kind_of(line) {
      :blank => {
        @lines_read += 1
        return
      }
      :size(cell) => {
        @lines_read += 1
        @given = Cuttings(cell else fail BadLine { number: @lines_read, problem: :bad_size })
        return
      }
      :character => @given = Cuttings(sheet.default_cell)
    }
  }

  @add_findings(read_lines(line, @cell() else panic("the cell is known by now")))
}

fn Intake.add_findings(edit self, found: Findings) {
  for seen in found.codes {
    edit word = @codes[seen.code / 64]
    bit = u64(1) << (seen.code % 64)
    if word & bit != 0 {
      fail BadLine { number: @lines_read + seen.line, problem: :repeated_code }
    }

    word |= bit
  }

  if found.mistake is some(bad) { fail BadLine { ..bad, number: @lines_read + bad.number } }
  @lines_read += found.line_count
  edit given = @given else panic("nothing is scanned until the cell is known")
  given.add(found.batch)
}

pub fn scan(text: [u8], cell: Cell) -> Scan {
  (head, some(rest)) = text.cut('\n')
    else return Scan { head: text, findings: no_findings(cell), tail: none }
  (lines, some(tail)) = rest.cut_last('\n')
    else return Scan { head, findings: no_findings(cell), tail: copy rest }
  Scan { head, findings: read_lines(lines, cell), tail: copy tail }
}

fn no_findings(cell: Cell) -> Findings {
  Findings { batch: Batch(cell), codes: [], line_count: 0, mistake: none }
}

fn read_lines(text: [u8], cell: Cell) -> Findings {
  var found = no_findings(cell), rows = [u64(0); max_side]
  for line in text.split('\n') {
    found.line_count += 1
    read = sheet.read_character(line, cell, edit rows) catch problem {
      found.mistake = BadLine { number: found.line_count, problem }
      return found
    }

    code = read else continue
    found.codes.push(Sighting { code, line: found.line_count })
    found.batch.add(code, rows)
  }

  found
}
