// Reads a sheet's text in pieces of any size, and cuts up its characters as they come.
//
// Once the cell is known, any core can `scan` a piece. The scans are then added in order, which is
// when the lines that were split between two pieces are read.

part proofs/intake

import ./bitmap { Canvas, Cell, max_side }
import ./cuttings { Batch, Cuttings }
import ./sheet {
  BadLine, Code, NoCharacters, Problem, byte_order_mark, characters_on, without_mark,
}

// A piece of this size, and what's made of it, stay in one core's cache.
pub const piece_size = 128 * 1024

pub type Intake {
  // This is none until the size line or the first character.
  given: Cuttings? = none,
  lines_read: Size = 0,
  finished: ProofOnly<List<List<u8>>> = proof_only([]),
  unfinished: List<u8> = [],
  // A bit for each code that has been read.
  codes: List<u64> = List.filled(sheet.max_code / 64 + 1, 0),
}
  claim (@lines_read == 0) == @finished.is_empty()
  claim if @given is some(given) {
    given.given() == characters_on(unmarked(@finished), given.cell)
  } else {
    every line in unmarked(@finished) { not sheet.has_character(line) }
  }

// The lines that it was given. The last one may go on.
pub spec fn Intake.lines(self) -> [[u8]] { @finished + [@unfinished] }

// A sheet's lines, without any byte order mark at the start of the first.
pub spec fn unmarked(lines: [[u8]]) -> [[u8]] {
  if lines.is_empty() { lines } else { [without_mark(lines[0])] + lines[1..] }
}

// What's in some whole lines, as far as the first mistake. They're numbered from 1.
type Findings {
  batch: Batch,
  codes: List<Sighting>,
  line_count: Size,
  mistake: BadLine?,
  lines: ProofOnly<List<List<u8>>>,
}
  claim if @mistake is none { @batch.given() == characters_on(@lines, @batch.cell) }
  claim if @mistake is none { @line_count == @lines.size }

data Sighting { code: Code, line: Size }

// `head` ends a line that an earlier piece began. `tail` begins one, or is none if `head` doesn't
// end.
pub type Scan { head: List<u8>, findings: Findings, tail: List<u8>? }

pub spec fn Scan.lines(self) -> [[u8]] {
  if @tail is some(tail) { [@head] + @findings.lines + [tail] } else { [@head] }
}

// The lines of two texts that are put together.
pub spec fn continued(first: [[u8]], second: [[u8]]) -> [[u8]] {
  if first.is_empty() or second.is_empty() { return first + second }
  first[..first.size - 1] + [first[first.size - 1] + second[0]] + second[1..]
}

// Whether these are the characters on some lines, in any order.
pub spec fn has_characters_of(given: Cuttings, lines: [[u8]]) -> Bool {
  is_permutation(given.given(), characters_on(lines, given.cell))
}

pub spec fn ends_in_half(lines: [[u8]], cell: Cell) -> Bool {
  lines.last() is some(line) and sheet.may_be_half(line, cell)
}

pub fn Intake.new() -> Intake {
  claim result.lines() == [[]]

  Intake {}
}

pub fn Intake.cell(self) -> Cell? { @given?.cell }

pub fn read_all(text: [u8]) -> Cuttings {
  claim if succeeds { has_characters_of(result, without_mark(text).parts('\n')) }
  claim if succeeds {
    not ends_in_half(without_mark(text).parts('\n'), result.cell)
  }

  var intake = Intake(), at = 0
  while at < text.size {
    end = min(at + piece_size, text.size)
    intake.add_text(text[at..end])
    proof texts_continue(text[..at], text[at..end])
    at = end
  }

  proof mark_is_in_first_line(text)
  intake.finish()
}

pub fn Intake.add_text(edit self, text: [u8]) {
  claim if succeeds { @lines() == continued((old self).lines(), text.parts('\n')) }

  var rest = text
  loop {
    // The lines so far, with those of the rest, are always the same.
    invariant continued(@lines(), rest.parts('\n'))
      == continued((old self).lines(), text.parts('\n'))

    if @cell() is some(cell) { return @add_scan(scan(rest, cell)) }

    (head, after) = rest.cut('\n')
    proof cutting_first(rest)
    @unfinished.extend(head)
    rest = after else return
    @end_line(had_lf: true)
  }
}

pub fn Intake.add_scan(edit self, found: Scan) {
  claim if succeeds { @lines() == continued((old self).lines(), found.lines()) }

  @unfinished.extend(found.head)
  tail = found.tail else return
  @end_line(had_lf: true)
  @add_findings(found.findings, found.findings.lines)
  @unfinished.extend(tail)
}

// Returns the characters in rising order of their codes.
pub fn Intake.finish(take self) -> Cuttings {
  claim if succeeds {
    has_characters_of(result, unmarked((old self).lines())) and result.count() > 0
  }

  claim if succeeds { not ends_in_half(unmarked((old self).lines()), result.cell) }
  claim if fails NoCharacters(_) {
    every line in unmarked((old self).lines()) { not sheet.has_character(line) }
  }

  var intake = self
  intake.end_line(had_lf: false)
  var given = take intake.given else fail NoCharacters {}
  if given.count() == 0 {
    proof sheet.none_is_missed(unmarked((old self).lines()), given.cell)
    fail NoCharacters {}
  }

  given.sort_by_code()
  given
}

fn Intake.end_line(edit self, had_lf: Bool) {
  claim if succeeds { @finished == (old self).lines() and @unfinished == [] }
  claim if succeeds and not had_lf and @given is some(given) {
    not ends_in_half(unmarked(@finished), given.cell)
  }

  written = replace(edit @unfinished, [])
  is_marked = @lines_read == 0 and written.starts_with(byte_order_mark)
  line = written[if is_marked { byte_order_mark.size } else { 0 }..]
  if @given is none {
    match sheet.kind_of(line) {
      :blank => return @skip(written)
      :run_on_comment => fail BadLine { number: @lines_read + 1, problem: :ends_in_cr }
      :size(cell) => {
        @skip(written)
        return @start(cell else fail BadLine { number: @lines_read, problem: :bad_size })
      }
      :character => @start(sheet.default_cell)
    }
  }

  var found = no_findings(@cell() else panic("the cell is known by now"))
  var rows = [u64(0); max_side]
  found.add_line(line, had_lf, edit rows)
  @add_findings(found, proof_only([written]))
}

fn Intake.skip(edit self, _line: [u8]) {
  proved require @given is none
  proved require every line in unmarked(@finished + [_line]) { not sheet.has_character(line) }
  claim @finished == old @finished + [_line]

  @lines_read += 1
  @finished = proof_only(@finished + [_line])
}

fn Intake.start(edit self, cell: Cell) {
  proved require @given is none

  @given = Cuttings(cell)
}

// `_written` is the lines that were found, with any byte order mark that was skipped.
fn Intake.add_findings(edit self, found: Findings, _written: ProofOnly<List<List<u8>>>) {
  proved require unmarked(@finished + _written) == unmarked(@finished) + found.lines
  claim if succeeds { @finished == old @finished + _written }

  for seen in found.codes {
    edit word = @codes[seen.code / 64]
    bit = u64(1) << (seen.code % 64)
    if word & bit != 0 {
      fail BadLine { number: @lines_read + seen.line, problem: :repeated_code }
    }

    word |= bit
  }

  if found.mistake is some(bad) { fail BadLine { ..bad, number: @lines_read + bad.number } }
  @lines_read += found.line_count
  edit given = @given else panic("nothing is scanned until the cell is known")
  given.add(found.batch)
  @finished = proof_only(@finished + _written)
}

pub fn scan(text: [u8], cell: Cell) -> Scan {
  claim result.lines() == text.parts('\n')

  proof if text.cut('\n').1 is some(after) { cutting_last(after) }
  (head, some(rest)) = text.cut('\n')
    else return Scan { head: text, findings: no_findings(cell), tail: none }
  (lines, some(tail)) = rest.cut_last('\n')
    else return Scan { head, findings: no_findings(cell), tail: copy rest }
  Scan { head, findings: read_lines(lines, cell), tail: copy tail }
}

fn no_findings(cell: Cell) -> Findings {
  Findings { batch: Batch(cell), codes: [], line_count: 0, mistake: none, lines: proof_only([]) }
}

fn read_lines(text: [u8], cell: Cell) -> Findings {
  claim result.lines == text.parts('\n')

  var found = no_findings(cell), rows = [u64(0); max_side]
  for line in text.split('\n') { found.add_line(line, had_lf: true, edit rows) }

  found
}

// Lines after the first mistake aren't read. `rows` is scratch space.
inline fn Findings.add_line(edit self, line: [u8], had_lf: Bool, edit rows: Canvas) {
  claim @lines == old @lines + [line]
  claim if @mistake is none and not had_lf { not sheet.may_be_half(line, @batch.cell) }

  if @mistake is none {
    @line_count += 1
    read = sheet.read_character(line, had_lf, @batch.cell, edit rows) catch problem {
      @mistake = BadLine { number: @line_count, problem }
      none
    }

    if read is some((code, width)) {
      @codes.push(Sighting { code, line: @line_count })
      @batch.add(code, width, rows)
    }
  }

  @lines = proof_only(@lines + [line])
}
