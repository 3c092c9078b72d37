// The command line. This is the only module that touches files.

import cli
import cores
import io
import ./cuttings { Cuttings }
import ./design { DepthLimit, Design }
import ./fields { Damaged }
import ./font { Font }
import ./intake { Intake, piece_size }
import ./invent
import ./nesting
import ./pack
import ./painter { Painter }
import ./report
import ./sheet { Code }
import ./stopwatch
import ./subset
import ./typeset { Page }
import ./unpack
import ./view
import ./wrap { Limit }

// Compresses a bitmap font without loss, by finding the parts that its characters share.
type Command =
  | invent(Invent)  // make up a sheet of characters
  | pack(sheet: cli.File, Pack)  // compress a sheet into a font
  | unpack(font: cli.File, Unpack)  // turn a font back into a sheet
  | draw(font: cli.File, code: CodePoint)  // show one character
  | text(font: cli.File, file: cli.File, Typeset)  // show a UTF-8 text in the font
  | subset(font: cli.File, file: cli.File, Subset)  // make a font of just a text's characters
  | explain(font: cli.File, code: CodePoint)  // show how one character is built
  | info(font: cli.File)  // say where the font's bytes go
  | parts(font: cli.File)  // list the bits that each part saves and occupies
  | time(font: cli.File)  // measure how long a character takes to draw

data Invent {
  count: invent.Count = 30_000,  // how many characters
  size: invent.CellSide = 32,    // their width and height in pixels
  seed: Int = 1,                 // which script to invent
  out: cli.File?,                // where to write the sheet, if not to standard output
}

data Pack {
  out: cli.File,          // where to write the font
  depth: DepthLimit = 4,  // how deep parts may nest
}

data Unpack {
  out: cli.File?,  // where to write the sheet, if not to standard output
}

data Typeset {
  width: Limit?,  // wrap each line into strips of at most N pixels
}

data Subset {
  out: cli.File,  // where to write the smaller font
}

Command is cli.Cli
Invent is cli.Cli { out as "-o --out" }
Pack is cli.Cli { out as "-o --out" }
Unpack is cli.Cli { out as "-o --out" }
Typeset is cli.Cli { width as "--width N" }
Subset is cli.Cli { out as "-o --out" }

// A code in hex, with or without "U+".
type CodePoint { code: Code }

CodePoint is Shown {
  fn text(self) -> Text { "U+{sheet.code_text(@code)}" }
}

CodePoint is FromText {
  misfit = "must be a code point in hex, such as U+4E00"

  fn read(text: Str) -> CodePoint? {
    CodePoint { code: try sheet.parse_code(text.upper_ascii().trim_prefix("U+")) }
  }
}

// Where a command's answer goes.
type Output = standard | file(cli.File)

// Takes an `--out` that may be left out.
fn Output.new(out: cli.File?) -> Output {
  if out is some(file) { :file(file) } else { :standard }
}

// Names the output as `io.save_or_print` does.
fn Output.path(self) -> Path? {
  match self {
    :standard => none
    :file(file) => file.path()
  }
}

type Refusal = no_such_character(Code) | output_is_input

Refusal is Shown {
  fn text(self) -> LogLine {
    match self {
      :no_such_character(code) => "the font has no character U+{sheet.code_text(code)}"
      :output_is_input => "the output would overwrite the input"
    }
  }
}

fn main() -> u8 {
  command = cli.read<Command>("charparts") catch e { return cli.report(e) }
  run(command) catch e { return io.report(1, "charparts: {e}") }
  0
}

// Whether a file has been compared with this output, or with standard output if it's none.
spec fn was_compared(path: Path, out: Path?) -> Bool {
  any refuse_to_overwrite(input, compared) returned _ {
    input.path() == path and match compared {
      :standard => out is none
      :file(file) => out == file.path()
    }
  }
}

fn run(command: Command) {
  // Nothing is printed or saved until each file that was read has been compared with that output.
  claim before io.save_or_print(out, _) {
    (every io.read(path, _) returned _ { was_compared(path, out) })
      and every read_sheet(path) returned _ { was_compared(path, out) }
  }

  claim never uses files except [refuse_to_overwrite, io.read, read_sheet, io.save_or_print]
  claim never uses Stdout except [io.save_or_print]

  match command {
    :invent(options) =>
      write(Output(options.out), invent.invent(options.count, options.size, options.seed).to_text())
    :pack(file, options) => pack_file(file, :file(options.out), options.depth)
    :unpack(file, options) => unpack_file(file, Output(options.out))
    :draw(file, point) => print_from(file, packed => draw(packed, point.code))
    :text(file, text, options) => print_text(file, text, options.width)
    :subset(file, text, options) => subset_file(file, text, :file(options.out))
    :explain(file, point) => print_from(file, packed => explain(packed, point.code))
    :info(file) => print_from(file, packed => report.summary(design_of(packed)))
    :parts(file) => print_from(file, packed => report.parts(design_of(packed)))
    :time(file) => print_from(file, packed => stopwatch.time_drawing(packed))
  }
}

fn draw(packed: Font, code: Code) -> List<Text> {
  drawn = unpack.character_of(packed, code) else fail Refusal.no_such_character(code)
  view.blocks(drawn.rows, drawn.width)
}

fn explain(packed: Font, code: Code) -> List<Text> {
  _ = draw(packed, code)  // This refuses a character that's missing or damaged.
  written = design_of(packed)
  index = written.recipes.codes.find(u32(code)) else panic("it was just drawn")
  report.explain(written, written.recipes.marks_of(index), written.width_of(index))
}

fn design_of(packed: Font) -> Design {
  written = unpack.to_design(packed)
  if not nesting.is_within_limit(written.parts, written.depth_limit) { fail Damaged.too_deep }
  written
}

fn pack_file(input: cli.File, out: Output, depth_limit: DepthLimit) {
  // The output isn't touched until the whole sheet has been accepted and packed.
  claim before write(_, bytes) { last pack.pack returned packed and bytes == packed }
  claim never uses files except [refuse_to_overwrite, read_sheet, write]

  refuse_to_overwrite(input, out)
  write(out, pack.pack(read_sheet(input.path()), depth_limit))
}

// A long file is read on all cores. Anything else is read whole, as is a file that changes
// meanwhile.
fn read_sheet(path: Path) -> Cuttings {
  claim if succeeds { result.count() > 0 }

  if io.stat(path) is some(found) and found.kind is :file and found.size > piece_size {
    file = io.open(path)
    {
      return file.fail_if_changed(() => read_in_pieces(file))
    } catch io.Error { reason: :changed, .. } {}
  }

  intake.read_all(io.read(path))
}

fn read_in_pieces(file: io.File) -> Cuttings {
  size = file.size()
  var reading = Intake(), at = 0
  while at < size and reading.cell() is none {
    text = read_piece(file, at, min(at + header_piece_size, size))
    reading.add_text(text)
    at += text.size
  }

  cell = reading.cell() else return reading.finish()
  cores
    .fold(
      List.filled_by((size - at).ceil_div(piece_size), i => at + i * piece_size),
      :in_order,
      reading,
      start => intake.scan(read_piece(file, start, min(start + piece_size, size)), cell),
      (edit so_far, take found) => so_far.add_scan(found),
    )
    .finish()
}

// Only one core can work until the cell is known.
const header_piece_size = 4096

fn read_piece(file: io.File, start: Int, end: Int) -> List<u8> {
  file.read_exact(start, end - start) else fail file.error(:changed)
}

fn unpack_file(font_file: cli.File, out: Output) {
  with_font(font_file, out, packed => {
    painter = Painter(packed)

    // The output may be a pipe, where half a sheet would look like a whole one.
    unpack.verify(painter)
    io.save_or_print(out.path(), add => unpack.print(painter, add))
  })
}

fn print_text(font_file: cli.File, text_file: cli.File, limit: Limit?) {
  out = Output.standard
  with_font(font_file, out, text_file: text_file, packed => {
    painter = Painter(packed)
    text = io.read(text_file.path())

    // Every fault is found before anything is printed.
    page = Page(painter, text, limit)
    io.save_or_print(out.path(), add => page.print(add))
  })
}

fn subset_file(font_file: cli.File, text_file: cli.File, out: Output) {
  // The output isn't touched until the subset has been made.
  claim before write(_, bytes) { last subset.subset returned made and bytes == made }
  claim never uses files except [refuse_to_overwrite, io.read, write]

  with_font(font_file, out, text_file: text_file, packed => {
    painter = Painter(packed)
    write(out, subset.subset(painter, io.read(text_file.path())))
  })
}

fn print_from<E>(font_file: cli.File, describe: fn(Font) -> List<Text> fails E) {
  out = Output.standard
  with_font(font_file, out, packed => {
    lines = describe(packed)
    io.save_or_print(out.path(), add => for line in lines { add("{line.trim_end()}\n") })
  })
}

// Reads a command's font and opens it. Before that, it makes sure that the output is neither the
// font nor any text that the command will read.
fn with_font<E>(
  font_file: cli.File,
  out: Output,
  text_file: cli.File? = none,
  answer: fn(Font) fails E,
) {
  refuse_to_overwrite(font_file, out)
  if text_file is some(file) { refuse_to_overwrite(file, out) }
  bytes = io.read(font_file.path())
  answer(font.open(bytes))
}

fn refuse_to_overwrite(input: cli.File, out: Output) {
  is_output = match out {
    :standard => is_printed_to(input)
    :file(file) => io.is_same_file(input.path(), file.path())
  }

  if is_output { fail Refusal.output_is_input }
}

// Whether this is an ordinary file, and standard output leads to it. A terminal may be both read
// and printed to. A name that can't be looked up is reported when it's read, after the other input
// has been checked.
fn is_printed_to(input: cli.File) -> Bool {
  {
    output = io.stat("/dev/stdout") else return false
    output.kind is :file and io.stat(input.path()) is some(found) and found.is_same_file(output)
  } catch io.Error(_) {
    false
  }
}

fn write(out: Output, bytes: [u8]) { io.save_or_print(out.path(), add => add(bytes)) }
