import random
import ./pictures { joined, narrowed, noisy_sheet }
import ./plain/sheet as plain_sheet

// Reads the text in pieces of this size. Returns the sheet as it would be unpacked, or the mistake.
fn outcome(text: [u8], size: Int) -> Text {
  {
    var intake = Intake()
    for piece in text.chunks(size) { intake.add_text(piece) }
    joined(intake.finish()).to_text().utf8_lossy()
  } catch e {
    "{e}"
  }
}

fn plain_outcome(text: [u8]) -> Text {
  plain_sheet.parse(text).to_text().utf8_lossy() catch e { "{e}" }
}

test "it doesn't matter where the text is split" {
  text = each(
    "\n# A comment\r\n size 9x2\r\n\r\n4e00:8080c000\n\n41:00000000\n",
    "1:{"0f".repeat(32)}\n# No size\n0:{"80".repeat(32)}",
    "size 4x1\n41:F0\n42:F0\n\n41:00\nsize 4x1\n",
    "size 12x1\n41/10:8040\n42/2:C0\n43:FFF0\n44/12:0010",
    "# Only a comment\nsize 4x",
  )
  expect outcome(text, each(1..20)) == plain_outcome(text)
}

test "every byte is a digit or a mistake, as in the plain version" {
  var text = concat(["size 14x40\n41:", "00".repeat(80)])
  text[each(14, 17, 173)] = u8(each(0..256))
  expect outcome(text, 100) == plain_outcome(text)
}

test "a sheet with random mistakes is read as in the plain version" (cell: Cell, seed: u32) {
  var rng = random.new(seed), text = noisy_sheet(cell, 4, seed).to_text()
  for _ in 0..rng.below(4) { text[rng.below(text.size)] = "01Ff9g:# \n"[rng.below(10)] }
  expect outcome(text, rng.between(1, text.size)) == plain_outcome(text)
}

test "a sheet with widths and random mistakes is read as in the plain version" (
  cell: Cell,
  seed: u32,
) {
  var rng = random.new(seed), text = narrowed(noisy_sheet(cell, 4, seed), seed).to_text()
  for _ in 0..rng.below(4) { text[rng.below(text.size)] = "018F/g:# \n"[rng.below(10)] }
  expect outcome(text, rng.between(1, text.size)) == plain_outcome(text)
}

test "a sheet that's cut short anywhere is refused, or has only whole characters" {
  half = "3C".repeat(16)
  text = "size 16x16\n0041:{half}\n0042:{half}{half}\n0043/7:{half}\n0044/15:{half}{half}\n"
  size = each(1, 32, 37, 1000)
  expect outcome(text, size) == text
  for end in "size 16x16\n0".size..text.size {
    read = outcome(text[..end], size)
    expect read.starts_with("line ") or text.starts_with(read)
    expect read == plain_outcome(text[..end])
  }
}

table LineEnd | text: Str {
  lf          | "\n"
  cr_lf       | "\r\n"
  cr          | "\r"
}

// A line as its author sees it in an editor.
data Line { content: Content, end: LineEnd }
type Content = character | comment | commented_out | blank

test "however lines end, a sheet is read whole or refused" (lines: List<Line>, seed: u32) {
  var text = "", whole = "size 16x16\n"
  for code, line in lines {
    character = "{code.hex(4).upper_ascii()}:{"3C".repeat(32)}"
    if line.content is :character { whole.add("{character}\n") }
    text.add(match line.content {
      :character => character
      :comment => "# A comment"
      :commented_out => " #{character}"
      :blank => ""
    })

    text.add(line.end.text)
  }

  read = outcome(text, 1 + Int(seed % 200))
  has_characters = lines.any(line => line.content is :character)
  may_be_refused = lines.any(line => line.end is :cr)
  if not (may_be_refused and read.starts_with("line ")) {
    expect read == if has_characters { whole } else { "the sheet has no characters" }
  }

  expect read == plain_outcome(text)
}

// Lines of every kind, good and bad.
table Sample | text: Str {
  blank      | ""
  indented   | " # A comment"
  comment    | "# A comment"
  size       | "size 4x1"
  bad_size   | "size 4x"
  small      | "41:F0"
  large      | "42:3C3C3C3C3C3C3C3C3C3C3C3C3C3C3C3C3C3C3C3C3C3C3C3C3C3C3C3C3C3C3C3C"
  half       | "44:3C3C3C3C3C3C3C3C3C3C3C3C3C3C3C3C"
  narrow     | "45/2:C0"
  not_hex    | "43:G0"
}

test "a byte order mark at the start never changes the answer" (
  lines: List<(Sample, LineEnd)>,
  last: Sample,
  seed: u32,
) {
  var text = ""
  for (sample, end) in lines { text.add("{sample.text}{end.text}") }
  text.add(last.text)

  // The small pieces split the mark itself.
  size = each(1, 2, 3, 4 + Int(seed % 200))
  expect outcome("\u{FEFF}{text}", size) == outcome(text, size)
  expect plain_outcome("\u{FEFF}{text}") == outcome(text, size)
}
