import ./pictures { narrowed, noisy_sheet, parse, picture }
import ./plain/sheet as plain_sheet

test "the highest bit is the leftmost pixel, and codes are put in order" {
  sheet = parse("# A comment\r\nsize 9x2\r\n\r\n4e00:8080c000\n41:00000000")
  expect sheet.cell == Cell { width: 9, height: 2 }
  expect sheet.characters.map(character => character.code) == [0x41, 0x4E00]
  expect sheet.characters[1].rows == picture("#.......# ##.......")
  expect sheet.to_text() == "size 9x2\n0041:00000000\n4E00:8080C000\n".bytes
}

test "a sheet needs a character, even if that has no ink" {
  expect parse(
    each("", "\n \r\n", "# 41:00", "size 8x1", "#\nsize 8x1\n\n#\n")
  ) fails NoCharacters {}
  expect parse("20:{"0".repeat(64)}") == Sheet {
    cell: Cell { width: 16, height: 16 },
    characters: [Character { code: 0x20, width: 16, rows: List.filled(16, 0) }],
  }
}

test "a sheet reads back as it was written" (cell: Cell, seed: u32) {
  noise = noisy_sheet(cell, 3, seed)
  sheet = each(noise, narrowed(noise, seed))
  expect parse(sheet.to_text()) == sheet
  expect plain_sheet.parse(sheet.to_text()).to_text() == sheet.to_text()
}

test "a byte order mark is only skipped if it's the first three bytes" {
  mark = "\u{FEFF}"
  expect parse(each("{mark}{mark}size 8x1", " {mark}size 8x1")) fails BadLine {
    number: 1,
    problem: :bad_code,
  }

  expect parse(concat([mark.bytes[..each(1, 2)], "size 8x1"])) fails BadLine {
    number: 1,
    problem: :bad_code,
  }

  expect parse("{each("", mark, "#", "size 8x1")}\n{mark}41:00") fails BadLine {
    number: 2,
    problem: :bad_code,
  }

  expect parse("size 8x1\n# {mark}\n41:00") == parse("size 8x1\n41:00")
}

test "each mistake is reported with its line" {
  expect parse(each("size 0x8", "size 8x65", "size 8")) fails BadLine {
    number: 1,
    problem: :bad_size,
  }

  expect parse("size 8x1\nsize 8x1") fails BadLine { number: 2, problem: :late_size }
  expect parse("1:{"0".repeat(64)}\nsize 8x1") fails BadLine { number: 2, problem: :late_size }
  expect parse(each("110000:00", ":00", "41", "-1:00")) fails BadLine {
    number: 1,
    problem: :bad_code,
  }

  expect parse("size 8x1\n41:00\n0041:00") fails BadLine { number: 3, problem: :repeated_code }
  expect parse("size 8x1\n# A\r41:00") fails BadLine { number: 2, problem: :ends_in_cr }
  expect parse("size 8x1\n41:000") fails BadLine { number: 2, problem: :wrong_length }
  expect parse("size 8x1\n41:0G") fails BadLine { number: 2, problem: :not_hex }
  expect parse("size 7x1\n41:01") fails BadLine { number: 2, problem: :ink_in_padding }
}

test "a line may give a width, and its rows are padded to whole bytes of that" {
  sheet = parse("size 10x2\n41/08:8101\n42/9:80800000\n43/10:00408000\n44/1:0080")
  expect sheet.characters.map(character => character.width) == [8, 9, 10, 1]
  expect sheet.characters[0].rows == picture("#......# .......#")
  expect sheet.to_text()
    == "size 10x2\n0041/8:8101\n0042/9:80800000\n0043:00408000\n0044/1:0080\n".bytes
}

test "a bad width is reported with its line" {
  width = each("", "0", "11", "65", "-1", "+2", " 2", "2 ", "A", "2/2", "99999999999999999999")
  expect parse("size 10x1\n41/{width}:00") fails BadLine { number: 2, problem: :bad_width }
}

test "a bitmap has to suit its own width" {
  expect parse("size 10x1\n{each("41/8:0000", "41/9:00", "41/2:")}") fails BadLine {
    number: 2,
    problem: :wrong_length_for_width,
  }

  expect parse("size 10x1\n{each("41/2:20", "41/9:0040")}") fails BadLine {
    number: 2,
    problem: :ink_beyond_width,
  }

  expect parse("size 10x1\n41/2:00\n41:0000") fails BadLine { number: 3, problem: :repeated_code }
  expect parse("size 10x1\n/2:00") fails BadLine { number: 2, problem: :bad_code }
}

test "in a 16x16 sheet, 32 digits with no width are 8 wide" {
  half = "3C".repeat(16)
  sheet = parse("{each("", "size 16x16\n")}41:{half}{each("\n", "\r\n", "\n# The end")}")
  expect sheet.characters == [Character { code: 0x41, width: 8, rows: List.filled(16, 0x3C) }]
  expect sheet.to_text() == "size 16x16\n0041:{half}\n".bytes
  expect parse("41/8:{half}") == sheet
}

test "no other cell or width has that rule" {
  half = "3C".repeat(16)
  expect parse("size {each("15x16", "17x16", "16x15", "16x32")}\n41:{half}\n") fails BadLine {
    number: 2,
    problem: :wrong_length,
  }

  expect parse("41/16:{half}\n") fails BadLine { number: 1, problem: :wrong_length_for_width }
  expect parse("size 16x8\n41:{half}\n").characters[0].width == 16
  for text in ["size 15x16\n0041/8:{half}\n", "size 16x16\n0041/7:{half}\n"] {
    expect parse(text).to_text() == text.bytes
  }
}

test "such a line is refused if it's the last and has no LF" {
  expect parse(
    "{each("#", "size 16x16")}\n41:{"3C".repeat(16)}{each("", "\r", " ")}"
  ) fails BadLine { number: 2, problem: :wrong_length }
}
