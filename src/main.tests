// These tests run the real main on a simulated machine.
import codec
import server/scenarios {
  CommandResult, check_all_or_nothing, read_file, read_file_bytes, run_command, write_file,
}
import ./bitmap { Cell }
import ./designs { font_of_a }
import ./pictures { patch_of }
import ./plain/design as plain { Recipe, pixel, place }
import ./plain/writer

const small_sheet = "size 4x4\n0041:6090F090\n0049:E04040E0\n"

// Runs commands on a machine that has a small sheet and its font.
fn with_tool(scene: fn()) {
  scenarios.run(
    main,
    autostart: false,
    files: [("small.hex", small_sheet), ("zero.txt", "\u{0}")],
    () => {
      expect run_command("pack small.hex -o small.font") == CommandResult {}
      scene()
    },
  )
}

fn refused(message: Str) -> CommandResult {
  CommandResult { exit_code: 1, stderr: "charparts: {message}\n" }
}

test "invent prints a sheet, or saves it" with scenarios {
  with_tool(() => {
    printed = run_command("invent --count 2 --size 16").stdout
    expect printed.starts_with("size 16x16\nF0000:") and printed.lines().size == 3
    expect run_command("invent --count 2 --size 16 -o saved") == CommandResult {}
    expect read_file("saved") == printed
    expect run_command("invent --count 0") == CommandResult { stdout: "size 32x32\n" }
    expect run_command("invent --size 65").exit_code == 2
  })
}

test "a packed font unpacks to its sheet, and draws each character" with scenarios {
  with_tool(() => {
    expect run_command("unpack small.font") == CommandResult { stdout: small_sheet }
    expect run_command("draw small.font U+0041") == CommandResult { stdout: "▄▀▀▄\n█▀▀█\n" }
    expect run_command("draw small.font 49") == CommandResult { stdout: "▀█▀\n▄█▄\n" }
  })
}

const mixed_sheet = """
  size 10x4
  4E8C/10:7F0000000000FF80
  6f/4:00e0a0e0
  0069/2:80008080
  0020/2:00000000
  4E00:0000FF8000000000
  """

test "characters keep their widths, which are only written where they're needed" with scenarios {
  with_mixed_font(() => {
    expect run_command("unpack mixed.font").stdout
      == "size 10x4\n0020/2:00000000\n0069/2:80008080\n006F/4:00E0A0E0\n4E00:0000FF8000000000\n4E8C:7F0000000000FF80\n"
    expect run_command("info mixed.font").stdout
      .contains(" 14 bytes as plain bitmaps: 5 characters of up to 10x4\n")

    write_file("spill.hex", "size 10x4\n006F/4:00E0A0E0\n0069/2:8000A080\n")
    expect run_command("pack spill.hex -o spill.font")
      == refused("line 3: the bitmap has a pixel beyond its width")
  })
}

// Runs commands on a machine that also has mixed.font.
fn with_mixed_font(scene: fn()) {
  with_tool(() => {
    write_file("mixed.hex", mixed_sheet)
    expect run_command("pack mixed.hex -o mixed.font") == CommandResult {}
    scene()
  })
}

test "text sets each line as a strip" with scenarios {
  strips = [
    "  ▀ ▄▄▄   ▄▄▄▄▄▄▄▄▄  ▀▀▀▀▀▀▀\n  █ █▄█             ▄▄▄▄▄▄▄▄▄\n",
    "\n\n",
    "▄▄▄ ▀\n█▄█ █\n",
  ]

  with_mixed_font(() => {
    write_file("plain.txt", "\u{FEFF} io 一二\r\n\r\noi")
    expect run_command("text mixed.font plain.txt") == CommandResult { stdout: strips.join("") }
    write_file("one.txt", "二")
    expect run_command("text mixed.font one.txt") == run_command("draw mixed.font 4E8C")
    write_file("bad.txt", "io\noi B一\n")
    expect run_command("text mixed.font bad.txt")
      == refused("line 2: the font has no character U+0042")
    expect run_command("text mixed.font missing") == refused("\"missing\": no such file or folder")
  })
}

test "text wraps its lines to a width" with scenarios {
  strips = [
    "▀     ▄▄▄ ▀\n█     █▄█ █\n",
    "▄▄▄ ▄▄▄ ▄▄▄ ▀\n█▄█ █▄█ █▄█ █\n",
    "▄▄▄▄▄▄▄▄▄ ▄▄▄\n          █▄█\n",
    " ▀▀▀▀▀▀▀\n▄▄▄▄▄▄▄▄▄\n",
    "▄▄▄ ▄▄▄ ▄▄▄\n█▄█ █▄█ █▄█\n",
    "▄▄▄ ▄▄▄\n█▄█ █▄█\n",
    "\n\n",
    "▀   ▄▄▄\n█   █▄█\n",
    "▄▄▄▄▄▄▄▄▄\n\n",
  ]

  with_mixed_font(() => {
    write_file("long.txt", " i  oi oooi一o二 ooooo \n  \ni o一\n")
    expect run_command("text mixed.font long.txt --width 14")
      == CommandResult { stdout: strips.join("") }
    expect run_command("text mixed.font long.txt --width 9")
      == refused("line 1: U+4E00 is wider than 9 pixels")
    write_file("bad.txt", "io\noi B一\n")
    expect run_command("text mixed.font bad.txt --width 9")
      == refused("line 2: the font has no character U+0042")
    for width in ["0", "-1", "wide"] {
      expect run_command("text mixed.font long.txt --width {width}").exit_code == 2
    }
  })
}

test "subset makes a font of just a text's characters" with scenarios {
  with_mixed_font(() => {
    write_file("menu.txt", "\u{FEFF}二 i\r\n\r\noi o")
    expect run_command("subset mixed.font menu.txt -o menu.font") == CommandResult {}
    expect run_command("unpack menu.font").stdout
      == "size 10x4\n0020/2:00000000\n0069/2:80008080\n006F/4:00E0A0E0\n4E8C:7F0000000000FF80\n"
    expect run_command("text menu.font menu.txt --width 12")
      == CommandResult { stdout: " ▀▀▀▀▀▀▀\n▄▄▄▄▄▄▄▄▄\n▀\n█\n\n\n▄▄▄ ▀   ▄▄▄\n█▄█ █   █▄█\n" }

    // It's an ordinary font, and replaces any other file.
    for command in [
      "draw menu.font 69",
      "explain menu.font 69",
      "info menu.font",
      "parts menu.font",
      "time menu.font",
    ] {
      expect run_command(command).exit_code == 0
    }

    write_file("space.txt", " ")
    expect run_command("subset menu.font space.txt -o small.hex") == CommandResult {}
    expect run_command("unpack small.hex").stdout == "size 10x4\n0020/2:00000000\n"
  })
}

test "a subset keeps a part that three of its characters place, but not one that one does"
    with scenarios {
  rings = "size 8x6\n0061:F8888888F800\n0062:1F1111111F00\n0063:00F8888888F8\n0064:001F1111111F\n0065:007C4444447C\n0066:000000000001\n"
  heading = "     part     depth    placed     saves  occupies\n"
  with_tool(() => {
    write_file("rings.hex", rings)
    write_file("three.txt", "cab\n")
    write_file("two.txt", "fd\n")
    expect run_command("pack rings.hex -o rings.font") == CommandResult {}
    expect run_command("unpack rings.font -o ./rings.font")
      == refused("the output would overwrite the input")
    expect run_command("unpack rings.font") == CommandResult { stdout: rings }
    expect run_command("subset rings.font three.txt -o three.font") == CommandResult {}
    expect run_command("parts three.font").stdout
      == "{heading}        0         1         3        93        46\n"
    expect run_command("subset rings.font two.txt -o two.font") == CommandResult {}
    expect run_command("parts two.font").stdout == heading
  })
}

test "when subset refuses, every file is as it was" with scenarios {
  overwrite = refused("the output would overwrite the input")
  with_mixed_font(() => {
    write_file("menu.txt", "oi")
    write_file("typo.txt", "oio\niB\tA\n")
    write_file("latin.txt", concat(["o\n\n", [0xE9], "B"]))
    write_file("blank.txt", "\u{FEFF}\n\r\n")
    write_file("empty.txt", "")
    files: List<Text> = ["mixed.font", "menu.txt", "small.font", "new.font"]
    before = files.map(file => read_file_bytes(file))
    for out in ["small.font", "new.font"] {
      expect run_command("subset mixed.font typo.txt -o {out}")
        == refused("line 2: the font has no character U+0042")
      expect run_command("subset mixed.font latin.txt -o {out}")
        == refused("line 3: the text isn't UTF-8")
      for text in ["blank.txt", "empty.txt"] {
        expect run_command("subset mixed.font {text} -o {out}")
          == refused("the text has no characters")
      }

      expect run_command("subset mixed.hex blank.txt -o {out}")
        == refused("this isn't a packed font")
      expect run_command("subset mixed.font missing -o {out}")
        == refused("\"missing\": no such file or folder")
    }

    for out in ["mixed.font", "./mixed.font", "menu.txt", "./menu.txt"] {
      expect run_command("subset mixed.font menu.txt -o {out}") == overwrite
    }

    without_out = run_command("subset mixed.font menu.txt")
    expect without_out.exit_code == 2 and without_out.stdout == ""
    expect files.map(file => read_file_bytes(file)) == before
  })
}

test "a Unifont file is read, and written as it was" with scenarios {
  a = "0041:0000000018242442427E424242420000\n"
  one = "4E00:0000000000000000000000000000FFFE00000000000000000000000000000000\n"
  i = "000000003E08080808080808083E0000\n"
  stop = "002E/3:00000000000000000000000040400000\n"
  with_tool(() => {
    write_file("unifont.hex", "{a}{one}0049/8:{i}{stop}")
    expect run_command("pack unifont.hex -o unifont.font") == CommandResult {}
    expect run_command("unpack unifont.font")
      == CommandResult { stdout: "size 16x16\n{stop}{a}0049:{i}{one}" }

    // A long file is read in pieces.
    write_file("cut.hex", "{a}{"# {"x".repeat(98)}\n".repeat(1500)}{one[..37]}")
    expect run_command("pack cut.hex -o unifont.font")
      == refused("line 1502: the bitmap has the wrong number of digits for the size")
  })
}

test "stating the cell's own width doesn't change the font" with scenarios {
  with_tool(() => {
    write_file("stated.hex", small_sheet.replace(":", "/4:"))
    expect run_command("pack stated.hex -o stated.font") == CommandResult {}
    expect read_file_bytes("stated.font") == read_file_bytes("small.font")
  })
}

const real_sheet: [u8] = embed "samples/dejavu.hex"

// That sheet as it was once packed. A separate reader, written from layout.stet, drew the same.
const real_font_hex: List<Text> = [
  "43485031aaac7f4ecf33b00c0000004800002e9842222000402200636e180f73c37acd8f270eb0e5",
  "fff767fffdb13fc098e767bdaef4126189aef47a0d80a10222c984102a13c2507b1183da3ff85312",
  "510431451088530581e8de400581485a0485d0164121a4e0400585106f1514c25b0585b083041914",
  "c200eeaa8008fc2b200200848f771cf12efc20300192ccc80cc0feaf5aadb52f06810f",
]

test "a real font's letters come back, from a new file or an old one" with scenarios {
  with_tool(() => {
    write_file("real.hex", real_sheet)
    write_file("old.font", codec.from_hex(real_font_hex.join("")) else panic("it's in hex"))
    expect run_command("pack real.hex -o new.font") == CommandResult {}

    (_comment, characters) = real_sheet.utf8_lossy().cut('\n')
    for file in ["old.font", "new.font"] {
      expect run_command("unpack {file}") == CommandResult { stdout: characters else "" }
    }

    // Ä is the A that five other characters have, and two dots.
    expect run_command("explain old.font C4").stdout
      .ends_with("A part 0 at 0,2\n    9x10 patch at 0,0\n± pixel at 3,0\n± pixel at 5,0\n")
  })
}

test "mistakes are reported, and nothing is written" with scenarios {
  with_tool(() => {
    write_file("bad.hex", "size 4x1\n41:0G\n")
    expect run_command("pack bad.hex -o bad.font") == refused("line 2: the bitmap isn't in hex")
    expect read_file("bad.font") is none
    expect run_command("pack small.hex -o small.hex")
      == refused("the output would overwrite the input")
    expect read_file("small.hex") == small_sheet
    expect run_command("draw small.font 42") == refused("the font has no character U+0042")
    expect run_command("unpack small.hex") == refused("this isn't a packed font")
    expect run_command("unpack missing") == refused("\"missing\": no such file or folder")
    expect run_command("draw small.font 110000").exit_code == 2
    expect run_command("pack small.hex -o out --depth 17").exit_code == 2
  })
}

test "a sheet whose lines end in CR isn't taken for one long comment" with scenarios {
  with_tool(() => {
    write_file("mac.hex", "# My font\rsize 4x1\r41:F0\r")
    expect run_command("pack mac.hex -o small.font")
      == refused("line 1: lines have to end in LF or CR LF, and this one ends in CR")
    expect run_command("unpack small.font") == CommandResult { stdout: small_sheet }
  })
}

test "an empty sheet doesn't wipe out a good font" with scenarios {
  with_tool(() => {
    write_file("empty.hex", "")
    expect run_command("pack empty.hex -o small.font") == refused("the sheet has no characters")
    expect run_command("unpack small.font") == CommandResult { stdout: small_sheet }
  })
}

test "a sheet with no characters makes no file, however long it is" with scenarios {
  comments = "# {"x".repeat(98)}\n\n".repeat(each(1, 3000))
  text = each(comments, "size 8x8\n{comments}", "{comments}size 8x8")
  with_tool(() => {
    write_file("header.hex", text)
    expect run_command("pack header.hex -o new.font") == refused("the sheet has no characters")
    expect read_file("new.font") is none
  })
}

test "a sheet from a Windows editor may begin with a byte order mark" with scenarios {
  with_tool(() => {
    write_file("windows.hex", "\u{FEFF}size 4x4\r\n0049:E04040E0\r\n0041:6090f090\r\n")
    expect run_command("pack windows.hex -o windows.font") == CommandResult {}
    expect run_command("unpack windows.font") == CommandResult { stdout: small_sheet }
    write_file("space.hex", "\u{FEFF}0020:{"0".repeat(64)}")
    expect run_command("pack space.hex -o space.font") == CommandResult {}
    write_file("header.hex", "\u{FEFF}# converted\nsize 8x8\n\n")
    expect run_command("pack header.hex -o new.font") == refused("the sheet has no characters")
    write_file("joined.hex", "\u{FEFF}size 4x1\n41:F0\n\u{FEFF}42:90\n")
    expect run_command("pack joined.hex -o joined.font")
      == refused("line 3: expected a code point in hex, up to 10FFFF, and a colon")
  })
}

test "whatever fails, the output is the old font or the new one" with scenarios {
  with_tool(() => {
    write_file("new.hex", "size 4x1\n41:F0\n")
    check_all_or_nothing("pack new.hex -o small.font", reads: ["unpack small.font"])
  })
}

test "whatever fails, the output is the old font or the subset" with scenarios {
  with_mixed_font(() => {
    write_file("menu.txt", "oi")
    check_all_or_nothing("subset mixed.font menu.txt -o small.font", reads: ["unpack small.font"])
  })
}

test "explain, info and parts describe a packed font" with scenarios {
  with_tool(() => {
    expect run_command("explain small.font 49").stdout
      == "+ + + .\n. + . .\n. + . .\n+ + + .\n± 3x4 patch at 0,0\n"
    expect run_command("explain small.font 42") == refused("the font has no character U+0042")
    expect run_command("info small.font").stdout.contains("2 characters of 4x4")
    expect run_command("parts small.font").stdout.lines().size == 1
  })
}

test "time draws every character" with scenarios {
  with_tool(() => {
    expect run_command("time small.font").stdout.starts_with("drew 2 characters, with 18 pixels\n")
  })
}

// An empty sheet as it was once packed.
const empty_font_hex = "434850314dc1827dcf330000000000000000"

test "every command answers for an old font with no characters" with scenarios {
  summary = [
    "          0 bytes as plain bitmaps: 0 characters of 16x16\n",
    "         18 bytes packed, of which\n",
    "          0 bytes   0 parts, nested 0 deep (the limit is 4)\n",
    "          0 bytes   0 placements\n",
    "          0 bytes   0 corrected pixels\n",
    "          0 bytes   0 patches\n",
    "         18 bytes   header and indexes\n",
  ]

  with_tool(() => {
    write_file("empty.font", codec.from_hex(empty_font_hex) else panic("it's in hex"))
    expect run_command("unpack empty.font") == CommandResult { stdout: "size 16x16\n" }
    expect run_command("draw empty.font 41") == refused("the font has no character U+0041")
    expect run_command("explain empty.font 41") == refused("the font has no character U+0041")
    expect run_command("text empty.font zero.txt")
      == refused("line 1: the font has no character U+0000")
    expect run_command("info empty.font") == CommandResult { stdout: summary.join("") }
    expect run_command("parts empty.font")
      == CommandResult { stdout: "     part     depth    placed     saves  occupies\n" }
    expect run_command("time empty.font")
      == CommandResult { stdout: "the font has no characters\n" }
  })
}

test "nothing is printed of a font whose last character is damaged" with scenarios {
  recipes = List.filled_by(300, code => Recipe {
    code,
    marks: [if code == 299 { place(0, 0, 0) } else { pixel(0, 0) }],
  })

  with_tool(() => {
    write_file("bad.font", writer.write(plain.Design {
      cell: Cell { width: 64, height: 64 },
      depth_limit: 1,
      recipes,
    }))

    expect run_command("unpack bad.font")
      == refused("the font is damaged: it places a part that it doesn't have")

    // `text` only unpacks the characters that it needs.
    expect run_command("text bad.font zero.txt") == CommandResult { stdout: "▀{"\n".repeat(32)}" }
    write_file("last.txt", "A\n\u{12B}")
    expect run_command("text bad.font last.txt") == run_command("unpack bad.font")

    // So does `subset`, which names the earliest fault too.
    expect run_command("subset bad.font last.txt -o out.font") == run_command("unpack bad.font")
    write_file("both.txt", "A\n\u{12C}\u{12B}")
    expect run_command("subset bad.font both.txt -o out.font")
      == refused("line 2: the font has no character U+012C")
    expect run_command("subset bad.font zero.txt -o out.font") == CommandResult {}
    expect run_command("unpack out.font").stdout == "size 64x64\n0000:8{"0".repeat(1023)}\n"
  })
}

const ten_by_two = Cell { width: 10, height: 2 }

test "only a character's own columns are shown, though its marks reach beyond them" with scenarios {
  with_tool(() => {
    marks: List<plain.Mark> = [place(0, 0, 0), pixel(3, 0)]
    write_file("narrow.font", font_of_a([[patch_of("####")]], marks, 1, width: 3, cell: ten_by_two))
    expect run_command("unpack narrow.font") == CommandResult { stdout: "size 10x2\n0041/3:E000\n" }
    expect run_command("draw narrow.font 41") == CommandResult { stdout: "▀▀▀\n" }
    expect run_command("explain narrow.font 41").stdout
      .starts_with("A A A\n. . .\nA part 0 at 0,0\n")
  })
}

test "every command that draws refuses ink beyond a character's width" with scenarios {
  with_tool(() => {
    marks: List<plain.Mark> = [place(0, 0, 0)]
    write_file("bad.font", font_of_a([[patch_of("####")]], marks, 1, width: 3, cell: ten_by_two))
    write_file("a.txt", "A")
    for command in [
      "unpack bad.font",
      "draw bad.font 41",
      "text bad.font a.txt",
      "subset bad.font a.txt -o out.font",
      "explain bad.font 41",
      "time bad.font",
    ] {
      expect run_command(command)
        == refused("the font is damaged: a character has ink beyond its width")
    }
  })
}

// Every command that reads a font, here the file bad.font.
const readers: List<Text> = [
  "unpack bad.font",
  "draw bad.font 0",
  "text bad.font zero.txt",
  "subset bad.font zero.txt -o out.font",
  "explain bad.font 0",
  "info bad.font",
  "parts bad.font",
  "time bad.font",
]

test "every command refuses a tiny font that says it has 2^31 parts" with scenarios {
  with_tool(() => {
    write_file("bad.font", codec.from_hex("4348503138b201fec3300000000020000000") else [])
    for command in readers {
      expect run_command(command)
        == refused("the font is damaged: an offset or a length is out of range")
    }
  })
}

test "no command crashes on a font with flipped bits and a right checksum" (seed: u32)
    with scenarios {
  is_narrow = each(false, true)
  with_tool(() => {
    write_file("bad.font", designs.damaged_font(seed, is_narrow))
    for command in readers {
      ran = run_command(command)
      if ran.exit_code != 0 {
        expect ran.exit_code == 1 and ran.stdout == ""
        expect ran.stderr.starts_with("charparts: the font ")
          or (command.contains("zero.txt")
            and ran == refused("line 1: the font has no character U+0000"))
      }
    }
  })
}

test "a long sheet is read in pieces, and its mistakes are found by line" with scenarios {
  comments = "# {"x".repeat(98)}\n".repeat(1500)
  with_tool(() => {
    write_file(
      "long.hex",
      "{comments[..5050]}size 4x4\n{comments}0049:E04040E0\n{comments}41:6090F090",
    )
    expect run_command("pack long.hex -o long.font") == CommandResult {}
    expect run_command("unpack long.font") == CommandResult { stdout: small_sheet }
    write_file("long.hex", "{small_sheet}{comments}41:00000000\n{comments}oops")
    expect run_command("pack long.hex -o long.font")
      == refused("line 1504: this code point already has a bitmap")
  })
}

test "a byte order mark doesn't change the font or the refusal of a long sheet" with scenarios {
  comments = "# {"x".repeat(98)}\n".repeat(1500)
  text = each(
    "{small_sheet}{comments}",
    "{comments}{small_sheet}",
    "\n{small_sheet}{comments}oops",
    "41:{"3C".repeat(32)}\n{comments}",
    comments,
  )

  with_tool(() => {
    write_file("bare.hex", text)
    write_file("marked.hex", "\u{FEFF}{text}")
    expect run_command("pack marked.hex -o marked.font")
      == run_command("pack bare.hex -o bare.font")
    expect read_file_bytes("marked.font") == read_file_bytes("bare.font")
  })
}
