import codec
import server/scenarios {
  CommandResult, check_all_or_nothing, read_file, read_file_bytes, run_command, write_file,
}
import /src/main { refused, small_sheet, with_mixed_font, with_tool }

const real_sheet: [u8] = embed "samples/dejavu.hex"

// That sheet as it was once packed. A separate reader, written from layout.stet, drew the same.
const real_font_hex: List<Text> = [
  "43485031aaac7f4ecf33b00c0000004800002e9842222000402200636e180f73c37acd8f270eb0e5",
  "fff767fffdb13fc098e767bdaef4126189aef47a0d80a10222c984102a13c2507b1183da3ff85312",
  "510431451088530581e8de400581485a0485d0164121a4e0400585106f1514c25b0585b083041914",
  "c200eeaa8008fc2b200200848f771cf12efc20300192ccc80cc0feaf5aadb52f06810f",
]

test "a real font's letters come back, from a new file or an old one" with scenarios {
  with_tool(() => {
    write_file("real.hex", real_sheet)
    write_file("old.font", codec.from_hex(real_font_hex.join("")) else panic("it's in hex"))
    expect run_command("pack real.hex -o new.font") == CommandResult {}

    (_comment, characters) = real_sheet.utf8_lossy().cut('\n')
    for file in ["old.font", "new.font"] {
      expect run_command("unpack {file}") == CommandResult { stdout: characters else "" }
    }

    // Ä is the A that five other characters have, and two dots.
    expect run_command("explain old.font C4").stdout
      .ends_with("A part 0 at 0,2\n    9x10 patch at 0,0\n± pixel at 3,0\n± pixel at 5,0\n")
  })
}

test "characters keep their widths, which are only written where they're needed" with scenarios {
  with_mixed_font(() => {
    expect run_command("unpack mixed.font").stdout
      == "size 10x4\n0020/2:00000000\n0069/2:80008080\n006F/4:00E0A0E0\n4E00:0000FF8000000000\n4E8C:7F0000000000FF80\n"
    expect run_command("info mixed.font").stdout
      .contains(" 14 bytes as plain bitmaps: 5 characters of up to 10x4\n")

    write_file("spill.hex", "size 10x4\n006F/4:00E0A0E0\n0069/2:8000A080\n")
    expect run_command("pack spill.hex -o spill.font")
      == refused("line 3: the bitmap has a pixel beyond its width")
  })
}

test "stating the cell's own width doesn't change the font" with scenarios {
  with_tool(() => {
    write_file("stated.hex", small_sheet.replace(":", "/4:"))
    expect run_command("pack stated.hex -o stated.font") == CommandResult {}
    expect read_file_bytes("stated.font") == read_file_bytes("small.font")
  })
}

test "a Unifont file is read, and written as it was" with scenarios {
  a = "0041:0000000018242442427E424242420000\n"
  one = "4E00:0000000000000000000000000000FFFE00000000000000000000000000000000\n"
  i = "000000003E08080808080808083E0000\n"
  stop = "002E/3:00000000000000000000000040400000\n"
  with_tool(() => {
    write_file("unifont.hex", "{a}{one}0049/8:{i}{stop}")
    expect run_command("pack unifont.hex -o unifont.font") == CommandResult {}
    expect run_command("unpack unifont.font")
      == CommandResult { stdout: "size 16x16\n{stop}{a}0049:{i}{one}" }

    // A long file is read in pieces.
    write_file("cut.hex", "{a}{"# {"x".repeat(98)}\n".repeat(1500)}{one[..37]}")
    expect run_command("pack cut.hex -o unifont.font")
      == refused("line 1502: the bitmap has the wrong number of digits for the size")
  })
}

test "a sheet from a Windows editor may begin with a byte order mark" with scenarios {
  with_tool(() => {
    write_file("windows.hex", "\u{FEFF}size 4x4\r\n0049:E04040E0\r\n0041:6090f090\r\n")
    expect run_command("pack windows.hex -o windows.font") == CommandResult {}
    expect run_command("unpack windows.font") == CommandResult { stdout: small_sheet }
    write_file("space.hex", "\u{FEFF}0020:{"0".repeat(64)}")
    expect run_command("pack space.hex -o space.font") == CommandResult {}
    write_file("header.hex", "\u{FEFF}# converted\nsize 8x8\n\n")
    expect run_command("pack header.hex -o new.font") == refused("the sheet has no characters")
    write_file("joined.hex", "\u{FEFF}size 4x1\n41:F0\n\u{FEFF}42:90\n")
    expect run_command("pack joined.hex -o joined.font")
      == refused("line 3: expected a code point in hex, up to 10FFFF, and a colon")
  })
}

test "a long sheet is read in pieces, and its mistakes are found by line" with scenarios {
  comments = "# {"x".repeat(98)}\n".repeat(1500)
  with_tool(() => {
    write_file(
      "long.hex",
      "{comments[..5050]}size 4x4\n{comments}0049:E04040E0\n{comments}41:6090F090",
    )
    expect run_command("pack long.hex -o long.font") == CommandResult {}
    expect run_command("unpack long.font") == CommandResult { stdout: small_sheet }
    write_file("long.hex", "{small_sheet}{comments}41:00000000\n{comments}oops")
    expect run_command("pack long.hex -o long.font")
      == refused("line 1504: this code point already has a bitmap")
  })
}

test "a byte order mark doesn't change the font or the refusal of a long sheet" with scenarios {
  comments = "# {"x".repeat(98)}\n".repeat(1500)
  text = each(
    "{small_sheet}{comments}",
    "{comments}{small_sheet}",
    "\n{small_sheet}{comments}oops",
    "41:{"3C".repeat(32)}\n{comments}",
    comments,
  )

  with_tool(() => {
    write_file("bare.hex", text)
    write_file("marked.hex", "\u{FEFF}{text}")
    expect run_command("pack marked.hex -o marked.font")
      == run_command("pack bare.hex -o bare.font")
    expect read_file_bytes("marked.font") == read_file_bytes("bare.font")
  })
}

test "mistakes are reported, and nothing is written" with scenarios {
  with_tool(() => {
    write_file("bad.hex", "size 4x1\n41:0G\n")
    expect run_command("pack bad.hex -o bad.font") == refused("line 2: the bitmap isn't in hex")
    expect read_file("bad.font") is none
    expect run_command("pack small.hex -o small.hex")
      == refused("the output would overwrite the input")
    expect read_file("small.hex") == small_sheet
    expect run_command("pack small.hex -o out --depth 17").exit_code == 2
  })
}

test "a sheet whose lines end in CR isn't taken for one long comment" with scenarios {
  with_tool(() => {
    write_file("mac.hex", "# My font\rsize 4x1\r41:F0\r")
    expect run_command("pack mac.hex -o small.font")
      == refused("line 1: lines have to end in LF or CR LF, and this one ends in CR")
    expect run_command("unpack small.font") == CommandResult { stdout: small_sheet }
  })
}

test "an empty sheet doesn't wipe out a good font" with scenarios {
  with_tool(() => {
    write_file("empty.hex", "")
    expect run_command("pack empty.hex -o small.font") == refused("the sheet has no characters")
    expect run_command("unpack small.font") == CommandResult { stdout: small_sheet }
  })
}

test "a sheet with no characters makes no file, however long it is" with scenarios {
  comments = "# {"x".repeat(98)}\n\n".repeat(each(1, 3000))
  text = each(comments, "size 8x8\n{comments}", "{comments}size 8x8")
  with_tool(() => {
    write_file("header.hex", text)
    expect run_command("pack header.hex -o new.font") == refused("the sheet has no characters")
    expect read_file("new.font") is none
  })
}

test "whatever fails, the output is the old font or the new one" with scenarios {
  with_tool(() => {
    write_file("new.hex", "size 4x1\n41:F0\n")
    check_all_or_nothing("pack new.hex -o small.font", reads: ["unpack small.font"])
  })
}
