// What all the commands that read a font make of one that `pack` would never write.

import codec
import server/scenarios { CommandResult, run_command, write_file }
import /src/bitmap { Cell }
import /src/designs { font_of_a }
import /src/main { refused, with_tool }
import /src/pictures { patch_of }
import /src/plain/design as plain { Recipe, pixel, place }
import /src/plain/writer

// Every command that reads a font, here the file bad.font.
const readers: List<Text> = [
  "unpack bad.font",
  "draw bad.font 0",
  "text bad.font zero.txt",
  "subset bad.font zero.txt -o out.font",
  "explain bad.font 0",
  "info bad.font",
  "parts bad.font",
  "time bad.font",
]

// An empty sheet as it was once packed.
const empty_font_hex = "434850314dc1827dcf330000000000000000"

const ten_by_two = Cell { width: 10, height: 2 }

test "every command answers for an old font with no characters" with scenarios {
  summary = [
    "          0 bytes as plain bitmaps: 0 characters of 16x16\n",
    "         18 bytes packed, of which\n",
    "          0 bytes   0 parts, nested 0 deep (the limit is 4)\n",
    "          0 bytes   0 placements\n",
    "          0 bytes   0 corrected pixels\n",
    "          0 bytes   0 patches\n",
    "         18 bytes   header and indexes\n",
  ]

  with_tool(() => {
    write_file("empty.font", codec.from_hex(empty_font_hex) else panic("it's in hex"))
    expect run_command("unpack empty.font") == CommandResult { stdout: "size 16x16\n" }
    expect run_command("draw empty.font 41") == refused("the font has no character U+0041")
    expect run_command("explain empty.font 41") == refused("the font has no character U+0041")
    expect run_command("text empty.font zero.txt")
      == refused("line 1: the font has no character U+0000")
    expect run_command("info empty.font") == CommandResult { stdout: summary.join("") }
    expect run_command("parts empty.font")
      == CommandResult { stdout: "     part     depth    placed     saves  occupies\n" }
    expect run_command("time empty.font")
      == CommandResult { stdout: "the font has no characters\n" }
  })
}

test "nothing is printed of a font whose last character is damaged" with scenarios {
  recipes = List.filled_by(300, code => Recipe {
    code,
    marks: [if code == 299 { place(0, 0, 0) } else { pixel(0, 0) }],
  })

  with_tool(() => {
    write_file("bad.font", writer.write(plain.Design {
      cell: Cell { width: 64, height: 64 },
      depth_limit: 1,
      recipes,
    }))

    expect run_command("unpack bad.font")
      == refused("the font is damaged: it places a part that it doesn't have")

    // `text` only unpacks the characters that it needs.
    expect run_command("text bad.font zero.txt") == CommandResult { stdout: "▀{"\n".repeat(32)}" }
    write_file("last.txt", "A\n\u{12B}")
    expect run_command("text bad.font last.txt") == run_command("unpack bad.font")

    // So does `subset`, which names the earliest fault too.
    expect run_command("subset bad.font last.txt -o out.font") == run_command("unpack bad.font")
    write_file("both.txt", "A\n\u{12C}\u{12B}")
    expect run_command("subset bad.font both.txt -o out.font")
      == refused("line 2: the font has no character U+012C")
    expect run_command("subset bad.font zero.txt -o out.font") == CommandResult {}
    expect run_command("unpack out.font").stdout == "size 64x64\n0000:8{"0".repeat(1023)}\n"
  })
}

test "only a character's own columns are shown, though its marks reach beyond them" with scenarios {
  with_tool(() => {
    marks: List<plain.Mark> = [place(0, 0, 0), pixel(3, 0)]
    write_file("narrow.font", font_of_a([[patch_of("####")]], marks, 1, width: 3, cell: ten_by_two))
    expect run_command("unpack narrow.font") == CommandResult { stdout: "size 10x2\n0041/3:E000\n" }
    expect run_command("draw narrow.font 41") == CommandResult { stdout: "▀▀▀\n" }
    expect run_command("explain narrow.font 41").stdout
      .starts_with("A A A\n. . .\nA part 0 at 0,0\n")
  })
}

test "every command that draws refuses ink beyond a character's width" with scenarios {
  with_tool(() => {
    marks: List<plain.Mark> = [place(0, 0, 0)]
    write_file("bad.font", font_of_a([[patch_of("####")]], marks, 1, width: 3, cell: ten_by_two))
    write_file("a.txt", "A")
    for command in [
      "unpack bad.font",
      "draw bad.font 41",
      "text bad.font a.txt",
      "subset bad.font a.txt -o out.font",
      "explain bad.font 41",
      "time bad.font",
    ] {
      expect run_command(command)
        == refused("the font is damaged: a character has ink beyond its width")
    }
  })
}

test "every command refuses a tiny font that says it has 2^31 parts" with scenarios {
  with_tool(() => {
    write_file("bad.font", codec.from_hex("4348503138b201fec3300000000020000000") else [])
    for command in readers {
      expect run_command(command)
        == refused("the font is damaged: an offset or a length is out of range")
    }
  })
}

test "no command crashes on a font with flipped bits and a right checksum" (seed: u32)
    with scenarios {
  is_narrow = each(false, true)
  with_tool(() => {
    write_file("bad.font", designs.damaged_font(seed, is_narrow))
    for command in readers {
      ran = run_command(command)
      if ran.exit_code != 0 {
        expect ran.exit_code == 1 and ran.stdout == ""
        expect ran.stderr.starts_with("charparts: the font ")
          or (command.contains("zero.txt")
            and ran == refused("line 1: the font has no character U+0000"))
      }
    }
  })
}
