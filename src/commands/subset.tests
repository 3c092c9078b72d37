import server/scenarios {
  CommandResult, check_all_or_nothing, read_file_bytes, run_command, write_file,
}
import /src/main { refused, with_mixed_font, with_tool }

test "subset makes a font of just a text's characters" with scenarios {
  with_mixed_font(() => {
    write_file("menu.txt", "\u{FEFF}二 i\r\n\r\noi o")
    expect run_command("subset mixed.font menu.txt -o menu.font") == CommandResult {}
    expect run_command("unpack menu.font").stdout
      == "size 10x4\n0020/2:00000000\n0069/2:80008080\n006F/4:00E0A0E0\n4E8C:7F0000000000FF80\n"
    expect run_command("text menu.font menu.txt --width 12")
      == CommandResult { stdout: " ▀▀▀▀▀▀▀\n▄▄▄▄▄▄▄▄▄\n▀\n█\n\n\n▄▄▄ ▀   ▄▄▄\n█▄█ █   █▄█\n" }

    // It's an ordinary font, and replaces any other file.
    for command in [
      "draw menu.font 69",
      "explain menu.font 69",
      "info menu.font",
      "parts menu.font",
      "time menu.font",
    ] {
      expect run_command(command).exit_code == 0
    }

    write_file("space.txt", " ")
    expect run_command("subset menu.font space.txt -o small.hex") == CommandResult {}
    expect run_command("unpack small.hex").stdout == "size 10x4\n0020/2:00000000\n"
  })
}

test "a subset keeps a part that three of its characters place, but not one that one does"
    with scenarios {
  rings = "size 8x6\n0061:F8888888F800\n0062:1F1111111F00\n0063:00F8888888F8\n0064:001F1111111F\n0065:007C4444447C\n0066:000000000001\n"
  heading = "     part     depth    placed     saves  occupies\n"
  with_tool(() => {
    write_file("rings.hex", rings)
    write_file("three.txt", "cab\n")
    write_file("two.txt", "fd\n")
    expect run_command("pack rings.hex -o rings.font") == CommandResult {}
    expect run_command("unpack rings.font") == CommandResult { stdout: rings }
    expect run_command("subset rings.font three.txt -o three.font") == CommandResult {}
    expect run_command("parts three.font").stdout
      == "{heading}        0         1         3        93        46\n"
    expect run_command("subset rings.font two.txt -o two.font") == CommandResult {}
    expect run_command("parts two.font").stdout == heading
  })
}

test "when subset refuses, every file is as it was" with scenarios {
  overwrite = refused("the output would overwrite the input")
  with_mixed_font(() => {
    write_file("menu.txt", "oi")
    write_file("typo.txt", "oio\niB\tA\n")
    write_file("latin.txt", concat(["o\n\n", [0xE9], "B"]))
    write_file("blank.txt", "\u{FEFF}\n\r\n")
    write_file("empty.txt", "")
    files: List<Text> = ["mixed.font", "menu.txt", "small.font", "new.font"]
    before = files.map(file => read_file_bytes(file))
    for out in ["small.font", "new.font"] {
      expect run_command("subset mixed.font typo.txt -o {out}")
        == refused("line 2: the font has no character U+0042")
      expect run_command("subset mixed.font latin.txt -o {out}")
        == refused("line 3: the text isn't UTF-8")
      for text in ["blank.txt", "empty.txt"] {
        expect run_command("subset mixed.font {text} -o {out}")
          == refused("the text has no characters")
      }

      expect run_command("subset mixed.hex blank.txt -o {out}")
        == refused("this isn't a packed font")
      expect run_command("subset mixed.font missing -o {out}")
        == refused("\"missing\": no such file or folder")
    }

    for out in ["mixed.font", "./mixed.font", "menu.txt", "./menu.txt"] {
      expect run_command("subset mixed.font menu.txt -o {out}") == overwrite
    }

    without_out = run_command("subset mixed.font menu.txt")
    expect without_out.exit_code == 2 and without_out.stdout == ""
    expect files.map(file => read_file_bytes(file)) == before
  })
}

test "whatever fails, the output is the old font or the subset" with scenarios {
  with_mixed_font(() => {
    write_file("menu.txt", "oi")
    check_all_or_nothing("subset mixed.font menu.txt -o small.font", reads: ["unpack small.font"])
  })
}
