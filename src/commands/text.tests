import server/scenarios { CommandResult, run_command, write_file }
import /src/main { refused, with_mixed_font }

test "text sets each line as a strip" with scenarios {
  strips = [
    "  ▀ ▄▄▄   ▄▄▄▄▄▄▄▄▄  ▀▀▀▀▀▀▀\n  █ █▄█             ▄▄▄▄▄▄▄▄▄\n",
    "\n\n",
    "▄▄▄ ▀\n█▄█ █\n",
  ]

  with_mixed_font(() => {
    write_file("plain.txt", "\u{FEFF} io 一二\r\n\r\noi")
    expect run_command("text mixed.font plain.txt") == CommandResult { stdout: strips.join("") }
    write_file("one.txt", "二")
    expect run_command("text mixed.font one.txt") == run_command("draw mixed.font 4E8C")
    write_file("bad.txt", "io\noi B一\n")
    expect run_command("text mixed.font bad.txt")
      == refused("line 2: the font has no character U+0042")
    expect run_command("text mixed.font missing") == refused("\"missing\": no such file or folder")
  })
}

test "text wraps its lines to a width" with scenarios {
  strips = [
    "▀     ▄▄▄ ▀\n█     █▄█ █\n",
    "▄▄▄ ▄▄▄ ▄▄▄ ▀\n█▄█ █▄█ █▄█ █\n",
    "▄▄▄▄▄▄▄▄▄ ▄▄▄\n          █▄█\n",
    " ▀▀▀▀▀▀▀\n▄▄▄▄▄▄▄▄▄\n",
    "▄▄▄ ▄▄▄ ▄▄▄\n█▄█ █▄█ █▄█\n",
    "▄▄▄ ▄▄▄\n█▄█ █▄█\n",
    "\n\n",
    "▀   ▄▄▄\n█   █▄█\n",
    "▄▄▄▄▄▄▄▄▄\n\n",
  ]

  with_mixed_font(() => {
    write_file("long.txt", " i  oi oooi一o二 ooooo \n  \ni o一\n")
    expect run_command("text mixed.font long.txt --width 14")
      == CommandResult { stdout: strips.join("") }
    expect run_command("text mixed.font long.txt --width 9")
      == refused("line 1: U+4E00 is wider than 9 pixels")
    write_file("bad.txt", "io\noi B一\n")
    expect run_command("text mixed.font bad.txt --width 9")
      == refused("line 2: the font has no character U+0042")
    for width in ["0", "-1", "wide"] {
      expect run_command("text mixed.font long.txt --width {width}").exit_code == 2
    }
  })
}
