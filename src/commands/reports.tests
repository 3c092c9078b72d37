// The commands that describe a font: explain, info, parts and time.

import server/scenarios { run_command }
import /src/main { refused, with_tool }

test "explain, info and parts describe a packed font" with scenarios {
  with_tool(() => {
    expect run_command("explain small.font 49").stdout
      == "+ + + .\n. + . .\n. + . .\n+ + + .\n± 3x4 patch at 0,0\n"
    expect run_command("explain small.font 42") == refused("the font has no character U+0042")
    expect run_command("info small.font").stdout.contains("2 characters of 4x4")
    expect run_command("parts small.font").stdout.lines().size == 1
  })
}

test "time draws every character" with scenarios {
  with_tool(() => {
    expect run_command("time small.font").stdout.starts_with("drew 2 characters, with 18 pixels\n")
  })
}
