import server/scenarios { CommandResult, run_command }
import /src/main { refused, with_tool }

test "draw shows each character" with scenarios {
  with_tool(() => {
    expect run_command("draw small.font U+0041") == CommandResult { stdout: "▄▀▀▄\n█▀▀█\n" }
    expect run_command("draw small.font 49") == CommandResult { stdout: "▀█▀\n▄█▄\n" }
  })
}

test "draw refuses a code that the font lacks, or that's out of range" with scenarios {
  with_tool(() => {
    expect run_command("draw small.font 42") == refused("the font has no character U+0042")
    expect run_command("draw small.font 110000").exit_code == 2
  })
}
