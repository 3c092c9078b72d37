import server/scenarios { CommandResult, run_command }
import /src/main { refused, small_sheet, with_tool }

test "a packed font unpacks to its sheet" with scenarios {
  with_tool(() => {
    expect run_command("unpack small.font") == CommandResult { stdout: small_sheet }
  })
}

test "unpack refuses a file that's missing or isn't a font" with scenarios {
  with_tool(() => {
    expect run_command("unpack small.hex") == refused("this isn't a packed font")
    expect run_command("unpack missing") == refused("\"missing\": no such file or folder")
  })
}

test "unpack doesn't write over its font" with scenarios {
  with_tool(() => {
    expect run_command("unpack small.font -o ./small.font")
      == refused("the output would overwrite the input")
    expect run_command("unpack small.font") == CommandResult { stdout: small_sheet }
  })
}
