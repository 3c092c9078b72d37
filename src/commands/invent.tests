import server/scenarios { CommandResult, read_file, run_command }
import /src/main { with_tool }

test "invent prints a sheet, or saves it" with scenarios {
  with_tool(() => {
    printed = run_command("invent --count 2 --size 16").stdout
    expect printed.starts_with("size 16x16\nF0000:") and printed.lines().size == 3
    expect run_command("invent --count 2 --size 16 -o saved") == CommandResult {}
    expect read_file("saved") == printed
    expect run_command("invent --count 0") == CommandResult { stdout: "size 32x32\n" }
    expect run_command("invent --size 65").exit_code == 2
  })
}
