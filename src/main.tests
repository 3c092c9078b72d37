// Runs the real main on a simulated machine, for the tests in commands/.

import server/scenarios { CommandResult, run_command, write_file }

pub const small_sheet = "size 4x4\n0041:6090F090\n0049:E04040E0\n"

const mixed_sheet = """
  size 10x4
  4E8C/10:7F0000000000FF80
  6f/4:00e0a0e0
  0069/2:80008080
  0020/2:00000000
  4E00:0000FF8000000000
  """

// Runs commands on a machine that has small.hex, its font small.font, and zero.txt, which is one
// U+0000.
pub fn with_tool(scene: fn()) {
  scenarios.run(
    main,
    autostart: false,
    files: [("small.hex", small_sheet), ("zero.txt", "\u{0}")],
    () => {
      expect run_command("pack small.hex -o small.font") == CommandResult {}
      scene()
    },
  )
}

// Runs commands on a machine that also has mixed.hex and its font mixed.font.
pub fn with_mixed_font(scene: fn()) {
  with_tool(() => {
    write_file("mixed.hex", mixed_sheet)
    expect run_command("pack mixed.hex -o mixed.font") == CommandResult {}
    scene()
  })
}

pub fn refused(message: Str) -> CommandResult {
  CommandResult { exit_code: 1, stderr: "charparts: {message}\n" }
}
