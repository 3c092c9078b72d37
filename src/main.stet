// The command line. This is the only module that touches files.

import cli
import io
import ./invent

// Compresses a bitmap font without loss, by finding the parts that its characters share.
type Command =
  | invent(Invent)  // make up a sheet of characters

data Invent {
  count: invent.Count = 30_000,  // how many characters
  size: invent.CellSide = 32,    // their width and height in pixels
  seed: Int = 1,                 // which script to invent
  out: cli.File?,                // where to write the sheet, if not to standard output
}

Command is cli.Cli
Invent is cli.Cli { out as "-o --out" }

fn main() -> u8 {
  command = cli.read<Command>("charparts") catch e { return cli.report(e) }
  run(command) catch e { return io.report(1, "charparts: {e}") }
  0
}

fn run(command: Command) {
  match command {
    :invent(options) =>
      write(options.out, invent.invent(options.count, options.size, options.seed).to_text())
  }
}

fn write(out: cli.File?, bytes: [u8]) { io.save_or_print(out?.path(), add => add(bytes)) }
