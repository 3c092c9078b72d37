// A helper for the scripts in this folder.

// Returns the path of the built program.
pub fn program() -> Setting { Env.get("PROGRAM") else panic("PROGRAM isn't set") }
