// Tells the user what went wrong, on standard error and by the exit code.
import system

pub const exit_damaged = u8(1)
pub const exit_failed = u8(2)
pub const exit_undecided = u8(3)

// A command line that can't be obeyed.
pub data Misuse { message: Text }

pub fn warn(message: Str) { Log.line("logframe: {system.unquoted_line(message)}") }
