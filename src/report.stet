// Tells the user what went wrong, on standard error and by the exit code.
import system

pub const exit_damaged = u8(1)
pub const exit_failed = u8(2)
pub const exit_undecided = u8(3)

// A command line that can't be obeyed.
pub data Misuse { message: Text }

pub fn warn(message: Str) { Log.line("logframe: {system.unquoted_line(message)}") }

// Reports something that was left out or left in pieces. The command carries on with the rest.
pub fn damage(message: Str, edit exit_code: u8) {
  claim exit_code == exit_damaged

  warn(message)
  exit_code = exit_damaged
}
