// What the commands say on standard error, and the codes that they exit with.
import system

pub const exit_bad_input: u8 = 1
pub const exit_io_failure: u8 = 2

pub fn warn(message: LogLine) { Log.line("txstream: {message}") }

// Says why the run fails, and returns the code to exit with.
pub fn complain(exit_code: u8, message: Str) -> u8 {
  warn(system.unquoted_line(message))
  exit_code
}
