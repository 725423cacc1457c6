// How the program speaks on standard error: one line at a time, each starting with its name.
import cli
import system

pub const program_name: Literal = "asking-price"

pub fn say(message: Str) { Log.line(system.unquoted_line("{program_name}: {message}")) }

// main passes this to cli, which says it in the same form as its own refusals.
pub fn wrong_argument(message: LogLine) -> cli.Error { cli.invalid(program_name, message) }
