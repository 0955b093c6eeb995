// Helpers for what the command and the engine tell the user.
import system

pub fn warn(message: Str) { Log.line("tanklog: {system.unquoted_line(message)}") }

// Like `warn`, but returns whether it was written. It escapes nothing, so it's not for a file's
// name.
pub fn try_to_warn(message: Str) -> Bool { Stderr.write("tanklog: {message}\n") is :done }

// Unlike `with_noun`, this leaves out commas, so that a script can read the number.
pub fn counted(count: Size, noun: Str) -> Text {
  if count == 1 { "1 {noun}" } else { "{count} {noun}s" }
}
