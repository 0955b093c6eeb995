// Helpers for what the command and the engine tell the user.
import system

pub fn warn(message: Str) { Log.line("tanklog: {system.unquoted_line(message)}") }

// Unlike `with_noun`, this leaves out commas, so that a script can read the number.
pub fn counted(count: Size, noun: Str) -> Text {
  if count == 1 { "1 {noun}" } else { "{count} {noun}s" }
}
