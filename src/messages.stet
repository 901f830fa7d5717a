// What both commands say about a file, apart from its sums and its report.
import cli
import io
import printf
import system

pub const exit_trouble: u8 = 2

pub const too_many_ties = "too many of their points coincide"

// Why a file couldn't be read, in words that name it.
pub data Trouble { message: Text }

// Prints on standard error, and returns the exit code.
pub fn report_trouble(message: Str) -> u8 {
  io.report(exit_trouble, "meshsum: {system.unquoted_line(message)}")
}

pub fn shown_name(file: cli.FileOrDash) -> Text { printf.replace_control_chars(file.text()) }
