// Why the text of a feeder file, a band file or a table in service can't be used.

// The message doesn't name the file, which only main knows.
pub data BadInput { message: Text }

// Lines are counted from 1.
pub fn BadInput.on_line(line: Size, reason: Str) -> BadInput {
  BadInput { message: "line {line}: {reason}" }
}
