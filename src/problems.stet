// Why a line or a batch of commands was refused.
pub table Problem    | wording: Str {
  bad_syntax         | "this isn't the form of a command"
  unknown_command    | "no such command in this branch"
  bad_keyword_number | "a keyword's number is missing, unexpected or out of range"
  wrong_value_count  | "too few or too many values"
  wrong_type         | "a value has the wrong type"
  out_of_range       | "a number is out of range"
  unknown_unit       | "this value has no such unit"
  unknown_choice     | "a word isn't one of the choices"
  bad_text           | "a text isn't UTF-8, or holds a line break or a zero byte"
  too_large          | "a list, a text or a binary value is too large"
  over_line_limit    | "a command doesn't fit on a line by itself"
  // The bytes after this line may be the rest of a binary value. Close the connection.
  line_end_unknown   | "the line is invalid, and may end inside a binary value"
  // This would be a bug in the library, and no number is known to cause it.
  unwritable_number  | "a number wouldn't read back exactly"
}

// Returns a phrase to show to whoever sent the command.
export fn Problem.message(self) -> Str { @wording }

// `offset` counts the bytes before the command, the value or the byte that's at fault.
pub data LineError { problem: Problem, offset: Size }

// `command` is the position in the batch of the first one that's at fault, from 0.
pub data BatchError { problem: Problem, command: Size }
