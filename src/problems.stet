// Why a line or a batch of commands was refused. C knows each by its position, so add to the end.
pub table Problem    | wording: Str {
  bad_syntax         | "this isn't the form of a command"
  unknown_command    | "no such command in this branch"
  bad_keyword_number | "a keyword's number is missing, unexpected or out of range"
  wrong_value_count  | "too few or too many values"
  wrong_type         | "a value has the wrong type"
  out_of_range       | "a number is out of range"
  unknown_unit       | "this value has no such unit"
  unknown_choice     | "a word isn't one of the choices"
  bad_text           | "a text isn't UTF-8, or holds a line break or a zero byte"
  too_large          | "a list, a text or a binary value is too large"
  over_line_limit    | "a command doesn't fit on a line by itself"
  // The bytes after this line may be the rest of a binary value. Close the connection.
  line_end_unknown   | "the line is invalid, and may end inside a binary value"
  // This would be a bug in the library, and no number is known to cause it.
  unwritable_number  | "a number wouldn't read back exactly"
  bad_range          | "a range is malformed, or doesn't end on a step"
  bad_repeat         | "a repeat is malformed"
}

// Returns a phrase to show to whoever sent the command.
export fn Problem.message(self) -> Str { @wording }

// Whether this may be what's found wrong with a well-formed line. `bad_syntax` would send its
// sender looking for the wrong kind of mistake, and `line_end_unknown` isn't a mistake, but what
// one costs. Each function that reads part of such a line claims this, so that `parse` can.
pub spec fn Problem.suits_well_formed_line(self) -> Bool {
  self is not :bad_syntax | :line_end_unknown
}

// `offset` counts the bytes before the command, the value or the byte that's at fault. `found` is
// what's wrong there, and is never `line_end_unknown`. `problem` is the same as `found`, unless
// it's `line_end_unknown`.
pub data LineError { problem: Problem, offset: Size, found: Problem }

// What's wrong with a line, whether or not it's safe to read on after it.
pub data Mistake { problem: Problem, offset: Size }

// `command` is the position in the batch of the first one that's at fault, from 0.
pub data BatchError { problem: Problem, command: Size }
