// Reads and writes lines of instrument commands, such as `AXIS2:POS 1.5mm;VEL 3`. A caller makes a
// Tree with `Tree.new`, finds each line with `line_size`, and then uses the two functions here.

// Lines come from a socket, and a panic would take the daemon down with it.
must only panic explicitly

import ./src/commands { Command }
import ./src/framing { ends_where_the_grammar_does, line_size }
import ./src/grammar
import ./src/parser { has_few_items, list_items, means, read_commands }
import ./src/points { promised_line_points }
import ./src/problems { BatchError, LineError }
import ./src/refusals { holds_its_values, refusal }
import ./src/syntax { read_line }
import ./src/tree { Tree }
import ./src/writer { Line, cannot_be_written, fill_line }

// Returns all of a line's commands, or fails if any of them is invalid. The line starts at the
// root, and may end in LF or CR LF. After the problem `line_end_unknown`, read nothing more from
// the stream, since what follows may be the rest of a binary value. A range or a repeat in a list
// is returned as the items that it stands for, and those of one line may make 100,000 in all.
export fn parse(tree: Tree, line: [u8]) -> List<Command> fails LineError {
  // It returns what the line's bytes mean, and accepts every line that means something.
  claim if succeeds { means(tree, line, result) }
  claim every meant: List<Command> {
    if means(tree, line, meant) { succeeds and identical(result, meant) }
  }

  // A short line can't make an enormous list, or many large ones, whatever sizes were declared.
  claim if succeeds {
    result.sum(command => list_items(command)) <= line.size + promised_line_points()
  } by {
    has_few_items(tree, line, result)
  }

  // The caller is told to stop whenever a malformed line may have cut a binary value short.
  claim if grammar.phrases(line) is none
      and any at in 1..line.size { line[at - 1] == '#' and '0' <= line[at] <= '9' } {
    fails LineError { problem: :line_end_unknown, .. }
  }

  // If it's told to read on after a refusal, no text has swallowed the start of a binary value.
  claim if fails error
      and error.problem != :line_end_unknown
      and grammar.phrases(line) is some((typed, _)) {
    every phrase in typed {
      every token in phrase.tokens {
        if token is :quoted(text) { holds_its_values(text) }
      }
    }
  }

  // A refusal always names a mistake, and only `line_end_unknown` is ever reported in its place.
  claim if fails error {
    error.found != :line_end_unknown
      and (error.problem == error.found or error.problem == :line_end_unknown)
  }

  // The sender isn't sent looking for the wrong kind of mistake.
  claim if fails error {
    if grammar.phrases(line) is none {
      error.found is :bad_syntax | :bad_keyword_number
    } else {
      error.found != :bad_syntax
    }
  }

  claim never panics
  claim terminates

  statements = read_line(line) catch mistake { fail refusal(mistake, :malformed(line)) }
  read_commands(tree, statements) catch mistake { fail refusal(mistake, :well_formed(statements)) }
}

// Packs the commands, in order, into as few lines as it can, each of at most `limit` bytes with its
// newline. If any command is invalid or doesn't fit, no line is returned. Lists are written with
// ranges where that's shorter, which receivers with an older posline refuse.
export fn write(tree: Tree, commands: [Command], limit: Int) -> List<Line> fails BatchError {
  claim if succeeds {
    every line in result { line.bytes.size <= limit }
  }

  // Each line means the next commands of the batch, and none is left over.
  claim if succeeds { commands_in(result) == commands.size }
  claim if succeeds {
    every index, line in result {
      line_holds(tree, line, commands, commands_in(result[..index]))
    }
  }

  claim if fails error {
    commands.get(error.command) is some(command) and cannot_be_written(tree, command, limit)
  }

  claim never panics
  claim terminates

  // Filling each line before the next gives the fewest, since taking a command off the front of a
  // line never makes the line longer.
  var lines = List<Line>(), done = 0
  while done < commands.size {
    invariant 0 <= done <= commands.size and done == commands_in(lines)

    // A line starts where those before it stop, so adding one leaves this true of the others.
    invariant every index, line in lines {
      line_holds(tree, line, commands, commands_in(lines[..index]))
    }

    line = fill_line(tree, commands, done, limit)
    done += line.command_count
    lines.push(line)
  }

  lines
}

spec fn commands_in(lines: [Line]) -> Int { lines.sum(line => line.command_count) }

// Whether `line` is a whole line, which means its count of the commands from `start` on.
spec fn line_holds(tree: Tree, line: Line, commands: [Command], start: Int) -> Bool {
  end = start + line.command_count
  0 <= start < end <= commands.size
    and grammar.is_whole_line(line.bytes)
    and means(tree, line.bytes, commands[start..end])
}

// A receiver finds the end of each written line, whatever follows it. Parsed alone, that line gives
// its part of the batch, bit for bit.
pub proof fn written_lines_read_back(
  tree: Tree,
  commands: [Command],
  limit: Int,
  index: Size,
  stream: [u8],
) {
  claim if write(tree, commands, limit) returns lines
      and lines.get(index) is some(line)
      and stream.starts_with(line.bytes) {
    start = commands_in(lines[..index])
    line_size(stream) == line.bytes.size
      and identical(parse(tree, line.bytes), commands[start..start + line.command_count])
  }

  if write(tree, commands, limit) returns lines
      and lines.get(index) is some(line)
      and stream.starts_with(line.bytes) {
    ends_where_the_grammar_does(stream, line.bytes.size, stream.size)
  }
}
