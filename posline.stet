// Reads and writes lines of instrument commands, such as `AXIS2:POS 1.5mm;VEL 3`. A caller makes a
// Tree with `Tree.new`, finds each line with `line_size`, and then uses the two functions here.

// Lines come from a socket, and a panic would take the daemon down with it.
must only panic explicitly

import ./src/branch { Word, branch_after }
import ./src/commands { Command }
import ./src/framing { line_size, may_hold_binary }
import ./src/grammar
import ./src/parser { implied_path, inherited, is_meant, means, read_command }
import ./src/problems { BatchError, LineError }
import ./src/syntax { read_line }
import ./src/tree { Tree }
import ./src/writer { Line, pack }

// Returns all of a line's commands, or fails if any of them is invalid. The line starts at the
// root, and may end in LF or CR LF. After the problem `line_end_unknown`, read nothing more from
// the stream, since what follows may be the rest of a binary value.
export fn parse(tree: Tree, line: [u8]) -> List<Command> fails LineError {
  // It returns what the line's bytes mean, and accepts every line that means something.
  claim if succeeds { means(tree, line, result) }
  claim every meant: List<Command> {
    if means(tree, line, meant) { succeeds and identical(result, meant) }
  }

  // The caller is told to stop whenever a malformed line may have cut a binary value short.
  claim if grammar.phrases(line) is none
      and any at in 1..line.size { line[at - 1] == '#' and '0' <= line[at] <= '9' } {
    fails LineError { problem: :line_end_unknown, .. }
  }

  claim never panics
  claim terminates

  statements = read_line(line) catch error {
    fail if may_hold_binary(line) {
      LineError { ..error, problem: :line_end_unknown }
    } else {
      error
    }
  }

  spec phrases = statements.map(each => each.phrase())
  var commands = List<Command>(), branch = List<Word>()
  for index, statement in statements {
    invariant commands.size == index and branch == inherited(phrases, index)
    invariant every done in 0..index {
      is_meant(tree, implied_path(phrases, done), phrases[done], commands[done])
    }

    invariant every meant: List<Command> {
      if means(tree, line, meant) { identical(commands, meant[..index]) }
    }

    path = statement.header.path_from(branch)
    prove path == implied_path(phrases, index) and statement.phrase() == phrases[index]
    prove every meant: List<Command> {
      if means(tree, line, meant) { is_meant(tree, path, statement.phrase(), meant[index]) }
    }

    commands.push(read_command(tree, path, statement))
    branch = branch_after(branch, path)
  }

  commands
}

// Packs the commands, in order, into as few lines as it can, each of at most `limit` bytes with its
// newline. If any command is invalid or doesn't fit, no line is returned.
export fn write(tree: Tree, commands: [Command], limit: Int) -> List<Line> fails BatchError {
  claim if succeeds {
    every line in result { line.bytes.size <= limit }
  }

  claim if succeeds { reads_back(tree, result, commands) }

  lines = pack(tree, commands, limit)

  // A slip here would move a motor to the wrong place, so nothing leaves without being read back.
  if not reads_back(tree, lines, commands) { panic("written lines read back as their commands") }
  lines
}

// Whether a receiver would find each line's end, and get `commands` by parsing each one alone.
fn reads_back(tree: Tree, lines: [Line], commands: [Command]) -> Bool {
  var done = 0
  for line in lines {
    found = parse(tree, line.bytes) catch _ { return false }
    if line_size(line.bytes) != line.bytes.size or found.size != line.command_count { return false }
    if found.size > commands.size - done or found != commands[done..done + found.size] {
      return false
    }

    done += found.size
  }

  done == commands.size
}
