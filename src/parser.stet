import ./branch { Word, branch_after }
import ./commands { Command }
import ./parameters { Value }
import ./problems { LineError }
import ./syntax { Statement, read_line }
import ./tree { Tree }
import ./values { read_value }

// Returns all of a line's commands, or fails if any of them is invalid. The line starts at the
// root, and may end in LF or CR LF.
export fn parse(tree: Tree, line: [u8]) -> List<Command> fails LineError {
  claim never panics
  claim terminates

  statements = read_line(line)
  var commands = List<Command>(), branch = List<Word>()
  for statement in statements {
    path = statement.header.path_from(branch)
    commands.push(read_command(tree, path, statement))
    branch = branch_after(branch, path)
  }

  commands
}

fn read_command(tree: Tree, path: [Word], statement: Statement) -> Command fails LineError {
  offset = statement.offset
  numbers = path.filter_map(word => word.number)
  declaration = tree.find(path, statement.is_query) catch problem {
    fail LineError { problem, offset }
  }

  declaration.check_shape(numbers, statement.arguments.size) catch problem {
    fail LineError { problem, offset }
  }

  var values = List<Value>()
  for index, argument in statement.arguments {
    value = read_value(argument.token, declaration.parameters[index]) catch problem {
      fail LineError { problem, offset: argument.offset }
    }

    values.push(value)
  }

  Command { name: declaration.name, numbers, values }
}
