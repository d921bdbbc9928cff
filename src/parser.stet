import ./branch { Word, branch_after }
import ./commands { Command }
import ./parameters { Value, permits }
import ./problems { LineError }
import ./syntax { Statement, read_line }
import ./tree { Tree }
import ./values { read_value }

// Returns all of a line's commands, or fails if any of them is invalid. The line starts at the
// root, and may end in LF or CR LF.
export fn parse(tree: Tree, line: [u8]) -> List<Command> fails LineError {
  // Each statement gives one valid command, which is the one that its implied path names.
  claim if succeeds {
    read_line(line) returns typed and result.size == typed.size and every index in 0..typed.size {
      is_meant(tree, implied_path(typed, index), typed[index].is_query, result[index])
    }
  }

  claim never panics
  claim terminates

  statements = read_line(line)
  var commands = List<Command>(), branch = List<Word>()
  for index, statement in statements {
    invariant commands.size == index and branch == inherited(statements, index)
    invariant every done in 0..index {
      is_meant(tree, implied_path(statements, done), statements[done].is_query, commands[done])
    }

    path = statement.header.path_from(branch)
    commands.push(read_command(tree, path, statement))
    branch = branch_after(branch, path)
  }

  commands
}

fn read_command(tree: Tree, path: [Word], statement: Statement) -> Command fails LineError {
  claim if succeeds { is_meant(tree, path, statement.is_query, result) }

  offset = statement.offset
  numbers = path.filter_map(word => word.number)
  declaration = tree.find(path, statement.is_query) catch problem {
    fail LineError { problem, offset }
  }

  declaration.check_shape(numbers, statement.arguments.size) catch problem {
    fail LineError { problem, offset }
  }

  var values = List<Value>()
  for index, argument in statement.arguments {
    invariant values.size == index
      and every done in 0..index { permits(declaration.parameters[done], values[done]) }

    value = read_value(argument.token, declaration.parameters[index]) catch problem {
      fail LineError { problem, offset: argument.offset }
    }

    values.push(value)
  }

  Command { name: declaration.name, numbers, values }
}

// Whether `command` is a declared one that `path` spells, with the numbers that were typed in it.
spec fn is_meant(tree: Tree, path: [Word], is_query: Bool, command: Command) -> Bool {
  command.numbers == path.filter_map(word => word.number)
    and any name, declaration in tree.commands {
      name.is_typed_as(path, is_query) and declaration.allows(command)
    }
}

// The next three state the rule of the implied path for the claims, apart from the code.
spec fn implied_path(statements: [Statement], index: Int) -> [Word] {
  header = statements.get(index)?.header else return []
  if header.is_rooted or is_starred(header.words) {
    header.words
  } else {
    inherited(statements, index) + header.words
  }
}

spec fn inherited(statements: [Statement], index: Int) -> [Word] {
  if index <= 0 { return [] }
  previous = implied_path(statements, index - 1)
  if is_starred(previous) {
    inherited(statements, index - 1)
  } else {
    previous[..max(previous.size - 1, 0)]
  }
}

spec fn is_starred(words: [Word]) -> Bool { words.size == 1 and words[0].spelling.first() == '*' }
