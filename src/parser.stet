// Turns a statement into a command of the tree.
import ./branch { Word }
import ./commands { Command }
import ./parameters { Value, permits }
import ./problems { LineError }
import ./syntax { Statement }
import ./tree { Tree }
import ./values { read_value }

// `path` is the statement's whole path from the root.
pub fn read_command(tree: Tree, path: [Word], statement: Statement) -> Command fails LineError {
  claim if succeeds { is_meant(tree, path, statement.is_query, result) }

  offset = statement.offset
  numbers = path.filter_map(word => word.number)
  declaration = tree.find(path, statement.is_query) catch problem {
    fail LineError { problem, offset }
  }

  declaration.check_shape(numbers, statement.arguments.size) catch problem {
    fail LineError { problem, offset }
  }

  var values = List<Value>()
  for index, argument in statement.arguments {
    invariant values.size == index
      and every done in 0..index { permits(declaration.parameters[done], values[done]) }

    value = read_value(argument.token, declaration.parameters[index]) catch problem {
      fail LineError { problem, offset: argument.offset }
    }

    values.push(value)
  }

  Command { name: declaration.name, numbers, values }
}

// Whether `command` is a declared one that `path` spells, with the numbers that were typed in it.
pub spec fn is_meant(tree: Tree, path: [Word], is_query: Bool, command: Command) -> Bool {
  command.numbers == path.filter_map(word => word.number)
    and any name, declaration in tree.commands {
      name.is_typed_as(path, is_query) and declaration.allows(command)
    }
}

// The next three state the rule of the implied path for the claims, apart from the code.
pub spec fn implied_path(statements: [Statement], index: Int) -> [Word] {
  header = statements.get(index)?.header else return []
  if header.is_rooted or is_starred(header.words) {
    header.words
  } else {
    inherited(statements, index) + header.words
  }
}

pub spec fn inherited(statements: [Statement], index: Int) -> [Word] {
  if index <= 0 { return [] }
  previous = implied_path(statements, index - 1)
  if is_starred(previous) {
    inherited(statements, index - 1)
  } else {
    previous[..max(previous.size - 1, 0)]
  }
}

spec fn is_starred(words: [Word]) -> Bool { words.size == 1 and words[0].spelling.first() == '*' }
