// Turns a statement into a command of the tree.
import ./branch { Word }
import ./commands { Command }
import ./grammar { Phrase }
import ./parameters { Value, permits }
import ./problems { Mistake }
import ./syntax { Statement }
import ./tree { Tree }
import ./values { denotes, read_value }

// `path` is the statement's whole path from the root, and `room` is how many more points the
// line's ranges may make.
pub fn read_command(tree: Tree, path: [Word], statement: Statement, edit room: Size) -> Command
    fails Mistake {
  claim if succeeds { is_meant(tree, path, statement.phrase(), result) }
  claim every meant: Command {
    if is_meant(tree, path, statement.phrase(), meant) { succeeds and identical(result, meant) }
  }

  claim if fails mistake { mistake.problem is not :bad_syntax | :line_end_unknown }

  offset = statement.offset
  numbers = path.filter_map(word => word.number)
  declaration = tree.find(path, statement.is_query) catch problem {
    fail Mistake { problem, offset }
  }

  declaration.check_shape(numbers, statement.arguments.size) catch problem {
    fail Mistake { problem, offset }
  }

  var values = List<Value>()
  for index, argument in statement.arguments {
    invariant values.size == index
      and every done in 0..index { permits(declaration.parameters[done], values[done]) }
    invariant every done in 0..index {
      denotes(statement.arguments[done].token, declaration.parameters[done], values[done])
    }

    invariant every meant: Command {
      if is_meant(tree, path, statement.phrase(), meant) {
        identical(values, meant.values[..index])
      }
    }

    value = read_value(argument.token, declaration.parameters[index], edit room) catch problem {
      fail Mistake { problem, offset: argument.offset }
    }

    values.push(value)
  }

  Command { name: declaration.name, numbers, values }
}

// Whether `line` is well formed, and each of its phrases means the command in the same position.
pub spec fn means(tree: Tree, line: [u8], commands: [Command]) -> Bool {
  grammar.fits(line)
    and grammar.phrases(line) is some((phrases, _))
    and commands.size == phrases.size
    and every index in 0..phrases.size {
      is_meant(tree, implied_path(phrases, index), phrases[index], commands[index])
    }
}

// Whether `command` is a declared one that `path` spells, with the numbers that were typed in that
// path, and the values that were typed in `phrase`.
pub spec fn is_meant(tree: Tree, path: [Word], phrase: Phrase, command: Command) -> Bool {
  opaque

  command.numbers == path.filter_map(word => word.number)
    and command.values.size == phrase.tokens.size
    and any name, declaration in tree.commands {
      name.is_typed_as(path, phrase.is_query)
        and declaration.allows(command)
        and every i in 0..phrase.tokens.size {
          denotes(phrase.tokens[i], declaration.parameters[i], command.values[i])
        }
    }
}

// The next three state the rule of the implied path for the claims, apart from the code.
pub spec fn implied_path(phrases: [Phrase], index: Int) -> [Word] {
  header = phrases.get(index)?.header else return []
  if header.is_rooted or is_starred(header.words) {
    header.words
  } else {
    inherited(phrases, index) + header.words
  }
}

pub spec fn inherited(phrases: [Phrase], index: Int) -> [Word] {
  if index <= 0 { return [] }
  previous = implied_path(phrases, index - 1)
  if is_starred(previous) {
    inherited(phrases, index - 1)
  } else {
    previous[..max(previous.size - 1, 0)]
  }
}

pub spec fn is_starred(words: [Word]) -> Bool {
  words.size == 1 and words[0].spelling.first() == '*'
}
