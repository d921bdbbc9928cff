// Turns a line's statements into commands of the tree.
part proofs/parser

import ./branch { Word, branch_after }
import ./commands { Command }
import ./grammar { Phrase }
import ./lists { item_count }
import ./parameters { Value, permits }
import ./points { max_line_points, promised_line_points }
import ./problems { Mistake }
import ./syntax { Statement, Token }
import ./tree { Tree }
import ./values { denotes, points_made, read_value }

// Returns the commands of a well-formed line, or fails at the first statement that's invalid.
pub fn read_commands(tree: Tree, statements: [Statement]) -> List<Command> fails Mistake {
  spec phrases = statements.map(each => each.phrase())
  claim if succeeds { phrases_mean(tree, phrases, result) }
  claim every meant: List<Command> {
    if phrases_mean(tree, phrases, meant) { succeeds and identical(result, meant) }
  }

  claim if fails mistake { mistake.problem.suits_well_formed_line() }

  var commands = List<Command>(), branch = List<Word>(), line_room: Size = max_line_points
  for index, statement in statements {
    invariant commands.size == index and branch == inherited(phrases, index)
    invariant every done in 0..index {
      is_meant(tree, implied_path(phrases, done), phrases[done], commands[done])
    }

    invariant line_room == promised_line_points() - line_points(phrases, commands, index)
    invariant every meant: List<Command> {
      if phrases_mean(tree, phrases, meant) { identical(commands, meant[..index]) }
    }

    path = statement.header.path_from(branch)
    prove path == implied_path(phrases, index) and statement.phrase() == phrases[index]
    prove every meant: List<Command> {
      if phrases_mean(tree, phrases, meant) {
        is_meant(tree, path, statement.phrase(), meant[index])
      }
    }

    prove every meant: List<Command> {
      if phrases_mean(tree, phrases, meant) {
        command_points(statement.phrase(), meant[index]) <= line_room
      }
    } by {
      line_points_grow(phrases, commands, meant, index, phrases.size)
    }

    command = read_command(tree, path, statement, edit line_room)
    proof line_points_grow(phrases, commands, commands + [command], index, index + 1)
    commands.push(command)
    branch = branch_after(branch, path)
  }

  commands
}

// `path` is the statement's whole path from the root, and `line_room` is how many more points the
// line's ranges and repeats may make.
fn read_command(tree: Tree, path: [Word], statement: Statement, edit line_room: Size) -> Command
    fails Mistake {
  claim if succeeds { is_meant(tree, path, statement.phrase(), result) }
  claim if succeeds {
    line_room == old line_room - command_points(statement.phrase(), result)
  }

  claim every meant: Command {
    if is_meant(tree, path, statement.phrase(), meant)
        and command_points(statement.phrase(), meant) <= old line_room {
      succeeds and identical(result, meant)
    }
  }

  claim if fails mistake { mistake.problem.suits_well_formed_line() }

  offset = statement.offset
  numbers = path.filter_map(word => word.number)
  declaration = tree.find(path, statement.is_query) catch problem {
    fail Mistake { problem, offset }
  }

  declaration.check_shape(numbers, statement.arguments.size) catch problem {
    fail Mistake { problem, offset }
  }

  var values = List<Value>()
  for index, argument in statement.arguments {
    invariant values.size == index
      and every done in 0..index { permits(declaration.parameters[done], values[done]) }
    invariant every done in 0..index {
      denotes(statement.arguments[done].token, declaration.parameters[done], values[done])
    }

    invariant line_room == old line_room - value_points(statement.phrase().tokens, values, index)
    invariant every meant: Command {
      if is_meant(tree, path, statement.phrase(), meant) {
        identical(values, meant.values[..index])
      }
    }

    prove every meant: Command {
      if is_meant(tree, path, statement.phrase(), meant) {
        value_points(statement.phrase().tokens, values, index)
            + points_made(argument.token, meant.values[index])
          <= command_points(statement.phrase(), meant)
      }
    } by {
      value_points_grow(
        statement.phrase().tokens,
        values,
        meant.values,
        index,
        statement.arguments.size,
      )
    }

    value = read_value(
      argument.token,
      declaration.parameters[index],
      edit line_room,
    ) catch problem {
      fail Mistake { problem, offset: argument.offset }
    }

    values.push(value)
  }

  Command { name: declaration.name, numbers, values }
}

// Whether `line` is well formed, and its phrases mean these commands.
pub spec fn means(tree: Tree, line: [u8], commands: [Command]) -> Bool {
  grammar.fits(line)
    and grammar.phrases(line) is some((phrases, _))
    and phrases_mean(tree, phrases, commands)
}

// Whether each phrase means the command in the same position, and their ranges and repeats keep to
// a line's points.
pub spec fn phrases_mean(tree: Tree, phrases: [Phrase], commands: [Command]) -> Bool {
  commands.size == phrases.size
    and line_points(phrases, commands, phrases.size) <= promised_line_points()
    and every index in 0..phrases.size {
      is_meant(tree, implied_path(phrases, index), phrases[index], commands[index])
    }
}

// How many points the ranges and repeats of the first `count` phrases make, if they mean these
// commands.
pub spec fn line_points(phrases: [Phrase], commands: [Command], count: Int) -> Int {
  claim result >= 0

  if count <= 0 or count > min(phrases.size, commands.size) { return 0 }
  line_points(phrases, commands, count - 1)
    + command_points(phrases[count - 1], commands[count - 1])
}

pub spec fn command_points(phrase: Phrase, command: Command) -> Int {
  value_points(phrase.tokens, command.values, phrase.tokens.size)
}

pub spec fn value_points(tokens: [Token], values: [Value], count: Int) -> Int {
  claim result >= 0

  if count <= 0 or count > min(tokens.size, values.size) { return 0 }
  value_points(tokens, values, count - 1) + points_made(tokens[count - 1], values[count - 1])
}

// How many items a command's lists have in all.
pub spec fn list_items(command: Command) -> Int { command.values.sum(value => item_count(value)) }

// Whether `command` is a declared one that `path` spells, with the numbers that were typed in that
// path, and the values that were typed in `phrase`.
pub spec fn is_meant(tree: Tree, path: [Word], phrase: Phrase, command: Command) -> Bool {
  opaque

  command.numbers == path.filter_map(word => word.number)
    and command.values.size == phrase.tokens.size
    and any name, declaration in tree.commands {
      name.is_typed_as(path, phrase.is_query)
        and declaration.allows(command)
        and every i in 0..phrase.tokens.size {
          denotes(phrase.tokens[i], declaration.parameters[i], command.values[i])
        }
    }
}

// The next three state the rule of the implied path for the claims, apart from the code.
pub spec fn implied_path(phrases: [Phrase], index: Int) -> [Word] {
  header = phrases.get(index)?.header else return []
  if header.is_rooted or is_starred(header.words) {
    header.words
  } else {
    inherited(phrases, index) + header.words
  }
}

pub spec fn inherited(phrases: [Phrase], index: Int) -> [Word] {
  if index <= 0 { return [] }
  previous = implied_path(phrases, index - 1)
  if is_starred(previous) {
    inherited(phrases, index - 1)
  } else {
    previous[..max(previous.size - 1, 0)]
  }
}

pub spec fn is_starred(words: [Word]) -> Bool {
  words.size == 1 and words[0].spelling.first() == '*'
}
