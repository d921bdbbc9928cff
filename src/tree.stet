// The declared commands, arranged by their keywords.
import ./branch { Word }
import ./commands { Command }
import ./keywords
import ./names { Keyword, Name }
import ./numbers { is_unit_name }
import ./parameters { IntRange, Parameter, Quantity }
import ./problems { Problem }

pub data Declaration {
  // Such as `AXIS#:POSition`. A query ends in `?`, and is declared by itself.
  name: Text,
  // The range of each `#` in the name, in order.
  numbers: List<IntRange> = [],
  parameters: List<Parameter> = [],
}

// Fails unless a command of this kind can have these keyword numbers, and this many values.
pub fn Declaration.check_shape(self, numbers: [Int], value_count: Size) fails Problem {
  if numbers.size != @numbers.size { fail :bad_keyword_number }
  for index, range in @numbers {
    if not range.has(numbers[index]) { fail :bad_keyword_number }
  }

  if value_count != @parameters.size { fail :wrong_value_count }
}

pub table TreeProblem | wording: Str {
  bad_name            | "the name isn't a path of keywords, such as AXIS#:POSition"
  clashing_keywords   | "a keyword shares a spelling with another in the same branch"
  declared_twice      | "an earlier command has the same name"
  bad_numbers         | "each # needs one range, which can't be empty or go below 0"
  empty_range         | "a parameter's range is empty"
  bad_units           | "a unit's name is malformed or repeated"
  bad_choices         | "the choices have to be one or more keywords"
  clashing_choices    | "two choices share a spelling"
}

// Returns a phrase to show to whoever wrote the declaration.
export fn TreeProblem.message(self) -> Str { @wording }

// `declaration` is the position of the first one that's at fault, from 0.
pub data TreeError { problem: TreeProblem, declaration: Size }

// It never changes once it's made, so threads can share one.
pub type Tree {
  // In the order that they were declared.
  commands: Map<Name, Declaration>,
  // The keywords that can follow each path from the root.
  branches: Map<List<Keyword>, List<Keyword>>,
}

export fn Tree.new(declarations: [Declaration]) -> Tree fails TreeError {
  var tree = Tree { commands: Map(), branches: Map() }
  for index, declaration in declarations {
    tree.declare(declaration) catch problem { fail TreeError { problem, declaration: index } }
  }

  tree
}

// Returns the position of the declaration that has exactly this name, for a caller to switch on.
export fn Tree.position(self, name: Str) -> Int? { @commands.position(try Name.read(name)) }

// Returns the declaration that a path of typed words leads to. Their numbers aren't checked
// against its ranges.
pub fn Tree.find(self, path: [Word], is_query: Bool) -> read Declaration fails Problem {
  var found = List<Keyword>()
  for word in path {
    branch = @branches.get(found) else fail :unknown_command
    keyword = branch.first_where(each => keywords.answers_to(each.spelling, word.spelling))
      else fail :unknown_command
    if keyword.is_numbered != (word.number is not none) { fail :bad_keyword_number }
    found.push(keyword)
  }

  @commands.get(Name { keywords: found, is_query }) else fail :unknown_command
}

// Returns the path to a command in short spellings, or fails if the command is invalid.
pub fn Tree.path_to(self, command: Command) -> List<Word> fails Problem {
  position = @position(command.name) else fail :unknown_command
  declaration = @commands.value_at(position)
  declaration.check_shape(command.numbers, command.values.size)
  for index, parameter in declaration.parameters { parameter.check(command.values[index]) }

  var path = List<Word>(), used = 0
  for keyword in @commands.key_at(position).keywords {
    number = if keyword.is_numbered {
      command.numbers.get(used) else panic("each # was declared with a range")
    } else {
      none
    }

    path.push(Word { spelling: keywords.short_spelling(keyword.spelling), number })
    used += Int(keyword.is_numbered)
  }

  path
}

fn Tree.declare(edit self, declaration: Declaration) fails TreeProblem {
  name = Name.read(declaration.name) else fail :bad_name
  if @commands.has(name) { fail :declared_twice }
  check_numbers(name, declaration.numbers)
  for parameter in declaration.parameters { check_parameter(parameter) }

  for depth, keyword in name.keywords {
    add_keyword(edit @branches.get_or_insert(copy name.keywords[..depth], []), keyword)
  }

  @commands[name] = declaration
}

fn add_keyword(edit branch: List<Keyword>, keyword: Keyword) fails TreeProblem {
  if branch.has(keyword) { return }
  if branch.any(other => keywords.clash(other.spelling, keyword.spelling)) {
    fail :clashing_keywords
  }

  branch.push(keyword)
}

fn check_numbers(name: Name, ranges: [IntRange]) fails TreeProblem {
  if ranges.size != name.keywords.count(keyword => keyword.is_numbered) { fail :bad_numbers }
  if not ranges.all(range => 0 <= range.min <= range.max) { fail :bad_numbers }
}

fn check_parameter(parameter: Parameter) fails TreeProblem {
  match parameter {
    :integer(range) => check_range(range)
    :integers(list) => check_range(list.item)
    :number(quantity) => check_quantity(quantity)
    :numbers(list) => check_quantity(list.item)
    :choice(choices) => check_choices(choices)
    :boolean | :text(_) | :binary(_) => {}
  }
}

fn check_range(range: IntRange) fails TreeProblem {
  if range.min > range.max { fail :empty_range }
}

fn check_quantity(quantity: Quantity) fails TreeProblem {
  // This is written with `not` so that it refuses NaN too.
  if not quantity.min <= quantity.max { fail :empty_range }
  for index, unit in quantity.units {
    is_repeated = quantity.units[..index].any(earlier => earlier.name == unit.name)
    if is_repeated or not is_unit_name(unit.name) { fail :bad_units }
  }
}

fn check_choices(choices: [Text]) fails TreeProblem {
  if choices.is_empty() or not choices.all(choice => keywords.is_keyword(choice)) {
    fail :bad_choices
  }

  for index, choice in choices {
    if choices[..index].any(earlier => keywords.clash(earlier, choice)) { fail :clashing_choices }
  }
}
