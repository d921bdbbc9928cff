// The declared commands, arranged by their keywords.
import ./branch { Word }
import ./commands { Command }
import ./grammar
import ./keywords
import ./names { Keyword, Name }
import ./numbers { is_unit_name }
import ./parameters { IntRange, Parameter, Quantity, permits }
import ./problems { Problem }

pub data Declaration {
  // Such as `AXIS#:POSition`. A query ends in `?`, and is declared by itself.
  name: Text,
  // The range of each `#` in the name, in order.
  numbers: List<IntRange> = [],
  parameters: List<Parameter> = [],
}

// What the daemon may rely on in a command of this kind.
pub spec fn Declaration.allows(self, command: Command) -> Bool {
  command.name == @name
    and command.numbers.size == @numbers.size
    and command.values.size == @parameters.size
    and every i in 0..@numbers.size { @numbers[i].min <= command.numbers[i] <= @numbers[i].max }
    and every i in 0..@parameters.size { permits(@parameters[i], command.values[i]) }
}

// Fails unless a command of this kind can have these keyword numbers, and this many values.
pub fn Declaration.check_shape(self, numbers: [Int], value_count: Size) fails Problem {
  if numbers.size != @numbers.size { fail :bad_keyword_number }
  for index, range in @numbers {
    if not range.has(numbers[index]) { fail :bad_keyword_number }
  }

  if value_count != @parameters.size { fail :wrong_value_count }
}

pub table TreeProblem | wording: Str {
  bad_name            | "the name isn't a path of keywords, such as AXIS#:POSition"
  clashing_keywords   | "a keyword shares a spelling with another in the same branch"
  declared_twice      | "an earlier command has the same name"
  bad_numbers         | "each # needs one range, which can't be empty or go below 0"
  empty_range         | "a parameter's range is empty"
  bad_units           | "a unit's name is malformed or repeated"
  bad_choices         | "the choices have to be one or more keywords"
  clashing_choices    | "two choices share a spelling"
}

// Returns a phrase to show to whoever wrote the declaration.
export fn TreeProblem.message(self) -> Str { @wording }

// `declaration` is the position of the first one that's at fault, from 0.
pub data TreeError { problem: TreeProblem, declaration: Size }

// The keywords that can follow each path from the root.
type Branches = Map<List<Keyword>, List<Keyword>>

// It never changes once it's made, so threads can share one.
pub type Tree {
  // In the order that they were declared.
  pub readonly commands: Map<Name, Declaration>,
  branches: Branches,
}
  claim every name, _ in @commands { leads_to(@branches, name.keywords) }
  claim every _, branch in @branches { has_no_clash(branch) }
  claim every _, declaration in @commands {
    every parameter in declaration.parameters { is_unambiguous(parameter) }
  }
  claim every name, declaration in @commands {
    Name.read(declaration.name) == name and are_ranges_for(name, declaration.numbers)
  }

spec fn Tree.declarations(self) -> [Declaration] {
  @commands.entry_list().map(entry => entry.value)
}

// Whether `command` is valid.
pub spec fn Tree.allows(self, command: Command) -> Bool {
  any _, declaration in @commands { declaration.allows(command) }
}

// Whether `command` is valid, and `path` is a way to type its name and its numbers.
pub spec fn Tree.is_path_to(self, path: [Word], command: Command) -> Bool {
  grammar.is_path(path)
    and command.numbers == path.filter_map(word => word.number)
    and any name, declaration in @commands {
      name.is_typed_as(path, command.name.ends_with("?")) and declaration.allows(command)
    }
}

// Whether each `#` has a range, of numbers that need no sign.
spec fn are_ranges_for(name: Name, ranges: [IntRange]) -> Bool {
  ranges.size == name.keywords.count(keyword => keyword.is_numbered)
    and every range in ranges { range.min >= 0 }
}

// Whether each keyword of `path` is in the branch that the ones before it lead to.
spec fn leads_to(branches: Branches, path: [Keyword]) -> Bool {
  every depth in 0..path.size {
    branches.get(path[..depth]) is some(branch) and branch.has(path[depth])
  }
}

spec fn has_no_clash(branch: [Keyword]) -> Bool {
  every a in branch {
    every b in branch { a == b or not keywords.clash(a.spelling, b.spelling) }
  }
}

// Whether a parameter's choices are keywords, and no word can mean two of them.
pub spec fn is_unambiguous(parameter: Parameter) -> Bool {
  if parameter is :choice(choices) {
    every later in 0..choices.size {
      keywords.is_keyword(choices[later])
        and every earlier in 0..later { not keywords.clash(choices[earlier], choices[later]) }
    }
  } else {
    true
  }
}

export fn Tree.new(declarations: [Declaration]) -> Tree fails TreeError {
  // The tree holds just these declarations, in order, each under its own name.
  claim if succeeds {
    result.commands.size == declarations.size and every index in 0..declarations.size {
      identical(result.commands.value_at(index), declarations[index])
        and Name.read(declarations[index].name) == result.commands.key_at(index)
    }
  }

  claim never panics
  claim terminates

  var tree = Tree { commands: Map(), branches: Map() }
  for index, declaration in declarations {
    // Each pass adds its declaration at the end, and replaces none.
    invariant identical(tree.declarations(), declarations[..index])

    tree.declare(declaration) catch problem { fail TreeError { problem, declaration: index } }
  }

  tree
}

// Returns the position of the declaration that has exactly this name, for a caller to switch on.
export fn Tree.position(self, name: Str) -> Int? {
  claim if result is some(found) { 0 <= found < @commands.size }
  claim every index in 0..@commands.size {
    (result == index) == (@commands.value_at(index).name == name)
  }

  @commands.position(try Name.read(name))
}

// Returns the declaration that a path of typed words leads to. Their numbers aren't checked
// against its ranges.
pub fn Tree.find(self, path: [Word], is_query: Bool) -> read Declaration fails Problem {
  claim if succeeds {
    any name, declaration in @commands {
      name.is_typed_as(path, is_query) and identical(result, declaration)
    }
  }

  // Every spelling of a declared name finds that declaration, so none can mean two of them.
  claim every name, declaration in @commands {
    if name.is_typed_as(path, is_query) { succeeds and identical(result, declaration) }
  }

  claim if fails problem { problem is :unknown_command | :bad_keyword_number }

  var found = List<Keyword>()
  for depth, word in path {
    invariant found.size == depth
    invariant Name { keywords: found, is_query }.is_typed_as(path[..depth], is_query)
    invariant every name, _ in @commands {
      if name.is_typed_as(path, is_query) { found == name.keywords[..depth] }
    }

    branch = @branches.get(found) else fail :unknown_command
    keyword = branch.first_where(each => keywords.answers_to(each.spelling, word.spelling))
      else fail :unknown_command
    if keyword.is_numbered != (word.number is not none) { fail :bad_keyword_number }
    found.push(keyword)
  }

  @commands.get(Name { keywords: found, is_query }) else fail :unknown_command
}

// Returns the path to a command in short spellings, or fails if the command is invalid.
pub fn Tree.path_to(self, command: Command) -> List<Word> fails Problem {
  claim succeeds == @allows(command)
  claim if succeeds { @is_path_to(result, command) }
  claim never panics

  position = @position(command.name) else fail :unknown_command
  declaration = @commands.value_at(position)

  declaration.check_shape(command.numbers, command.values.size)
  for index, parameter in declaration.parameters { parameter.check(command.values[index]) }

  @commands.key_at(position).short_path(command.numbers)
}

fn Tree.declare(edit self, declaration: Declaration) fails TreeProblem {
  claim if succeeds {
    identical(@declarations(), (old self).declarations() + [declaration])
  }

  name = Name.read(declaration.name) else fail :bad_name
  if @commands.has(name) { fail :declared_twice }
  check_numbers(name, declaration.numbers)
  for parameter in declaration.parameters { check_parameter(parameter) }

  add_path(edit @branches, name.keywords)
  @commands[name] = declaration
}

fn add_path(edit branches: Branches, path: [Keyword]) fails TreeProblem {
  proved require every _, branch in branches { has_no_clash(branch) }
  claim every _, branch in branches { has_no_clash(branch) }
  claim if succeeds { leads_to(branches, path) }
  claim keeps_keywords(old branches, branches)

  for depth, keyword in path {
    invariant every _, branch in branches { has_no_clash(branch) }
    invariant leads_to(branches, path[..depth])
    invariant keeps_keywords(old branches, branches)

    add_keyword(edit branches.get_or_insert(copy path[..depth], []), keyword)
  }
}

spec fn keeps_keywords(before: Branches, after: Branches) -> Bool {
  every path, branch in before {
    after.get(path) is some(grown) and every keyword in branch { grown.has(keyword) }
  }
}

fn add_keyword(edit branch: List<Keyword>, keyword: Keyword) fails TreeProblem {
  claim if has_no_clash(old branch) { has_no_clash(branch) }
  claim if succeeds { branch.has(keyword) }
  claim every kept in old branch { branch.has(kept) }

  if branch.has(keyword) { return }
  if branch.any(other => keywords.clash(other.spelling, keyword.spelling)) {
    fail :clashing_keywords
  }

  branch.push(keyword)
}

fn check_numbers(name: Name, ranges: [IntRange]) fails TreeProblem {
  claim if succeeds { are_ranges_for(name, ranges) }

  if ranges.size != name.keywords.count(keyword => keyword.is_numbered) { fail :bad_numbers }
  if not ranges.all(range => 0 <= range.min <= range.max) { fail :bad_numbers }
}

fn check_parameter(parameter: Parameter) fails TreeProblem {
  claim if succeeds { is_unambiguous(parameter) }

  match parameter {
    :integer(range) => check_range(range)
    :integers(list) => check_range(list.item)
    :number(quantity) => check_quantity(quantity)
    :numbers(list) => check_quantity(list.item)
    :choice(choices) => check_choices(choices)
    :boolean | :text(_) | :binary(_) => {}
  }
}

fn check_range(range: IntRange) fails TreeProblem {
  if range.min > range.max { fail :empty_range }
}

fn check_quantity(quantity: Quantity) fails TreeProblem {
  // This is written with `not` so that it refuses NaN too.
  if not quantity.min <= quantity.max { fail :empty_range }

  // An end may be infinite, but a value can't be.
  if quantity.min == quantity.max and not quantity.min.is_finite() { fail :empty_range }

  for index, unit in quantity.units {
    is_repeated = quantity.units[..index].any(earlier => earlier.name == unit.name)
    if is_repeated or not is_unit_name(unit.name) { fail :bad_units }
  }
}

fn check_choices(choices: [Text]) fails TreeProblem {
  if choices.is_empty() or not choices.all(choice => keywords.is_keyword(choice)) {
    fail :bad_choices
  }

  for index, choice in choices {
    if choices[..index].any(earlier => keywords.clash(earlier, choice)) { fail :clashing_choices }
  }
}
