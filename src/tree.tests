import ./parameters { IntegerList, NumberList, Unit }

fn problem_in(declarations: [Declaration]) -> TreeProblem? {
  _ = Tree.new(declarations) catch error { return error.problem }
  none
}

fn named(name: Str) -> Declaration {
  Declaration { name, numbers: List.filled(name.count("#"), IntRange { min: 1, max: 4 }) }
}

fn problem_between(a: Str, b: Str) -> TreeProblem? { problem_in([named(a), named(b)]) }

test problem_between {
  "STATus", "STATe"                        => :clashing_keywords
  "STATus?", "STATe"                       => :clashing_keywords
  "AXIS#:STEP", "AXIS#:STEPsize"           => :clashing_keywords
  "SCAn:STARt", "SCAN:STOP"                => :clashing_keywords
  "AXIS#:STOP", "AXIS:COUNt?"              => :clashing_keywords
  "*RST", "*RSTall"                        => :clashing_keywords
  "AXIS#:STOP", "AXIS#:STOP"               => :declared_twice
  "AXIS#:STOP", "axis"                     => :bad_name
  "AXIS#:STATus", "SCAN:STATe"             => none
  "STATus", "SCAN:STATe"                   => none
  "AXIS#:POSition", "AXIS#:POSition?"      => none
  "AXIS#:POSition", "AXIS#:POSition:LIMit" => none
  "*RST", "RST"                            => none
}

test "the error says which declaration is at fault" {
  declarations = ["SCAN:STATus", "STATe", "SCAN:STATe", "SCAN:"].map(name => named(name))
  expect Tree.new(declarations) fails TreeError { problem: :clashing_keywords, declaration: 2 }
}

test "a command's position is that of its declaration" {
  tree = Tree.new(["AXIS#:POSition", "*RST", "AXIS#:POSition?"].map(name => named(name)))
  expect tree.position("AXIS#:POSition") == 0 and tree.position("AXIS#:POSition?") == 2
  expect tree.position(each("AXIS#:POS", "AXIS#", "")) is none
}

fn problem_with_numbers(ends: [(Int, Int)]) -> TreeProblem? {
  numbers = ends.map(((low, high)) => IntRange { min: low, max: high })
  problem_in([Declaration { name: "AXIS#", numbers }])
}

test problem_with_numbers {
  [(0, 0)]         => none
  []               => :bad_numbers
  [(1, 2), (1, 2)] => :bad_numbers
  [(-1, 2)]        => :bad_numbers
  [(2, 1)]         => :bad_numbers
}

fn problem_with(parameter: Parameter) -> TreeProblem? {
  problem_in([Declaration { name: "SET", parameters: [:boolean, parameter] }])
}

test problem_with {
  :integer(IntRange { min: 1, max: 1 })          => none
  :integer(IntRange { min: 1, max: 0 })          => :empty_range
  :number(Quantity { min: 1.0, max: 1.0 })       => none
  :number(Quantity { min: 0.0, max: F64.nan() }) => :empty_range
  :integers(IntegerList { item: IntRange { min: 1, max: 0 }, max_count: 1 }) => :empty_range
  :numbers(NumberList { item: Quantity { min: 1.0, max: 0.0 }, max_count: 1 }) => :empty_range
  :choice(["SI111", "SI311"])                    => none
  :choice([])                                    => :bad_choices
  :choice(["FAST", "slow"])                      => :bad_choices
  :choice(["STEP", "FLY", "STEPwise"])           => :clashing_choices
}

test "a range from infinity to infinity is empty" {
  quantity = Quantity { min: F64.infinity(), max: F64.infinity() }
  expect problem_with(:number(quantity)) == :empty_range
}

test "a range of numbers is accepted just if some value could be given for it" {
  largest = F64.max_value()
  ends = [F64.nan(), -F64.infinity(), -largest, -1.0, -0.0, 0.0, 1.0, largest, F64.infinity()]
  quantity = Quantity { min: each(ends), max: each(ends) }
  has_value = ends.any(x => {
    Parameter.number(quantity).check(:number(x)) catch _ { return false }
    true
  })

  parameter =
    each(Parameter.number(quantity), Parameter.numbers(NumberList { item: quantity, max_count: 1 }))
  expect problem_with(parameter) == if has_value { none } else { some(TreeProblem.empty_range) }
}

fn problem_with_units(unit_names: [Str]) -> TreeProblem? {
  units = unit_names.map(name => Unit { name, power: 0 })
  problem_with(:number(Quantity { min: 0.0, max: 1.0, units }))
}

test problem_with_units {
  ["meV", "MeV"]     => none
  ["mm", "um", "mm"] => :bad_units
  ["e3"]             => :bad_units
}
