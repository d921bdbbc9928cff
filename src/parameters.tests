const small = IntRange { min: -2, max: 2 }
const unit_interval = Quantity { min: 0.0, max: 1.0 }

fn problem_with(parameter: Parameter, value: Value) -> Problem? {
  parameter.check(value) catch problem { return problem }
  none
}

test problem_with {
  :integer(small), :integer(-2)              => none
  :integer(small), :integer(2)               => none
  :integer(small), :integer(3)               => :out_of_range
  :integer(small), :number(1.0)              => :wrong_type
  :number(unit_interval), :number(1.0)       => none
  :number(unit_interval), :number(-0.1)      => :out_of_range
  :number(unit_interval), :number(F64.nan()) => :out_of_range
  :boolean, :boolean(false)                  => none
  :choice(["ABSolute"]), :choice("ABSolute") => none
  :choice(["ABSolute"]), :choice("ABS")      => :unknown_choice
  :text(2), :text("é".bytes)                 => none
  :text(2), :text("éa".bytes)                => :too_large
  :text(2), :text("\n".bytes)                => :bad_text
  :text(2), :text([0xb5])                    => :bad_text
  :binary(2), :binary([0, 10])               => none
  :binary(2), :binary([0, 0, 0])             => :too_large
}

test "a list's count and each of its items are checked" {
  integers = Parameter.integers(IntegerList { item: small, max_count: 2 })
  expect integers.check(:integers([])) succeeds
  expect integers.check(:integers([0, 3])) fails :out_of_range
  expect integers.check(:integers([0, 0, 0])) fails :too_large

  numbers = Parameter.numbers(NumberList { item: unit_interval, max_count: 2 })
  expect numbers.check(:numbers([0.0, 1.0])) succeeds
  expect numbers.check(:numbers([0.0, 1.5])) fails :out_of_range
  expect numbers.check(:numbers([0.0, 0.0, 0.0])) fails :too_large
}

test "infinity is refused even where the range has no end" {
  unbounded = Parameter.number(Quantity { min: -F64.infinity(), max: F64.infinity() })
  expect unbounded.check(:number(F64.max_value())) succeeds
  expect unbounded.check(:number(F64.infinity())) fails :out_of_range
}
