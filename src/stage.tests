// The trees that the tests share, and helpers that use them.
import ../posline { parse }
import ./commands { Command }
import ./parameters { IntRange, IntegerList, NumberList, Parameter, Quantity, Unit, Value }
import ./problems { Problem }
import ./tree { Declaration, Tree }

pub const millimeters = Quantity {
  min: -50.0,
  max: 50.0,
  units: [Unit { name: "mm", power: 0 }, Unit { name: "um", power: -3 }],
}

const any_number = Quantity { min: -F64.infinity(), max: F64.infinity() }
const any_integer = IntRange { min: Int.min_value(), max: Int.max_value() }
const no_limit = u32.max_value()

// It has every kind of name and of parameter.
pub fn stage_tree() -> Tree {
  axes = IntRange { min: 1, max: 4 }
  Tree.new([
    Declaration { name: "*RST" },
    Declaration { name: "*IDN?" },
    Declaration { name: "STOP" },
    Declaration { name: "AXIS#:STOP", numbers: [axes] },
    Declaration { name: "AXIS#:POSition", numbers: [axes], parameters: [:number(millimeters)] },
    Declaration { name: "AXIS#:POSition?", numbers: [axes] },
    Declaration { name: "AXIS#:VELocity", numbers: [axes], parameters: [:number(any_number)] },
    Declaration {
      name: "AXIS#:ROTate",
      numbers: [IntRange { min: 4, max: 4 }],
      parameters: [:integer(any_integer)],
    },
    Declaration {
      name: "AXIS#:LIMit#:ENABle",
      numbers: [axes, IntRange { min: 0, max: 1 }],
      parameters: [:boolean],
    },
    Declaration {
      name: "SCAN",
      parameters: [:choice(["STEPwise", "FLY"]), :integer(IntRange { min: 1, max: 100 })],
    },
    Declaration { name: "SCAN:NAME", parameters: [:text(no_limit)] },
    Declaration { name: "SCAN:TABLe", parameters: [:binary(no_limit)] },
    Declaration {
      name: "SCAN:AXES",
      parameters: [:integers(IntegerList { item: axes, max_count: 4 })],
    },
    Declaration {
      name: "SCAN:POINts",
      parameters: [:numbers(NumberList { item: millimeters, max_count: no_limit })],
    },
  ]) catch _ {
    panic("the tests' tree is valid")
  }
}

// The commands that ranges and repeats are tried on.
pub fn scan_tree() -> Tree {
  energy = Quantity {
    min: 5000.0,
    max: 30000.0,
    units: [Unit { name: "eV", power: 0 }, Unit { name: "keV", power: 3 }],
  }

  seconds = Quantity {
    min: 0.001,
    max: 60.0,
    units: [Unit { name: "s", power: 0 }, Unit { name: "ms", power: -3 }],
  }

  any_length = Quantity { ..any_number, units: millimeters.units }
  indexes = Parameter.integers(IntegerList { item: any_integer, max_count: 1_000_000 })
  samples = Parameter.numbers(NumberList { item: any_length, max_count: no_limit })

  Tree.new([
    Declaration {
      name: "SCAN:POINts",
      parameters: [:numbers(NumberList { item: millimeters, max_count: 1000 })],
    },
    Declaration {
      name: "SCAN:ENERgy",
      parameters: [:numbers(NumberList { item: energy, max_count: 1000 })],
    },
    Declaration {
      name: "SCAN:DWELl",
      parameters: [:numbers(NumberList { item: seconds, max_count: 1000 })],
    },
    Declaration { name: "SCAN:FRAMes", parameters: [indexes] },
    Declaration { name: "SCAN:SAMPles", parameters: [samples] },
    Declaration { name: "SCAN:GRID", parameters: [indexes, samples] },
  ]) catch _ {
    panic("the tests' tree is valid")
  }
}

pub fn position(axis: Int, distance: F64) -> Command {
  Command { name: "AXIS#:POSition", numbers: [axis], values: [:number(distance)] }
}

pub fn velocity(axis: Int, speed: F64) -> Command {
  Command { name: "AXIS#:VELocity", numbers: [axis], values: [:number(speed)] }
}

pub fn scan_setting(keyword: Str, value: Value) -> Command {
  Command { name: "SCAN:{keyword}", values: [value] }
}

// Returns the items that a typed list of integers stands for.
pub fn frames(list: Str) -> List<Int> {
  :integers(items) = parse(scan_tree(), "SCAN:FRAM {list}")[0].values[0] else panic("integers")
  items
}

// Returns the problem and its offset, or none if the line is accepted.
pub fn refusal(tree: Tree, line: [u8]) -> (Problem, Size)? {
  _ = parse(tree, line) catch error { return (error.problem, error.offset) }
  none
}

pub fn stage_refusal(line: [u8]) -> (Problem, Size)? { refusal(stage_tree(), line) }

pub fn scan_refusal(line: [u8]) -> (Problem, Size)? { refusal(scan_tree(), line) }
