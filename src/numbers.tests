import random

const units = [
  Unit { name: "mm", power: 0 },
  Unit { name: "um", power: -3 },
  Unit { name: "µm", power: -3 },
  Unit { name: "eV", power: 1 },
]

test read_integer {
  "0"                    => 0
  "+007"                 => 7
  "-9223372036854775808" => Int.min_value()
}

test "an integer is only a sign and digits" {
  expect read_integer(each("", "-", "1.0", "1e3", "1 2", "--1", "1mm", "ON")) fails :wrong_type
  expect read_integer("9223372036854775808") fails :out_of_range
}

fn number(text: Str) -> F64 { read_number(text, units) }

test "a number is read in its parameter's own unit" {
  expect number("3") == 3.0
  expect number("-.5") == -0.5
  expect number("+2.") == 2.0
  expect number("1.5mm") == 1.5
  expect number("1500 um") == 1.5
  expect number("1.5E3µm") == 1.5
  expect number("25e-1") == 2.5
  expect number("8eV") == 80.0
  expect number("8e+1eV") == 800.0
  expect number("0e99999999999999999999") == 0.0
  expect number("1e-9223372036854775808um") == 0.0
}

test "a unit is applied without a second rounding" (micrometers: u32) {
  in_millimeters = "{micrometers / 1000}.{Int(micrometers % 1000).zero_pad(3)}"
  expect number("{micrometers}um") == in_millimeters.to_float()
  expect number("9um") == 0.009 and 9.0 * 0.001 != 0.009
}

test "a bad number is refused" {
  expect number(each("", ".", "-", "mm", "1.2.3", "nan", "inf", "- 1")) fails :wrong_type
  expect number(each("1MM", "1ev", "1km", "1e", "1e+", "1 2", "1mm mm", "0x10")) fails :unknown_unit
  expect number(each("1e309", "1e308eV", "1e9223372036854775807eV")) fails :out_of_range
  expect number("1e309um") == 1e306
}

test is_unit_name {
  "mm/s^2" => true
  "eV"     => true
  "°"      => true
  "%"      => true
  ""       => false
  "2m"     => false
  "e3"     => false
  "m m"    => false
  "m;"     => false
}

test "a number is written in few bytes" {
  expect number_text(3.0) == "3"
  expect number_text(-1.5) == "-1.5"
  expect number_text(100.0) == "100"
  expect number_text(12000.0) == "12e3"
  expect number_text(0.025) == "0.025"
  expect number_text(0.00025) == "25e-5"
  expect number_text(0.0) == "0" and number_text(-0.0) == "-0"
}

test "a written number reads back bit for bit" (seed: u64) {
  var rng = random.new(seed)
  for _ in 0..100 {
    x = F64.from_bits((u64(rng.below(1 << 32)) << 32) | u64(rng.below(1 << 32)))
    if x.is_finite() {
      expect number_text(x) is some(text) and number(text).bits() == x.bits()
    }
  }
}

test "so do the extremes" {
  x = each(F64.max_value(), F64.min_value(), F64.smallest_normal(), F64.from_bits(1), -0.0, 1e23)
  expect number_text(x) is some(text) and number(text).bits() == x.bits()
}

test "a number that isn't finite has no text" {
  expect number_text(each(F64.nan(), F64.infinity(), -F64.infinity())) is none
}
