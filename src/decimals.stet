// Exact decimal numbers, in which a range's points are worked out so that they don't drift.

// Every double's exponent is well within this.
pub type Exponent = Int where -400 <= it <= 400

// `digits` times 10 to the `exponent`. The digits don't end in 0, unless the number is zero.
pub data ExactDecimal { digits: Int, exponent: Exponent }

// Returns the number that `x` is written as, or none if it isn't finite.
pub fn ExactDecimal.of(x: F64) -> ExactDecimal? {
  (digits, exponent) = try x.decimal_digits()
  ExactDecimal { digits, exponent }
}

// The parts of a range are whole multiples of one power of ten, within these limits. No two
// numbers that meet them become the same double.
const max_power = 100
const max_multiple = 999_999_999_999_999

pub fn is_allowed_multiple(multiple: Int) -> Bool { -max_multiple <= multiple <= max_multiple }

// Returns the largest allowed power of ten that each of `numbers` is a whole multiple of. A smaller
// one would only make the multiples larger.
pub fn common_power(numbers: [ExactDecimal]) -> Exponent? {
  var power: Exponent = max_power
  for number in numbers {
    if number.digits != 0 { power = min(power, number.exponent) }
  }

  if power < -max_power { none } else { power }
}

// Returns how many times this number holds 10 to the `power`, if that's an allowed multiple.
pub fn ExactDecimal.multiple_of(self, power: Exponent) -> Int? {
  claim if result is some(multiple) { is_allowed_multiple(multiple) }

  if @digits == 0 { return 0 }
  multiple = try @digits.checked_mul(try 10.checked_pow(@exponent - power))
  if is_allowed_multiple(multiple) { multiple } else { none }
}
