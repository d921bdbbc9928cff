// Integers, and decimal numbers with their units.
import ./decimals { ExactDecimal, Exponent }
import ./parameters { Unit }
import ./problems { Problem }
import ./syntax { blanks }

const digits = ascii_set("0123456789")
const digits_and_point = ascii_set("0123456789.")
pub const written_bytes = ascii_set("0123456789.-e")
const signs = ascii_set("+-")
const unit_signs = ascii_set("%/")

// A call would add a few percent to the time that a long list of integers takes.
pub inline fn read_integer(text: [u8]) -> Int fails Problem {
  claim if succeeds { parsed_int(text) == result }
  claim succeeds == (text.to_int() is not none)

  start = after_sign(text, 0)
  if start == text.size or text.skip(start, digits) < text.size { fail :wrong_type }
  text.to_int() else fail :out_of_range
}

// What `read_integer` accepts, for the claims.
pub spec fn integer_in(text: [u8]) -> Int? {
  n = try parsed_int(text)
  if Int.min_value() <= n <= Int.max_value() { n } else { none }
}

// A number as it's typed. `-1.5e3 um` has the parts `-1.5`, `e3` and `um`.
data Numeral { mantissa: [u8], exponent: [u8], unit_name: [u8] }

fn Numeral.of(text: [u8]) -> Numeral {
  mantissa = text[..text.skip(after_sign(text, 0), digits_and_point)]
  rest = text[mantissa.size..]
  exponent = rest[..exponent_size(rest)]
  Numeral { mantissa, exponent, unit_name: rest[exponent.size..].trim_start_chars(blanks) }
}

// Returns the typed exponent plus a unit's `power`, or none if that's too large for an Int.
fn Numeral.exponent_plus(self, power: Int) -> Int? {
  if @exponent.is_empty() { power } else { @exponent[1..].to_int()?.checked_add(power) }
}

pub fn has_unit(text: [u8]) -> Bool { not Numeral.of(text).unit_name.is_empty() }

// Returns the nearest F64 to a number such as `-1.5e3 um`, once its unit has been applied.
pub fn read_number(text: [u8], units: [Unit]) -> F64 fails Problem {
  claim if fails problem { problem is :wrong_type | :unknown_unit | :out_of_range }

  numeral = Numeral.of(text)
  (mantissa, exponent) = (numeral.mantissa, numeral.exponent)
  if mantissa.count(byte => byte == '.') > 1 or not mantissa.any(byte => byte.is_digit()) {
    fail :wrong_type
  }

  power = power_of(numeral.unit_name, units)

  // Every written number is read back this way, so it's worth not building another text.
  if power == 0 {
    return text[..mantissa.size + exponent.size].to_float() else fail :out_of_range
  }

  // The unit is applied to the exponent, since multiplying would round twice, and could put `9um`
  // over a limit of 0.009. No unit makes a difference to an exponent that's too large for an Int.
  scaled = match numeral.exponent_plus(power) {
    some(sum) => concat([mantissa, "e{sum}"])
    none => concat([mantissa, exponent])
  }

  scaled.to_float() else fail :out_of_range
}

// Returns a part of a range with no rounding, once its unit has been applied. It fails as
// `read_number` does, or with `bad_range` if it has more digits or exponent than any range allows.
pub fn read_exact(text: [u8], units: [Unit]) -> ExactDecimal fails Problem {
  claim if fails problem { problem.suits_well_formed_line() }

  _ = read_number(text, units)

  numeral = Numeral.of(text)
  (whole, fraction) = numeral.mantissa.trim_start_chars(signs).cut('.')
  all_digits = concat([whole, fraction else []])
  significant = all_digits.trim_end_chars("0")
  if significant.is_empty() { return ExactDecimal { digits: 0, exponent: 0 } }

  size = significant.parse_digits(10) else fail :bad_range
  power = power_of(numeral.unit_name, units) + whole.size - significant.size
  exponent = Exponent.of(numeral.exponent_plus(power) else fail :bad_range) else fail :bad_range
  ExactDecimal { digits: if text.starts_with("-") { -size } else { size }, exponent }
}

// The prover knows nothing of how std reads a float, so the claims take `read_number` as the rule.
pub spec fn reads_as(text: [u8], units: [Unit], x: F64) -> Bool {
  read_number(text, units) returns found and identical(found, x)
}

// A proof's lists have no limit, but those that are passed to code have to fit in memory.
pub spec fn can_be_read(text: [u8], units: [Unit]) -> Bool {
  text.size <= Size.max_items() and units.size <= Size.max_items()
}

// Whether `name` can follow a number without being taken for a part of it, or for a separator.
pub fn is_unit_name(name: [u8]) -> Bool {
  name.first() is some(first)
    and starts_unit(first)
    and exponent_size(name) == 0
    and name.all(byte => starts_unit(byte) or byte.is_digit() or byte == '^')
}

// The bytes from 128 up allow units such as `µm` and `°`.
fn starts_unit(byte: u8) -> Bool { byte.is_letter() or unit_signs.has(byte) or byte >= 128 }

fn power_of(unit_name: [u8], units: [Unit]) -> Int fails Problem {
  if unit_name.is_empty() { return 0 }
  unit = units.first_where(unit => unit.name.bytes == unit_name) else fail :unknown_unit
  unit.power
}

// Returns the size of the exponent that `text` starts with, or 0. The `e` of `8eV` starts none.
fn exponent_size(text: [u8]) -> Size {
  if text is not ['e' | 'E', ..] { return 0 }
  start = after_sign(text, 1)
  end = text.skip(start, digits)
  if end > start { end } else { 0 }
}

fn after_sign(text: [u8], at: Size) -> Size {
  if text.get(at) is some('+' | '-') { at + 1 } else { at }
}

// Returns a text that reads back as `x`, bit for bit. Nothing is proved of std's conversions, so
// each text is tried here. The result should only be none if `x` isn't finite.
pub fn number_text(x: F64) -> Text? {
  claim if result is some(text) {
    text.size > 0 and every byte in text.bytes { written_bytes.has(byte) }
  }

  claim if result is some(text) {
    every units: List<Unit> { reads_as(text, units, x) }
  }

  text = try shortest_text(x)
  if text.bytes.skip(0, written_bytes) < text.size { return none }
  found = read_number(text, []) catch _ { return none }
  if found.bits() == x.bits() { text } else { none }
}

// Returns the fewest digits that identify `x`, with an exponent only if that's shorter.
fn shortest_text(x: F64) -> Text? {
  if x == 0.0 {
    return if x.bits() == 0 { "0" } else { "-0" }
  }

  (significand, exponent) = try x.decimal_digits()
  plain = x.without_exponent()
  scientific = "{significand}e{exponent}"
  if scientific.size < plain.size { scientific } else { plain }
}
