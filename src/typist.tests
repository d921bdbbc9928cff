// A model of values that works backward: it picks a value, and then one of the ways that README.md
// allows to type it. It calls none of the library's code.
import random { Rng }
import ./commands { Command }
import ./parameters { IntRange, IntegerList, NumberList, Parameter, Quantity, Unit, Value }

pub data Typed { value: Value, bytes: List<u8> }

table Mode | declared: Str | short: Str {
  step     | "STEPwise"    | "STEP"
  fly      | "FLY"         | "FLY"
  crystal  | "SI111"       | "SI111"
  angle    | "TWO_THeta"   | "TWO_TH"
}

const units = [
  Unit { name: "mm", power: 0 },
  Unit { name: "µm", power: -3 },
  Unit { name: "eV", power: 1 },
  Unit { name: "EV", power: 18 },
  Unit { name: "%", power: -2 },
  Unit { name: "m/s^2", power: 3 },
]

pub fn pick(edit rng: Rng, texts: [Str]) -> Text { texts[rng.below(texts.size)] }

pub fn blanks(edit rng: Rng) -> Text { pick(edit rng, ["", "", "", " ", "\t", " \r "]) }

pub fn zeros(edit rng: Rng) -> Text { pick(edit rng, ["", "", "0", "00000000000000000000"]) }

pub fn in_any_case(edit rng: Rng, word: Str) -> Text {
  word.bytes
    .map(byte => if rng.chance(0.5) { byte.lower_ascii() } else { byte.upper_ascii() })
    .utf8_lossy()
}

pub fn random_parameter(edit rng: Rng) -> Parameter {
  range = IntRange { min: -(10.pow(rng.below(19))), max: 10.pow(rng.below(19)) }
  quantity = Quantity { min: -1e300, max: 1e300, units: rng.sample(units, rng.below(units.size)) }
  limit = u32(10.pow(rng.below(3)))
  match rng.below(8) {
    0 => :integer(range)
    1 => :number(quantity)
    2 => :boolean
    3 => :choice(Mode.all.map(mode => copy mode.declared))
    4 => :text(3 * limit)
    5 => :binary(2 * limit)
    6 => :integers(IntegerList { item: range, max_count: min(limit, 5) })
    else => :numbers(NumberList { item: quantity, max_count: min(limit, 5) })
  }
}

// Returns a value that `parameter` permits.
pub fn random_value(edit rng: Rng, parameter: Parameter) -> Typed {
  match parameter {
    :integer(range) => {
      (n, text) = random_integer(edit rng, range)
      Typed { value: :integer(n), bytes: text.bytes }
    }
    :number(quantity) => {
      (x, text) = random_number(edit rng, quantity)
      Typed { value: :number(x), bytes: text.bytes }
    }
    :boolean => {
      word = pick(edit rng, ["1", "on", "0", "off"])
      Typed { value: :boolean(word is "1" | "on"), bytes: in_any_case(edit rng, word).bytes }
    }
    :choice(_) => {
      mode = Mode.all[rng.below(Mode.all.size)]
      word = pick(edit rng, [mode.declared, mode.short])
      Typed { value: :choice(mode.declared), bytes: in_any_case(edit rng, word).bytes }
    }
    :text(max_size) => random_text(edit rng, max_size)
    :binary(max_size) => random_binary(edit rng, max_size)
    :integers(list) => {
      items =
        List.filled_by(rng.between(0, list.max_count), _ => random_integer(edit rng, list.item))
      Typed {
        value: :integers(items.map(item => item.0)),
        bytes: listed(edit rng, items.map(item => item.1)),
      }
    }
    :numbers(list) => {
      items =
        List.filled_by(rng.between(0, list.max_count), _ => random_number(edit rng, list.item))
      Typed {
        value: :numbers(items.map(item => item.0)),
        bytes: listed(edit rng, items.map(item => item.1)),
      }
    }
  }
}

fn sign(edit rng: Rng, is_negative: Bool) -> Text {
  if is_negative { "-" } else { pick(edit rng, ["", "+"]) }
}

fn integer_text(edit rng: Rng, n: Int) -> Text {
  "{sign(edit rng, n < 0)}{zeros(edit rng)}{n.abs()}"
}

fn random_integer(edit rng: Rng, range: IntRange) -> (Int, Text) {
  n = [range.min, range.max, rng.between(range.min, range.max)][min(rng.below(6), 2)]
  (n, integer_text(edit rng, n))
}

// The point, the exponent and the unit each give a power of ten to multiply the digits by.
fn random_number(edit rng: Rng, quantity: Quantity) -> (F64, Text) {
  is_negative = rng.chance(0.5)
  digits = rng.below(10.pow(rng.below(19)))
  places = rng.below(4)
  padded = digits.zero_pad(places)
  point = if places > 0 or rng.chance(0.2) { "." } else { "" }
  var text = sign(edit rng, is_negative), power = -places
  text.add("{padded[..padded.size - places]}{point}{padded[padded.size - places..]}")

  if rng.chance(0.5) {
    exponent = rng.between(-350, 260)
    text.add(pick(edit rng, ["e", "E"]) + integer_text(edit rng, exponent))
    power += exponent
  }

  if rng.chance(0.5) and rng.choice(quantity.units) is some(unit) {
    text.add(blanks(edit rng) + unit.name)
    power += unit.power
  }

  magnitude = F64.from_decimal(digits, power)
  (if is_negative { -magnitude } else { magnitude }, text)
}

fn random_text(edit rng: Rng, max_size: Int) -> Typed {
  quote = pick(edit rng, ["'", "\""])
  var text = "", typed = ""
  for _ in 0..rng.between(0, max_size / 3) {
    piece = pick(edit rng, ["'", "\"", ";", ",", "#19", "(", ")", " ", "\t", "a", "µ", "€"])
    text.add(piece)
    typed.add(piece.repeat(if piece == quote { 2 } else { 1 }))
  }

  Typed { value: :text(text.bytes), bytes: concat([quote, typed, quote]) }
}

fn random_binary(edit rng: Rng, max_size: Int) -> Typed {
  awkward = "\n\r;,'\"#19 \0"
  bytes = rng.bytes(rng.between(0, max_size)).map(byte => awkward.get(byte % 16) else byte)
  size = bytes.size.zero_pad(rng.between(1, 9))
  Typed { value: :binary(bytes), bytes: concat(["#{size.size}{size}", bytes]) }
}

fn listed(edit rng: Rng, items: [Text]) -> List<u8> {
  spaced = items.map(item => blanks(edit rng) + item + blanks(edit rng))
  concat(["(", spaced.join(","), blanks(edit rng), ")"])
}

// Unlike `==`, this tells -0 from 0.
pub fn expect_identical(found: [Command], expected: [Command]) {
  expect found == expected
  expect number_bits(found) == number_bits(expected)
}

pub fn number_bits(commands: [Command]) -> List<u64> {
  var bits = List<u64>()
  for value in commands.flat_map(command => command.values) {
    if value is :number(x) { bits.push(x.bits()) }
    if value is :numbers(items) { bits.append(items.map(x => x.bits())) }
  }

  bits
}
