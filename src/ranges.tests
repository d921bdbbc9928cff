import random { Rng }
import ../posline { parse }
import ./parameters { IntRange, IntegerList }
import ./problems { LineError }
import ./stage { frames, scan_refusal, scan_setting, scan_tree, stage_tree }
import ./tree { Declaration, Tree }
import ./typist { blanks, expect_identical, pick, zeros }

test frames {
  "(3:1,5:5,10:20:5)"                           => [3, 2, 1, 5, 10, 15, 20]
  "(7, 1 :\t+03\r: 1 ,3:2,2)"                   => [7, 1, 2, 3, 3, 2, 2]
  "(4:-4:4)"                                    => [4, 0, -4]
  "(0:9223372036854775807:9223372036854775807)" => [0, Int.max_value()]
}

test "a range's ends may be further apart than an integer holds" {
  (low, high) = (Int.min_value(), Int.max_value())
  expect frames("({low}:{high - 1}:{high})") == [low, -1, high - 1]
  expect frames("({high}:{low + 1}:{high})") == [high, 0, low + 1]
}

test "a range of integers gives what its points give when they're typed" (seed: u64) {
  var rng = random.new(seed)
  first = rng.between(-1, 1) * rng.below(10.pow(rng.below(19)))
  step = 1 + rng.below(10.pow(rng.below(17)))
  stride = if rng.chance(0.5) { step } else { -step }
  points = List.filled_by(1 + rng.below(50), index => "{first + index * stride}")
  expect_points("SCAN:FRAM", "{first}:{points[points.size - 1]}:{step}", points)
}

fn expect_same(line: Str, typed_out: Str) {
  expect_identical(parse(scan_tree(), line), parse(scan_tree(), typed_out))
}

// Expects a range whose step is typed to give `points`, or to be refused if that's only one.
fn expect_points(header: Str, range: Str, points: [Text]) {
  if points.size == 1 {
    expect scan_refusal("{header} ({range})") == (:bad_range, 10)
  } else {
    expect_same("{header} ({range})", "{header} ({points.join(",")})")
  }
}

test "a scan's points don't drift" {
  hundredths = List.filled_by(501, n => "{n / 100}.{(n % 100).zero_pad(2)}")
  expect_same("SCAN:POIN (0mm:5mm:10um)", "SCAN:POIN ({hundredths.join(",")})")
  expect_same(
    "SCAN:POIN (49:50:0.1)",
    "SCAN:POIN (49,49.1,49.2,49.3,49.4,49.5,49.6,49.7,49.8,49.9,50)",
  )
  expect_same("SCAN:POIN (0.3 : -0.1 : 0.1,7)", "SCAN:POIN (0.3,0.2,0.1,0,-0.1,7)")
}

test "ranges and single items mix, and repeated points are kept" {
  expect_same(
    "SCAN:ENER (7keV:7.1keV:50eV,7100:7101:0.5);FRAM (3:1,5:5,10:20:5)",
    "SCAN:ENER (7000,7050,7100,7100,7100.5,7101);FRAM (3,2,1,5,10,15,20)",
  )
}

test "a range of numbers may go right up to its limits" {
  (range, points) = each(
    ("1:1.00000000000001:1e-14", "1,1.00000000000001"),
    ("-999999999999999:0:999999999999999", "-999999999999999,0"),
    ("0:2e-100:1e-100", "0,1e-100,2e-100"),
    ("0um:1e-97um:1e-97um", "0,1e-100"),
    ("1e114:9e114:4e114", "1e114,5e114,9e114"),
    ("-0:-1:1", "0,-1"),
    ("-0.0e99999999999999999999:1:1", "0,1"),
    ("1:-0e-999:1", "1,0"),
    ("1.{"0".repeat(500)}:0.{"0".repeat(500)}2e501:1{"0".repeat(500)}e-500", "1,2"),
  )
  expect_same("SCAN:SAMP ({range})", "SCAN:SAMP ({points})")
}

// Returns one of the ways to type `multiple` times 10 to the `power`.
fn typed_part(edit rng: Rng, multiple: Int, power: Int, has_unit: Bool) -> Text {
  unit = if has_unit { pick(edit rng, ["mm", "um", " um"]) } else { "" }
  extra = zeros(edit rng)
  digits = "{zeros(edit rng)}{multiple.abs()}{extra}"
  point = rng.between(0, digits.size)
  exponent = power - extra.size + digits.size - point + if unit.ends_with("um") { 3 } else { 0 }
  sign = if multiple < 0 { "-" } else { pick(edit rng, ["", "+"]) }
  "{blanks(edit rng)}{sign}{digits[..point]}.{digits[point..]}e{exponent}{unit}{blanks(edit rng)}"
}

test "a range of numbers gives what its points give when they're typed" (seed: u64) {
  var rng = random.new(seed)
  for _ in 0..10 {
    power = rng.between(-100, 100)
    step = 1 + rng.below(10.pow(rng.below(14)))
    stride = if rng.chance(0.5) { step } else { -step }
    first = [-3 * stride, rng.between(-1, 1) * rng.below(5 * 10.pow(rng.below(15)))][rng.below(2)]
    multiples = List.filled_by(1 + rng.below(50), index => first + index * stride)

    has_unit = rng.chance(0.5)
    parts = [first, multiples[multiples.size - 1], step]
    range = parts.map(part => typed_part(edit rng, part, power, has_unit)).join(":")
    expect_points("SCAN:SAMP", range, multiples.map(multiple => "{multiple}e{power}"))
  }
}

test "a malformed range of integers is refused" {
  item = each("1:4:2", "1:3:0", "3:1:-1", "5:5:0", ":", "1:", ":1", "1: :1", "1:2:", "1:2:1:1")
  expect scan_refusal("SCAN:FRAM (7,{item})") == (:bad_range, 10)
}

test "a malformed range of numbers is refused" {
  item = each("0:1:0.3", "0:1:0", "1:0:-0.5", "0:1", "0::1", "1:1:-0", "0:1:1:1", "0:1:1:", "::")
  expect scan_refusal("SCAN:POIN ({item})") == (:bad_range, 10)
}

test "a range in MATLAB's order isn't taken for a scan of one point" {
  line = each(
    "SCAN:POIN (0.5:0.5:5)",
    "SCAN:POIN (1mm:1000um:5mm)",
    "SCAN:POIN (0:-0:1)",
    "SCAN:POIN (2*1:1:10)",
    "SCAN:FRAM (1:1:10)",
    "SCAN:FRAM (5:5:1)",
  )
  expect scan_refusal(line) == (:bad_range, 10)
}

test "any other range is taken as typed" {
  expect_same("SCAN:POIN (0.5:5:0.5)", "SCAN:POIN (0.5,1,1.5,2,2.5,3,3.5,4,4.5,5)")
  expect_same("SCAN:POIN (-2:1:3)", "SCAN:POIN (-2,1)")
  expect_same("SCAN:POIN (1um:1mm:999um)", "SCAN:POIN (0.001,1)")
  expect frames("(5:5,2*7:7)") == [5, 7, 7]
}

test "either all three parts have a unit or none has" {
  (a, b, c) = (each("", "mm"), each("", "mm"), each("", "mm"))
  expect scan_refusal("SCAN:POIN (0{a}:1{b}:1{c})")
    == if a == b and b == c { none } else { some((Problem.bad_range, 10)) }
}

test "parts that are too fine, too large or too far apart in size are refused" {
  item = each(
    "1:1.000000000000001:1e-15",
    "0:1e15:1",
    "-5e14:500000000000001:1000000000000001",
    "1:1:1e15",
    "-500000000000001:500000000000001:1000000000000002",
    "0:1e-101:1e-101",
    "0um:1e-98um:1e-98um",
    "0:1e115:1e115",
    "1e-999:1:1",
    "1e-99999999999999999999:1:1",
    "0:1:1.00000000000000000000001",
  )
  expect scan_refusal("SCAN:SAMP ({item})") == (:bad_range, 10)
}

test scan_refusal {
  "SCAN:POIN (0:0.5:100um)"                              => (:bad_range, 10)
  "SCAN:POIN (0:51:1)"                                   => (:out_of_range, 10)
  "SCAN:POIN (-51:0:1)"                                  => (:out_of_range, 10)
  "SCAN:POIN (0:0:1e999)"                                => (:out_of_range, 10)
  "SCAN:POIN (-50:50:100)"                               => none
  "SCAN:POIN (0:10:0.01)"                                => (:too_large, 10)
  "SCAN:POIN (0.01:10:0.01)"                             => none
  "SCAN:POIN (0.01:10:0.01,0)"                           => (:too_large, 10)
  "SCAN:POIN (0mm:1mm:1kg)"                              => (:unknown_unit, 10)
  "SCAN:POIN (0:x:1)"                                    => (:wrong_type, 10)
  "SCAN:SAMP (0:999999999999999:1)"                      => (:too_large, 10)
  "SCAN:GRID (1:60000),(1:40000:1)"                      => none
  "SCAN:GRID (1:60000),(0:40000:1)"                      => (:too_large, 20)
  "SCAN:SAMP (1:100000:1);FRAM (1:1)"                    => (:too_large, 28)
  "SCAN:FRAM (5:5:9223372036854775807)"                  => (:bad_range, 10)
  "SCAN:SAMP (-0.0e99999999999999999999:-0e-999:1)"      => (:bad_range, 10)
  "SCAN:FRAM (1:2:0.5)"                                  => (:wrong_type, 10)
  "SCAN:FRAM (1mm:2)"                                    => (:wrong_type, 10)
  "SCAN:FRAM (1:2 2)"                                    => (:wrong_type, 10)
  "SCAN:FRAM (1:9223372036854775808)"                    => (:out_of_range, 10)
  "SCAN:FRAM (1:1:9223372036854775808)"                  => (:out_of_range, 10)
  "SCAN:FRAM (-9223372036854775808:9223372036854775807)" => (:too_large, 10)
  "SCAN:FRAM (1:60000);FRAM (1:40001)"                   => (:too_large, 25)
  "SCAN:FRAM (1:60000,1:40001)"                          => (:too_large, 10)
  "SCAN:FRAM (1:100000);FRAM (5:5)"                      => (:too_large, 26)
  "SCAN:FRAM (0,1:100000,0);FRAM (5)"                    => none
}

test "the ranges of a line may make 100,000 points" {
  expect parse(scan_tree(), "SCAN:FRAM (1:60000);FRAM (1:40000)") == [60_000, 40_000].map(
    count => scan_setting("FRAMes", :integers(List.filled_by(count, i => i + 1)))
  )
}

test "the declared size and limits apply to a range's points, and not to its step" {
  tree = stage_tree()
  expect parse(tree, each("SCAN:AXES (1:4)", "SCAN:AXES (1,1:2,1)", "SCAN:AXES (2:2)")) succeeds
  expect parse(tree, each("SCAN:AXES (1,1:4)", "SCAN:AXES (1:4,1)")) fails error
    and error.problem == :too_large
  expect parse(tree, each("SCAN:AXES (0:2)", "SCAN:AXES (3:5)")) fails error
    and error.problem == :out_of_range

  offsets = IntegerList { item: IntRange { min: -4, max: 5 }, max_count: 2 }
  expect parse(
    Tree.new([Declaration { name: "SET", parameters: [:integers(offsets)] }]),
    "SET (-4:5:9)",
  ) succeeds
}

test "there are no ranges outside a list" {
  expect parse(stage_tree(), "AXIS4:ROT 1:3") fails LineError { problem: :wrong_type, .. }
  expect parse(stage_tree(), "AXIS1:POS 1:3:1") fails LineError { problem: :unknown_unit, .. }
}
