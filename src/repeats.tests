import random { Rng }
import ../posline { parse }
import ./problems { LineError }
import ./stage { frames, scan_refusal, scan_setting, scan_tree, stage_tree }
import ./typist { blanks, expect_identical, pick, zeros }

test frames {
  "(2*3:1,9,03*-7)"               => [3, 2, 1, 3, 2, 1, 9, -7, -7, -7]
  "( 2 \t*\r +5 ,1*6,2* 0 : 4:4)" => [5, 5, 6, 0, 4, 0, 4]
  "(0000000000000000000000002*0)" => [0, 0]
}

test "a repeat of numbers gives a plain list" {
  (line, keyword, items) = each<(Text, Text, List<F64>)>(
    (
      "DWEL (37*0.5,200*2,128*1.5)",
      "DWELl",
      List.filled(37, 0.5) + List.filled(200, 2.0) + List.filled(128, 1.5),
    ),
    ("DWEL (2 * 250 ms,1,1*3)", "DWELl", [0.25, 0.25, 1.0, 3.0]),
    ("POIN (2*0mm:1mm:500um,2*-0)", "POINts", [0.0, 0.5, 1.0, 0.0, 0.5, 1.0, -0.0, -0.0]),
    ("POIN (1000*0)", "POINts", List.filled(1000, 0.0)),
  )
  expect_identical(parse(scan_tree(), "SCAN:{line}"), [scan_setting(keyword, :numbers(items))])
}

// Returns a value or a range. Some suit only one kind of list, and some suit neither.
fn random_item(edit rng: Rng) -> Text {
  (first, step) = (rng.between(-60, 60), rng.between(1, 3))
  last = first + step * rng.between(-9, 9)
  match rng.below(10) {
    0..=2 => "{first}"
    3..=5 => "{first}:{blanks(edit rng)}{last}:{step}"
    6 => "{first}e-1mm:{last}00um:{step}00 um"
    7 => pick(edit rng, ["-0", "0.30000000000000004", "5e-324", "9 um", "+1.e1", "3:1"])
    8 => "{first}.{rng.below(1_000_000_000)}"
    else => pick(edit rng, ["x", "1kg", "1e999", "1 2", "0:1:0.3", "1:", "1:x:1"])
  }
}

test "a repeat gives what its item gives when it's typed that many times" (seed: u64) {
  var rng = random.new(seed)
  tree = scan_tree()
  for _ in 0..30 {
    var repeated = List<Text>(), typed_out = List<Text>()
    for _ in 0..=rng.below(3) {
      (item, count) = (random_item(edit rng), 1 + rng.below([1, 4, 17][rng.below(3)]))
      prefix = "{zeros(edit rng)}{count}{blanks(edit rng)}*{blanks(edit rng)}"
      repeated.push(if count == 1 and rng.chance(0.7) { item } else { prefix + item })
      typed_out.append(List.filled(count, item))
    }

    header = pick(edit rng, ["SCAN:FRAM", "SCAN:POIN", "SCAN:SAMP"])
    line = "{header} ({repeated.join(",")})"
    expected = parse(tree, "{header} ({typed_out.join(",")})") catch wanted {
      expect parse(tree, line) fails error and error == wanted
      continue
    }

    expect_identical(parse(tree, line), expected)
  }
}

test "a malformed repeat of integers is refused" {
  item = each("0*1", "00*1", "-2*1", "+2*1", "1 2*1", "1e1*1", "*", "*1", "2* ", "2**1", "2*1*")
  expect scan_refusal("SCAN:FRAM (7,{item})") == (:bad_repeat, 10)
}

test "a malformed repeat of numbers is refused" {
  item = each("0*1", "-2*1", "+2*1", "0.5*3", "2mm*1", "*1", "2*", "2*2*1", "0:4:1*2")
  expect scan_refusal("SCAN:POIN ({item})") == (:bad_repeat, 10)
}

test scan_refusal {
  "SCAN:POIN (2*51)"                  => (:out_of_range, 10)
  "SCAN:POIN (2*1kg)"                 => (:unknown_unit, 10)
  "SCAN:POIN (2*0:1:0.3)"             => (:bad_range, 10)
  "SCAN:POIN (1001*0)"                => (:too_large, 10)
  "SCAN:POIN (1000*0,1)"              => (:too_large, 10)
  "SCAN:POIN (334*0:1:0.5)"           => (:too_large, 10)
  "SCAN:POIN (333*0:1:0.5,1)"         => none
  "SCAN:FRAM (1:2*3)"                 => (:bad_repeat, 10)
  "SCAN:FRAM (2*0.5)"                 => (:wrong_type, 10)
  "SCAN:FRAM (2*1:4:2)"               => (:bad_range, 10)
  "SCAN:FRAM (2*9223372036854775808)" => (:out_of_range, 10)
  "SCAN:FRAM (2*(1,2))"               => (:bad_syntax, 13)
}

test "the declared size and limits apply to what a repeat makes, and not to its count" {
  tree = stage_tree()
  expect parse(tree, each("SCAN:AXES (4*1)", "SCAN:AXES (2*1:2)", "SCAN:AXES (1,2*4,1)")) succeeds
  expect parse(tree, "SCAN:AXES ({each("5*1", "1,2*1:2", "4*1,1", "1,1,1,1,1,1*1")})") fails error
    and error.problem == :too_large
  expect parse(tree, each("SCAN:AXES (2*5)", "SCAN:AXES (2*0:1)")) fails error
    and error.problem == :out_of_range
}

test "a line's repeats and ranges share its 100,000 points, whatever sizes were declared" {
  (line, offset) = each<(Text, Size?)>(
    ("FRAM (0,100000*0,0);FRAM (5)", none),
    ("FRAM (100001*0)", 10),
    ("FRAM (1000000*0)", 10),
    ("FRAM (2*1:50000)", none),
    ("FRAM (2*0:50000)", 10),
    ("FRAM (1:60000,40000*0)", none),
    ("FRAM (1:60000,40001*0)", 10),
    ("FRAM (60000*0);FRAM (1:40001)", 25),
    ("FRAM (100000*0);FRAM (1*5)", 26),
    ("SAMP (4294967295*0)", 10),
    ("GRID (60000*0),(2*1:20000:1)", none),
    ("GRID (60000*0),(2*0:20000:1)", 20),
    ("SAMP (100000*0);FRAM (1:1)", 26),
  )
  expect scan_refusal("SCAN:{line}") == offset.map(at => (Problem.too_large, at))
}

test "a huge count doesn't wrap around" {
  count = each("4294967297", "4611686018427387904", "18446744073709551617", "9".repeat(400))
  expect scan_refusal("SCAN:{each("FRAM", "SAMP")} ({count}*{each("0", "1:4:1")})")
    == (:too_large, 10)
}

test "there are no repeats outside a list" {
  expect parse(stage_tree(), "AXIS4:ROT 2*3") fails LineError { problem: :wrong_type, .. }
  expect parse(stage_tree(), "AXIS1:POS 2*3") fails LineError { problem: :unknown_unit, .. }
}

expect Problem.bad_repeat.message() == "a repeat is malformed"
