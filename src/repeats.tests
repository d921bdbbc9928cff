import ../posline { parse }
import ./problems { LineError }
import ./stage { scan_tree, stage_tree }

fn frames(list: Str) -> List<Int> {
  :integers(items) = parse(scan_tree(), "SCAN:FRAM {list}")[0].values[0] else panic("integers")
  items
}

test frames {
  "(2*3:1,9,03*-7)"               => [3, 2, 1, 3, 2, 1, 9, -7, -7, -7]
  "( 2 \t*\r +5 ,1*6,2* 0 : 4:4)" => [5, 5, 6, 0, 4, 0, 4]
  "(0000000000000000000000002*0)" => [0, 0]
}

fn refusal(line: Str) -> (Problem, Size)? {
  _ = parse(scan_tree(), line) catch error { return (error.problem, error.offset) }
  none
}

test "a malformed repeat of integers is refused" {
  item = each("0*1", "00*1", "-2*1", "+2*1", "1 2*1", "1e1*1", "*", "*1", "2* ", "2**1", "2*1*")
  expect refusal("SCAN:FRAM (7,{item})") == (:bad_repeat, 10)
}

test refusal {
  "SCAN:FRAM (1:2*3)"                 => (:bad_repeat, 10)
  "SCAN:FRAM (2*0.5)"                 => (:wrong_type, 10)
  "SCAN:FRAM (2*1:4:2)"               => (:bad_range, 10)
  "SCAN:FRAM (2*9223372036854775808)" => (:out_of_range, 10)
  "SCAN:FRAM (2*(1,2))"               => (:bad_syntax, 13)
}

test "the declared size and limits apply to what a repeat makes, and not to its count" {
  tree = stage_tree()
  expect parse(tree, each("SCAN:AXES (4*1)", "SCAN:AXES (2*1:2)", "SCAN:AXES (1,2*4,1)")) succeeds
  expect parse(tree, "SCAN:AXES ({each("5*1", "1,2*1:2", "4*1,1", "1,1,1,1,1,1*1")})") fails error
    and error.problem == :too_large
  expect parse(tree, each("SCAN:AXES (2*5)", "SCAN:AXES (2*0:1)")) fails error
    and error.problem == :out_of_range
}

test "a line's repeats and ranges share its 100,000 points, whatever sizes were declared" {
  (line, offset) = each<(Text, Size?)>(
    ("FRAM (0,100000*0,0);FRAM (5)", none),
    ("FRAM (100001*0)", 10),
    ("FRAM (1000000*0)", 10),
    ("FRAM (2*1:50000)", none),
    ("FRAM (2*0:50000)", 10),
    ("FRAM (1:60000,40000*0)", none),
    ("FRAM (1:60000,40001*0)", 10),
    ("FRAM (60000*0);FRAM (1:40001)", 25),
    ("FRAM (100000*0);FRAM (1*5)", 26),
  )
  expect refusal("SCAN:{line}") == offset.map(at => (Problem.too_large, at))
}

test "a huge count doesn't wrap around" {
  count = each("4294967297", "4611686018427387904", "18446744073709551617", "9".repeat(400))
  expect refusal("SCAN:FRAM ({count}*{each("0", "1:4")})") == (:too_large, 10)
}

test "there are no repeats outside a list" {
  expect parse(stage_tree(), "AXIS4:ROT 2*3") fails LineError { problem: :wrong_type, .. }
  expect parse(stage_tree(), "AXIS1:POS 2*3") fails LineError { problem: :unknown_unit, .. }
}

test "the new problem comes after the others, whose numbers C callers know" {
  expect Int(Problem.bad_repeat) == 14 and Problem.bad_repeat.message() == "a repeat is malformed"
}
