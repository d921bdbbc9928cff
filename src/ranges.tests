import random
import ../posline { parse }
import ./problems { LineError }
import ./stage { scan_setting, scan_tree, stage_tree }

fn frames(list: Str) -> List<Int> {
  :integers(items) = parse(scan_tree(), "SCAN:FRAM {list}")[0].values[0] else panic("integers")
  items
}

test frames {
  "(3:1,5:5,10:20:5)"         => [3, 2, 1, 5, 10, 15, 20]
  "(7, 1 :\t+03\r: 1 ,3:2,2)" => [7, 1, 2, 3, 3, 2, 2]
  "(4:-4:4)"                  => [4, 0, -4]
  "(5:5:9223372036854775807)" => [5]
}

test "a range's ends may be further apart than an integer holds" {
  (low, high) = (Int.min_value(), Int.max_value())
  expect frames("({low}:{high - 1}:{high})") == [low, -1, high - 1]
  expect frames("({high}:{low + 1}:{high})") == [high, 0, low + 1]
}

test "a range of integers gives what its points give when they're typed" (seed: u64) {
  var rng = random.new(seed)
  first = rng.between(-1, 1) * rng.below(10.pow(rng.below(19)))
  step = 1 + rng.below(10.pow(rng.below(17)))
  stride = if rng.chance(0.5) { step } else { -step }
  points = List.filled_by(1 + rng.below(50), index => "{first + index * stride}")
  expect frames("({first}:{points[points.size - 1]}:{step})") == frames("({points.join(",")})")
}

fn refusal(line: Str) -> (Problem, Size)? {
  _ = parse(scan_tree(), line) catch error { return (error.problem, error.offset) }
  none
}

test "a malformed range of integers is refused" {
  item = each("1:4:2", "1:3:0", "3:1:-1", "5:5:0", ":", "1:", ":1", "1: :1", "1:2:", "1:2:1:1")
  expect refusal("SCAN:FRAM (7,{item})") == (:bad_range, 10)
}

test refusal {
  "SCAN:FRAM (1:2:0.5)"                                  => (:wrong_type, 10)
  "SCAN:FRAM (1mm:2)"                                    => (:wrong_type, 10)
  "SCAN:FRAM (1:2 2)"                                    => (:wrong_type, 10)
  "SCAN:FRAM (1:9223372036854775808)"                    => (:out_of_range, 10)
  "SCAN:FRAM (1:1:9223372036854775808)"                  => (:out_of_range, 10)
  "SCAN:FRAM (-9223372036854775808:9223372036854775807)" => (:too_large, 10)
  "SCAN:FRAM (1:60000);FRAM (1:40001)"                   => (:too_large, 25)
  "SCAN:FRAM (1:60000,1:40001)"                          => (:too_large, 10)
  "SCAN:FRAM (1:100000);FRAM (5:5)"                      => (:too_large, 26)
  "SCAN:FRAM (0,1:100000,0);FRAM (5)"                    => none
}

test "the ranges of a line may make 100,000 points" {
  expect parse(scan_tree(), "SCAN:FRAM (1:60000);FRAM (1:40000)") == [60_000, 40_000].map(
    count => scan_setting("FRAMes", :integers(List.filled_by(count, i => i + 1)))
  )
}

test "the declared size and limits apply to a range's points, and not to its step" {
  tree = stage_tree()
  expect parse(tree, each("SCAN:AXES (1:4)", "SCAN:AXES (1,1:2,1)", "SCAN:AXES (2:2:9)")) succeeds
  expect parse(tree, each("SCAN:AXES (1,1:4)", "SCAN:AXES (1:4,1)")) fails error
    and error.problem == :too_large
  expect parse(tree, each("SCAN:AXES (0:2)", "SCAN:AXES (3:5)")) fails error
    and error.problem == :out_of_range
}

test "there are no ranges outside a list" {
  expect parse(stage_tree(), "AXIS4:ROT 1:3") fails LineError { problem: :wrong_type, .. }
  expect parse(stage_tree(), "AXIS1:POS 1:3:1") fails LineError { problem: :unknown_unit, .. }
}

test "the new problem comes after the others, whose numbers C callers know" {
  expect Int(Problem.unwritable_number) == 12 and Int(Problem.bad_range) == 13
}
