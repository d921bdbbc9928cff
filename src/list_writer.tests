// How lists are written. The model tries every stretch, and asks `parse` what its range gives.
import random { Rng }
import ../posline { parse, write }
import ./commands { Command }
import ./numbers { number_text }
import ./problems { BatchError }
import ./stage { scan_setting, scan_tree }
import ./typist { expect_identical, number_bits }

// Returns the lines for a batch, and expects them to read back as it.
fn written(commands: [Command], limit: Int) -> List<Text> {
  tree = scan_tree()
  lines = write(tree, commands, limit)
  expect_identical(lines.flat_map(line => parse(tree, line.bytes)), commands)
  lines.map(line => line.bytes.utf8_lossy())
}

fn frames(items: [Int]) -> Command { scan_setting("FRAMes", :integers(items)) }

fn one_to(last: Int) -> List<Int> { List.filled_by(last, index => index + 1) }

fn written_frames(items: List<Int>) -> Text { written([frames(items)], 80).join("") }

test written_frames {
  [1, 2, 4, 6, 8, 9, 10, 11] => "SCAN:FRAM (1,2:8:2,9:11)\n"
  [1, 2]                     => "SCAN:FRAM (1,2)\n"
  [1, 0, -1]                 => "SCAN:FRAM (1:-1)\n"
  [2, 4, 6]                  => "SCAN:FRAM (2,4,6)\n"
  [2, 4, 6, 7, 8]            => "SCAN:FRAM (2,4,6:8)\n"
  [12, 14, 16]               => "SCAN:FRAM (12:16:2)\n"
  [5, 5, 5, 5]               => "SCAN:FRAM (5,5,5,5)\n"
  [1, 2, 3, 2, 1]            => "SCAN:FRAM (1:3,2,1)\n"
}

test "a stretch may span all of the integers, but doesn't wrap around" {
  (low, high) = (Int.min_value(), Int.max_value())
  quarter = 1 << 62
  expect written_frames([low, -quarter, 0, quarter]) == "SCAN:FRAM ({low}:{quarter}:{quarter})\n"
  expect written_frames([high - 1, high, low]) == "SCAN:FRAM ({high - 1},{high},{low})\n"
  expect written_frames([low, high, low]) == "SCAN:FRAM ({low},{high},{low})\n"
}

fn written_numbers(typed_out: Str) -> Text {
  written(parse(scan_tree(), "SCAN:SAMP ({typed_out})"), 200)
    .join("")
    .trim_prefix("SCAN:SAMP ")
    .trim()
}

test written_numbers {
  "0,1,2"                         => "(0,1,2)"
  "0,1,2,3"                       => "(0:3:1)"
  "-2,-1,0,1"                     => "(-2:1:1)"
  "-3,-2,-1,-0,1"                 => "(-3:-1:1,-0,1)"
  "1,1,1,1"                       => "(1,1,1,1)"
  "0,1e-100,2e-100,3e-100"        => "(0:3e-100:1e-100)"
  "0,1e-101,2e-101,3e-101"        => "(0,1e-101,2e-101,3e-101)"
  "7e114,8e114,9e114,1e115"       => "(7e114,8e114,9e114,1e115)"
  "6e114,7e114,8e114,9e114,1e115" => "(6e114:9e114:1e114,1e115)"
  "999999999999997,999999999999998,999999999999999,1e15" => "(999999999999997:999999999999999:1,1e15)"
}

test "a scan is written as a range, if that keeps every bit" {
  (points, expected) = each<(List<F64>, Text)>(
    (List.filled_by(501, n => F64(n) / 100.0), "(0:5:0.01)"),
    ([0.003, 0.002, 0.001, 0.0], "(3e-3:0:1e-3)"),
    ([-0.0, 1.0, 2.0, 3.0, 4.0], "(-0,1:4:1)"),
    ([0.1, 0.2, 0.30000000000000004], "(0.1,0.2,0.30000000000000004)"),
  )
  expect written([scan_setting("POINts", :numbers(points))], 80) == ["SCAN:POIN {expected}\n"]
}

test "a line holds as many commands as its points allow" {
  many = frames(one_to(60_000))
  expect written([many, many], 80) == ["SCAN:FRAM (1:60000)\n", "SCAN:FRAM (1:60000)\n"]
  expect written([many, frames(one_to(40_000)), frames([1, 2]), frames([1, 2, 3])], 80)
    == ["SCAN:FRAM (1:60000);FRAM (1:40000);FRAM (1,2)\n", "SCAN:FRAM (1:3)\n"]
}

test "a command whose own ranges would make too many points has none" {
  expect written([frames(one_to(100_000) + [7])], 80) == ["SCAN:FRAM (1:100000,7)\n"]

  items = each(one_to(100_001), one_to(99_998) + [1, 2, 3])
  expect written([frames(items)], 80) fails BatchError { problem: :over_line_limit, command: 0 }
  typed_out = items.map(n => "{n}").join(",")
  expect written([frames(items)], 1_000_000) == ["SCAN:FRAM ({typed_out})\n"]

  // It leaves the line's points to the other commands.
  expect written([frames([1, 2, 3]), frames(items), frames([1, 2, 3])], 1_000_000)
    == ["SCAN:FRAM (1:3);FRAM ({typed_out});FRAM (1:3)\n"]
}

test "a command's lists share its points" {
  halves = [0.5, 1.0, 1.5, 2.0]
  fits = Command { name: "SCAN:GRID", values: [:integers(one_to(99_996)), :numbers(halves)] }
  expect written([fits], 80) == ["SCAN:GRID (1:99996),(0.5:2:0.5)\n"]

  over = Command { ..fits, values: [:integers(one_to(99_997)), :numbers(halves)] }
  expect written([over], 1_000_000)[0].ends_with(",99996,99997),(0.5,1,1.5,2)\n")
}

// Returns what the rule of writing makes of a list whose items are spelled as `texts`. `range_of`
// spells the only range that could give the items from one index through another.
fn modeled(keyword: Str, texts: [Text], range_of: fn(Int, Int) -> Text) -> Text {
  tree = scan_tree()
  var pieces = List<Text>(), at = 0
  while at < texts.size {
    var piece = copy texts[at], next = at + 1
    for last in reverse at + 1..texts.size {
      (range, typed_out) = (range_of(at, last), texts[at..=last].join(","))
      points = parse(tree, "SCAN:{keyword} ({range})") catch _ { continue }
      wanted = parse(tree, "SCAN:{keyword} ({typed_out})")
      if points != wanted or number_bits(points) != number_bits(wanted) { continue }
      if range.size < typed_out.size {
        piece = range
        next = last + 1
      }

      break
    }

    pieces.push(piece)
    at = next
  }

  "SCAN:{keyword} ({pieces.join(",")})\n"
}

// Returns runs of evenly spaced integers, which often meet, repeat, change direction or cross zero.
fn random_runs(edit rng: Rng, max_digits: Int) -> List<Int> {
  scale = 10.pow(rng.below(max_digits))
  var items: List<Int> = [rng.between(-9, 9) * [1, scale][rng.below(2)]]
  for _ in 0..rng.below(6) {
    stride = rng.between(-3, 3) * [1, scale, 1 + rng.below(scale)][rng.below(3)]
    for _ in 0..rng.below(6) { items.push(items[items.size - 1] + stride) }
  }

  items
}

test "integers are written as a plain model writes them" (seed: u64) {
  var rng = random.new(seed)
  items = random_runs(edit rng, 17)
  expected = modeled("FRAM", items.map(n => "{n}"), (first, last) => {
    step = (items[first + 1] - items[first]).abs()
    "{items[first]}:{items[last]}" + if step == 1 { "" } else { ":{step}" }
  })

  expect written([frames(items)], 1000) == [expected]
}

fn spelled(x: F64) -> Text { number_text(x) else panic("it's finite") }

test "numbers are written as a plain model writes them" (seed: u64) {
  var rng = random.new(seed)
  power = [rng.between(-5, 5), rng.between(-105, -95), rng.between(95, 115)][rng.below(3)]
  edge = [0, 0, 10.pow(15) - 5, -(10.pow(15))][rng.below(4)]
  multiples = random_runs(edit rng, 15).map(n => edge + n)

  // Some items are off by a bit, or have the wrong sign, as -0 does.
  items = multiples.map(n => F64.from_decimal(n, power)).map(x => match rng.below(30) {
    0 => x.nextafter(0.0)
    1 => -x
    else => x
  })

  texts = items.map(spelled)
  expected = modeled("SAMP", texts, (first, last) => {
    step = exact_gap(items[first], items[first + 1])
    "{texts[first]}:{texts[last]}:{spelled(step)}"
  })

  expect written([scan_setting("SAMPles", :numbers(items))], 1000) == [expected]
}

// Returns the distance between two numbers as they're written, or 0 if no range could have both.
fn exact_gap(x: F64, y: F64) -> F64 {
  if x == 0.0 or y == 0.0 { return (x - y).abs() }
  parts = [x, y].map(each => each.decimal_digits() else panic("it's finite"))
  low = min(parts[0].1, parts[1].1)
  if max(parts[0].1, parts[1].1) > low + 15 { return 0.0 }
  scaled = parts.map(((digits, exponent)) => i128(digits) * 10.pow(exponent - low))
  "{(scaled[0] - scaled[1]).abs()}e{low}".to_float() else panic("it's a number")
}
