// How lists are written. The model tries every stretch, and asks `parse` what its range gives.
import random { Rng }
import ../posline { parse, write }
import ./commands { Command }
import ./problems { BatchError }
import ./stage { scan_setting, scan_tree }
import ./typist { expect_identical, number_bits }

// Returns the lines for a batch, and expects them to read back as it.
fn written(commands: [Command], limit: Int) -> List<Text> {
  tree = scan_tree()
  lines = write(tree, commands, limit)
  expect_identical(lines.flat_map(line => parse(tree, line.bytes)), commands)
  lines.map(line => line.bytes.utf8_lossy())
}

fn frames(items: [Int]) -> Command { scan_setting("FRAMes", :integers(items)) }

fn one_to(last: Int) -> List<Int> { List.filled_by(last, index => index + 1) }

fn written_frames(items: List<Int>) -> Text { written([frames(items)], 80).join("") }

test written_frames {
  [1, 2, 4, 6, 8, 9, 10, 11] => "SCAN:FRAM (1,2:8:2,9:11)\n"
  [1, 2]                     => "SCAN:FRAM (1,2)\n"
  [1, 0, -1]                 => "SCAN:FRAM (1:-1)\n"
  [2, 4, 6]                  => "SCAN:FRAM (2,4,6)\n"
  [2, 4, 6, 7, 8]            => "SCAN:FRAM (2,4,6:8)\n"
  [12, 14, 16]               => "SCAN:FRAM (12:16:2)\n"
  [5, 5, 5, 5]               => "SCAN:FRAM (5,5,5,5)\n"
  [1, 2, 3, 2, 1]            => "SCAN:FRAM (1:3,2,1)\n"
}

test "a stretch may span all of the integers, but doesn't wrap around" {
  (low, high) = (Int.min_value(), Int.max_value())
  quarter = 1 << 62
  expect written_frames([low, -quarter, 0, quarter]) == "SCAN:FRAM ({low}:{quarter}:{quarter})\n"
  expect written_frames([high - 1, high, low]) == "SCAN:FRAM ({high - 1},{high},{low})\n"
  expect written_frames([low, high, low]) == "SCAN:FRAM ({low},{high},{low})\n"
}

test "a line holds as many commands as its points allow" {
  many = frames(one_to(60_000))
  expect written([many, many], 80) == ["SCAN:FRAM (1:60000)\n", "SCAN:FRAM (1:60000)\n"]
  expect written([many, frames(one_to(40_000)), frames([1, 2]), frames([1, 2, 3])], 80)
    == ["SCAN:FRAM (1:60000);FRAM (1:40000);FRAM (1,2)\n", "SCAN:FRAM (1:3)\n"]
}

test "a command whose own ranges would make too many points has none" {
  expect written([frames(one_to(100_000) + [7])], 80) == ["SCAN:FRAM (1:100000,7)\n"]

  items = each(one_to(100_001), one_to(99_998) + [1, 2, 3])
  expect written([frames(items)], 80) fails BatchError { problem: :over_line_limit, command: 0 }
  typed_out = items.map(n => "{n}").join(",")
  expect written([frames(items)], 1_000_000) == ["SCAN:FRAM ({typed_out})\n"]

  // It leaves the line's points to the other commands.
  expect written([frames([1, 2, 3]), frames(items), frames([1, 2, 3])], 1_000_000)
    == ["SCAN:FRAM (1:3);FRAM ({typed_out});FRAM (1:3)\n"]
}

// Returns what the rule of writing makes of a list whose items are spelled as `texts`. `range_of`
// spells the only range that could give the items from one index through another.
fn modeled(keyword: Str, texts: [Text], range_of: fn(Int, Int) -> Text) -> Text {
  tree = scan_tree()
  var pieces = List<Text>(), at = 0
  while at < texts.size {
    var piece = copy texts[at], next = at + 1
    for last in reverse at + 1..texts.size {
      (range, typed_out) = (range_of(at, last), texts[at..=last].join(","))
      points = parse(tree, "SCAN:{keyword} ({range})") catch _ { continue }
      wanted = parse(tree, "SCAN:{keyword} ({typed_out})")
      if points != wanted or number_bits(points) != number_bits(wanted) { continue }
      if range.size < typed_out.size {
        piece = range
        next = last + 1
      }

      break
    }

    pieces.push(piece)
    at = next
  }

  "SCAN:{keyword} ({pieces.join(",")})\n"
}

// Returns runs of evenly spaced integers, which often meet, repeat, change direction or cross zero.
fn random_runs(edit rng: Rng, max_digits: Int) -> List<Int> {
  scale = 10.pow(rng.below(max_digits))
  var items: List<Int> = [rng.between(-9, 9) * [1, scale][rng.below(2)]]
  for _ in 0..rng.below(6) {
    stride = rng.between(-3, 3) * [1, scale, 1 + rng.below(scale)][rng.below(3)]
    for _ in 0..rng.below(6) { items.push(items[items.size - 1] + stride) }
  }

  items
}

test "integers are written as a plain model writes them" (seed: u64) {
  var rng = random.new(seed)
  items = random_runs(edit rng, 17)
  expected = modeled("FRAM", items.map(n => "{n}"), (first, last) => {
    step = (items[first + 1] - items[first]).abs()
    "{items[first]}:{items[last]}" + if step == 1 { "" } else { ":{step}" }
  })

  expect written([frames(items)], 1000) == [expected]
}
