// How lists are read. ranges.tests and repeats.tests try each kind of item.
import ../posline { parse }
import ./stage { millimeters, refusal, scan_setting }
import ./parameters { IntRange }
import ./tree { Declaration, Tree }

// It has a list of each kind, with the same declared size.
fn two_lists() -> Tree {
  points = NumberList { item: millimeters, max_count: 1000 }
  frames = IntegerList { item: IntRange { min: 0, max: 100 }, max_count: 1000 }
  Tree.new([
    Declaration { name: "SCAN:POINts", parameters: [:numbers(points)] },
    Declaration { name: "SCAN:FRAMes", parameters: [:integers(frames)] },
  ]) catch _ {
    panic("the tests' tree is valid")
  }
}

test "only a range of integers may leave out its step" {
  expect parse(two_lists(), "SCAN:FRAM (2*1:3)")
    == [scan_setting("FRAMes", :integers([1, 2, 3, 1, 2, 3]))]
  expect refusal(two_lists(), "SCAN:POIN (2*1:3)") == (:bad_range, 10)
}

test "only a number may have a unit" {
  expect parse(two_lists(), "SCAN:POIN (2*1mm)") == [scan_setting("POINts", :numbers([1.0, 1.0]))]
  expect refusal(two_lists(), "SCAN:FRAM (2*1mm)") == (:wrong_type, 10)
}

test "a repeat and a range share the declared size, in either kind of list" {
  (keyword, range, value) = each<(Text, Text, Value)>(
    ("FRAMes", "1:2", :integers(List.filled(998, 0) + [1, 2])),
    ("POINts", "1:2:1", :numbers(List.filled(998, 0.0) + [1.0, 2.0])),
  )
  header = "SCAN:{keyword[..4]}"
  expect parse(two_lists(), "{header} (998*0,{range})") == [scan_setting(keyword, value)]
  expect refusal(two_lists(), "{header} (999*0,{range})") == (:too_large, 10)
}
