// Lists of integers and of numbers, whose items may be ranges.
part proofs/lists

import ./grammar
import ./numbers { can_be_read, read_integer, read_number }
import ./parameters { IntegerList, NumberList, Unit, Value }
import ./problems { Problem }
import ./ranges {
  Stretch, integer_points, integer_stretch, number_points, number_stretch, read_integer_range,
  read_number_range,
}
import ./syntax { is_range }

// What one item of a list stands for. One that isn't valid stands for nothing.
pub spec fn integers_in(item: [u8]) -> [Int] {
  opaque

  claim grammar.is_range(item) or result.size <= 1

  if grammar.is_range(item) { return integer_points(item) }
  if item.to_int() is some(n) { [n] } else { [] }
}

pub spec fn numbers_in(item: [u8], units: [Unit]) -> [F64] {
  opaque

  claim grammar.is_range(item) or result.size <= 1

  if grammar.is_range(item) { return number_points(item, units) }
  if can_be_read(item, units) and read_number(item, units) returns x { [x] } else { [] }
}

// How many of a list's items aren't ranges.
pub spec fn single_count(typed: [[u8]]) -> Int { typed.count(item => not grammar.is_range(item)) }

// `room` is how many more points the line's ranges may make.
pub fn read_integers(typed: [[u8]], list: IntegerList, edit room: Size) -> List<Int> fails Problem {
  spec meant = typed.flat_map(text => integers_in(text))
  spec is_valid = every text in typed { integers_in(text).size > 0 }
  claim if succeeds { is_valid and identical(result, meant) }
  claim if succeeds {
    room == old room - (result.size - single_count(typed)) and room <= old room
  }

  claim if is_valid
      and meant.size <= list.max_count
      and meant.size - single_count(typed) <= old room {
    succeeds
  }

  claim if fails problem { problem is not :bad_syntax | :line_end_unknown }

  var items = List<Int>()
  items.reserve(typed.size)
  for index, text in typed {
    invariant identical(items, typed[..index].flat_map(each => integers_in(each)))
    invariant every done in 0..index { integers_in(typed[done]).size > 0 }
    invariant room == old room - (items.size - single_count(typed[..index])) and room <= old room

    proof leaves_room(typed, index, each => integers_in(each))
    if is_range(text) {
      points = read_integer_range(text, min(room, Int(list.max_count) - items.size))
      room -= points.size
      items.append(points)
    } else {
      items.push(read_integer(text))
    }
  }

  items
}

pub fn read_numbers(typed: [[u8]], list: NumberList, edit room: Size) -> List<F64> fails Problem {
  spec meant = typed.flat_map(text => numbers_in(text, list.item.units))
  spec is_valid = every text in typed { numbers_in(text, list.item.units).size > 0 }
  claim if succeeds { is_valid and identical(result, meant) }
  claim if succeeds {
    room == old room - (result.size - single_count(typed)) and room <= old room
  }

  claim if is_valid
      and meant.size <= list.max_count
      and meant.size - single_count(typed) <= old room {
    succeeds
  }

  claim if fails problem { problem is not :bad_syntax | :line_end_unknown }

  var items = List<F64>()
  items.reserve(typed.size)
  for index, text in typed {
    invariant identical(items, typed[..index].flat_map(each => numbers_in(each, list.item.units)))
    invariant every done in 0..index { numbers_in(typed[done], list.item.units).size > 0 }
    invariant room == old room - (items.size - single_count(typed[..index])) and room <= old room

    proof leaves_room(typed, index, each => numbers_in(each, list.item.units))
    if is_range(text) {
      points = read_number_range(text, list.item.units, min(room, Int(list.max_count) - items.size))
      room -= points.size
      items.append(points)
    } else {
      items.push(read_number(text, list.item.units))
    }
  }

  items
}

// Appends a list whose items are spelled as `texts`, and returns how many points its ranges make.
pub fn write_list(edit out: List<u8>, list: Value, texts: [Text], with_ranges: Bool) -> Size {
  out.push('(')
  var at = 0, points = 0
  while at < texts.size {
    if at > 0 { out.push(',') }
    if with_ranges
        and stretch_at(list, at) is some(stretch)
        and stretch.text.size < texts[at..at + stretch.count].join(",").size {
      out.extend(stretch.text)
      at += stretch.count
      points += stretch.count
    } else {
      out.extend(texts[at])
      at += 1
    }
  }

  out.push(')')
  points
}

fn stretch_at(list: Value, at: Size) -> Stretch? {
  match list {
    :integers(items) => integer_stretch(items[at..])
    :numbers(items) => number_stretch(items[at..])
    else => none
  }
}
