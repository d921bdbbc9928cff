// Reads lists of integers and of numbers, whose items may be ranges and repeats.
part proofs/lists

import ./grammar
import ./numbers { can_be_read, integer_in, read_integer, read_number }
import ./parameters { IntegerList, NumberList, Parameter, Unit, Value }
import ./problems { Problem }
import ./ranges { integer_points, number_points, read_integer_range, read_number_range }
import ./repeats { Repeat }
import ./syntax { is_range, is_repeat, is_single }

// What one item of a list stands for. One that isn't valid stands for nothing.
pub spec fn integers_in(item: [u8]) -> [Int] {
  opaque

  claim not grammar.is_single(item) or result.size <= 1

  if not grammar.is_repeat(item) { return integers_once(item) }
  (count, repeated) = grammar.repeat(item) else return []
  integers_once(repeated).repeat(count)
}

// The same for a single value or a range.
spec fn integers_once(item: [u8]) -> [Int] {
  if grammar.is_range(item) { return integer_points(item) }
  if integer_in(item) is some(n) { [n] } else { [] }
}

pub spec fn numbers_in(item: [u8], units: [Unit]) -> [F64] {
  opaque

  claim not grammar.is_single(item) or result.size <= 1

  if not grammar.is_repeat(item) { return numbers_once(item, units) }
  (count, repeated) = grammar.repeat(item) else return []
  numbers_once(repeated, units).repeat(count)
}

spec fn numbers_once(item: [u8], units: [Unit]) -> [F64] {
  if grammar.is_range(item) { return number_points(item, units) }
  if can_be_read(item, units) and read_number(item, units) returns x { [x] } else { [] }
}

// How many of a list's items are neither ranges nor repeats.
pub spec fn single_count(typed: [[u8]]) -> Int { typed.count(item => grammar.is_single(item)) }

// `room` is how many more points the line's ranges and repeats may make.
pub fn read_integers(typed: [[u8]], list: IntegerList, edit room: Size) -> List<Int> fails Problem {
  spec meant = typed.flat_map(text => integers_in(text))
  spec is_valid = every text in typed { integers_in(text).size > 0 }
  claim if succeeds { is_valid and identical(result, meant) }
  claim if succeeds {
    room == old room - (result.size - single_count(typed)) and room <= old room
  }

  claim if is_valid
      and meant.size <= list.max_count
      and meant.size - single_count(typed) <= old room {
    succeeds
  }

  claim if fails problem { problem.suits_well_formed_line() }

  var items = List<Int>()
  items.reserve(typed.size)
  for index, text in typed {
    invariant identical(items, typed[..index].flat_map(each => integers_in(each)))
    invariant every done in 0..index { integers_in(typed[done]).size > 0 }
    invariant room == old room - (items.size - single_count(typed[..index])) and room <= old room

    proof leaves_room(typed, index, each => integers_in(each))
    if is_single(text) {
      items.push(read_integer(text))
    } else {
      points = expand_integers(text, min(room, Int(list.max_count) - items.size))
      room -= points.size
      items.append(points)
    }
  }

  items
}

// Returns what a range or a repeat makes, if that's at most `room` integers.
fn expand_integers(text: [u8], room: Int) -> List<Int> fails Problem {
  proved require not grammar.is_single(text) and room < Size.largest()
  claim succeeds == (0 < integers_in(text).size <= room)
  claim if succeeds { result == integers_in(text) }
  claim if fails problem { problem.suits_well_formed_line() }

  if not is_repeat(text) { return read_integer_range(text, room) }

  repeat = Repeat.read(text)
  if not is_range(repeat.item) { return repeat.expand([read_integer(repeat.item)], room) }
  repeat.expand(read_integer_range(repeat.item, room / repeat.count), room)
}

pub fn read_numbers(typed: [[u8]], list: NumberList, edit room: Size) -> List<F64> fails Problem {
  spec meant = typed.flat_map(text => numbers_in(text, list.item.units))
  spec is_valid = every text in typed { numbers_in(text, list.item.units).size > 0 }
  claim if succeeds { is_valid and identical(result, meant) }
  claim if succeeds {
    room == old room - (result.size - single_count(typed)) and room <= old room
  }

  claim if is_valid
      and meant.size <= list.max_count
      and meant.size - single_count(typed) <= old room {
    succeeds
  }

  claim if fails problem { problem.suits_well_formed_line() }

  var items = List<F64>()
  items.reserve(typed.size)
  for index, text in typed {
    invariant identical(items, typed[..index].flat_map(each => numbers_in(each, list.item.units)))
    invariant every done in 0..index { numbers_in(typed[done], list.item.units).size > 0 }
    invariant room == old room - (items.size - single_count(typed[..index])) and room <= old room

    proof leaves_room(typed, index, each => numbers_in(each, list.item.units))
    if is_single(text) {
      items.push(read_number(text, list.item.units))
    } else {
      points = expand_numbers(text, list.item.units, min(room, Int(list.max_count) - items.size))
      room -= points.size
      items.append(points)
    }
  }

  items
}

// Returns what a range or a repeat makes, if that's at most `room` numbers.
fn expand_numbers(text: [u8], units: [Unit], room: Int) -> List<F64> fails Problem {
  proved require not grammar.is_single(text) and room < Size.largest()
  claim succeeds == (0 < numbers_in(text, units).size <= room)
  claim if succeeds { identical(result, numbers_in(text, units)) }
  claim if fails problem { problem.suits_well_formed_line() }

  if not is_repeat(text) { return read_number_range(text, units, room) }

  repeat = Repeat.read(text)
  if not is_range(repeat.item) {
    return repeat.expand([read_number(repeat.item, units)], room)
  }

  repeat.expand(read_number_range(repeat.item, units, room / repeat.count), room)
}

pub spec fn item_count(value: Value) -> Int {
  match value {
    :integers(items) => items.size
    :numbers(items) => items.size
    else => 0
  }
}
