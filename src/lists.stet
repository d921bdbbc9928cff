// Reads lists of integers and of numbers, whose items may be ranges and repeats.
part proofs/lists

import ./grammar
import ./numbers { can_be_read, integer_in, read_integer, read_number }
import ./parameters { IntegerList, NumberList, Value }
import ./problems { Problem }
import ./ranges { integer_points, number_points, read_integer_range, read_number_range }
import ./repeats { Repeat }
import ./syntax { is_range, is_repeat, is_single }

// All that differs between a declared list of integers and one of numbers.
pub trait ListKind {
  type Item: Copy

  // What a single value and a range stand for, for the claims. One that isn't valid has no values.
  spec single_values(self, text: [u8]) -> [Self.Item]
  spec range_values(self, text: [u8]) -> [Self.Item]

  declared_size(self) -> Int
  read_single(self, text: [u8]) -> Self.Item fails Problem
  read_range(self, text: [u8], max_points: Int) -> List<Self.Item> fails Problem
}

pub IntegerList is ListKind {
  Item = Int

  spec fn single_values(self, text: [u8]) -> [Int] {
    if integer_in(text) is some(n) { [n] } else { [] }
  }

  spec fn range_values(self, text: [u8]) -> [Int] { integer_points(text) }

  fn declared_size(self) -> Int { @max_count }

  fn read_single(self, text: [u8]) -> Int { read_integer(text) }

  fn read_range(self, text: [u8], max_points: Int) -> List<Int> {
    read_integer_range(text, max_points)
  }
}

pub NumberList is ListKind {
  Item = F64

  spec fn single_values(self, text: [u8]) -> [F64] {
    if can_be_read(text, @item.units) and read_number(text, @item.units) returns x {
      [x]
    } else {
      []
    }
  }

  spec fn range_values(self, text: [u8]) -> [F64] { number_points(text, @item.units) }

  fn declared_size(self) -> Int { @max_count }

  fn read_single(self, text: [u8]) -> F64 { read_number(text, @item.units) }

  fn read_range(self, text: [u8], max_points: Int) -> List<F64> {
    read_number_range(text, @item.units, max_points)
  }
}

// What one item of a list stands for. One that isn't valid stands for nothing.
pub spec fn values_in<Kind: ListKind>(list: Kind, item: [u8]) -> [Kind.Item] {
  opaque

  claim not grammar.is_single(item) or result.size <= 1

  if not grammar.is_repeat(item) { return values_once(list, item) }
  (count, repeated) = grammar.repeat(item) else return []
  values_once(list, repeated).repeat(count)
}

// The same for a single value or a range.
spec fn values_once<Kind: ListKind>(list: Kind, item: [u8]) -> [Kind.Item] {
  if grammar.is_range(item) { list.range_values(item) } else { list.single_values(item) }
}

// How many of a list's items are neither ranges nor repeats.
pub spec fn single_count(typed: [[u8]]) -> Int { typed.count(item => grammar.is_single(item)) }

// `line_room` is how many more points the line's ranges and repeats may make.
pub fn read_list<Kind: ListKind>(typed: [[u8]], list: Kind, edit line_room: Size) -> List<Kind.Item>
    fails Problem {
  spec meant = typed.flat_map(text => values_in(list, text))
  spec is_valid = every text in typed { values_in(list, text).size > 0 }
  claim if succeeds { is_valid and identical(result, meant) }
  claim if succeeds {
    line_room == old line_room - (result.size - single_count(typed)) and line_room <= old line_room
  }

  claim if is_valid
      and meant.size <= list.declared_size()
      and meant.size - single_count(typed) <= old line_room {
    succeeds
  }

  claim if fails problem { problem.suits_well_formed_line() }

  var items = List<Kind.Item>()
  items.reserve(typed.size)
  for index, text in typed {
    invariant identical(items, typed[..index].flat_map(each => values_in(list, each)))
    invariant every done in 0..index { values_in(list, typed[done]).size > 0 }
    invariant line_room == old line_room - (items.size - single_count(typed[..index]))
      and line_room <= old line_room

    proof leaves_room(typed, index, each => values_in(list, each))
    if is_single(text) {
      items.push(list.read_single(text))
    } else {
      list_room = list.declared_size() - items.size
      points = expand(text, list, max_points: min(line_room, list_room))
      line_room -= points.size
      items.append(points)
    }
  }

  items
}

// Returns the points that a range or a repeat makes, if there are at most `max_points`.
fn expand<Kind: ListKind>(text: [u8], list: Kind, max_points: Int) -> List<Kind.Item>
    fails Problem {
  proved require not grammar.is_single(text) and max_points < Size.largest()
  claim succeeds == (0 < values_in(list, text).size <= max_points)
  claim if succeeds { identical(result, values_in(list, text)) }
  claim if fails problem { problem.suits_well_formed_line() }

  if not is_repeat(text) { return list.read_range(text, max_points) }

  repeat = Repeat.read(text)
  if not is_range(repeat.item) {
    return repeat.expand([list.read_single(repeat.item)], max_points)
  }

  repeat.expand(list.read_range(repeat.item, max_points / repeat.count), max_points)
}

pub spec fn item_count(value: Value) -> Int {
  match value {
    :integers(items) => items.size
    :numbers(items) => items.size
    else => 0
  }
}
