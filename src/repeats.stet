// A repeat, such as `37*0.5`, which stands in a list for its item that many times.
import ./grammar
import ./problems { Problem }
import ./syntax { repeat_parts }

// `item` is a single value or a range, as it was typed.
pub data Repeat { count: Size, item: [u8] } where count >= 1

pub fn Repeat.read(text: [u8]) -> Repeat fails Problem {
  claim succeeds == (grammar.repeat(text) is not none)
  claim if succeeds and grammar.repeat(text) is some((count, item)) {
    result.count == min(count, Size.largest()) and result.item == item
  }

  claim if fails problem { problem == :bad_repeat }

  [digits, item] = repeat_parts(text) else fail :bad_repeat

  // A count that's too large to hold is still a count, and no list has room for it.
  count = digits.parse_size_clamped() else fail :bad_repeat
  if count == 0 or item.is_empty() { fail :bad_repeat }
  Repeat { count, item }
}

// Returns the whole repeat from its item's `values`. Fails, before it builds anything, if that
// would be more than `max_points`.
pub fn Repeat.expand<T: Copy>(self, values: [T], max_points: Int) -> List<T> fails Problem {
  proved require values.size > 0
  claim succeeds == (values.size * @count <= max_points)
  claim if succeeds { identical(result, values.repeat(@count)) }
  claim if fails problem { problem == :too_large }

  if values.size > max_points / @count { fail :too_large }

  // std's `repeat` does this too, but isn't proved never to panic.
  var all = List<T>()
  all.reserve(values.size * @count)
  for _ in 0..@count { all.extend(values) }

  all
}
