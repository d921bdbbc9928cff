// Why a repeat can be swapped for its item, typed that many times.
part of values

// Wherever a repeat is in a list, the list stands for the same value with that repeat typed out,
// bit for bit. If either list stands for nothing, so does the other.
pub proof fn repeat_is_its_item_typed_out(
  typed: List<[u8]>,
  at: Size,
  typed_out: List<[u8]>,
  parameter: Parameter,
  value: Value,
) {
  require at < typed.size
  claim if grammar.repeat(typed[at]) is some((count, item))
      and typed_out == typed[..at] + [item].repeat(count) + typed[at + 1..] {
    denotes(:list(typed), parameter, value) == denotes(:list(typed_out), parameter, value)
  }

  if grammar.repeat(typed[at]) is some((count, item))
      and typed_out == typed[..at] + [item].repeat(count) + typed[at + 1..] {
    if parameter is :integers(list) {
      swaps_for_copies(typed, at, item, count, typed_out, text => values_in(list, text))
    }

    if parameter is :numbers(list) {
      swaps_for_copies(typed, at, item, count, typed_out, text => values_in(list, text))
    }
  }
}

proof fn swaps_for_copies<T: Exact>(
  typed: [[u8]],
  at: Int,
  item: [u8],
  count: Int,
  typed_out: [[u8]],
  meaning: fn([u8]) -> [T],
) {
  require 0 <= at < typed.size, count >= 1
  require typed_out == typed[..at] + [item].repeat(count) + typed[at + 1..]
  require identical(meaning(typed[at]), meaning(item).repeat(count))
  claim identical(typed.flat_map(meaning), typed_out.flat_map(meaning))
  claim (every text in typed { meaning(text).size > 0 })
    == every text in typed_out { meaning(text).size > 0 }

  copies_mean(item, count, meaning)
}

proof fn copies_mean<T: Exact>(item: [u8], count: Int, meaning: fn([u8]) -> [T]) {
  require count >= 0
  decreases count
  claim identical([item].repeat(count).flat_map(meaning), meaning(item).repeat(count))

  if count > 0 { copies_mean(item, count - 1, meaning) }
}
