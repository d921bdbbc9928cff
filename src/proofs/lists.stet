// Why a list that fits is never refused.
part of lists

// A valid list has at least the items, and the points of ranges and repeats, that its start has.
proof fn leaves_room<T: Exact>(typed: [[u8]], index: Int, meaning: fn([u8]) -> [T]) {
  require 0 <= index < typed.size
  claim if every text in typed { meaning(text).size > 0 } {
    typed[..index].flat_map(meaning).size
        + meaning(typed[index]).size
        + single_count(typed[index + 1..])
      <= typed.flat_map(meaning).size
  }

  claim single_count(typed)
    == single_count(typed[..index])
      + Int(grammar.is_single(typed[index]))
      + single_count(typed[index + 1..])
}
