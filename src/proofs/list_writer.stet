// Why a written list reads back.
part of list_writer

// ## What `write_list` appends

pub spec fn number_bytes(x: F64) -> [u8] {
  if number_text(x) is some(text) { text.bytes } else { [] }
}

// Whether `number_text` has a text for each number in `list`.
pub spec fn has_exact_items(list: Value) -> Bool {
  :numbers(items) = list else return true
  every x in items { number_text(x) is not none }
}

spec fn spellings(texts: [Text]) -> [[u8]] { texts.map(text => text.bytes) }

spec fn item_texts(list: Value) -> [[u8]] {
  claim result.size == item_count(list)

  match list {
    :integers(items) => items.map(n => signed_decimal(n))
    :numbers(items) => items.map(x => number_bytes(x))
    else => []
  }
}

// The single items and the ranges that are written for the items from `at` on.
pub spec fn pieces(list: Value, style: ListStyle, at: Int) -> [[u8]] {
  decreases item_count(list) - at

  if at < 0 or at >= item_count(list) { return [] }
  if style == :with_ranges
      and stretch_at(list, at) is some(stretch)
      and stretch.text.size < item_texts(list)[at..at + stretch.count].join(",").size {
    [stretch.text.bytes] + pieces(list, style, at + stretch.count)
  } else {
    [item_texts(list)[at]] + pieces(list, style, at + 1)
  }
}

pub spec fn written_points(value: Value, style: ListStyle) -> Int {
  opaque

  claim 0 <= result <= item_count(value) and (style == :with_ranges or result == 0) by {
    counts_singles(value, style, 0)
  }

  item_count(value) - single_count(pieces(value, style, 0))
}

proof fn counts_singles(list: Value, style: ListStyle, at: Int) {
  require 0 <= at <= item_count(list)
  decreases item_count(list) - at
  claim pieces(list, style, at).size <= item_count(list) - at
  claim style == :with_ranges or single_count(pieces(list, style, at)) == item_count(list) - at

  if at < item_count(list) {
    item_is_single(list, at)
    counts_singles(list, style, at + 1)
    if stretch_at(list, at) is some(stretch) { counts_singles(list, style, at + stretch.count) }
  }
}

proof fn item_is_single(list: Value, at: Int) {
  require 0 <= at < item_count(list)
  claim every byte in item_texts(list)[at] { written_bytes.has(byte) }
  claim grammar.is_single(item_texts(list)[at])
}

// ## Reading it back

pub spec fn is_bare(word: [u8]) -> Bool {
  word.size > 0 and every byte in word {
    not grammar.punctuation.has(byte) and not grammar.blanks.has(byte)
  }
}

pub proof fn integers_read_back(
  list: Value,
  items: List<Int>,
  kind: IntegerList,
  style: ListStyle,
  at: Int,
) {
  require list is :integers(all) and all == items, 0 <= at <= items.size
  decreases items.size - at
  claim every piece in pieces(list, style, at) {
    is_bare(piece) and values_in(kind, piece).size > 0
  }

  claim pieces(list, style, at).flat_map(piece => values_in(kind, piece)) == items[at..]

  if at < items.size {
    item_is_single(list, at)
    prove values_in(kind, signed_decimal(items[at])) == [items[at]]
    integers_read_back(list, items, kind, style, at + 1)
    if stretch_at(list, at) is some(stretch) {
      prove values_in(kind, stretch.text) == items[at..at + stretch.count]
      integers_read_back(list, items, kind, style, at + stretch.count)
    }
  }
}

pub proof fn numbers_read_back(
  list: Value,
  items: List<F64>,
  kind: NumberList,
  style: ListStyle,
  at: Int,
) {
  require list is :numbers(all) and identical(all, items), 0 <= at <= items.size
  require every x in items { number_text(x) is not none }
  decreases items.size - at
  claim every piece in pieces(list, style, at) {
    is_bare(piece) and values_in(kind, piece).size > 0
  }

  claim identical(pieces(list, style, at).flat_map(piece => values_in(kind, piece)), items[at..])

  if at < items.size {
    item_is_single(list, at)
    prove identical(values_in(kind, number_bytes(items[at])), [items[at]])
    numbers_read_back(list, items, kind, style, at + 1)
    if stretch_at(list, at) is some(stretch) {
      prove identical(values_in(kind, stretch.text), items[at..at + stretch.count])
      numbers_read_back(list, items, kind, style, at + stretch.count)
    }
  }
}
