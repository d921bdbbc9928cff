// Writes lists of integers and of numbers, with ranges where those are shorter.
part proofs/list_writer

import ./decimals { ExactDecimal, common_power, is_allowed_multiple }
import ./grammar
import ./lists { item_count, single_count, values_in }
import ./numbers { number_text, written_bytes }
import ./parameters { IntegerList, NumberList, Unit, Value }
import ./problems { Problem }
import ./ranges {
  even_items_are_points, integer_points, integer_range_reads_back, needs_no_units, number_points,
  read_number_range,
}

// How a command's lists are written. Ranges are shorter, but a receiver refuses a line whose ranges
// make too many points, and a command can't be split. So one that would pass that limit by itself
// has every item typed out, which makes no points. `statement` in writer.stet chooses.
pub type ListStyle = with_ranges | typed_out

// Appends a list, and returns how many points its ranges make.
pub fn write_list(edit out: List<u8>, list: Value, style: ListStyle) -> Size fails Problem {
  claim if succeeds {
    out == old out + "(" + pieces(list, style, 0).join(",") + ")"
  }

  claim if succeeds {
    result == written_points(list, style) and has_exact_items(list)
  }

  claim if fails problem { problem == :unwritable_number and not has_exact_items(list) }

  texts = spell_items(list)
  out.push('(')
  var at = 0, points = 0
  spec var done: List<[u8]> = []
  while at < texts.size {
    invariant 0 <= points <= at <= texts.size and (at == 0) == done.is_empty()
    invariant out == old out + "(" + done.join(",")
    invariant done + pieces(list, style, at) == pieces(list, style, 0)
    invariant points == at - single_count(done)

    prove texts[at..].size == item_texts(list)[at..].size
    if at > 0 { out.push(',') }
    if style == :with_ranges
        and stretch_at(list, at) is some(stretch)
        and stretch.text.size < texts[at..at + stretch.count].join(",").size {
      out.extend(stretch.text)
      spec done = done + [stretch.text.bytes]
      at += stretch.count
      points += stretch.count
    } else {
      out.extend(texts[at])
      spec done = done + [texts[at].bytes]
      at += 1
    }
  }

  out.push(')')
  points
}

// Returns each item as it's written singly.
fn spell_items(list: Value) -> List<Text> fails Problem {
  claim if succeeds {
    spellings(result) == item_texts(list) and has_exact_items(list)
  }

  claim if fails problem { problem == :unwritable_number and not has_exact_items(list) }

  match list {
    :integers(items) => items.map(n => "{n}")
    :numbers(items) => items.map(x => number_text(x) else fail Problem.unwritable_number)
    else => []
  }
}

fn stretch_at(list: Value, at: Size) -> Stretch? {
  proved require at <= item_count(list)
  claim if result is some(stretch) { stretch.is_within(item_count(list) - at) }

  match list {
    :integers(items) => integer_stretch(items[at..])
    :numbers(items) => number_stretch(items[at..])
    else => none
  }
}

// A range as it's written, and how many of a list's items it stands for.
data Stretch { text: Text, count: Size }

// Whether this is a range for some of the first `size` items, with nothing that would end it early.
spec fn Stretch.is_within(self, size: Int) -> Bool {
  0 < @count <= size
    and grammar.is_range(@text)
    and every byte in @text.bytes { byte == ':' or written_bytes.has(byte) }
}

// A range is never shorter than two items, since it spells both of them.
const min_stretch = 3

// Returns the range that gives the most of the first `items`, if that's enough to matter.
fn integer_stretch(items: [Int]) -> Stretch? {
  claim if result is some(stretch) {
    stretch.is_within(items.size) and integer_points(stretch.text) == items[..stretch.count]
  }

  if items.size < min_stretch { return none }
  stride = i128(items[1]) - items[0]
  if stride == 0 { return none }

  var count = 2
  while count < items.size and i128(items[count]) - items[count - 1] == stride {
    invariant every n in 0..count { items[n] == items[0] + n * stride }

    count += 1
  }

  if count < min_stretch { return none }

  ends = "{items[0]}:{items[count - 1]}"
  step = Int(stride.abs())
  text = if step == 1 { ends } else { "{ends}:{step}" }
  proof integer_range_reads_back(text, items[0], items[count - 1], step)
  proof even_items_are_points(items[..count], stride)
  Stretch { text, count }
}

// Does the same for numbers, which the range has to give bit for bit.
fn number_stretch(items: [F64]) -> Stretch? {
  claim if result is some(stretch) { stretch.is_within(items.size) }
  claim if result is some(stretch) {
    every units: List<Unit> {
      identical(number_points(stretch.text, units), items[..stretch.count])
    }
  }

  (gap, count) = try even_spacing(items)
  first = try number_text(items[0])
  last = try number_text(items[count - 1])
  step = try number_text(gap)
  text = "{first}:{last}:{step}"

  // Nothing is proved of std's conversions, so the text is tried, as a single number's is.
  points = read_number_range(text, [], count) catch _ { return none }
  if points.size != count or any i in 0..count { points[i].bits() != items[i].bits() } {
    return none
  }

  prove every units: List<Unit> {
    identical(number_points(text, units), number_points(text, []))
  } by {
    needs_no_units(text, units)
  }

  Stretch { text, count }
}

// Returns the step of the range that gives the most of the first `items`, and how many it gives. A
// point has at most 15 digits, so its double is written as just those. That makes the first two
// items settle the only range that could give them.
fn even_spacing(items: [F64]) -> (F64, Size)? {
  claim if result is some((_, count)) { 0 < count <= items.size }

  if items.size < min_stretch { return none }
  exact = [try ExactDecimal.of(items[0]), try ExactDecimal.of(items[1])]
  power = try common_power(exact)
  first = try exact[0].multiple_of(power)
  stride = (try exact[1].multiple_of(power)) - first
  if stride == 0 { return none }

  var next = first, count = 0
  while count < items.size
      and is_allowed_multiple(next)
      and F64.from_decimal(next, power).bits() == items[count].bits() {
    next += stride
    count += 1
  }

  if count < min_stretch { return none }
  (F64.from_decimal(stride.abs(), power), count)
}
