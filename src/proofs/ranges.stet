// What certain ranges stand for. The proof that a written list reads back needs these.
part of ranges

pub proof fn integer_range_reads_back(text: [u8], first: Int, last: Int, step: Int) {
  require every n in [first, last, step] { Int.min_value() <= n <= Int.max_value() }
  require first != last
  require text
    == signed_decimal(first)
      + ":"
      + signed_decimal(last)
      + if step == 1 { [] } else { ":" + signed_decimal(step) }
  claim integer_points(text) == points_between(first, last, step)
  claim grammar.is_range(text) and every byte in text { byte == ':' or written_bytes.has(byte) }

  is_a_part(first)
  is_a_part(last)
  is_a_part(step)
  parts_join(signed_decimal(first), ':', signed_decimal(last))
  parts_join(signed_decimal(first) + ":" + signed_decimal(last), ':', signed_decimal(step))
}

proof fn is_a_part(n: Int) {
  claim every byte in signed_decimal(n) { written_bytes.has(byte) }
  claim signed_decimal(n).trim_chars(grammar.blanks) == signed_decimal(n)
  claim parsed_int(signed_decimal(n)) == n
}

pub proof fn even_items_are_points(items: [Int], stride: i128) {
  require items.size > 0, stride != 0
  require every n in 0..items.size { items[n] == items[0] + n * stride }
  claim points_between(items[0], items[items.size - 1], max(stride, -stride)) == items
}

// A range that can be read with no units has none, so it means the same for every parameter.
pub proof fn needs_no_units(text: [u8], units: List<Unit>) {
  require can_be_read(text, units), number_points(text, []).size > 0
  claim identical(number_points(text, units), number_points(text, []))

  prove NumberRange.read(text, []) returns _

  parts_need_no_units(text, units)
}

proof fn parts_need_no_units(text: [u8], units: List<Unit>) {
  require grammar.fits(text)
  claim if NumberRange.read(text, []) returns range {
    NumberRange.read(text, units) returns found and found == range
  }

  // Only the parts are read with the units, and each of the three is read alike.
  if grammar.range_parts(text) is [first, last, step] {
    part_needs_no_units(first, units)
    part_needs_no_units(last, units)
    part_needs_no_units(step, units)
  }
}

proof fn part_needs_no_units(text: [u8], units: List<Unit>) {
  claim if grammar.fits(text) and read_exact(text, []) returns number {
    read_exact(text, units) returns found and found == number
  }
}
