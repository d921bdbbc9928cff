// Lists of integers and of numbers, whose items may be ranges.
import ./numbers { read_integer, read_number }
import ./parameters { IntegerList, NumberList, Value }
import ./problems { Problem }
import ./ranges { Stretch, integer_stretch, number_stretch, read_integer_range, read_number_range }
import ./syntax { is_range }

// `room` is how many more points the line's ranges may make.
pub fn read_integers(typed: [[u8]], list: IntegerList, edit room: Size) -> List<Int> fails Problem {
  var items = List<Int>()
  items.reserve(typed.size)
  for text in typed {
    if is_range(text) {
      points = read_integer_range(text, min(room, Int(list.max_count) - items.size))
      room -= points.size
      items.append(points)
    } else {
      items.push(read_integer(text))
    }
  }

  items
}

pub fn read_numbers(typed: [[u8]], list: NumberList, edit room: Size) -> List<F64> fails Problem {
  var items = List<F64>()
  items.reserve(typed.size)
  for text in typed {
    if is_range(text) {
      points = read_number_range(text, list.item.units, min(room, Int(list.max_count) - items.size))
      room -= points.size
      items.append(points)
    } else {
      items.push(read_number(text, list.item.units))
    }
  }

  items
}

// Appends a list whose items are spelled as `texts`, and returns how many points its ranges make.
pub fn write_list(edit out: List<u8>, list: Value, texts: [Text], with_ranges: Bool) -> Size {
  out.push('(')
  var at = 0, points = 0
  while at < texts.size {
    if at > 0 { out.push(',') }
    if with_ranges
        and stretch_at(list, at) is some(stretch)
        and stretch.text.size < texts[at..at + stretch.count].join(",").size {
      out.extend(stretch.text)
      at += stretch.count
      points += stretch.count
    } else {
      out.extend(texts[at])
      at += 1
    }
  }

  out.push(')')
  points
}

fn stretch_at(list: Value, at: Size) -> Stretch? {
  match list {
    :integers(items) => integer_stretch(items[at..])
    :numbers(items) => number_stretch(items[at..])
    else => none
  }
}
