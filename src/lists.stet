// Lists of integers and of numbers, whose items may be ranges.
import ./numbers { read_integer, read_number }
import ./parameters { IntegerList, NumberList }
import ./problems { Problem }
import ./ranges { read_integer_range, read_number_range }
import ./syntax { is_range }

// `room` is how many more points the line's ranges may make.
pub fn read_integers(typed: [[u8]], list: IntegerList, edit room: Size) -> List<Int> fails Problem {
  var items = List<Int>()
  items.reserve(typed.size)
  for text in typed {
    if is_range(text) {
      points = read_integer_range(text, min(room, Int(list.max_count) - items.size))
      room -= points.size
      items.append(points)
    } else {
      items.push(read_integer(text))
    }
  }

  items
}

pub fn read_numbers(typed: [[u8]], list: NumberList, edit room: Size) -> List<F64> fails Problem {
  var items = List<F64>()
  items.reserve(typed.size)
  for text in typed {
    if is_range(text) {
      points = read_number_range(text, list.item.units, min(room, Int(list.max_count) - items.size))
      room -= points.size
      items.append(points)
    } else {
      items.push(read_number(text, list.item.units))
    }
  }

  items
}
