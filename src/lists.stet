// Lists of integers and of numbers, whose items may be ranges.
import ./numbers { read_integer }
import ./parameters { IntegerList }
import ./problems { Problem }
import ./ranges { read_integer_range }
import ./syntax { is_range }

// `room` is how many more points the line's ranges may make.
pub fn read_integers(typed: [[u8]], list: IntegerList, edit room: Size) -> List<Int> fails Problem {
  var items = List<Int>()
  items.reserve(typed.size)
  for text in typed {
    if is_range(text) {
      points = read_integer_range(text, min(room, Int(list.max_count) - items.size))
      room -= points.size
      items.append(points)
    } else {
      items.push(read_integer(text))
    }
  }

  items
}
