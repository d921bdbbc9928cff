// A range, such as `0:5:0.01`, which stands in a list for its points.
import ./numbers { read_integer }
import ./problems { Problem }
import ./syntax { range_parts }

// How many points the ranges of one line may make in all.
pub const max_range_points = 100_000

// Both ends are points. A valid step is above zero, whichever way the range runs.
data Range { first: Int, last: Int, step: Int }

// Fails, before it builds anything, if there are more than `room` points.
fn Range.points(self, room: Int) -> List<Int> fails Problem {
  // The ends can be further apart than an Int holds.
  distance = (i128(@last) - @first).abs()
  if @step <= 0 or distance % @step != 0 { fail :bad_range }
  steps = distance / @step
  if steps >= room { fail :too_large }

  stride = if @last < @first { -@step } else { @step }
  List.filled_by(Int(steps) + 1, index => Int(i128(index) * stride + @first))
}

// Returns the points of `first:last:step` or `first:last`, if there are at most `room`.
pub fn read_integer_range(text: [u8], room: Int) -> List<Int> fails Problem {
  parts = range_parts(text)
  if parts.size is not 2..=3 or parts.any(part => part.is_empty()) { fail :bad_range }

  step = if parts.size == 3 { read_integer(parts[2]) } else { 1 }
  Range { first: read_integer(parts[0]), last: read_integer(parts[1]), step }.points(room)
}
