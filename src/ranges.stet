// Reads a range, such as `0:5:0.01`, which stands in a list for its points.
part proofs/ranges

import ./decimals { Exponent, common_power }
import ./grammar
import ./numbers { can_be_read, has_unit, integer_in, read_exact, read_integer, written_bytes }
import ./parameters { Unit }
import ./problems { Problem }
import ./syntax { range_parts }

// Both ends are points. A valid step is above zero, whichever way the range runs.
data Range { first: Int, last: Int, step: Int }

// A range of numbers, whose parts count multiples of 10 to the `power`.
data NumberRange { multiples: Range, power: Exponent }

// The next three say what a range stands for, for the claims. One that isn't valid has no points.
pub spec fn points_between(first: Int, last: Int, step: Int) -> [Int] {
  opaque

  claim every point in result { min(first, last) <= point <= max(first, last) }

  distance = max(first, last) - min(first, last)
  if step <= 0 or distance % step != 0 { return [] }
  range_list(0, distance / step + 1)
    .map(n => if last < first { first - n * step } else { first + n * step })
}

pub spec fn integer_points(text: [u8]) -> [Int] {
  opaque

  parts = grammar.range_parts(text)
  if parts.size != 2 and parts.size != 3 { return [] }
  first = integer_in(parts[0]) else return []
  last = integer_in(parts[1]) else return []
  step = (if parts.size == 3 { integer_in(parts[2]) } else { 1 }) else return []
  if parts.size == 3 and first == last { return [] }
  points_between(first, last, step)
}

// This takes `NumberRange.read` as the rule for the parts, as `reads_as` takes `read_number`.
pub spec fn number_points(text: [u8], units: [Unit]) -> [F64] {
  opaque

  if can_be_read(text, units) and NumberRange.read(text, units) returns range {
    return points_between(range.multiples.first, range.multiples.last, range.multiples.step)
      .map(multiple => nearest(multiple, range.power))
  }

  []
}

// A proof's integers have no limit, but a point is between two that fit in an Int.
spec fn nearest(multiple: Int, power: Exponent) -> F64 {
  if Int.min_value() <= multiple <= Int.max_value() {
    F64.from_decimal(multiple, power)
  } else {
    0.0
  }
}

// A typed step between equal ends is refused. It's probably in MATLAB's order, as in `0.5:0.5:5`.
fn Range.with_typed_step(first: Int, last: Int, step: Int) -> Range fails Problem {
  if first == last { fail :bad_range }
  Range { first, last, step }
}

// Fails, before it builds anything, if there are more than `max_points`.
fn Range.points(self, max_points: Int) -> List<Int> fails Problem {
  claim succeeds == (0 < points_between(@first, @last, @step).size <= max_points)
  claim if succeeds { result == points_between(@first, @last, @step) }
  claim if fails problem { problem is :bad_range | :too_large }

  // A scan starts and stops just where it was told to, and never goes beyond either end.
  claim if succeeds {
    result.first() == @first
      and result.last() == @last
      and every point in result { min(@first, @last) <= point <= max(@first, @last) }
  }

  // The ends can be further apart than an Int holds.
  distance = (i128(@last) - @first).abs()
  if @step <= 0 or distance % @step != 0 { fail :bad_range }
  steps = distance / @step
  if steps >= max_points { fail :too_large }

  stride = if @last < @first { -@step } else { @step }
  List.filled_by(Int(steps) + 1, index => Int(i128(index) * stride + @first))
}

// Returns the points of `first:last:step` or `first:last`, if there are at most `max_points`.
pub fn read_integer_range(text: [u8], max_points: Int) -> List<Int> fails Problem {
  claim succeeds == (0 < integer_points(text).size <= max_points)
  claim if succeeds { result == integer_points(text) }
  claim if fails problem { problem.suits_well_formed_line() }

  // Whoever types a step means to take it, and so never gets a scan of one point.
  claim if succeeds and grammar.range_parts(text).size == 3 { result.size >= 2 }

  Range.read(text).points(max_points)
}

fn Range.read(text: [u8]) -> Range fails Problem {
  parts = range_parts(text)
  if parts.any(part => part.is_empty()) { fail :bad_range }

  match parts {
    [first, last] => Range { first: read_integer(first), last: read_integer(last), step: 1 }
    [first, last, typed_step] => {
      // If several parts are invalid, it's the step's problem that's reported.
      step = read_integer(typed_step)
      Range.with_typed_step(read_integer(first), read_integer(last), step)
    }
    else => fail :bad_range
  }
}

// Returns the points of `first:last:step`, if there are at most `max_points`. Each is rounded only
// once.
pub fn read_number_range(text: [u8], units: [Unit], max_points: Int) -> List<F64> fails Problem {
  claim succeeds == (0 < number_points(text, units).size <= max_points)
  claim if succeeds { identical(result, number_points(text, units)) }
  claim if fails problem { problem.suits_well_formed_line() }

  // These always have a step, so the same goes for all of them.
  claim if succeeds { result.size >= 2 }

  range = NumberRange.read(text, units)
  range.multiples.points(max_points).map(multiple => F64.from_decimal(multiple, range.power))
}

fn NumberRange.read(text: [u8], units: [Unit]) -> NumberRange fails Problem {
  claim if succeeds { result.multiples.first != result.multiples.last }
  claim if fails problem { problem.suits_well_formed_line() }

  [first, last, step] = range_parts(text) else fail :bad_range
  if first.is_empty() or last.is_empty() or step.is_empty() { fail :bad_range }
  exact = [read_exact(first, units), read_exact(last, units), read_exact(step, units)]

  // `0:5:1um` is probably a slip.
  if has_unit(first) != has_unit(step) or has_unit(last) != has_unit(step) { fail :bad_range }

  power = common_power(exact) else fail :bad_range
  multiples = Range.with_typed_step(
    first: exact[0].multiple_of(power) else fail :bad_range,
    last: exact[1].multiple_of(power) else fail :bad_range,
    step: exact[2].multiple_of(power) else fail :bad_range,
  )

  NumberRange { multiples, power }
}
