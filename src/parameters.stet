// What a command takes, and the values that it's given.
import ./problems { Problem }

// Both ends are included.
pub data IntRange { min: Int, max: Int }

// Another way to write a quantity: one of this unit is 10 to the `power` of the plain number. So if
// plain numbers are millimeters, `mm` has the power 0, and `um` has -3.
pub data Unit { name: Text, power: i8 }

// A number from `min` to `max`, which may be typed with one of `units`.
pub data Quantity { min: F64, max: F64, units: List<Unit> = [] }

pub data IntegerList { item: IntRange, max_count: u32 }
pub data NumberList { item: Quantity, max_count: u32 }

pub type Parameter =
  | integer(IntRange)
  | number(Quantity)
  | boolean
  // One of these keywords, such as `ABSolute`.
  | choice(List<Text>)
  // A text of at most this many bytes.
  | text(u32)
  // At most this many bytes of any value.
  | binary(u32)
  | integers(IntegerList)
  | numbers(NumberList)

// A value has the case of the same name as its parameter.
pub type Value =
  | integer(Int)
  // Any unit has been applied.
  | number(F64)
  | boolean(Bool)
  // The keyword as it was declared.
  | choice(Text)
  // UTF-8. It's held as bytes so that a bad one from C is refused, where a Text would abort the
  // call.
  | text(List<u8>)
  | binary(List<u8>)
  | integers(List<Int>)
  | numbers(List<F64>)

// A binary value's length is written in at most nine digits.
pub const max_binary_size = 999_999_999

// A line break would end the line, and C would take a zero byte for the end of the text.
const not_in_text = ascii_set("\n\r\0")

pub fn IntRange.has(self, n: Int) -> Bool { @min <= n <= @max }

fn Quantity.has(self, x: F64) -> Bool { x.is_finite() and @min <= x <= @max }

// Fails unless the value has this parameter's type, and is within its limits.
pub fn Parameter.check(self, value: Value) fails Problem {
  claim succeeds == permits(self, value)
  claim if fails problem { problem.suits_well_formed_line() }

  match (self, value) {
    (:integer(range), :integer(n)) => if not range.has(n) { fail :out_of_range }
    (:number(quantity), :number(x)) => if not quantity.has(x) { fail :out_of_range }
    (:boolean, :boolean(_)) => {}
    (:choice(choices), :choice(chosen)) => if not choices.has(chosen) { fail :unknown_choice }
    (:text(max_size), :text(text)) => {
      if text.size > max_size { fail :too_large }
      if text.utf8() is none or text.find_in(not_in_text) is not none { fail :bad_text }
    }
    (:binary(max_size), :binary(bytes)) => {
      if bytes.size > max_size or bytes.size > max_binary_size { fail :too_large }
    }
    (:integers(list), :integers(items)) => {
      if items.size > list.max_count { fail :too_large }
      if not items.all(n => list.item.has(n)) { fail :out_of_range }
    }
    (:numbers(list), :numbers(items)) => {
      if items.size > list.max_count { fail :too_large }
      if not items.all(x => list.item.has(x)) { fail :out_of_range }
    }
    else => fail :wrong_type
  }
}

// What the daemon may rely on in a value that was declared as `parameter`.
pub spec fn permits(parameter: Parameter, value: Value) -> Bool {
  match parameter {
    :integer(range) => value is :integer(n) and range.min <= n <= range.max
    :number(range) => value is :number(x) and x.is_finite() and range.min <= x <= range.max
    :boolean => value is :boolean(_)
    :choice(choices) => value is :choice(chosen) and choices.has(chosen)
    :text(max_size) => value is :text(text)
      and text.size <= max_size
      and text.utf8() is not none
      and every byte in text { byte != '\n' and byte != '\r' and byte != 0 }
    :binary(max_size) => value is :binary(bytes) and bytes.size <= min(Int(max_size), 999_999_999)
    :integers(list) => value is :integers(items)
      and items.size <= list.max_count
      and every n in items { list.item.min <= n <= list.item.max }
    :numbers(list) => value is :numbers(items)
      and items.size <= list.max_count
      and every x in items { x.is_finite() and list.item.min <= x <= list.item.max }
  }
}
