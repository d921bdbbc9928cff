// Turns a token into a value of its parameter's type, and a value into bytes.
part proofs/repeats, proofs/values

import ./grammar { fits }
import ./keywords
import ./list_writer {
  ListStyle, has_exact_items, integers_read_back, is_bare, number_bytes, numbers_read_back, pieces,
  write_list, written_points,
}
import ./lists { item_count, read_list, single_count, values_in }
import ./numbers { number_text, read_integer, read_number, reads_as, written_bytes }
import ./parameters { Parameter, Value, permits }
import ./problems { Problem }
import ./syntax { Token }
import ./tree { is_unambiguous }

// Whether `token` stands for `value` when it's typed for `parameter`, whatever that one's limits.
pub spec fn denotes(token: Token, parameter: Parameter, value: Value) -> Bool {
  opaque

  match (token, parameter, value) {
    (:bare(text), :integer(_), :integer(n)) => parsed_int(text) == n
    (:bare(text), :number(quantity), :number(x)) => reads_as(text, quantity.units, x)
    (:bare(word), :boolean, :boolean(true)) => word == "1" or word.equals_no_case_ascii("ON")
    (:bare(word), :boolean, :boolean(false)) => word == "0" or word.equals_no_case_ascii("OFF")
    (:bare(word), :choice(_), :choice(chosen)) => keywords.answers_to(chosen, word)
    (:quoted(typed), :text(_), :text(bytes)) => typed == bytes
    (:block(typed), :binary(_), :binary(bytes)) => typed == bytes
    (:list(typed), :integers(list), :integers(items)) => (every text in typed {
      values_in(list, text).size > 0
    }) and items == typed.flat_map(text => values_in(list, text))
    (:list(typed), :numbers(list), :numbers(items)) => (every text in typed {
      values_in(list, text).size > 0
    }) and identical(items, typed.flat_map(text => values_in(list, text)))
    else => false
  }
}

// How many points the ranges and repeats of `token` make, if it stands for `value`. Those are all
// of the value's items that weren't typed singly.
pub spec fn points_made(token: Token, value: Value) -> Int {
  opaque

  claim result >= 0

  :list(typed) = token else return 0
  max(item_count(value) - single_count(typed), 0)
}

// `line_room` is how many more points the line's ranges and repeats may make.
pub fn read_value(token: Token, parameter: Parameter, edit line_room: Size) -> Value fails Problem {
  proved require is_unambiguous(parameter)
  claim if succeeds {
    permits(parameter, result) and denotes(token, parameter, result)
  }

  claim if succeeds { line_room == old line_room - points_made(token, result) }
  claim every meant: Value {
    if permits(parameter, meant)
        and denotes(token, parameter, meant)
        and points_made(token, meant) <= old line_room {
      succeeds and identical(result, meant)
    }
  }

  claim if fails problem { problem.suits_well_formed_line() }

  value: Value = match (parameter, token) {
    (:integer(_), :bare(text)) => :integer(read_integer(text))
    (:number(quantity), :bare(text)) => :number(read_number(text, quantity.units))
    (:boolean, :bare(word)) => :boolean(read_boolean(word))
    (:choice(choices), :bare(word)) => :choice(read_choice(word, choices))
    (:text(_), :quoted(bytes)) => :text(bytes)
    (:binary(_), :block(bytes)) => :binary(bytes)
    (:integers(list), :list(items)) => :integers(read_list(items, list, edit line_room))
    (:numbers(list), :list(items)) => :numbers(read_list(items, list, edit line_room))
    else => fail :wrong_type
  }

  parameter.check(value)
  value
}

fn read_boolean(word: [u8]) -> Bool fails Problem {
  if word == "1" or word.equals_no_case_ascii("ON") { return true }
  if word == "0" or word.equals_no_case_ascii("OFF") { return false }
  fail :wrong_type
}

fn read_choice(word: [u8], choices: [Text]) -> Text fails Problem {
  choices.first_where(choice => keywords.answers_to(choice, word)) else fail :unknown_choice
}

// Appends a value that its parameter permits. A number needs no unit, so it's given none. Returns
// how many points its ranges make.
pub fn write_value(edit out: List<u8>, value: Value, style: ListStyle) -> Size fails Problem {
  claim if succeeds {
    out == old out + value_bytes(value, style)
      and has_exact_text(value)
      and result == written_points(value, style)
  }

  claim if fails problem { problem == :unwritable_number and not has_exact_text(value) }

  match value {
    :integer(n) => out.extend("{n}")
    :number(x) => out.extend(number_text(x) else fail Problem.unwritable_number)
    :boolean(is_on) => out.push(if is_on { '1' } else { '0' })
    :choice(keyword) => out.extend(keywords.short_spelling(keyword))
    :text(text) => out.extend(quoted(text))
    :binary(bytes) => {
      size = "{bytes.size}"
      out.extend("#{size.size}{size}")
      out.extend(bytes)
    }
    :integers(_) | :numbers(_) => return write_list(edit out, value, style)
  }

  0
}

// Uses whichever quote has to be doubled less often.
fn quoted(text: [u8]) -> List<u8> {
  claim result == text_bytes(text)

  quote = if text.count(byte => byte == '\'') < text.count(byte => byte == '"') {
    "'"
  } else {
    "\""
  }

  concat([quote, text.replace(quote, quote + quote), quote])
}

// Whether `number_text` has a text for each number in `value`.
pub spec fn has_exact_text(value: Value) -> Bool {
  if value is :number(x) { number_text(x) is not none } else { has_exact_items(value) }
}
