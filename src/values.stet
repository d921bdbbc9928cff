// Turns a token into a value of its parameter's type, and a value into bytes.
import ./keywords
import ./numbers { number_text, read_integer, read_number }
import ./parameters { Parameter, Value, permits }
import ./problems { Problem }
import ./syntax { Token }

pub fn read_value(token: Token, parameter: Parameter) -> Value fails Problem {
  claim if succeeds { permits(parameter, result) }

  value: Value = match (parameter, token) {
    (:integer(_), :bare(text)) => :integer(read_integer(text))
    (:number(quantity), :bare(text)) => :number(read_number(text, quantity.units))
    (:boolean, :bare(word)) => :boolean(read_boolean(word))
    (:choice(choices), :bare(word)) => :choice(read_choice(word, choices))
    (:text(_), :quoted(bytes)) => :text(bytes)
    (:binary(_), :block(bytes)) => :binary(bytes)
    (:integers(_), :list(items)) => :integers(items.map(item => read_integer(item)))
    (:numbers(list), :list(items)) =>
      :numbers(items.map(item => read_number(item, list.item.units)))
    else => fail :wrong_type
  }

  parameter.check(value)
  value
}

fn read_boolean(word: [u8]) -> Bool fails Problem {
  if word == "1" or word.equals_no_case_ascii("ON") { return true }
  if word == "0" or word.equals_no_case_ascii("OFF") { return false }
  fail :wrong_type
}

fn read_choice(word: [u8], choices: [Text]) -> Text fails Problem {
  choices.first_where(choice => keywords.answers_to(choice, word)) else fail :unknown_choice
}

// Appends a value that its parameter permits. A number needs no unit, so it's given none.
pub fn write_value(edit out: List<u8>, value: Value) {
  match value {
    :integer(n) => out.extend("{n}")
    :number(x) => out.extend(number_text(x))
    :boolean(is_on) => out.push(if is_on { '1' } else { '0' })
    :choice(keyword) => out.extend(keywords.short_spelling(keyword))
    :text(text) => out.extend(quoted(text))
    :binary(bytes) => {
      size = "{bytes.size}"
      out.extend("#{size.size}{size}")
      out.extend(bytes)
    }
    :integers(items) => out.extend(listed(items.map(n => "{n}")))
    :numbers(items) => out.extend(listed(items.map(x => number_text(x))))
  }
}

// Uses whichever quote has to be doubled less often.
fn quoted(text: [u8]) -> List<u8> {
  quote = if text.count(byte => byte == '\'') < text.count(byte => byte == '"') {
    "'"
  } else {
    "\""
  }

  concat([quote, text.replace(quote, quote + quote), quote])
}

fn listed(items: [Text]) -> Text { "(" + items.join(",") + ")" }
