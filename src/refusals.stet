// Decides when a refused line costs its sender the connection.
import ./grammar
import ./problems { LineError, Mistake }
import ./syntax { Statement, Token, block_prefix }

const separators = ascii_set(",;")

// A refused line, as far as it could be read.
pub type RefusedLine = malformed([u8]) | well_formed([Statement])

pub fn refusal(mistake: Mistake, line: RefusedLine) -> LineError {
  problem = if costs_the_connection(line) { :line_end_unknown } else { mistake.problem }
  LineError { problem, offset: mistake.offset, found: mistake.problem }
}

// A refusal costs the connection if its line may really end inside a binary value. The rest of that
// value would be read as lines, and so data could be run as commands.
fn costs_the_connection(line: RefusedLine) -> Bool {
  match line {
    // Its quotes or its sizes may be wrong, so a binary value could start anywhere in it.
    :malformed(bytes) => has_hash_before_digit(bytes)
    // Its binary values are whole, unless a slip with a quote made the start of one into a text.
    :well_formed(statements) => statements.any(
      each => each.arguments.any(argument => is_text_that_cuts_a_value(argument.token))
    )
  }
}

fn has_hash_before_digit(bytes: [u8]) -> Bool {
  any at in 1..bytes.size { bytes[at - 1] == '#' and bytes[at].is_digit() }
}

// Whether a text may really hold the start of a binary value, one of whose bytes closed a quote
// that was typed by mistake or left open. A value comes first, or after a separator, so the name
// `sample #15` hides none.
fn is_text_that_cuts_a_value(token: Token) -> Bool {
  claim result == (token is :quoted(text) and not holds_its_values(text))

  :quoted(text) = token else return false
  is_cut_short(text)
    or any at in text.find_in_or_end(separators)..text.size { is_cut_short(text[at..]) }
}

// Whether each binary value that could start in `text`, if its quotes were a slip, ends there too.
pub spec fn holds_its_values(text: [u8]) -> Bool {
  every at in 0..text.size {
    if (at == 0 or any before in 0..at { text[before] is ',' | ';' })
        and grammar.block_prefix(text[at..]) is some((start, size)) {
      at + start + size <= text.size
    }
  }
}

// Whether `bytes` starts with a binary value, but doesn't hold all of it.
fn is_cut_short(bytes: [u8]) -> Bool {
  block_prefix(bytes) is some((prefix_size, size)) and prefix_size + size > bytes.size
}
