// Finds where a line ends in a stream. A binary value may hold a newline, so a search for one
// would cut the line short, and take the rest of the value for commands.
part proofs/framing

import ./grammar { fits }
import ./syntax { block_prefix }

const significant = ascii_set("\n\"'#")

// Returns the size of the first line in `received`, with its newline, or none if that line hasn't
// all arrived. It needs no tree, and finds the end of an invalid line too, unless `parse` then
// fails with `line_end_unknown`.
export fn line_size(received: [u8]) -> Size? {
  claim if result is some(size) { 0 < size <= received.size and received[size - 1] == '\n' }
  claim after_line(received) == if result is some(size) { some(received[size..]) } else { none }
  claim never panics
  claim terminates

  var at = 0
  while at < received.size {
    invariant after_line(received)
      == if at <= received.size { after_line(received[at..]) } else { none }

    proof passes_plain_bytes(received[at..], received[at..].find_in_or_end(significant))
    at += try received[at..].find_in(significant)
    if received[at] == '\n' { return at + 1 }
    at += if received[at] == '#' { block_size(received[at..]) } else { quoted_size(received[at..]) }
  }

  none
}

// A well-formed line ends just where `parse` takes it to, whatever follows it. So no newline in a
// binary value ends it, however little of the line has arrived.
pub proof fn ends_where_the_grammar_does(stream: [u8], size: Size, arrived: Size) {
  require fits(stream), size <= stream.size, arrived <= stream.size
  require grammar.is_whole_line(stream[..size])
  claim line_size(stream[..arrived]) == if arrived < size { none } else { some(size) }

  passes_phrases(stream[..size])
  if arrived < size {
    end_is_final(stream[..arrived], stream[arrived..size], none)
  } else {
    end_is_final(stream[..size], stream[size..arrived], none)
  }
}

// If what `line_size` cuts off is well formed, its last byte isn't part of a binary value.
pub proof fn cuts_no_value_short(stream: [u8]) {
  claim if line_size(stream) is some(size) and grammar.phrases(stream[..size]) is not none {
    grammar.is_whole_line(stream[..size])
  }

  if line_size(stream) is some(size) {
    passes_phrases(stream[..size])
    end_is_final(stream[..size], stream[size..], none)
  }
}

// Returns what follows the first line of `bytes`, by looking at one byte at a time.
pub spec fn after_line(bytes: [u8]) -> [u8]? { scan(bytes, none) }

spec fn scan(bytes: [u8], open_quote: u8?) -> [u8]? {
  decreases bytes.size
  claim if result is some(rest) { rest.size < bytes.size }

  first = try bytes.first()
  if first == '\n' { return bytes[1..] }
  if first == open_quote { return scan(bytes[1..], none) }
  if open_quote is not none { return scan(bytes[1..], open_quote) }
  if first is '"' | '\'' { return scan(bytes[1..], first) }
  (start, size) = grammar.block_prefix(bytes) else return scan(bytes[1..], none)
  if start + size > bytes.size { none } else { scan(bytes[start + size..], none) }
}

// This may be more than has arrived. A `#` that starts no binary value is just one byte.
fn block_size(bytes: [u8]) -> Size {
  (prefix_size, size) = block_prefix(bytes) else return 1
  prefix_size + size
}

// A text stops before a newline, so that a forgotten quote doesn't swallow the lines after it. One
// with a doubled quote is passed over as two texts.
fn quoted_size(bytes: [u8]) -> Size {
  require bytes.size > 0
  claim 0 < result <= bytes.size and after_line(bytes[result..]) == scan(bytes[1..], bytes[0])

  for at in 1..bytes.size {
    if bytes[at] == '\n' { return at }
    if bytes[at] == bytes[0] { return at + 1 }
  }

  bytes.size
}
