// Finds where a line ends in a stream. A binary value may hold a newline, so a search for one
// would cut the line short, and take the rest of the value for commands.
import ./syntax { block_prefix }

const significant = ascii_set("\n\"'#")

// Returns the size of the first line in `received`, with its newline, or none if that line hasn't
// all arrived. It needs no tree, and finds the end of an invalid line too, unless `parse` then
// fails with `line_end_unknown`.
export fn line_size(received: [u8]) -> Size? {
  claim if result is some(size) { 0 < size <= received.size and received[size - 1] == '\n' }
  claim never panics
  claim terminates

  var at = 0
  while at < received.size {
    at += try received[at..].find_in(significant)
    if received[at] == '\n' { return at + 1 }
    at += if received[at] == '#' { block_size(received[at..]) } else { quoted_size(received[at..]) }
  }

  none
}

// Whether a binary value could start anywhere in `line`, even between quotes. If such a line is
// malformed, its quotes or its sizes may be wrong, and so may the end that `line_size` found.
pub fn may_hold_binary(line: [u8]) -> Bool {
  any at in 1..line.size { line[at - 1] == '#' and line[at].is_digit() }
}

// This may be more than has arrived. A `#` that starts no binary value is just one byte.
fn block_size(bytes: [u8]) -> Size {
  (prefix_size, size) = block_prefix(bytes) else return 1
  prefix_size + size
}

// A text stops before a newline, so that a forgotten quote doesn't swallow the lines after it. One
// with a doubled quote is passed over as two texts.
fn quoted_size(bytes: [u8]) -> Size {
  require bytes.size > 0

  for at in 1..bytes.size {
    if bytes[at] == '\n' { return at }
    if bytes[at] == bytes[0] { return at + 1 }
  }

  bytes.size
}
