// The syntax of a line, for the claims. It's never built, and shares no code with the reader.
//
// Each rule returns what `text` starts with and the bytes after that, or none if it doesn't match.
import ./branch { Header, Word }
import ./syntax { Token }

// A statement, without the offsets that errors need.
pub spec data Phrase { header: Header, is_query: Bool, tokens: List<Token> }

pub const blanks = ascii_set(" \t\r")
pub const digits = ascii_set("0123456789")
pub const word_bytes = ascii_set("ABCDEFGHIJKLMNOPQRSTUVWXYZabcdefghijklmnopqrstuvwxyz0123456789_")
pub const punctuation = ascii_set(",;()\"'#\n")

// A whole line is phrases with semicolons between them, and perhaps after the last. What's left
// is its newline, if it has one.
pub spec fn phrases(text: [u8]) -> ([Phrase], [u8])? {
  require fits(text)
  decreases text.size
  claim if result is some((_, rest)) { is_end(rest) }

  start = after_blanks(text)
  if is_end(start) { return ([], start) }
  (first, next) = try phrase(start)
  if is_end(next) { return ([first], next) }
  preceded_by([first], phrases(try after(';', next)))
}

// Whether `text` is well formed, and ends in a newline that isn't part of a binary value.
pub spec fn is_whole_line(text: [u8]) -> Bool {
  fits(text) and phrases(text) is some((_, rest)) and rest == ['\n']
}

// A header, perhaps a question mark, and then any values, which need a blank before them.
pub spec fn phrase(text: [u8]) -> (Phrase, [u8])? {
  opaque

  require fits(text)

  claim if result is some((_, rest)) { rest.size < text.size }

  (start, mark) = try header(text)
  is_query = mark.first() == '?'
  gap = after('?', mark) else mark
  next = after_blanks(gap)
  if next.size == gap.size or is_end(next) or next.first() == ';' {
    return (Phrase { header: start, is_query, tokens: [] }, next)
  }

  (values, rest) = try tokens(next)
  (Phrase { header: start, is_query, tokens: values }, rest)
}

// `*RST`, `AXIS2:POS` or `:AXIS2:POS`.
pub spec fn header(text: [u8]) -> (Header, [u8])? {
  opaque

  require fits(text)

  claim if result is some((_, rest)) { rest.size < text.size }

  if text.first() == '*' {
    (common, rest) = try word(text, 1)
    return (Header { is_rooted: false, words: [common] }, rest)
  }

  (path, rest) = try words(after(':', text) else text)
  (Header { is_rooted: text.first() == ':', words: path }, rest)
}

pub spec fn words(text: [u8]) -> ([Word], [u8])? {
  require fits(text)
  decreases text.size
  claim if result is some((found, rest)) { 0 < found.size <= text.size - rest.size }

  (first, rest) = try word(text, 0)
  next = after(':', rest) else return ([first], rest)
  preceded_by([first], words(next))
}

// A word has a letter after its `stars`. Any digits at its end are its number, in decimal.
pub spec fn word(text: [u8], stars: Int) -> (Word, [u8])? {
  opaque

  require fits(text)

  claim if result is some((_, rest)) { rest.size < text.size }

  if text.get(stars) is not some('A'..='Z' | 'a'..='z') { return none }
  end = text.skip(stars, word_bytes)
  spelling = text[..end].trim_end_chars(digits)
  if spelling.size == end { return (Word { spelling }, text[end..]) }
  number = try text[spelling.size..end].parse_digits(10)
  (Word { spelling, number }, text[end..])
}

// Whether a word can have this spelling. `stars` is 1 for a common command, and otherwise 0.
pub spec fn is_spelling(spelling: [u8], stars: Int) -> Bool {
  (stars == 0 or (stars == 1 and spelling.first() == '*'))
    and spelling.get(stars) is some('A'..='Z' | 'a'..='z')
    and not digits.has(spelling[spelling.size - 1])
    and every at in stars..spelling.size { word_bytes.has(spelling[at]) }
}

// Whether a header can have these words.
pub spec fn is_path(path: [Word]) -> Bool {
  path.size > 0
    and (every each in path { (each.number else 0) >= 0 })
    and ((path is [common] and is_spelling(common.spelling, 1))
      or every each in path { is_spelling(each.spelling, 0) })
}

pub spec fn tokens(text: [u8]) -> ([Token], [u8])? {
  require fits(text)
  decreases text.size
  claim if result is some((_, rest)) { rest.size < text.size }

  (first, rest) = try token(text)
  next = after(',', after_blanks(rest)) else return ([first], after_blanks(rest))
  preceded_by([first], tokens(after_blanks(next)))
}

pub spec fn token(text: [u8]) -> (Token, [u8])? {
  opaque

  require fits(text)

  claim if result is some((_, rest)) { rest.size < text.size }

  match try text.first() {
    '"' | '\'' => {
      (inside, rest) = try quoted(text[1..], text[0])
      (:quoted(inside), rest)
    }
    '#' => {
      (start, size) = try block_prefix(text)
      if start + size > text.size { return none }
      (:block(text[start..start + size]), text[start + size..])
    }
    '(' => {
      inside = after_blanks(text[1..])
      if after(')', inside) is some(rest) { return (:list([]), rest) }
      (found, rest) = try items(inside)
      (:list(found), rest)
    }
    else => {
      (found, rest) = try bare(text)
      (:bare(found), rest)
    }
  }
}

// The rest of a text, through its closing quote. A doubled quote stands for one.
pub spec fn quoted(text: [u8], quote: u8) -> ([u8], [u8])? {
  decreases text.size
  claim if result is some((found, rest)) { found.size < text.size - rest.size }

  first = try text.first()
  if first == '\n' { return none }
  if first != quote { return preceded_by([first], quoted(text[1..], quote)) }
  if text.get(1) == quote {
    preceded_by([quote], quoted(text[2..], quote))
  } else {
    ([], text[1..])
  }
}

// `#`, how many digits the size has, and the size. Returns where the value starts, and its size.
pub spec fn block_prefix(text: [u8]) -> (Int, Int)? {
  claim if result is some((start, size)) { 3 <= start <= text.size and size >= 0 }

  if text.first() != '#' or text.get(1) is not some('1'..='9') { return none }
  start = 2 + digit_of(text[1])
  if start > text.size { return none }
  (start, try text[2..start].parse_digits(10))
}

// The rest of a list that isn't empty, through its closing parenthesis.
pub spec fn items(text: [u8]) -> ([[u8]], [u8])? {
  decreases text.size
  claim if result is some((found, rest)) {
    found.size < text.size - rest.size and every item in found { item.size <= text.size }
  }

  (first, next) = try bare(text)
  if after(')', after_blanks(next)) is some(rest) { return ([first], rest) }
  preceded_by([first], items(after_blanks(try after(',', after_blanks(next)))))
}

// An item of a list is a repeat if it has a star, and otherwise a range if it has a colon.
pub spec fn is_single(item: [u8]) -> Bool { not is_repeat(item) and not is_range(item) }

pub spec fn is_repeat(item: [u8]) -> Bool { item.has('*') }

// Returns the count and the item of `count*item`, if that's all of `text`. The count is digits
// alone, and at least 1.
pub spec fn repeat(text: [u8]) -> (Int, [u8])? {
  opaque

  claim if result is some((count, item)) { count >= 1 and not is_repeat(item) }

  [typed, item] = repeat_parts(text) else return none
  if item.is_empty() or any byte in typed { not digits.has(byte) } { return none }
  count = value_of_digits(typed, 10)
  if count >= 1 { (count, item) } else { none }
}

// Each part of a repeat or of a range may have blanks around it.
pub spec fn repeat_parts(item: [u8]) -> [[u8]] {
  item.parts('*').map(part => part.trim_chars(blanks))
}

pub spec fn is_range(item: [u8]) -> Bool { item.has(':') }

pub spec fn range_parts(item: [u8]) -> [[u8]] {
  item.parts(':').map(part => part.trim_chars(blanks))
}

// All that comes before the next punctuation, apart from any blanks at its end.
pub spec fn bare(text: [u8]) -> ([u8], [u8])? {
  opaque

  claim if result is some((found, rest)) { found.size > 0 and text == found + rest }

  found = text[..text.find_in_or_end(punctuation)].trim_end_chars(blanks)
  if found.is_empty() { none } else { (found, text[found.size..]) }
}

// A proof's lists have no limit, but those in a Header or a Token have to fit in memory.
pub spec fn fits(text: [u8]) -> Bool { text.size <= Size.max_items() }

pub spec fn is_end(text: [u8]) -> Bool { text is [] | ['\n'] }

pub spec fn after_blanks(text: [u8]) -> [u8] { text[text.skip(0, blanks)..] }

pub spec fn after(byte: u8, text: [u8]) -> [u8]? {
  if text.first() == byte { text[1..] } else { none }
}

// Puts `before` in front of what a rule found.
pub spec fn preceded_by<T: Exact>(before: [T], parsed: ([T], [u8])?) -> ([T], [u8])? {
  (found, rest) = try parsed
  (before + found, rest)
}
