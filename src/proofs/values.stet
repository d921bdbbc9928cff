// Why the grammar reads each written value back.
part of values

// What `write_value` appends.
pub spec fn value_bytes(value: Value, style: ListStyle) -> [u8] {
  opaque

  match value {
    :integer(n) => signed_decimal(n)
    :number(x) => number_bytes(x)
    :boolean(is_on) => if is_on { "1" } else { "0" }
    :choice(keyword) => keywords.short_spelling(keyword)
    :text(text) => text_bytes(text)
    :binary(bytes) => binary_bytes(bytes)
    :integers(_) | :numbers(_) => list_bytes(pieces(value, style, 0))
  }
}

spec fn text_bytes(text: [u8]) -> [u8] {
  quote = quote_for(text)
  [quote] + text.replace([quote], [quote, quote]) + [quote]
}

spec fn quote_for(text: [u8]) -> u8 {
  if text.count(byte => byte == '\'') < text.count(byte => byte == '"') { '\'' } else { '"' }
}

spec fn binary_bytes(bytes: [u8]) -> [u8] {
  size = signed_decimal(bytes.size)
  "#" + signed_decimal(size.size) + size + bytes
}

spec fn list_bytes(items: [[u8]]) -> [u8] { "(" + items.join(",") + ")" }

// Whether `text` is a written value or item, and then `rest`, which starts with what ends that.
pub spec fn is_split(text: [u8], written: [u8], rest: [u8]) -> Bool {
  fits(text) and text == written + rest and rest.first() is some(',' | ';' | ')' | '\n')
}

pub proof fn value_reads_back(
  text: [u8],
  parameter: Parameter,
  value: Value,
  style: ListStyle,
  rest: [u8],
) {
  require is_split(text, value_bytes(value, style), rest)
  require is_unambiguous(parameter), permits(parameter, value), has_exact_text(value)
  claim grammar.token(text) is some((token, left))
    and left == rest
    and denotes(token, parameter, value)
    and points_made(token, value) == written_points(value, style)
  claim not grammar.blanks.has(text[0]) and text[0] is not ';' | '\n'

  unfold value_bytes(value, style)
  if value is :integer(n) {
    integer_reads_back(n)
    bare_reads_back(text, signed_decimal(n), rest)
  }

  if value is :number(_) | :boolean(_) | :choice(_) {
    bare_reads_back(text, value_bytes(value, style), rest)
  }

  if value is :text(bytes) { text_reads_back(text, bytes, rest) }
  if value is :binary(bytes) { binary_reads_back(text, bytes, rest) }
  if value is :integers(items) and parameter is :integers(list) {
    integers_read_back(value, items, list, style, 0)
    list_reads_back(text, pieces(value, style, 0), rest)
  }

  if value is :numbers(items) and parameter is :numbers(list) {
    numbers_read_back(value, items, list, style, 0)
    list_reads_back(text, pieces(value, style, 0), rest)
  }
}

proof fn integer_reads_back(n: Int) {
  claim is_bare(signed_decimal(n)) and parsed_int(signed_decimal(n)) == n
}

proof fn bare_reads_back(text: [u8], word: [u8], rest: [u8]) {
  require is_split(text, word, rest), is_bare(word)
  claim grammar.bare(text) == (word, rest)
  claim grammar.token(text) is some((:bare(found), left)) and found == word and left == rest
}

proof fn text_reads_back(text: [u8], bytes: [u8], rest: [u8]) {
  require is_split(text, text_bytes(bytes), rest), every byte in bytes { byte != '\n' }
  claim grammar.token(text) is some((:quoted(found), left)) and found == bytes and left == rest

  quote = quote_for(bytes)
  doubled_reads_back(bytes, quote, rest)
}

proof fn doubled_reads_back(bytes: [u8], quote: u8, rest: [u8]) {
  require quote != '\n', rest.first() != quote, every byte in bytes { byte != '\n' }
  decreases bytes.size
  claim grammar.quoted(bytes.replace([quote], [quote, quote]) + [quote] + rest, quote)
    == (bytes, rest)

  if bytes.size > 0 {
    replaces_first_byte(bytes, quote, [quote, quote])
    doubled_reads_back(bytes[1..], quote, rest)
  }
}

proof fn replaces_first_byte(bytes: [u8], byte: u8, other: [u8]) {
  require bytes.size > 0
  claim bytes.replace([byte], other)
    == (if bytes[0] == byte { other } else { [bytes[0]] }) + bytes[1..].replace([byte], other)
}

proof fn binary_reads_back(text: [u8], bytes: [u8], rest: [u8]) {
  require is_split(text, binary_bytes(bytes), rest), bytes.size <= 999_999_999
  claim grammar.token(text) is some((:block(found), left)) and found == bytes and left == rest

  size = signed_decimal(bytes.size)
  number_reads_back(bytes.size, 0)
  prove 1 <= size.size <= 9
}

proof fn list_reads_back(text: [u8], items: [[u8]], rest: [u8]) {
  require is_split(text, list_bytes(items), rest), every item in items { is_bare(item) }
  claim grammar.token(text) is some((:list(found), left)) and found == items and left == rest

  if items.size > 0 { items_read_back(text[1..], items, rest) }
}

proof fn items_read_back(text: [u8], items: [[u8]], rest: [u8]) {
  require fits(text), text == items.join(",") + ")" + rest
  require items.size > 0, every item in items { is_bare(item) }
  decreases items.size
  claim grammar.items(text) == (items, rest)
  claim grammar.after_blanks(text) == text and text[0] != ')'

  joins_first_part(items, ',')
  bare_reads_back(text, items[0], text[items[0].size..])
  if items.size > 1 { items_read_back(text[items[0].size + 1..], items[1..], rest) }
}

// The writer adds each part at the end, and the grammar takes each from the front.
pub proof fn joins_first_part(parts: [[u8]], separator: u8) {
  require parts.size > 0
  decreases parts.size
  claim parts.join([separator])
    == if parts.size == 1 {
      parts[0]
    } else {
      parts[0] + [separator] + parts[1..].join([separator])
    }

  if parts.size > 2 { joins_first_part(parts[..parts.size - 1], separator) }
}
