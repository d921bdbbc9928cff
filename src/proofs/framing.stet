// Why `after_line` passes over all that each rule of the grammar matches.
part of framing

// Where a line ends doesn't depend on the bytes after it.
proof fn end_is_final(bytes: [u8], more: [u8], open_quote: u8?) {
  decreases bytes.size
  claim match scan(bytes, open_quote) {
    some(rest) => scan(bytes + more, open_quote) == rest + more
    none => if scan(bytes + more, open_quote) is some(rest) { rest.size < more.size }
  }

  if bytes.size > 0 {
    end_is_final(bytes[1..], more, none)
    end_is_final(bytes[1..], more, open_quote)
    end_is_final(bytes[1..], more, bytes[0])
    if grammar.block_prefix(bytes + more) is some((start, size)) {
      if start + size <= bytes.size { end_is_final(bytes[start + size..], more, none) }
      if start > bytes.size { passes_plain_bytes(bytes[1..], bytes.size - 1) }
    }
  }
}

proof fn passes_plain_bytes(text: [u8], count: Int) {
  require 0 <= count <= text.size, every at in 0..count { not significant.has(text[at]) }
  decreases count
  claim after_line(text) == after_line(text[count..])

  if count > 0 { passes_plain_bytes(text[1..], count - 1) }
}

// Whether the line ends in the same place, with or without what a rule has matched.
spec fn passes<T: Exact>(text: [u8], parsed: (T, [u8])?) -> Bool {
  if parsed is some((_, rest)) { after_line(text) == after_line(rest) } else { true }
}

proof fn passes_blanks(text: [u8]) {
  claim after_line(text) == after_line(grammar.after_blanks(text))

  passes_plain_bytes(text, text.skip(0, grammar.blanks))
}

proof fn passes_phrases(text: [u8]) {
  require fits(text)
  decreases text.size
  claim passes(text, grammar.phrases(text))

  passes_blanks(text)
  passes_phrase(grammar.after_blanks(text))
  if grammar.phrase(grammar.after_blanks(text)) is some((_, rest)) and rest.first() == ';' {
    passes_phrases(rest[1..])
  }
}

proof fn passes_phrase(text: [u8]) {
  require fits(text)
  claim passes(text, grammar.phrase(text))

  passes_header(text)
  if grammar.header(text) is some((_, mark)) {
    gap = grammar.after('?', mark) else mark
    passes_blanks(gap)
    passes_tokens(grammar.after_blanks(gap))
  }
}

proof fn passes_header(text: [u8]) {
  require fits(text)
  claim passes(text, grammar.header(text))

  if text.first() == '*' { passes_word(text, 1) }
  passes_words(grammar.after(':', text) else text)
}

proof fn passes_words(text: [u8]) {
  require fits(text)
  decreases text.size
  claim passes(text, grammar.words(text))

  passes_word(text, 0)
  if grammar.word(text, 0) is some((_, rest)) and rest.first() == ':' { passes_words(rest[1..]) }
}

proof fn passes_word(text: [u8], stars: Int) {
  require fits(text), stars == 0 or (stars == 1 and text.first() == '*')
  claim passes(text, grammar.word(text, stars))

  passes_plain_bytes(text, text.skip(stars, grammar.word_bytes))
}

proof fn passes_tokens(text: [u8]) {
  require fits(text)
  decreases text.size
  claim passes(text, grammar.tokens(text))

  passes_token(text)
  if grammar.token(text) is some((_, rest)) {
    passes_blanks(rest)
    if grammar.after(',', grammar.after_blanks(rest)) is some(next) {
      passes_tokens(grammar.after_blanks(next))
    }
  }
}

proof fn passes_token(text: [u8]) {
  require fits(text)
  claim passes(text, grammar.token(text))

  if text.size > 0 {
    if text[0] is '"' | '\'' { passes_quoted(text[1..], text[0]) }
    passes_blanks(text[1..])
    passes_items(grammar.after_blanks(text[1..]))
    passes_bare(text)
  }
}

proof fn passes_quoted(text: [u8], quote: u8) {
  require quote is '"' | '\''
  decreases text.size
  claim if grammar.quoted(text, quote) is some((_, rest)) { scan(text, quote) == after_line(rest) }

  if text.size > 0 { passes_quoted(text[1..], quote) }
  if text.size > 1 { passes_quoted(text[2..], quote) }
}

proof fn passes_items(text: [u8]) {
  decreases text.size
  claim passes(text, grammar.items(text))

  passes_bare(text)
  if grammar.bare(text) is some((_, rest)) {
    passes_blanks(rest)
    if grammar.after(',', grammar.after_blanks(rest)) is some(next) {
      passes_items(grammar.after_blanks(next))
    }
  }
}

proof fn passes_bare(text: [u8]) {
  claim passes(text, grammar.bare(text))

  if grammar.bare(text) is some((found, _)) { passes_plain_bytes(text, found.size) }
}
