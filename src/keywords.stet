// A keyword is declared as in `POSition`. Its capitals are its short spelling, and the whole word
// is its long one. Either may be typed in any case.

const capitals = ascii_set_where(c => c is 'A'..='Z')
const short_letters = ascii_set_where(c => c is 'A'..='Z' | '0'..='9' | '_' | '*')
const long_letters = ascii_set_where(c => c is 'a'..='z' | '_')

pub fn short_spelling(keyword: [u8]) -> [u8] {
  // It's all that comes before the first small letter.
  claim if every byte in keyword { byte.is_letter() or byte.is_digit() or byte is '_' | '*' } {
    result == keyword[..keyword.find_where(byte => byte is 'a'..='z') else keyword.size]
  }

  keyword[..keyword.skip(0, short_letters)]
}

// Whether `text` is a capital, then any capitals, digits and underscores, and then any small
// letters and underscores.
pub fn is_keyword(text: [u8]) -> Bool {
  first = text.first() else return false
  capitals.has(first)
    and not text.has('*')
    and text.skip(short_spelling(text).size, long_letters) == text.size
}

// Whether typing `word` means `keyword`.
pub fn answers_to(keyword: [u8], word: [u8]) -> Bool {
  // Either spelling will do, in any case, and no other word will.
  claim result == any spelling in [keyword, short_spelling(keyword)] {
    word.size == spelling.size
      and every at in 0..word.size { word[at].lower_ascii() == spelling[at].lower_ascii() }
  }

  word.equals_no_case_ascii(keyword) or word.equals_no_case_ascii(short_spelling(keyword))
}

// Whether some word would mean both keywords.
pub fn clash(a: [u8], b: [u8]) -> Bool {
  claim every word: [u8] {
    if answers_to(a, word) and answers_to(b, word) { result }
  }

  claim if result {
    any word in [a, short_spelling(a)] { answers_to(a, word) and answers_to(b, word) }
  }

  answers_to(b, a) or answers_to(b, short_spelling(a))
}
