// A command's full name, as it's declared: `AXIS#:POSition`, `AXIS#:POSition?` or `*RST`.
import ./branch { Word }
import ./keywords

// A keyword that's declared with `#` after it is typed with a number there, as in `AXIS2`.
pub data Keyword { spelling: Text, is_numbered: Bool }

// Whether `word` is one of this keyword's spellings, whatever number follows it.
pub spec fn Keyword.is_spelled(self, word: Word) -> Bool {
  keywords.answers_to(@spelling, word.spelling)
}

pub data Name { keywords: List<Keyword>, is_query: Bool }

// Whether typing `path` from the root spells this name, with a number for each `#` and no others.
pub spec fn Name.is_typed_as(self, path: [Word], is_query: Bool) -> Bool {
  @is_query == is_query and @keywords.size == path.size and every depth in 0..path.size {
    @keywords[depth].is_spelled(path[depth])
      and @keywords[depth].is_numbered == (path[depth].number is not none)
  }
}

pub fn Name.read(text: Str) -> Name? {
  is_query = text.ends_with("?")
  path = text.trim_suffix("?")

  var found = List<Keyword>()
  if path.strip_prefix("*") is some(common) {
    if not is_header_keyword(common) { return none }
    found.push(Keyword { spelling: path, is_numbered: false })
  } else {
    for part in path.split(':') {
      spelling = part.trim_suffix("#")
      if not is_header_keyword(spelling) { return none }
      found.push(Keyword { spelling, is_numbered: part.ends_with("#") })
    }
  }

  Name { keywords: found, is_query }
}

// Digits at the end of a typed word are always its number, so no spelling may end in one.
fn is_header_keyword(text: [u8]) -> Bool {
  keywords.is_keyword(text)
    and keywords.short_spelling(text).last() is some(last)
    and not last.is_digit()
}
