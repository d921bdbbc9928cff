// A command's full name, as it's declared: `AXIS#:POSition`, `AXIS#:POSition?` or `*RST`.
import ./branch { Word }
import ./grammar { is_spelling }
import ./keywords

// A keyword that's declared with `#` after it is typed with a number there, as in `AXIS2`.
pub data Keyword { spelling: Text, is_numbered: Bool }

// Whether `word` is one of this keyword's spellings, whatever number follows it.
pub spec fn Keyword.is_spelled(self, word: Word) -> Bool {
  keywords.answers_to(@spelling, word.spelling)
}

pub data Name { keywords: List<Keyword>, is_query: Bool }

// Whether typing `path` from the root spells this name, with a number for each `#` and no others.
pub spec fn Name.is_typed_as(self, path: [Word], is_query: Bool) -> Bool {
  @is_query == is_query and @keywords.size == path.size and every depth in 0..path.size {
    @keywords[depth].is_spelled(path[depth])
      and @keywords[depth].is_numbered == (path[depth].number is not none)
  }
}

// The text that declares this name.
pub spec fn Name.declared(self) -> [u8] {
  @keywords.map(keyword => keyword.declared()).join(":") + if @is_query { "?" } else { "" }
}

spec fn Keyword.declared(self) -> [u8] {
  if @is_numbered { @spelling + "#" } else { @spelling }
}

// Whether the grammar has a header for this name's short spellings.
pub spec fn Name.can_be_typed(self) -> Bool {
  (@keywords is [common] and is_spelling(keywords.short_spelling(common.spelling), 1))
    or (@keywords.size > 0
      and every keyword in @keywords { is_spelling(keywords.short_spelling(keyword.spelling), 0) })
}

pub fn Name.read(text: Str) -> Name? {
  claim if result is some(name) {
    name.declared() == text and name.is_query == text.ends_with("?")
  }

  claim if result is some(name) { name.can_be_typed() }

  is_query = text.ends_with("?")
  path = text.trim_suffix("?")

  var found = List<Keyword>()
  if path.strip_prefix("*") is some(common) {
    if not is_header_keyword(common) { return none }
    found.push(Keyword { spelling: path, is_numbered: false })
  } else {
    for part in path.split(':') {
      invariant found.map(keyword => keyword.declared()) + _rest.remaining() == path.parts(':')
      invariant every keyword in found { is_spelling(keywords.short_spelling(keyword.spelling), 0) }

      spelling = part.trim_suffix("#")
      if not is_header_keyword(spelling) { return none }
      found.push(Keyword { spelling, is_numbered: part.ends_with("#") })
    }

    proof parts_rejoin(path, found.map(keyword => keyword.declared()), ":")
  }

  Name { keywords: found, is_query }
}

// Returns this name's short spellings, with one of `numbers` for each `#`.
pub fn Name.short_path(self, numbers: [Int]) -> List<Word> {
  proved require @can_be_typed() and every number in numbers { number >= 0 }
  proved require numbers.size == @keywords.count(keyword => keyword.is_numbered)
  claim grammar.is_path(result) and @is_typed_as(result, @is_query)
  claim result.filter_map(word => word.number) == numbers

  var path = List<Word>(), used = 0
  for depth, keyword in @keywords {
    invariant path.size == depth and used == @keywords[..depth].count(each => each.is_numbered)
    invariant used <= numbers.size and path.filter_map(word => word.number) == numbers[..used]
    invariant every done in 0..depth {
      path[done].spelling == keywords.short_spelling(@keywords[done].spelling)
        and @keywords[done].is_numbered == (path[done].number is not none)
    }

    number = if keyword.is_numbered { some(numbers[used]) } else { none }
    path.push(Word { spelling: keywords.short_spelling(keyword.spelling), number })
    used += Int(keyword.is_numbered)
  }

  path
}

// Digits at the end of a typed word are always its number, so no spelling may end in one.
fn is_header_keyword(text: [u8]) -> Bool {
  // Both of its spellings can be typed.
  claim if result {
    is_spelling(text, 0) and is_spelling(keywords.short_spelling(text), 0)
  }

  keywords.is_keyword(text)
    and keywords.short_spelling(text).last() is some(last)
    and not last.is_digit()
}
