// Splits a line into statements, without knowing the tree or the types of the values.
import ./branch { Header, Word }
import ./grammar { Phrase, preceded_by }
import ./parameters { max_binary_size }
import ./problems { Mistake, Problem }

pub type Token =
  // A number with any unit, or a word.
  | bare([u8])
  // What was between the quotes, with each doubled quote made single.
  | quoted(List<u8>)
  | block([u8])
  // The bare items between parentheses.
  | list(List<[u8]>)

pub data Argument { offset: Size, token: Token }
pub data Statement { offset: Size, header: Header, is_query: Bool, arguments: List<Argument> }

pub spec fn Statement.phrase(self) -> Phrase {
  Phrase { header: @header, is_query: @is_query, tokens: @arguments.map(each => each.token) }
}

// CR counts as a blank, so that a line can end in CR LF.
pub const blanks = ascii_set(" \t\r")
const word_bytes = ascii_set_where(c => c is 'A'..='Z' | 'a'..='z' | '0'..='9' | '_')
const digits = ascii_set("0123456789")
const colon_or_star = ascii_set(":*")
const ends_bare = ascii_set(",;()\"'#\n")

type Reader { line: [u8], at: Size } where at <= line.size

// Reads one whole line, which may end in a newline.
pub fn read_line(line: [u8]) -> List<Statement> fails Mistake {
  claim succeeds == (grammar.phrases(line) is not none)
  claim if succeeds and grammar.phrases(line) is some((typed, _)) {
    result.map(each => each.phrase()) == typed
  }

  claim if fails mistake { mistake.problem is :bad_syntax | :bad_keyword_number }

  var reader = Reader { line, at: 0 }, statements = List<Statement>()
  reader.skip_blanks()
  while not reader.is_at_end() {
    decreases reader.remaining()
    invariant grammar.after_blanks(reader.rest()) == reader.rest()
    invariant grammar.phrases(line)
      == preceded_by(statements.map(each => each.phrase()), grammar.phrases(reader.rest()))

    statements.push(reader.statement())
    if not reader.is_at_end() { reader.consume(';') }
    reader.skip_blanks()
  }

  statements
}

// Reads a statement and any blanks after it.
fn Reader.statement(edit self) -> Statement fails Mistake {
  claim grammar.phrase(old @rest())
    == if succeeds { some((result.phrase(), @rest())) } else { none }
  claim if succeeds { @remaining() < old @remaining() }
  claim if fails mistake { mistake.problem is :bad_syntax | :bad_keyword_number }

  offset = @at
  header = @header()
  is_query = @eat('?')
  header_end = @at
  @skip_blanks()

  var arguments = List<Argument>()
  if @at > header_end and not @is_at_end() and @peek() != ';' {
    spec values = @rest()
    loop {
      decreases @remaining()
      invariant grammar.tokens(values)
        == preceded_by(arguments.map(each => each.token), grammar.tokens(@rest()))

      arguments.push(Argument { offset: @at, token: @token() })
      @skip_blanks()
      if not @eat(',') { break }
      @skip_blanks()
    }
  }

  Statement { offset, header, is_query, arguments }
}

fn Reader.header(edit self) -> Header fails Mistake {
  claim grammar.header(old @rest()) == if succeeds { some((result, @rest())) } else { none }
  claim if succeeds { @remaining() < old @remaining() }
  claim if fails mistake { mistake.problem is :bad_syntax | :bad_keyword_number }

  start = @at
  if @eat('*') { return Header { is_rooted: false, words: [@word(start)] } }

  is_rooted = @eat(':')
  spec path = @rest()
  var words = List<Word>()
  loop {
    invariant grammar.words(path) == preceded_by(words, grammar.words(@rest()))

    words.push(@word(@at))
    if not @eat(':') { return Header { is_rooted, words } }
  }
}

// Reads the rest of the word that began at `start`.
fn Reader.word(edit self, start: Size) -> Word fails Mistake {
  require start <= @at
  claim grammar.word(@line[start..], old @at - start)
    == if succeeds { some((result, @rest())) } else { none }

  if not (@peek() is some(first) and first.is_letter()) { fail @error(:bad_syntax) }
  @at = @line.skip(@at, word_bytes)
  typed = @line[start..@at]
  spelling = typed.trim_end_chars(digits)
  if spelling.size == typed.size { return Word { spelling } }

  number = typed[spelling.size..].parse_digits(10)
    else fail Mistake { problem: :bad_keyword_number, offset: start }
  Word { spelling, number }
}

fn Reader.token(edit self) -> Token fails Mistake {
  claim grammar.token(old @rest()) == if succeeds { some((result, @rest())) } else { none }
  claim if succeeds { @remaining() < old @remaining() }
  claim if fails mistake { mistake.problem == :bad_syntax }

  match @peek() {
    some('"') => :quoted(@quoted('"'))
    some('\'') => :quoted(@quoted('\''))
    some('#') => :block(@block())
    some('(') => :list(@list())
    else => :bare(@bare())
  }
}

fn Reader.bare(edit self) -> [u8] fails Mistake {
  claim grammar.bare(old @rest()) == if succeeds { some((result, @rest())) } else { none }

  rest = @line[@at..]
  bare = rest[..rest.find_in_or_end(ends_bare)].trim_end_chars(blanks)
  if bare.is_empty() { fail @error(:bad_syntax) }
  @at += bare.size
  bare
}

fn Reader.quoted(edit self, quote: u8) -> List<u8> fails Mistake {
  proved require @peek() == quote
  claim grammar.quoted((old @rest())[1..], quote)
    == if succeeds { some((result, @rest())) } else { none }

  unclosed = @error(:bad_syntax)
  @consume(quote)
  var text = List<u8>()
  loop {
    invariant grammar.quoted((old @rest())[1..], quote)
      == preceded_by(text, grammar.quoted(@rest(), quote))

    byte = @peek() else fail unclosed
    if byte == '\n' { fail unclosed }
    @at += 1
    if byte == quote and not @eat(quote) { return text }
    text.push(byte)
  }
}

fn Reader.block(edit self) -> [u8] fails Mistake {
  proved require @peek() == '#'
  claim grammar.token(old @rest())
    == if succeeds { some((Token.block(result), @rest())) } else { none }

  (start, size) = block_prefix(@line[@at..]) else fail @error(:bad_syntax)
  bytes = @line[@at..].slice(start, start + size) else fail @error(:bad_syntax)
  @at += start + size
  bytes
}

// A binary value starts with `#`, a digit from 1 to 9, and then that many digits, which give its
// size. Returns the size of that prefix and of the value, if `bytes` starts with a whole prefix.
pub fn block_prefix(bytes: [u8]) -> (Size, Size)? {
  claim result == grammar.block_prefix(bytes)

  ['#', width, ..] = bytes else return none
  if width is not '1'..='9' { return none }
  end = 2 + Int(width - '0')
  (end, try (try bytes.slice(2, end)).parse_digits_max(10, max_binary_size))
}

fn Reader.list(edit self) -> List<[u8]> fails Mistake {
  proved require @peek() == '('
  claim grammar.token(old @rest())
    == if succeeds { some((Token.list(result), @rest())) } else { none }

  @consume('(')
  @skip_blanks()
  var items = List<[u8]>()
  if @eat(')') { return items }
  spec inside = @rest()
  loop {
    invariant grammar.items(inside) == preceded_by(items, grammar.items(@rest()))

    items.push(@bare())
    @skip_blanks()
    if @eat(')') { return items }
    @consume(',')
    @skip_blanks()
  }
}

// Whether an item of a list is a range. No integer, number or unit has a colon.
pub fn is_range(item: [u8]) -> Bool { item.has(':') }

pub fn range_parts(item: [u8]) -> List<[u8]> {
  claim result == grammar.range_parts(item)

  item.split(':').list().map(part => part.trim_chars(blanks))
}

// Whether an item of a list is a repeat. No integer, number or unit has a star.
pub fn is_repeat(item: [u8]) -> Bool { item.has('*') }

pub fn repeat_parts(item: [u8]) -> List<[u8]> {
  claim result == grammar.repeat_parts(item)

  item.split('*').list().map(part => part.trim_chars(blanks))
}

// Whether an item of a list is neither a range nor a repeat.
pub fn is_single(item: [u8]) -> Bool {
  claim result == grammar.is_single(item)

  item.find_in(colon_or_star) is none
}

spec fn Reader.remaining(self) -> Int { @line.size - @at }

spec fn Reader.rest(self) -> [u8] { @line[@at..] }

fn Reader.peek(self) -> u8? { @line.get(@at) }

fn Reader.is_at_end(self) -> Bool { @line[@at..] is [] | ['\n'] }

fn Reader.skip_blanks(edit self) {
  claim @rest() == grammar.after_blanks(old @rest())

  @at = @line.skip(@at, blanks)
}

fn Reader.eat(edit self, byte: u8) -> Bool {
  if @peek() != byte { return false }
  @at += 1
  true
}

fn Reader.consume(edit self, byte: u8) fails Mistake {
  if not @eat(byte) { fail @error(:bad_syntax) }
}

fn Reader.error(self, problem: Problem) -> Mistake { Mistake { problem, offset: @at } }
