fn tokens_of(line: Str) -> List<Token> {
  read_line(line).flat_map(statement => statement.arguments.map(argument => argument.token))
}

test "a line is split into headers and arguments" {
  [first, second, third] =
    read_line(" :AXIS02:POS 1.5 mm , 2;vel? ;*RST\r\n") else panic("three statements")
  words: List<Word> = [Word { spelling: "AXIS", number: 2 }, Word { spelling: "POS" }]
  expect first.header == Header { is_rooted: true, words } and not first.is_query
  expect first.arguments
    == [Argument { offset: 13, token: :bare("1.5 mm") }, Argument { offset: 22, token: :bare("2") }]
  expect second.header == Header { is_rooted: false, words: [Word { spelling: "vel" }] }
  expect second.offset == 24 and second.is_query and second.arguments.is_empty()
  expect third.header.words == [Word { spelling: "*RST" }]
}

test "a blank line has no statements, and a last semicolon adds none" {
  expect read_line(each("", "\n", " \t\r\n")).is_empty()
  expect read_line(each("A;", "A 1 ; \n")).size == 1
}

test "separators inside a text or a binary value are only data" {
  expect tokens_of(`A "a;b,'#19""c"`) == [:quoted(copy `a;b,'#19"c`.bytes)]
  expect tokens_of(`A 'it''s',""`) == [:quoted(copy "it's".bytes), :quoted([])]
  expect tokens_of("A #15;\n\" \r,#10;B #3001\n") == [:block(";\n\" \r"), :block(""), :block("\n")]
}

test "a list is in parentheses" {
  expect tokens_of("A ( 1 , 2 mm ),( ),(3)") == [:list(["1", "2 mm"]), :list([]), :list(["3"])]
}

fn bad_syntax_at(line: Str) -> Size? {
  _ = read_line(line) catch Mistake { problem: :bad_syntax, offset } { return offset }
  none
}

test bad_syntax_at {
  ";"             => 0
  "A;;B"          => 2
  "A:"            => 2
  "A::B"          => 2
  "2A"            => 0
  "A??"           => 2
  "A?1"           => 2
  "A-1"           => 1
  ":*RST"         => 1
  "*RST:A"        => 4
  "A\nB"          => 1
  "A\n\n"         => 1
  "A 1,"          => 4
  "A ,1"          => 2
  "A 'a"          => 2
  "A 'a\n'"       => 2
  "A 'a'b"        => 5
  "A it's"        => 4
  "A (1"          => 4
  "A (1,)"        => 5
  "A ((1))"       => 3
  "A #"           => 2
  "A #0a"         => 2
  "A #21"         => 2
  "A #2+1a"       => 2
  "A #13ab"       => 2
  "A #11ab"       => 6
  "A #9999999999" => 2
}

test "a keyword's number can't overflow" {
  expect read_line("A:B9223372036854775808") fails Mistake {
    problem: :bad_keyword_number,
    offset: 2,
  }
}

test "a word holds letters, digits and underscores, and its last digits are a decimal number" {
  expect read_line("AXIS10:two_theta_:I0_GAIN09223372036854775807")[0].header.words == [
    Word { spelling: "AXIS", number: 10 },
    Word { spelling: "two_theta_" },
    Word { spelling: "I0_GAIN", number: Int.max_value() },
  ]
}

test "a binary value's size has from one to nine digits" {
  width = each(1..=9)
  expect tokens_of("A #{width}{3.zero_pad(width)}a\nb") == [:block("a\nb")]
  expect block_prefix("#{width}{"9".repeat(width)}") == (2 + width, 10.pow(width) - 1)
}
