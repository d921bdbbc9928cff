// Why the grammar reads a written line back as its commands.
part of writer

// How one command was written: `header` means `path` when it's typed in `branch`.
spec data Step { branch: List<Word>, header: Header, path: List<Word>, command: Command }

spec fn Step.is_valid(self, tree: Tree) -> Bool {
  tree.is_path_to(@path, @command)
    and is_header(@header)
    and (every value in @command.values { has_exact_text(value) })
    and @path
      == if @header.is_rooted or is_starred(@header.words) {
        @header.words
      } else {
        @branch + @header.words
      }
}

spec fn is_header(header: Header) -> Bool {
  grammar.is_path(header.words) and not (header.is_rooted and is_starred(header.words))
}

// The branch that the first `count` steps leave.
spec fn branch_at(steps: [Step], count: Int) -> [Word] {
  last = steps.get(count - 1) else return []
  if is_starred(last.path) { last.branch } else { last.path[..max(last.path.size - 1, 0)] }
}

spec fn are_linked(steps: [Step]) -> Bool {
  opaque

  every index, step in steps { step.branch == branch_at(steps, index) }
}

// ## The bytes that are written

spec fn joined_steps(steps: [Step]) -> [u8] { steps.map(step => step.bytes()).join(";") }

spec fn Step.bytes(self) -> [u8] { statement_bytes(@header, @command, style_for(@command)) }

spec fn statement_bytes(header: Header, command: Command, style: ListStyle) -> [u8] {
  opaque

  header_bytes(header)
    + (if command.name.ends_with("?") { "?" } else { "" })
    + arguments_bytes(command.values, style)
}

spec fn header_bytes(header: Header) -> [u8] {
  (if header.is_rooted { ":" } else { "" }) + joined_words(header.words)
}

spec fn joined_words(words: [Word]) -> [u8] { words.map(word_bytes).join(":") }

spec fn word_bytes(word: Word) -> [u8] {
  word.spelling + if word.number is some(number) { signed_decimal(number) } else { [] }
}

spec fn arguments_bytes(arguments: [Value], style: ListStyle) -> [u8] {
  if arguments.is_empty() { [] } else { " " + joined_values(arguments, style) }
}

spec fn joined_values(arguments: [Value], style: ListStyle) -> [u8] {
  arguments.map(value => value_bytes(value, style)).join(",")
}

// ## The points that their ranges make

// The style that `statement` chooses.
spec fn style_for(command: Command) -> ListStyle {
  if arguments_points(command.values, :with_ranges) <= promised_line_points() {
    :with_ranges
  } else {
    :typed_out
  }
}

spec fn steps_points(steps: [Step]) -> Int { steps.sum(step => statement_points(step.command)) }

spec fn statement_points(command: Command) -> Int {
  opaque

  arguments_points(command.values, style_for(command))
}

spec fn arguments_points(arguments: [Value], style: ListStyle) -> Int {
  claim result >= 0 and (style == :with_ranges or result == 0)

  arguments.sum(value => written_points(value, style))
}

proof fn adds_step(steps: [Step], step: Step) {
  require are_linked(steps), step.branch == branch_at(steps, steps.size)
  claim are_linked(steps + [step])
  claim steps_points(steps + [step]) == steps_points(steps) + statement_points(step.command)
  claim joined_steps(steps + [step])
    == (if steps.is_empty() { [] } else { joined_steps(steps) + ";" }) + step.bytes()
}

// ## Reading them back

proof fn line_reads_back(tree: Tree, text: [u8], steps: [Step], commands: [Command]) {
  require fits(text),
    text == joined_steps(steps) + "\n",
    are_linked(steps),
    0 < steps.size == commands.size,
    steps_points(steps) <= promised_line_points()
  require every index, step in steps {
    step.is_valid(tree) and identical(step.command, commands[index])
  }

  claim grammar.is_whole_line(text) and means(tree, text, commands)

  steps_read_back(tree, text, steps)
  if grammar.phrases(text) is some((phrases, _)) {
    prove every index in 0..steps.size { implied_path(phrases, index) == steps[index].path } by {
      path_is_implied(tree, phrases, steps, index)
    }

    steps_add_up(phrases, commands, steps, steps.size)
  }
}

proof fn steps_add_up(phrases: [Phrase], commands: [Command], steps: [Step], count: Int) {
  require 0 <= count <= steps.size, phrases.size == steps.size, commands.size == steps.size
  require every index, step in steps {
    command_points(phrases[index], commands[index]) == statement_points(step.command)
  }

  decreases count
  claim line_points(phrases, commands, count) == steps_points(steps[..count])

  if count > 0 { steps_add_up(phrases, commands, steps, count - 1) }
}

proof fn values_add_up(tokens: [Token], arguments: [Value], style: ListStyle, count: Int) {
  require 0 <= count <= arguments.size, tokens.size == arguments.size
  require every index, value in arguments {
    points_made(tokens[index], value) == written_points(value, style)
  }

  decreases count
  claim value_points(tokens, arguments, count) == arguments_points(arguments[..count], style)

  if count > 0 { values_add_up(tokens, arguments, style, count - 1) }
}

proof fn path_is_implied(tree: Tree, phrases: [Phrase], steps: [Step], index: Int) {
  require are_linked(steps), phrases.size == steps.size, 0 <= index < steps.size
  require every at, step in steps { step.is_valid(tree) and phrases[at].header == step.header }
  decreases index
  claim inherited(phrases, index) == steps[index].branch
    and implied_path(phrases, index) == steps[index].path

  if index > 0 { path_is_implied(tree, phrases, steps, index - 1) }
}

proof fn steps_read_back(tree: Tree, text: [u8], steps: [Step]) {
  require fits(text), text == joined_steps(steps) + "\n"
  require steps.size > 0, every step in steps { step.is_valid(tree) }
  decreases steps.size
  claim grammar.phrases(text) is some((phrases, rest))
    and rest == "\n"
    and phrases.size == steps.size
    and every index, step in steps {
      phrases[index].header == step.header
        and is_meant(tree, step.path, phrases[index], step.command)
        and command_points(phrases[index], step.command) == statement_points(step.command)
    }

  first = steps[0].bytes()
  joins_first_part(steps.map(step => step.bytes()), ';')
  step_reads_back(tree, text, steps[0], text[first.size..])
  if steps.size > 1 { steps_read_back(tree, text[first.size + 1..], steps[1..]) }
}

proof fn step_reads_back(tree: Tree, text: [u8], step: Step, rest: [u8]) {
  require fits(text), text == step.bytes() + rest, ends_phrase(rest), step.is_valid(tree)
  claim grammar.phrase(text) is some((phrase, left))
    and left == rest
    and phrase.header == step.header
    and is_meant(tree, step.path, phrase, step.command)
    and command_points(phrase, step.command) == statement_points(step.command)
  claim grammar.after_blanks(text) == text and not grammar.is_end(text)

  is_query = step.command.name.ends_with("?")
  if tree.commands.entry_list().first_where(
    each => each.key.is_typed_as(step.path, is_query) and each.value.allows(step.command)
  ) is some(entry) {
    phrase_reads_back(
      text,
      step.header,
      step.command,
      entry.value.parameters,
      style_for(step.command),
      rest,
    )
  }
}

spec fn ends_phrase(rest: [u8]) -> Bool { rest.first() is some(';' | '\n') }

spec fn are_writable(parameters: [Parameter], arguments: [Value]) -> Bool {
  parameters.size == arguments.size and every index, value in arguments {
    is_unambiguous(parameters[index])
      and permits(parameters[index], value)
      and has_exact_text(value)
  }
}

proof fn phrase_reads_back(
  text: [u8],
  header: Header,
  command: Command,
  parameters: [Parameter],
  style: ListStyle,
  rest: [u8],
) {
  require fits(text), text == statement_bytes(header, command, style) + rest, ends_phrase(rest)
  require is_header(header), are_writable(parameters, command.values)
  claim grammar.phrase(text) is some((phrase, left))
    and left == rest
    and phrase.header == header
    and phrase.is_query == command.name.ends_with("?")
    and phrase.tokens.size == parameters.size
    and command_points(phrase, command) == arguments_points(command.values, style)
    and every index, value in command.values {
      denotes(phrase.tokens[index], parameters[index], value)
    }

  claim text.first() is some(':' | '*' | 'A'..='Z' | 'a'..='z')

  unfold statement_bytes(header, command, style)
  mark = text[header_bytes(header).size..]
  gap = mark[Int(command.name.ends_with("?"))..]
  prove gap == arguments_bytes(command.values, style) + rest
  header_reads_back(text, header, mark)
  if command.values.size > 0 {
    values_read_back(gap[1..], parameters, command.values, style, rest)
  }

  unfold grammar.phrase(text)
  if grammar.phrase(text) is some((phrase, _)) {
    values_add_up(phrase.tokens, command.values, style, parameters.size)
  }
}

proof fn values_read_back(
  text: [u8],
  parameters: [Parameter],
  arguments: [Value],
  style: ListStyle,
  rest: [u8],
) {
  require fits(text), text == joined_values(arguments, style) + rest, ends_phrase(rest)
  require arguments.size > 0, are_writable(parameters, arguments)
  decreases arguments.size
  claim grammar.tokens(text) is some((tokens, left))
    and left == rest
    and tokens.size == arguments.size
    and every index, value in arguments {
      denotes(tokens[index], parameters[index], value)
        and points_made(tokens[index], value) == written_points(value, style)
    }

  claim text.first() is some(first) and not grammar.blanks.has(first) and not ends_phrase(text)

  size = value_bytes(arguments[0], style).size
  joins_first_part(arguments.map(value => value_bytes(value, style)), ',')
  value_reads_back(text, parameters[0], arguments[0], style, text[size..])
  prove grammar.after_blanks(text[size..]) == text[size..]
  if arguments.size > 1 {
    prove arguments.map(value => value_bytes(value, style))[1..]
      == arguments[1..].map(value => value_bytes(value, style))
    prove text[size..] == "," + text[size + 1..]
    values_read_back(text[size + 1..], parameters[1..], arguments[1..], style, rest)
    prove grammar.after_blanks(text[size + 1..]) == text[size + 1..]
  }
}

spec fn ends_header(rest: [u8]) -> Bool { rest.first() is some('?' | ' ' | ';' | '\n') }

proof fn header_reads_back(text: [u8], header: Header, rest: [u8]) {
  require fits(text), text == header_bytes(header) + rest, ends_header(rest), is_header(header)
  claim grammar.header(text) == (header, rest)
  claim text.first() is some(':' | '*' | 'A'..='Z' | 'a'..='z')

  if is_starred(header.words) {
    word_reads_back(text, header.words[0], 1, rest)
  } else {
    words_read_back(text[Int(header.is_rooted)..], header.words, rest)
  }
}

proof fn words_read_back(text: [u8], words: [Word], rest: [u8]) {
  require fits(text), text == joined_words(words) + rest, ends_header(rest), words.size > 0
  require every word in words {
    grammar.is_spelling(word.spelling, 0) and (word.number else 0) >= 0
  }

  decreases words.size
  claim grammar.words(text) == (words, rest)
  claim text.first() is some('A'..='Z' | 'a'..='z')

  size = word_bytes(words[0]).size
  joins_first_part(words.map(word_bytes), ':')
  word_reads_back(text, words[0], 0, text[size..])
  if words.size > 1 { words_read_back(text[size + 1..], words[1..], rest) }
}

proof fn word_reads_back(text: [u8], word: Word, stars: Int, rest: [u8]) {
  require fits(text), text == word_bytes(word) + rest, ends_header(rest) or rest.first() == ':'
  require grammar.is_spelling(word.spelling, stars), (word.number else 0) >= 0
  claim grammar.word(text, stars) == (word, rest)

  end = word_bytes(word).size
  if word.number is some(number) {
    number_reads_back(number, 0)
    prove text[word.spelling.size..end] == signed_decimal(number)
  }
}
