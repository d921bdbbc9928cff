// Why the points that have been read leave room for the rest of a valid line's, and why a
// line's lists are small.
part of parser

proof fn value_points_grow(tokens: [Token], start: [Value], all: [Value], done: Int, count: Int) {
  require 0 <= done < count <= min(tokens.size, all.size), identical(start, all[..done])
  claim value_points(tokens, start, done) == value_points(tokens, all, done)
  claim value_points(tokens, all, done + 1) <= value_points(tokens, all, count)
}

proof fn line_points_grow(
  phrases: [Phrase],
  start: [Command],
  all: [Command],
  done: Int,
  count: Int,
) {
  require 0 <= done < count <= min(phrases.size, all.size), identical(start, all[..done])
  claim line_points(phrases, start, done) == line_points(phrases, all, done)
  claim line_points(phrases, all, done + 1) <= line_points(phrases, all, count)
}

// Each item is either a point of a range or a repeat, or was typed in at least one byte.
pub proof fn has_few_items(tree: Tree, line: [u8], commands: [Command]) {
  require means(tree, line, commands)
  claim commands.sum(command => list_items(command)) <= line.size + promised_line_points()

  phrases_take_bytes(line)
  if grammar.phrases(line) is some((phrases, _)) {
    commands_were_typed(tree, phrases, commands, phrases.size)
  }
}

spec fn typed_items(token: Token) -> Int {
  if token is :list(typed) { typed.size } else { 0 }
}

spec fn phrase_items(phrase: Phrase) -> Int { phrase.tokens.sum(token => typed_items(token)) }

proof fn commands_were_typed(tree: Tree, phrases: [Phrase], commands: [Command], count: Int) {
  require 0 <= count <= phrases.size, phrases.size == commands.size
  require every at, phrase in phrases {
    is_meant(tree, implied_path(phrases, at), phrase, commands[at])
  }

  decreases count
  claim commands[..count].sum(command => list_items(command))
    <= phrases[..count].sum(phrase => phrase_items(phrase)) + line_points(phrases, commands, count)

  if count > 0 {
    commands_were_typed(tree, phrases, commands, count - 1)
    command_was_typed(
      tree,
      implied_path(phrases, count - 1),
      phrases[count - 1],
      commands[count - 1],
    )
  }
}

proof fn command_was_typed(tree: Tree, path: [Word], phrase: Phrase, command: Command) {
  require is_meant(tree, path, phrase, command)
  claim list_items(command) <= phrase_items(phrase) + command_points(phrase, command)

  values_were_typed(phrase.tokens, command.values, phrase.tokens.size)
}

proof fn values_were_typed(tokens: [Token], values: [Value], count: Int) {
  require 0 <= count <= tokens.size, tokens.size == values.size
  require every at, token in tokens {
    item_count(values[at]) <= typed_items(token) + points_made(token, values[at])
  }

  decreases count
  claim values[..count].sum(value => item_count(value))
    <= tokens[..count].sum(token => typed_items(token)) + value_points(tokens, values, count)

  if count > 0 { values_were_typed(tokens, values, count - 1) }
}

proof fn phrases_take_bytes(text: [u8]) {
  require grammar.fits(text)
  decreases text.size
  claim if grammar.phrases(text) is some((phrases, _)) {
    phrases.sum(phrase => phrase_items(phrase)) <= text.size
  }

  phrase_takes_bytes(grammar.after_blanks(text))
  if grammar.phrase(grammar.after_blanks(text)) is some((_, rest)) and rest.first() == ';' {
    phrases_take_bytes(rest[1..])
  }
}

proof fn phrase_takes_bytes(text: [u8]) {
  require grammar.fits(text)
  claim if grammar.phrase(text) is some((phrase, rest)) {
    phrase_items(phrase) <= text.size - rest.size
  }

  if grammar.header(text) is some((_, mark)) {
    tokens_take_bytes(grammar.after_blanks(grammar.after('?', mark) else mark))
  }
}

proof fn tokens_take_bytes(text: [u8]) {
  require grammar.fits(text)
  decreases text.size
  claim if grammar.tokens(text) is some((tokens, rest)) {
    tokens.sum(token => typed_items(token)) <= text.size - rest.size
  }

  if grammar.token(text) is some((_, rest))
      and grammar.after(',', grammar.after_blanks(rest)) is some(next) {
    tokens_take_bytes(grammar.after_blanks(next))
  }
}
