// Why the points that have been read leave room for the rest of a valid line's.
part of parser

proof fn value_points_grow(tokens: [Token], start: [Value], all: [Value], done: Int, count: Int) {
  require 0 <= done < count <= min(tokens.size, all.size), identical(start, all[..done])
  claim value_points(tokens, start, done) == value_points(tokens, all, done)
  claim value_points(tokens, all, done + 1) <= value_points(tokens, all, count)

  prove every n in 0..=done {
    value_points(tokens, start, n) == value_points(tokens, all, n)
  }
}

pub proof fn line_points_grow(
  phrases: [Phrase],
  start: [Command],
  all: [Command],
  done: Int,
  count: Int,
) {
  require 0 <= done < count <= min(phrases.size, all.size), identical(start, all[..done])
  claim line_points(phrases, start, done) == line_points(phrases, all, done)
  claim line_points(phrases, all, done + 1) <= line_points(phrases, all, count)

  prove every n in 0..=done {
    line_points(phrases, start, n) == line_points(phrases, all, n)
  }
}
