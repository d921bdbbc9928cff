// Turns a batch of commands into lines.
part proofs/writer

import ./branch { Header, Word, branch_after }
import ./commands { Command }
import ./grammar { Phrase, fits }
import ./list_writer { ListStyle, written_points }
import ./parameters { Parameter, Value, permits }
import ./parser {
  implied_path, inherited, is_meant, is_starred, line_points, means, command_points, value_points,
}
import ./points { max_line_points, promised_line_points }
import ./problems { BatchError, Problem }
import ./syntax { Token }
import ./tree { Tree, is_unambiguous }
import ./values {
  denotes, has_exact_text, joins_first_part, points_made, value_bytes, value_reads_back,
  write_value,
}

pub data Line {
  // Ready to send, with a newline at the end.
  bytes: List<u8>,
  // How many of the batch's commands it holds.
  command_count: Size,
}

// A command as it's written, and how many points its ranges make. An i128 holds the sum over any
// number of lists.
data Written { bytes: List<u8>, points: i128 }

// Returns a line that holds as many of the commands from `start` on as its size and its points
// allow.
pub fn fill_line(tree: Tree, commands: [Command], start: Size, limit: Int) -> Line
    fails BatchError {
  require start < commands.size
  claim if succeeds {
    0 < result.command_count <= commands.size - start and result.bytes.size <= limit
  }

  claim if succeeds {
    grammar.is_whole_line(result.bytes)
      and means(tree, result.bytes, commands[start..start + result.command_count])
  }

  claim if fails error {
    commands.get(error.command) is some(command) and cannot_be_written(tree, command, limit)
  }

  var bytes = List<u8>(), branch = List<Word>(), count = 0, points: i128 = 0
  spec var steps: List<Step> = []
  for index in start..commands.size {
    invariant count == index - start and steps.size == count
    invariant bytes == joined_steps(steps) and (count == 0 or bytes.size < limit)
    invariant every done in 0..count {
      steps[done].is_valid(tree) and identical(steps[done].command, commands[start + done])
    }

    invariant points == steps_points(steps) and 0 <= points <= promised_line_points()
    invariant are_linked(steps) and branch == branch_at(steps, count)

    command = commands[index]
    path = tree.path_to(command) catch problem { fail BatchError { problem, command: index } }
    header = Header.shortest(branch, path)
    next = statement(header, command) catch problem { fail BatchError { problem, command: index } }

    // Each command has a semicolon or the newline after it.
    if count == 0 {
      if next.bytes.size + 1 > limit {
        fail BatchError { problem: :over_line_limit, command: index }
      }
    } else {
      if bytes.size + next.bytes.size + 2 > limit { break }
      if points + next.points > max_line_points { break }
      bytes.push(';')
    }

    spec step = Step { branch, header, path, command }
    proof adds_step(steps, step)
    spec steps = steps + [step]
    bytes.extend(next.bytes)
    points += next.points
    branch = branch_after(branch, path)
    count += 1
  }

  bytes.push('\n')
  proof line_reads_back(tree, bytes, steps, commands[start..start + count])
  Line { bytes, command_count: count }
}

// The only reasons to refuse a command: it's invalid, one of its numbers wouldn't read back, or
// it's too long for a line of its own.
pub spec fn cannot_be_written(tree: Tree, command: Command, limit: Int) -> Bool {
  not tree.allows(command)
    or (any value in command.values { not has_exact_text(value) })
    or (tree.path_to(command) returns words
      and statement_bytes(Header { is_rooted: false, words }, command, style_for(command)).size + 1
        > limit)
}

// Writes a command with ranges, unless those alone would make more points than a line may.
fn statement(header: Header, command: Command) -> Written fails Problem {
  claim succeeds == every value in command.values { has_exact_text(value) }
  claim if succeeds {
    result.bytes == statement_bytes(header, command, style_for(command))
      and result.points == statement_points(command)
      and 0 <= result.points <= promised_line_points()
  }

  short = spell(header, command, :with_ranges)
  if short.points <= max_line_points { short } else { spell(header, command, :typed_out) }
}

fn spell(header: Header, command: Command, style: ListStyle) -> Written fails Problem {
  claim succeeds == every value in command.values { has_exact_text(value) }
  claim if succeeds {
    result.bytes == statement_bytes(header, command, style)
      and result.points == arguments_points(command.values, style)
  }

  var out = List<u8>()
  if header.is_rooted { out.push(':') }
  spec root = out
  for index, word in header.words {
    invariant out == root + joined_words(header.words[..index])

    if index > 0 { out.push(':') }
    out.extend(word.spelling)
    if word.number is some(number) { out.extend("{number}") }
  }

  if command.name.ends_with("?") { out.push('?') }
  spec head = out
  var points: i128 = 0
  for index, value in command.values {
    invariant out == head + arguments_bytes(command.values[..index], style)
    invariant points == arguments_points(command.values[..index], style)

    // Each value adds a Size, so the sum can't overflow its i128.
    invariant 0 <= points <= index * Size.largest()

    out.push(if index == 0 { ' ' } else { ',' })
    points += write_value(edit out, value, style)
  }

  Written { bytes: out, points }
}
