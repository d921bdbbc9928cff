// Turns a batch of commands into lines.
import ./branch { Header, Word, branch_after }
import ./commands { Command }
import ./problems { BatchError }
import ./tree { Tree }
import ./values { write_value }

pub data Line {
  // Ready to send, with a newline at the end.
  bytes: List<u8>,
  // How many of the batch's commands it holds.
  command_count: Size,
}

// Fills each line before it starts the next. That gives the fewest lines, since taking a command
// off the front of a line never makes the line longer.
pub fn pack(tree: Tree, commands: [Command], limit: Int) -> List<Line> fails BatchError {
  var lines = List<Line>(), branch = List<Word>()
  for index, command in commands {
    path = tree.path_to(command) catch problem { fail BatchError { problem, command: index } }

    if edit lines.last() is some(line) {
      next = statement(Header.shortest(branch, path), command) catch problem {
        fail BatchError { problem, command: index }
      }

      if line.bytes.size + next.size <= limit {
        line.bytes[line.bytes.size - 1] = ';'  // This was the newline.
        line.bytes.extend(next)
        line.command_count += 1
        branch = branch_after(branch, path)
        continue
      }
    }

    bytes = statement(Header.shortest([], path), command) catch problem {
      fail BatchError { problem, command: index }
    }

    if bytes.size > limit {
      fail BatchError { problem: :over_line_limit, command: index }
    }

    lines.push(Line { bytes, command_count: 1 })
    branch = branch_after([], path)
  }

  lines
}

// Returns a command's bytes, with a newline after them.
fn statement(header: Header, command: Command) -> List<u8> {
  var out = List<u8>()
  for index, word in header.words {
    if index > 0 or header.is_rooted { out.push(':') }
    out.extend(word.spelling)
    if word.number is some(number) { out.extend("{number}") }
  }

  if command.name.ends_with("?") { out.push('?') }
  for index, value in command.values {
    out.push(if index == 0 { ' ' } else { ',' })
    write_value(edit out, value)
  }

  out.push('\n')
  out
}
