import ./syntax { read_line }

test "a line ends at the first newline outside a binary value, however it arrives" {
  line = each(
    "\n",
    "A 1\r\n",
    "A #16\nSTOP\n\n",
    "A #12'\";B #2011\n",
    "A #13#19\n",
    "A #10\n",
    "A 'sample #15'\n",
    "A 'it''s #15',\"'\",#11\n\n",
    "A 'unclosed #15\n",
    "A #\n",
    "A #0\n",
    "A #31\n",
    "!? #11\n\n",
  )

  stream = line + "STOP\n"
  for arrived in 0..=stream.size {
    expect line_size(stream.bytes[..arrived]) == if arrived < line.size { none } else { line.size }
  }
}

test "a huge size is waited for" { expect line_size("A #9999999999\n") is none }

test "every short line that the parser reads ends where the parser says" {
  pieces = ["'", "\"", "#11", "#12", "#", "\n", ",", "a", ";A "]
  var valid = 0
  for choice in 0..pieces.size.pow(5) {
    var line = "A "
    for place in 0..5 {
      line.add(pieces[choice / pieces.size.pow(place) % pieces.size])
    }

    line.add(";A\n")
    _ = read_line(line) catch _ { continue }
    expect line_size(line + "STOP\n") == line.size
    valid += 1
  }

  expect valid > 100
}
