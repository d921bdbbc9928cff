// The rules of NOTES.md, tried on generated trees, lines and batches.
import random { Rng }
import ./src/parameters { IntRange, Parameter }
import ./src/stage { position, scan_setting, stage_tree, velocity }
import ./src/tree { Declaration, TreeError }
import ./src/typist {
  blanks, expect_identical, in_any_case, pick, random_parameter, random_value, zeros,
}

// The model knows each keyword's spellings from this table, and calls none of the library's code.
table Key | declared: Str | short: Str | long: Str  | is_numbered: Bool {
  axis    | "AXIS#"       | "axis"     | "axis"     | true
  axial   | "AXISlike"    | "axis"     | "axislike" | false
  limit   | "LIMit#"      | "lim"      | "limit"    | true
  status  | "STATus"      | "stat"     | "status"   | false
  state   | "STATe"       | "stat"     | "state"    | false
  stop    | "STOP"        | "stop"     | "stop"     | false
  gain    | "I0_GAin_#"   | "i0_ga"    | "i0_gain_" | true
}

// Each `#` has the range from the first of these to the last.
const keyword_numbers = [1, 2, 10, 987_654_321]

// A common command has one key, with a star before it.
data Path { keys: List<Key>, is_common: Bool, is_query: Bool }
data Entry { path: Path, parameters: List<Parameter> }

fn Path.around(self, words: [Text]) -> Text {
  "*".repeat(Int(@is_common)) + words.join(":") + "?".repeat(Int(@is_query))
}

fn Path.name(self) -> Text { @around(@keys.map(key => copy key.declared)) }

fn random_path(edit rng: Rng) -> Path {
  keys = List.filled_by(1 + rng.below(3), _ => Key.all[rng.below(Key.all.size)])
  is_common = keys is [key] and not key.is_numbered and rng.chance(0.5)
  Path { keys, is_common, is_query: rng.chance(0.3) }
}

fn tree_of(entries: [Entry]) -> Tree {
  range = IntRange { min: keyword_numbers[0], max: keyword_numbers[keyword_numbers.size - 1] }
  Tree.new(entries.map(entry => Declaration {
    name: entry.path.name(),
    numbers: List.filled(entry.path.keys.count(key => key.is_numbered), range),
    parameters: entry.parameters,
  }))
}

// Two paths clash if, where they first differ, their keywords share a spelling.
fn paths_clash(a: Path, b: Path) -> Bool {
  if a.is_common != b.is_common { return false }
  for depth in 0..min(a.keys.size, b.keys.size) {
    (x, y) = (a.keys[depth], b.keys[depth])
    if x != y {
      return [x.short, x.long].any(word => word == y.short or word == y.long)
    }
  }

  false
}

// Returns entries that differ and don't clash, and expects each of the others to be refused.
fn grow_entries(edit rng: Rng) -> List<Entry> {
  var entries = List<Entry>()
  for _ in 0..20 {
    path = random_path(edit rng)
    entry = Entry {
      path,
      parameters: List.filled_by(rng.below(4), _ => random_parameter(edit rng)),
    }

    if entries.any(earlier => earlier.path == path) {
      expect tree_of(entries + [entry]) fails TreeError { problem: :declared_twice, .. }
    } else if entries.any(earlier => paths_clash(earlier.path, path)) {
      expect tree_of(entries + [entry]) fails TreeError { problem: :clashing_keywords, .. }
    } else {
      entries.push(entry)
    }
  }

  entries
}

test "trees, inherited branches and values agree with a plain model" (seed: u64) {
  var rng = random.new(seed)
  entries = grow_entries(edit rng)
  tree = tree_of(entries)

  // The line grows by each header that the model accepts. `branch` is the text that's implied.
  var line = List<u8>(), branch = "", expected = List<Command>()
  for _ in 0..40 {
    path = entries[rng.below(entries.size)].path
    is_rooted = not path.is_common and rng.below(4) == 0
    words = path.keys[rng.below(path.keys.size)..].map(key => random_word(edit rng, key))
    relative = Path { ..path, is_query: path.is_query != rng.chance(0.1) }.around(words)
    header = blanks(edit rng) + ":".repeat(Int(is_rooted)) + in_any_case(edit rng, relative)
    whole = (if is_rooted or path.is_common { "" } else { branch }) + relative

    (entry, numbers) = meaning_of(whole, entries) else {
      is_doubtful = has_doubtful_text(expected)
      expect parse(tree, concat([line, header])) fails error
        and error.found is :unknown_command | :bad_keyword_number
        and error.problem == (if is_doubtful { :line_end_unknown } else { error.found })

      continue
    }

    typed = entry.parameters.map(parameter => random_value(edit rng, parameter))
    arguments = typed.map(value => concat([blanks(edit rng), value.bytes, blanks(edit rng)]))
    line.append(concat([header, " ".repeat(min(typed.size, 1)), arguments.join(","), ";"]))
    if not path.is_common {
      branch = whole[..whole.find_last(':').map(at => at + 1) else 0]
    }

    expected.push(Command {
      name: entry.path.name(),
      numbers,
      values: typed.map(each => each.value),
    })
  }

  expect_identical(parse(tree, line), expected)
  expect line_size(line) is none and line_size(concat([line, "\nSTOP\n"])) == line.size + 1

  limit = (expected.map(command => one_line(tree, [command]).size).max() else 0) + rng.below(30)
  stream = write(tree, expected, limit).flat_map(each => each.bytes)
  expect_identical(commands_run(tree, stream), expected)
}

// Whether a text has a binary size, first or after a separator, that asks for more than is left.
fn has_doubtful_text(commands: [Command]) -> Bool {
  for value in commands.flat_map(command => command.values) {
    :text(text) = value else continue
    for at in 0..text.size {
      if text[at] != '#' or (at > 0 and not text[..at].any(byte => byte is ',' | ';')) { continue }
      width = text.get(at + 1)?.to_digit(10) else continue
      size = text.slice(at + 2, at + 2 + Int(width))?.parse_digits(10) else continue
      if at + 2 + Int(width) + size > text.size { return true }
    }
  }

  false
}

fn random_word(edit rng: Rng, key: Key) -> Text {
  spelling = pick(edit rng, [key.short, key.long])
  number = keyword_numbers[rng.below(keyword_numbers.size)]
  if key.is_numbered { "{spelling}{zeros(edit rng)}{number}" } else { spelling }
}

// Returns the entry that a whole path names, and the numbers in it.
fn meaning_of(whole: Str, entries: [Entry]) -> (Entry, List<Int>)? {
  words = whole.trim_prefix("*").trim_suffix("?").split(':').map(word => {
    spelling = word.trim_end_chars(ascii_set("0123456789"))
    (copy spelling, word[spelling.size..].to_int())
  })

  entry = try entries.first_where(
    entry => entry.path.is_common == whole.starts_with("*")
      and entry.path.is_query == whole.ends_with("?")
      and is_typed_as(entry.path.keys, words)
  )
  (entry, words.filter_map(((_, number)) => number))
}

fn is_typed_as(keys: [Key], words: [(Text, Int?)]) -> Bool {
  keys.size == words.size and every depth, key in keys {
    [key.short, key.long].has(words[depth].0) and key.is_numbered == (words[depth].1 is not none)
  }
}

type Axis = Int where 1 <= it <= 4
type Nanometers = Int where -50_000_000 <= it <= 50_000_000
type Awkward = quote | apostrophe | semicolon | comma | hash | digit | space | newline

// Each of these stands for a valid command.
type Request =
  | reset
  | stop_all
  | move(Axis, Nanometers)
  | ask(Axis)
  | speed(Axis, F64)
  | rotate(Int)
  | enable(Axis, Bool)
  | start(Bool)
  | name(List<Awkward>, Text)
  | upload(List<u8>, List<Awkward>)
  | points(List<Nanometers>)

// The search for the fewest lines takes cubic time.
type Requests = List<Request> where it.size <= 16

fn Request.command(self) -> Command {
  match self {
    :reset => Command { name: "*RST" }
    :stop_all => Command { name: "STOP" }
    :move(axis, distance) => position(axis, F64(distance) / 1e6)
    :ask(axis) => Command { name: "AXIS#:POSition?", numbers: [axis] }
    :speed(axis, x) => velocity(axis, if x.is_finite() { x } else { 0.0 })
    :rotate(n) => Command { name: "AXIS#:ROTate", numbers: [4], values: [:integer(n)] }
    :enable(axis, is_on) => Command {
      name: "AXIS#:LIMit#:ENABle",
      numbers: [axis, 0],
      values: [:boolean(is_on)],
    }
    :start(flies) => Command {
      name: "SCAN",
      values: [:choice(if flies { "FLY" } else { "STEPwise" }), :integer(1)],
    }
    :name(marks, text) => scan_setting(
      "NAME",
      :text((awkward_text(marks) + text).split_in(ascii_set("\n\r\0")).join("").into_bytes()),
    )
    :upload(bytes, marks) => scan_setting("TABLe", :binary(concat([bytes, awkward_text(marks)])))
    :points(distances) => scan_setting("POINts", :numbers(distances.map(each => F64(each) / 1e6)))
  }
}

fn awkward_text(marks: [Awkward]) -> Text {
  marks.map(mark => "\"';,#1 \n"[Int(mark)..Int(mark) + 1]).join("")
}

// Returns the one line that holds all of these commands.
fn one_line(tree: Tree, commands: [Command]) -> List<u8> {
  write(tree, commands, Int.max_value()).flat_map(line => line.bytes)
}

test "a stream of written lines reads back as its batch" (requests: Requests, room: u8) {
  tree = stage_tree()
  commands = requests.map(request => request.command())
  limit = (commands.map(command => one_line(tree, [command]).size).max() else 0) + room % 40
  lines = write(tree, commands, limit)

  stream = lines.flat_map(line => line.bytes)
  var received = List<Command>(), at = 0
  while line_size(stream[at..]) is some(size) {
    expect size <= limit
    received.append(parse(tree, stream[at..at + size]))
    at += size
  }

  expect at == stream.size
  expect_identical(received, commands)
  expect lines.size == fewest_lines(tree, commands, limit)
}

// Tries every way to cut the batch into lines.
fn fewest_lines(tree: Tree, commands: [Command], limit: Int) -> Int {
  var fewest: List<Int> = [0]
  for end in 1..=commands.size {
    var best = end
    for start in 0..end {
      if one_line(tree, commands[start..end]).size <= limit { best = min(best, fewest[start] + 1) }
    }

    fewest.push(best)
  }

  fewest[commands.size]
}

test "a batch is refused at the first command that can't fit alone" (
  requests: Requests,
  limit: u8,
) {
  tree = stage_tree()
  commands = requests.map(request => request.command())
  match commands.find_where(command => one_line(tree, [command]).size > limit) {
    some(first) => expect write(tree, commands, limit) fails error
      and error == BatchError { problem: :over_line_limit, command: first }
    none => expect write(tree, commands, limit) succeeds
  }
}

test "one invalid command, anywhere, stops its whole line" (before: Requests, after: Requests) {
  tree = stage_tree()
  var line = List<u8>()
  for request in before { line.append(rooted(tree, request)) }
  start = line.size
  line.extend(":AXIS1:POS 51;")
  for request in after { line.append(rooted(tree, request)) }

  is_doubtful = has_doubtful_text((before + after).map(request => request.command()))
  expect parse(tree, line) fails error
    and error.problem == (if is_doubtful { :line_end_unknown } else { :out_of_range })
    and error.offset == start + 11
    and error.found == :out_of_range
}

// Returns a command that can go anywhere in a line, with a semicolon after it.
fn rooted(tree: Tree, request: Request) -> List<u8> {
  line = one_line(tree, [request.command()])
  concat([if request is :reset { "" } else { ":" }, line[..line.size - 1], ";"])
}

test "a damaged line is refused, or else can be written back" (seed: u64) {
  tree = stage_tree()
  sample =
    "AXIS2:POS -1.5e3um;LIM0:ENAB ON;*RST;:SCAN FLY,2;SCAN:NAME 'a''b';TABL #13a\nb;POIN (1,2mm)\n"
  var rng = random.new(seed)
  for _ in 0..20 {
    var line = copy sample.bytes
    at = rng.below(line.size)
    match rng.below(3) {
      0 => line.remove_range(at, min(at + 1 + rng.below(9), line.size))
      1 => line.insert(at, sample[rng.below(sample.size)])
      else => line[at] = u8(rng.below(256))
    }

    commands = parse(tree, line) catch error {
      expect error.offset <= line.size
      continue
    }

    expect_identical(parse(tree, one_line(tree, commands)), commands)
  }
}

// Returns the commands that a daemon runs when it receives `stream`.
fn commands_run(tree: Tree, stream: [u8]) -> List<Command> {
  var run = List<Command>(), at = 0
  while line_size(stream[at..]) is some(size) {
    commands = parse(tree, stream[at..at + size]) catch error {
      if error.problem == :line_end_unknown { break }
      []
    }

    run.append(commands)
    at += size
  }

  run
}

test "no slip earlier in its line gets a binary value's bytes run" {
  tree = stage_tree()
  gap = each("", " ")
  slips: List<Text> = ["", "'", "\"", "(", ",", ";", "#", "#1", "#19", "#21", "\n", "9".repeat(20)]
  for start in ["", "x", "'x", "\"x", "\"x'x"] {
    data = "{start}\nAXIS1:POS 40\n"
    for first in slips {
      for second in slips {
        stream = "SCAN:NAME{gap}{first}a{second};TABL #2{data.size}{data}\n"
        expect not commands_run(tree, stream).has(position(1, 40.0))
      }
    }
  }
}

test "a binary value that closes a forgotten quote isn't run after its line is refused" {
  stream = concat(["SCAN:NAME 'a;TABL #216", [0xff], "'\nAXIS1:POS 40\n\n"])
  expect commands_run(stage_tree(), stream) == []
}

test "no value's bytes are run after a refusal, whatever they are and whatever came before" {
  tree = stage_tree()
  before = each("SCAN:NAME ", "SCAN:TABL ", "SCAN:NAMF ", "AXIS1:POS 51;:SCAN:NAME ")
    + each("", "'", "\"", "(", "'a;TABL ", "\"a\",\"b,", "#13")
  pieces = ["", "'", "\"", "\0", ",", ";", ")", "x", "#11"]
  for choice in 0..pieces.size.pow(3) {
    start = [1, pieces.size, pieces.size.pow(2)].map(step => pieces[choice / step % pieces.size])
    data = start.join("") + "\nAXIS1:POS 40\n"
    stream = "{before}#2{data.size}{data}\n"

    // A slip that leaves the first line valid can't be told from what the sender meant.
    size = line_size(stream) else continue
    _ = parse(tree, stream.bytes[..size]) catch _ {
      expect commands_run(tree, stream) == []
      continue
    }
  }
}
