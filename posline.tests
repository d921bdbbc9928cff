// The rules of NOTES.md, tried on generated trees, lines and batches.
import random
import ./src/parameters { IntRange }
import ./src/stage { position, scan_setting, stage_tree, velocity }
import ./src/tree { Declaration, TreeError }

// The model knows each keyword's spellings from this table, and calls none of the library's code.
table Key | declared: Str | short: Str | long: Str  | is_numbered: Bool {
  axis    | "AXIS#"       | "axis"     | "axis"     | true
  axial   | "AXISlike"    | "axis"     | "axislike" | false
  limit   | "LIMit#"      | "lim"      | "limit"    | true
  status  | "STATus"      | "stat"     | "status"   | false
  state   | "STATe"       | "stat"     | "state"    | false
  stop    | "STOP"        | "stop"     | "stop"     | false
}

type Path = List<Key>

fn random_path(edit rng: random.Rng) -> Path {
  List.filled_by(1 + rng.below(3), _ => Key.all[rng.below(Key.all.size)])
}

fn declared_name(path: [Key]) -> Text { path.map(key => key.declared).join(":") }

fn tree_of(paths: [Path]) -> Tree {
  Tree.new(paths.map(path => Declaration {
    name: declared_name(path),
    numbers: List.filled(path.count(key => key.is_numbered), IntRange { min: 1, max: 2 }),
  }))
}

// Two paths clash if, where they first differ, their keywords share a spelling.
fn paths_clash(a: [Key], b: [Key]) -> Bool {
  for depth in 0..min(a.size, b.size) {
    (x, y) = (a[depth], b[depth])
    if x != y {
      return [x.short, x.long].any(word => word == y.short or word == y.long)
    }
  }

  false
}

// Returns paths that differ and don't clash, and expects each one that would clash to be refused.
fn grow_paths(edit rng: random.Rng) -> List<Path> {
  var paths = List<Path>()
  for _ in 0..20 {
    path = random_path(edit rng)
    if paths.has(path) { continue }
    if paths.any(earlier => paths_clash(earlier, path)) {
      expect tree_of(paths + [path]) fails TreeError { problem: :clashing_keywords, .. }
    } else {
      paths.push(path)
    }
  }

  paths
}

test "trees and inherited branches agree with a plain model" (seed: u64) {
  var rng = random.new(seed)
  paths = grow_paths(edit rng)
  tree = tree_of(paths)

  // The line grows by each header that the model accepts. `branch` is the text that's implied.
  var line = "", branch = "", expected = List<Command>()
  for _ in 0..40 {
    path = paths[rng.below(paths.size)]
    is_rooted = rng.below(4) == 0
    words = path[rng.below(path.size)..].map(key => random_word(edit rng, key))
    header = (if is_rooted { ":" } else { "" }) + words.join(":")
    whole = (if is_rooted { "" } else { branch }) + words.join(":")

    command = meaning_of(whole, paths) else {
      expect parse(tree, line + header) fails
      continue
    }

    line.add("{header};")
    branch = whole[..whole.find_last(':').map(at => at + 1) else 0]
    expected.push(command)
  }

  expect parse(tree, line) == expected
  expect write(tree, expected, 30).flat_map(each => parse(tree, each.bytes)) == expected
}

fn random_word(edit rng: random.Rng, key: Key) -> Text {
  spelling = if rng.below(2) == 0 { key.short } else { key.long }
  if key.is_numbered { "{spelling}{1 + rng.below(2)}" } else { spelling }
}

fn meaning_of(whole: Str, paths: [Path]) -> Command? {
  words = whole.split(':').list()
  path = try paths.first_where(path => is_typed_as(path, words))
  numbers = words.filter_map(word => word.last_bytes(1).to_int())
  Command { name: declared_name(path), numbers }
}

fn is_typed_as(path: [Key], words: [Str]) -> Bool {
  if path.size != words.size { return false }
  for depth, key in path {
    endings: List<Str> = if key.is_numbered { ["1", "2"] } else { [""] }
    if not endings.any(ending => [key.short + ending, key.long + ending].has(words[depth])) {
      return false
    }
  }

  true
}

type Axis = Int where 1 <= it <= 4
type Nanometers = Int where -50_000_000 <= it <= 50_000_000
type Awkward = quote | apostrophe | semicolon | comma | hash | digit | space | newline

// Each of these stands for a valid command.
type Request =
  | reset
  | stop_all
  | move(Axis, Nanometers)
  | ask(Axis)
  | speed(Axis, F64)
  | rotate(Int)
  | enable(Axis, Bool)
  | start(Bool)
  | name(List<Awkward>, Text)
  | upload(List<u8>, List<Awkward>)
  | points(List<Nanometers>)

// The search for the fewest lines takes cubic time.
type Requests = List<Request> where it.size <= 16

fn Request.command(self) -> Command {
  match self {
    :reset => Command { name: "*RST" }
    :stop_all => Command { name: "STOP" }
    :move(axis, distance) => position(axis, F64(distance) / 1e6)
    :ask(axis) => Command { name: "AXIS#:POSition?", numbers: [axis] }
    :speed(axis, x) => velocity(axis, if x.is_finite() { x } else { 0.0 })
    :rotate(n) => Command { name: "AXIS#:ROTate", numbers: [4], values: [:integer(n)] }
    :enable(axis, is_on) => Command {
      name: "AXIS#:LIMit#:ENABle",
      numbers: [axis, 0],
      values: [:boolean(is_on)],
    }
    :start(flies) => Command {
      name: "SCAN",
      values: [:choice(if flies { "FLY" } else { "STEPwise" }), :integer(1)],
    }
    :name(marks, text) => scan_setting(
      "NAME",
      :text((awkward_text(marks) + text).split_in(ascii_set("\n\r\0")).join("").into_bytes()),
    )
    :upload(bytes, marks) => scan_setting("TABLe", :binary(concat([bytes, awkward_text(marks)])))
    :points(distances) => scan_setting("POINts", :numbers(distances.map(each => F64(each) / 1e6)))
  }
}

fn awkward_text(marks: [Awkward]) -> Text {
  marks.map(mark => "\"';,#1 \n"[Int(mark)..Int(mark) + 1]).join("")
}

// Returns the one line that holds all of these commands.
fn one_line(tree: Tree, commands: [Command]) -> List<u8> {
  write(tree, commands, Int.max_value()).flat_map(line => line.bytes)
}

test "a stream of written lines reads back as its batch" (requests: Requests, room: u8) {
  tree = stage_tree()
  commands = requests.map(request => request.command())
  limit = (commands.map(command => one_line(tree, [command]).size).max() else 0) + room % 40
  lines = write(tree, commands, limit)

  stream = lines.flat_map(line => line.bytes)
  var received = List<Command>(), at = 0
  while line_size(stream[at..]) is some(size) {
    expect size <= limit
    received.append(parse(tree, stream[at..at + size]))
    at += size
  }

  expect at == stream.size and received == commands
  expect lines.size == fewest_lines(tree, commands, limit)
}

// Tries every way to cut the batch into lines.
fn fewest_lines(tree: Tree, commands: [Command], limit: Int) -> Int {
  var fewest: List<Int> = [0]
  for end in 1..=commands.size {
    var best = end
    for start in 0..end {
      if one_line(tree, commands[start..end]).size <= limit { best = min(best, fewest[start] + 1) }
    }

    fewest.push(best)
  }

  fewest[commands.size]
}

test "a batch is refused at the first command that can't fit alone" (
  requests: Requests,
  limit: u8,
) {
  tree = stage_tree()
  commands = requests.map(request => request.command())
  match commands.find_where(command => one_line(tree, [command]).size > limit) {
    some(first) => expect write(tree, commands, limit) fails error
      and error == BatchError { problem: :over_line_limit, command: first }
    none => expect write(tree, commands, limit) succeeds
  }
}

test "one invalid command, anywhere, stops its whole line" (before: Requests, after: Requests) {
  tree = stage_tree()
  var line = List<u8>()
  for request in before { line.append(rooted(tree, request)) }
  start = line.size
  line.extend(":AXIS1:POS 51;")
  for request in after { line.append(rooted(tree, request)) }

  expect parse(tree, line) fails error
    and error.problem == :out_of_range
    and error.offset == start + 11
}

// Returns a command that can go anywhere in a line, with a semicolon after it.
fn rooted(tree: Tree, request: Request) -> List<u8> {
  line = one_line(tree, [request.command()])
  concat([if request is :reset { "" } else { ":" }, line[..line.size - 1], ";"])
}

test "a damaged line is refused, or else can be written back" (seed: u64) {
  tree = stage_tree()
  sample =
    "AXIS2:POS -1.5e3um;LIM0:ENAB ON;*RST;:SCAN FLY,2;SCAN:NAME 'a''b';TABL #13a\nb;POIN (1,2mm)\n"
  var rng = random.new(seed)
  for _ in 0..20 {
    var line = copy sample.bytes
    at = rng.below(line.size)
    match rng.below(3) {
      0 => line.remove_range(at, min(at + 1 + rng.below(9), line.size))
      1 => line.insert(at, sample[rng.below(sample.size)])
      else => line[at] = u8(rng.below(256))
    }

    commands = parse(tree, line) catch error {
      expect error.offset <= line.size
      continue
    }

    expect parse(tree, one_line(tree, commands)) == commands
  }
}

// Returns the commands that a daemon runs when it receives `stream`.
fn commands_run(tree: Tree, stream: [u8]) -> List<Command> {
  var run = List<Command>(), at = 0
  while line_size(stream[at..]) is some(size) {
    commands = parse(tree, stream[at..at + size]) catch error {
      if error.problem == :line_end_unknown { break }
      []
    }

    run.append(commands)
    at += size
  }

  run
}

test "no slip earlier in its line gets a binary value's bytes run" {
  tree = stage_tree()
  gap = each("", " ")
  slips: List<Text> = ["", "'", "\"", "(", ",", ";", "#", "#1", "#19", "#21", "\n", "9".repeat(20)]
  for start in ["", "x", "'x", "\"x", "\"x'x"] {
    data = "{start}\nAXIS1:POS 40\n"
    for first in slips {
      for second in slips {
        stream = "SCAN:NAME{gap}{first}a{second};TABL #2{data.size}{data}\n"
        expect not commands_run(tree, stream).has(position(1, 40.0))
      }
    }
  }
}

fn are_read_as_the_specs_line(texts: [Str], counts: [Size]) -> Bool {
  lines =
    List.filled_by(texts.size, i => Line { bytes: copy texts[i].bytes, command_count: counts[i] })
  reads_back(stage_tree(), lines, [position(2, 1.5), velocity(2, 3.0)])
}

test are_read_as_the_specs_line {
  ["AXIS2:POS 1.5\n", "AXIS2:VEL 3\n"], [1, 1] => true
  ["AXIS2:POS 1.5\n", "VEL 3\n"], [1, 1]       => false
  ["AXIS2:VEL 3\n", "AXIS2:POS 1.5\n"], [1, 1] => false
  ["AXIS2:POS 1.5\n"], [1]                     => false
  ["AXIS2:POS 1.5;VEL 3"], [2]                 => false
  ["AXIS2:POS 1.5;VEL 3\n"], [1]               => false
  ["AXIS2:POS 1.5;VEL 3;VEL 3\n"], [3]         => false
}
