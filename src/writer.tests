import ../posline { parse, write }
import ./framing { line_size }
import ./problems { Problem }
import ./stage { position, scan_setting, stage_tree, velocity }

fn written(commands: [Command], limit: Int) -> List<Text> {
  write(stage_tree(), commands, limit).map(line => line.bytes.utf8_lossy())
}

fn rewritten(line: Str, limit: Int) -> Text { written(parse(stage_tree(), line), limit).join("") }

test rewritten {
  "", 0                                       => ""
  "axis2:position 1500um;:axis2:velocity 3.0", 80 => "AXIS2:POS 1.5;VEL 3\n"
  "AXIS2:POS 1;:AXIS3:POS 1;:AXIS3:POS?", 80  => "AXIS2:POS 1;:AXIS3:POS 1;POS?\n"
  "AXIS2:STOP;:STOP;:AXIS2:STOP", 80          => "AXIS2:STOP;:STOP;AXIS2:STOP\n"
  "AXIS2:STOP;*RST;:AXIS2:STOP", 80           => "AXIS2:STOP;*RST;STOP\n"
  "AXIS2:STOP;:AXIS2:LIM0:ENAB ON;:AXIS2:STOP", 80 => "AXIS2:STOP;LIM0:ENAB 1;:AXIS2:STOP\n"
  "SCAN:AXES ( 1, 2 );:SCAN stepwise , 5", 80 => "SCAN:AXES (1,2);:SCAN STEP,5\n"
}

test "the limit counts the newline, and a new line starts from the root" {
  commands = [position(2, 1.5), velocity(2, 3.0)]
  expect written(commands, 20) == ["AXIS2:POS 1.5;VEL 3\n"]
  expect written(commands, each(14, 19)) == ["AXIS2:POS 1.5\n", "AXIS2:VEL 3\n"]
  expect written(commands, each(13, 0, -1)) fails BatchError {
    problem: :over_line_limit,
    command: 0,
  }
}

test "a common command at the start of a line doesn't carry the last line's branch over" {
  expect rewritten("AXIS2:VEL 1234567;*RST;VEL 3", 18) == "AXIS2:VEL 1234567\n*RST;AXIS2:VEL 3\n"
}

test "each line says how many commands it holds" {
  lines = write(stage_tree(), [position(1, 1.0), velocity(1, 1.0), position(2, 1.0)], 20)
  expect lines.map(line => line.command_count) == [2, 1]
}

test "a binary value may end in a newline" {
  upload = scan_setting("TABLe", :binary(['\n']))
  expect written([upload, upload], 80) == ["SCAN:TABL #11\n;TABL #11\n\n"]
}

test "a binary value reads back on both sides of each step in its size's digits" {
  size = 10.pow(each(1..=6)) - each(0, 1)
  upload = scan_setting("TABLe", :binary(List.filled(size, '\n')))
  [line] = write(stage_tree(), [upload], size + 30) else panic("one line")
  expect line_size(line.bytes) == line.bytes.size and parse(stage_tree(), line.bytes) == [upload]
}

fn refusal(command: Command) -> Problem? {
  _ = written([position(1, 0.0), command], 80) catch BatchError { problem, command: 1 } {
    return problem
  }

  none
}

test refusal {
  Command { name: "AXIS#:STOP", numbers: [1] }       => none
  Command { name: "AXIS1:STOP" }                     => :unknown_command
  Command { name: "STOP;*RST" }                      => :unknown_command
  Command { name: "AXIS#:STOP" }                     => :bad_keyword_number
  position(-1, 0.0)                                  => :bad_keyword_number
  Command { name: "SCAN:NAME" }                      => :wrong_value_count
  position(1, 51.0)                                  => :out_of_range
  velocity(1, F64.nan())                             => :out_of_range
  scan_setting("NAME", :integer(1))                  => :wrong_type
  scan_setting("NAME", :text("a\n*RST".bytes))       => :bad_text
  scan_setting("TABLe", :binary(List.filled(80, 0))) => :over_line_limit
}
