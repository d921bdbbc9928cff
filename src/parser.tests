import random
import ../posline { parse }
import ./stage { position, scan_setting, stage_refusal, stage_tree, velocity }
import ./tree { Declaration }
import ./typist { expect_identical, random_parameter, random_value }

test "the spec's line moves an axis and sets its speed, in any spelling" {
  line = each(
    "AXIS2:POS 1.5mm;VEL 3",
    "axis2:position 1500um; Velocity 3.0\r\n",
    ":AXIS2:POS 1.5;:AXIS2:VEL 3\n",
  )
  expect parse(stage_tree(), line) == [position(2, 1.5), velocity(2, 3.0)]
}

fn names_in(line: Str) -> Text {
  parse(stage_tree(), line).map(command => "{command.name}{command.numbers}").join(" ")
}

test names_in {
  ""                               => ""
  "AXIS2:POS?;STOP"                => "AXIS#:POSition?[2] AXIS#:STOP[2]"
  "AXIS2:POS?;:STOP"               => "AXIS#:POSition?[2] STOP[]"
  "STOP;AXIS2:STOP"                => "STOP[] AXIS#:STOP[2]"
  "AXIS2:STOP;:AXIS3:POS?;STOP"    => "AXIS#:STOP[2] AXIS#:POSition?[3] AXIS#:STOP[3]"
  "AXIS2:STOP;*idn?;STOP"          => "AXIS#:STOP[2] *IDN?[] AXIS#:STOP[2]"
  "AXIS2:STOP;LIM0:ENAB ON;ENAB 0" => "AXIS#:STOP[2] AXIS#:LIMit#:ENABle[2, 0] AXIS#:LIMit#:ENABle[2, 0]"
  "SCAN FLY,1;STOP"                => "SCAN[] STOP[]"
}

test "each value has its declared type" {
  line = "SCAN step,20;SCAN:NAME 'Fe K-edge; 5 µm';TABL #14a;\n\0;AXES (1,3);POIN (-1,250um)"
  expect parse(stage_tree(), line) == [
    Command { name: "SCAN", values: [:choice("STEPwise"), :integer(20)] },
    scan_setting("NAME", :text("Fe K-edge; 5 µm".bytes)),
    scan_setting("TABLe", :binary(['a', ';', '\n', 0])),
    scan_setting("AXES", :integers([1, 3])),
    scan_setting("POINts", :numbers([-1.0, 0.25])),
  ]
}

test "a boolean is ON, OFF, 1 or 0" {
  (word, meaning) = each(("ON", true), ("on", true), ("1", true), ("Off", false), ("0", false))
  expect parse(stage_tree(), "AXIS1:LIM1:ENAB {word}")[0].values == [:boolean(meaning)]
}

test "every way to type a value reads as that value" (seed: u64) {
  var rng = random.new(seed)
  for _ in 0..20 {
    parameter = random_parameter(edit rng)
    tree = Tree.new([Declaration { name: "SET", parameters: [parameter] }])
    typed = random_value(edit rng, parameter)
    expect_identical(parse(tree, concat(["SET ", typed.bytes])), [
      Command { name: "SET", values: [typed.value] },
    ])
  }
}

test stage_refusal {
  "AXIS1:POSI 1"             => (:unknown_command, 0)
  "AXIS1"                    => (:unknown_command, 0)
  "AXIS1:VEL?"               => (:unknown_command, 0)
  "STOP:STOP"                => (:unknown_command, 0)
  "VEL 3"                    => (:unknown_command, 0)
  "AXIS1:POS 1;AXIS2:POS 2"  => (:unknown_command, 12)
  "AXIS1:LIM1:ENAB 1;STOP"   => (:unknown_command, 18)
  "AXIS:POS 1"               => (:bad_keyword_number, 0)
  "AXIS:POS1 1"              => (:bad_keyword_number, 0)
  "AXIS0:POS 1"              => (:bad_keyword_number, 0)
  "AXIS5:POS 1"              => (:bad_keyword_number, 0)
  "AXIS3:POS 1;ROT 90"       => (:bad_keyword_number, 12)
  "AXIS4:POS 1;ROT 90"       => none
  "STOP;STOP 1"              => (:wrong_value_count, 5)
  "AXIS1:POS"                => (:wrong_value_count, 0)
  "AXIS1:POS 1,5"            => (:wrong_value_count, 0)
  "AXIS1:POS '1'"            => (:wrong_type, 10)
  "AXIS1:POS (1)"            => (:wrong_type, 10)
  "AXIS1:LIM1:ENAB 2"        => (:wrong_type, 16)
  "SCAN:NAME bare"           => (:wrong_type, 10)
  "AXIS1:VEL 3;POS 50001um"  => (:out_of_range, 16)
  "SCAN FLY,0"               => (:out_of_range, 9)
  "SCAN:POIN (1,51)"         => (:out_of_range, 10)
  "AXIS1:POS 1deg"           => (:unknown_unit, 10)
  "SCAN STEPW,1"             => (:unknown_choice, 5)
  "SCAN:NAME 'a\0'"          => (:bad_text, 10)
  "SCAN:AXES (1,1,1,1,1)"    => (:too_large, 10)
  "STOP;STOP;'"              => (:bad_syntax, 10)
  "AXIS#:STOP"               => (:bad_syntax, 4)
  "SCAN:NAME '#15'"          => none
  "SCAN:NAME #11a"           => (:wrong_type, 10)
  "SCAN:NAME 'a;TABL #214\n" => (:line_end_unknown, 10)
  "SCAN:TABL #11ab\n"        => (:line_end_unknown, 14)
  "SCAN:TABL #0"             => (:line_end_unknown, 10)
}

test "a form feed after a number isn't a blank" {
  line = each(
    "AXIS1:POS 2~um",
    "AXIS1:POS 1~",
    "SCAN:POIN (1~,2)",
    "SCAN:POIN (0:1:0.5~)",
    "SCAN:POIN (2*1~)",
  )
  expect stage_refusal(line.bytes.replace("~", [0x0c])) == (:unknown_unit, 10)
  expect parse(stage_tree(), "AXIS1:POS 2 \t\rum") == [position(1, 0.002)]
}

// Returns each byte that isn't a visible ASCII character, and some of Unicode's spaces.
fn unseen_bytes() -> List<List<u8>> {
  var all = List<List<u8>>()
  for byte in 0..256 {
    if u8(byte) is not '!'..='~' { all.push([u8(byte)]) }
  }

  for space in "\u{85}\u{a0}\u{2003}\u{2028}\u{feff}".chars { all.push("{space}".into_bytes()) }
  all
}

test "only a space, a tab or a CR is a blank, wherever one may go" {
  // Each `~` is a place for blanks.
  pieces = each(
    "~AXIS1:POS ~2~um~;~VEL~ 3e0~;~POS?~;~*RST~;~\n",
    "SCAN ~FLY~,~1~;:AXIS1:LIM0:ENAB ~ON~\n",
    "SCAN:NAME ~'a'~;TABL ~#11a~;AXES ~(~)~\n",
    "SCAN:AXES (~1~,~1~*~2~,~1~:~2~:~1~)\n",
    "SCAN:POIN (~1~,~2~*~1~,~0~:~1~:~1~,~2~*~0~um~:~1~mm~:~1e3~um~)\n",
  )
    .split('~')
    .list()

  tree = stage_tree()
  meant = parse(tree, pieces.join(""))
  for at in 1..pieces.size {
    for filler in unseen_bytes() {
      line = concat([pieces[..at].join(""), filler, pieces[at..].join("")])
      if filler is [' ' | '\t' | '\r'] {
        expect parse(tree, line) == meant
      } else {
        expect parse(tree, line) fails _
      }
    }
  }
}

test "a text has to be UTF-8" {
  expect stage_refusal(concat(["SCAN:NAME '", [0xff], "'"])) == (:bad_text, 10)
}
