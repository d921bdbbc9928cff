import ../posline { parse }
import ./problems { Problem }
import ./stage { stage_refusal, stage_tree }

test "a refused line only costs the connection if a text may hide a binary value" {
  harmless = each("'sample #15'", "'a, #3'", "'a;B #11x'", "'#11x'", "#13#19", "#16';#19'")
  expect stage_refusal("SCAN:NAMF {harmless}\n") == (:unknown_command, 0)

  doubtful = each("'a;B #12x'", "'a, #12x'", "'#12x'")
  expect stage_refusal("SCAN:NAMF {doubtful}\n") == (:line_end_unknown, 0)
  expect stage_refusal("GO;:SCAN:NAME {doubtful}\n") == (:line_end_unknown, 0)
  expect stage_refusal("SCAN:NAME {doubtful}\n") is none
}

test "every kind of mistake is still named when its line costs the connection" {
  (line, found, offset) = each(
    ("STOP;;STOP", Problem.bad_syntax, 5),
    ("AXIS9223372036854775808:STOP", Problem.bad_keyword_number, 0),
    ("STOP;GO", Problem.unknown_command, 5),
    ("AXIS5:STOP", Problem.bad_keyword_number, 0),
    ("STOP 1", Problem.wrong_value_count, 0),
    ("AXIS1:POS '1'", Problem.wrong_type, 10),
    ("AXIS1:POS 60;GO", Problem.out_of_range, 10),
    ("AXIS1:POS 1deg", Problem.unknown_unit, 10),
    ("SCAN STEPW,1", Problem.unknown_choice, 5),
    ("SCAN:NAME 'a\0'", Problem.bad_text, 10),
    ("SCAN:AXES (1,1,1,1,1)", Problem.too_large, 10),
  )

  tree = stage_tree()
  expect parse(tree, line) fails error and error == LineError { problem: found, offset, found }
  expect parse(tree, "{line};:SCAN:NAME '#15'") fails error
    and error == LineError { problem: :line_end_unknown, offset, found }
}
