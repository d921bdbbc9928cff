#!/bin/sh
# Talks to the daemon that's built at the path in $1.
set -eu
stage=$1

run_stage() { "$stage" 2>&1 && echo "exit 0" || echo "exit $?"; }

# compare WHAT EXPECTED ACTUAL, where EXPECTED is a printf format.
compare() {
  expected=$(printf -- "$2")
  [ "$3" = "$expected" ] && return
  printf 'FAILED: %s\nexpected:\n%s\ngot:\n%s\n' "$1" "$expected" "$3"
  exit 1
}

# check WHAT EXPECTED sends its input to the daemon, and compares the replies and the exit code with
# EXPECTED.
check() { compare "$1" "$2" "$(run_stage)"; }

setup='AXIS1:VEL 1;POS 0;:AXIS2:VEL 3;POS 1.5\nAXIS3:VEL 1;POS 0\n'
printf 'AXIS2:POS 1.5mm;VEL 3\nSET?\n' | check "the spec's line moves axis 2" "${setup}exit 0"
printf "${setup}SET?\n" | check "written lines restore the motors" "${setup}exit 0"

printf 'axis02:pos -0;pos?;:AXIS3:VEL 500um/s;:SETUP?\n' |
  check "a setting is kept bit for bit, however it's typed" \
    '-0\nAXIS1:VEL 1;POS 0;:AXIS2:VEL 1;POS -0\nAXIS3:VEL 0.5;POS 0\nexit 0'

printf 'AXIS2:POS 1.5mm;VEL 30\nAXIS2:POS?\n' |
  check "one bad command stops its whole line" 'error at column 21: a number is out of range\n0\nexit 0'

printf 'AXIS2:POS 250um\r\nPOS?\r\naxis2:position?\r\n' |
  check "a line inherits nothing" 'error at column 1: no such command in this branch\n0.25\nexit 0'

{ printf 'SCAN:TABL #214\000\nAXIS1:'; sleep 0.1; printf 'POS 9\n;POIN (1,2um)\nAXIS1:POS?\n'; } |
  check "a binary value is only data, even in two pieces" 'loaded 14 bytes\nloaded 2 points\n0\nexit 0'

bad_range="error at column 20: a range is malformed, or doesn't end on a step"
printf 'SCAN:POIN?\nSCAN:POIN (0,1,2,3,4);POIN?\nSCAN:POIN (5);POIN (0:1:0.3)\nSCAN:POIN?\n' |
  check "the last points that were loaded are written back" \
    "SCAN:POIN ()\nloaded 5 points\nSCAN:POIN (0:4:1)\n$bad_range\nSCAN:POIN (0:4:1)\nexit 0"

printf 'SCAN:POIN (0mm:5mm:10um);POIN?;POIN ();POIN?\n' |
  check "a shorter list replaces a scan" 'loaded 501 points\nSCAN:POIN (0:5:0.01)\nloaded 0 points\nSCAN:POIN ()\nexit 0'

refusals='error at column 20: a repeat is malformed\nerror at column 11: this value has no such unit'
printf 'SCAN:POIN (2*0:4:1,3*7);POIN?\nSCAN:POIN (5);POIN (0*1)\nAXIS1:POS 2*3\n' |
  check "repeats are read in a list, and never written" \
    "loaded 13 points\nSCAN:POIN (0:4:1,0:4:1,7,7,7)\n$refusals\nexit 0"

printf 'SCAN:POIN (2*1mm:-1mm:500um,2*5);POIN?\nSCAN:POIN (1:-1:1);POIN?\n' |
  check "a range is written back only where it's shorter" \
    'loaded 12 points\nSCAN:POIN (1:-1:0.5,1:-1:0.5,5,5)\nloaded 3 points\nSCAN:POIN (1,0,-1)\nexit 0'

longest="SCAN:POIN ($(yes -- -22250738585072014e-324 | head -n 1000 | paste -s -d , -))"
printf '%s\nSCAN:POIN?\n' "$longest" |
  check "the longest list of points is written back on one line" "loaded 1000 points\n$longest\nexit 0"

malformed="this isn't the form of a command"
lost="(the line is invalid, and may end inside a binary value)\nclosing: the next line can't be found\nexit 1"
printf 'AXIS#1:POS 1\nAXIS1:POS?\n' |
  check "a line that costs the connection says what was wrong" "error at column 5: $malformed $lost"

printf 'SCAN:NAME "a;TABL #214\nAXIS1:POS 40\n\nAXIS1:POS?\n' |
  check "a binary value isn't run after an unclosed quote" "error at column 11: $malformed $lost"

printf 'SCAN:TABL #11ab\nAXIS1:POS 40\n\nAXIS1:POS?\n' |
  check "nor is the rest of one whose size is wrong" "error at column 15: $malformed $lost"

printf 'SCAN:NAME "a;TABL #216\377"\nAXIS1:POS 40\n\nAXIS1:POS?\n' |
  check "nor is one that happens to close the quote" "error at column 1: no such command in this branch $lost"

printf 'SCAN:NAME "a\nSCAN:TABEL #214\nAXIS1:POS 40\n\nAXIS1:POS?\n' |
  check "other mistakes keep the connection" \
    "error at column 11: this isn't the form of a command\nerror at column 1: no such command in this branch\n0\nexit 0"

out_of_range='error at column 11: a number is out of range'
no_such_axis="error at column 1: a keyword's number is missing, unexpected or out of range"
printf 'AXIS1:POS 60;;\nAXIS1:POS 60;GO\nAXIS4:POS 1\n' |
  check "a mistake in the syntax is reported first, and otherwise the first mistake" \
    "error at column 14: $malformed\n$out_of_range\n$no_such_axis\nexit 0"

# table SIZE prints a line with a table of that many bytes, from 1,000 to 9,999. They start with an order.
table() { printf 'SCAN:TABL #4%d\nAXIS1:POS 9\n%s\n' "$1" "$(printf "%$(($1 - 13))s" '' | tr ' ' x)"; }

{ table 4096; table 4097; printf 'AXIS1:POS?\n'; } |
  check "a table may have 4,096 bytes, and a larger one is still only data" \
    'loaded 4096 bytes\nerror at column 11: a list, a text or a binary value is too large\n0\nexit 0'

printf 'SCAN:TABL # 214\nAXIS1:POS 40\n\nAXIS1:POS?\n' |
  check "the bytes after a damaged size are read as lines" "error at column 11: $malformed\n40\nexit 0"

cut_off='error: the last line was cut off\nclosing: the last line was cut off\nexit 1'
printf 'AXIS1:POS?' | check "a line that's cut off isn't run" "$cut_off"
printf 'AXIS1:POS 2;POS?\nAXIS1:POS 1' | check "its error follows the earlier replies" "2\n$cut_off"
printf 'AXIS1:POS 2;POS?\nAXIS1:POS 1\n' | check "a last line with its newline is whole" '2\nexit 0'
printf 'AXIS1:POS?\n ' | check "even a blank starts a line" "0\n$cut_off"
printf '' | check "an empty input gets no reply" 'exit 0'

# A directory can be opened, but not read.
check "a failed read is logged, and gets no reply" 'closing: Is a directory\nexit 1' < .
compare "none of that is sent to the sender" '' "$("$stage" < . 2>/dev/null)"

too_long='error: a line is too long\nclosing: a line is too long\nexit 1'
printf '%65536s' '' | check "a line that fills the buffer ends the connection" "$too_long"
printf 'AXIS1:POS?%65525s\nAXIS1:POS?%65526s\n' '' '' | check "a line may have 65,536 bytes, and no more" "0\n$too_long"

# talk WHAT EXPECTED SENDER does the same in the background, on a connection that's held open until
# the commands in SENDER end. There, `mark` puts a time among the replies, to show when they came.
talks=
talk() {
  compare "$1" "$2" "$({ eval "$3" | run_stage; } 3>&1)" &
  talks="$talks $!"
}

send() { (printf "$1") 2>/dev/null || true; }  # The daemon may have closed.
mark() { echo "[$1]" >&3; }

unfinished='error: a line was left unfinished\nclosing: a line was left unfinished\nexit 1'
talk "a remark that looks like a size doesn't swallow lines in silence" "[4s]\n$unfinished\n[7s]" '
  send "AXIS1:POS 5 #3500\n"
  for second in 1 2 3 4 5 6 7; do
    sleep 1
    case $second in 4 | 7) mark "${second}s" ;; esac
    send "AXIS1:POS?\n"
  done'

talk "the line before an unfinished one is answered at once" "2\n[1s]\n[4s]\n$unfinished\n[7s]" '
  send "AXIS1:POS 2;POS?\nAXIS1:POS 1"; sleep 1; mark 1s; sleep 3; mark 4s; sleep 3; mark 7s'

talk "a connection may be idle between lines" '[6s]\n2\nexit 0' '
  send "AXIS1:POS 2\n"; sleep 6; mark 6s; send "AXIS1:POS?\n"'

talk "each line has its own time" '[3s]\nloaded 4 bytes\n[6s]\n0\n[9s]\nexit 0' '
  send "SCAN:TABL #14ab"; sleep 3; mark 3s; send "cd\nAXIS1:PO"; sleep 3; mark 6s; send "S?\n"; sleep 3; mark 9s'

status=0
for talk in $talks; do wait "$talk" || status=1; done
exit $status
