#!/bin/sh
# Talks to the daemon that's built at the path in $1.
set -eu
stage=$1

# check WHAT EXPECTED sends its input to the daemon, and compares the replies and the exit code with
# EXPECTED, which is a printf format.
check() {
  actual=$("$stage" 2>&1 && echo "exit 0" || echo "exit $?")
  expected=$(printf "$2")
  [ "$actual" = "$expected" ] && return
  printf 'FAILED: %s\nexpected:\n%s\ngot:\n%s\n' "$1" "$expected" "$actual"
  exit 1
}

setup='AXIS1:VEL 1;POS 0;:AXIS2:VEL 3;POS 1.5\nAXIS3:VEL 1;POS 0\n'
printf 'AXIS2:POS 1.5mm;VEL 3\nSET?\n' | check "the spec's line moves axis 2" "${setup}exit 0"
printf "${setup}SET?\n" | check "written lines restore the motors" "${setup}exit 0"

printf 'AXIS2:POS 1.5mm;VEL 30\nAXIS2:POS?\n' |
  check "one bad command stops its whole line" 'error at column 21: a number is out of range\n0\nexit 0'

printf 'AXIS2:POS 250um\r\nPOS?\r\naxis2:position?\r\n' |
  check "a line inherits nothing" 'error at column 1: no such command in this branch\n0.25\nexit 0'

{ printf 'SCAN:TABL #214\000\nAXIS1:'; sleep 0.1; printf 'POS 9\n;POIN (1,2um)\nAXIS1:POS?\n'; } |
  check "a binary value is only data, even in two pieces" 'loaded 14 bytes\nloaded 2 points\n0\nexit 0'

lost="the line is invalid, and may end inside a binary value\nclosing: the next line can't be found\nexit 1"
printf 'SCAN:NAME "a;TABL #214\nAXIS1:POS 40\n\nAXIS1:POS?\n' |
  check "a binary value isn't run after an unclosed quote" "error at column 11: $lost"

printf 'SCAN:TABL #11ab\nAXIS1:POS 40\n\nAXIS1:POS?\n' |
  check "nor is the rest of one whose size is wrong" "error at column 15: $lost"

printf 'SCAN:NAME "a;TABL #216\377"\nAXIS1:POS 40\n\nAXIS1:POS?\n' |
  check "nor is one that happens to close the quote" "error at column 1: $lost"

printf 'SCAN:NAME "a\nSCAN:TABEL #214\nAXIS1:POS 40\n\nAXIS1:POS?\n' |
  check "other mistakes keep the connection" \
    "error at column 11: this isn't the form of a command\nerror at column 1: no such command in this branch\n0\nexit 0"

printf 'AXIS1:POS?' | check "a line that's cut off isn't run" 'closing: the last line was cut off\nexit 1'
printf '%65536s' '' | check "a line that fills the buffer ends the connection" 'closing: a line is too long\nexit 1'
