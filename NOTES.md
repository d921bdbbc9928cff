# Notes

## Rules that must always hold
1. If any command in my line is invalid, or the line is left unfinished, none of it is run.
2. A command after a semicolon goes to the branch and the axis of the command before it, unless I
   start it with a colon.
3. The daemon is never handed a command that wasn't declared, or a value of the wrong type or outside
   its declared limits.
4. No word that I type can mean two things: a tree with clashing abbreviations is refused.
5. Written lines read back as the same commands in the same order, bit for bit. Each stands alone, and
   none is longer than the limit.
6. No bytes from a socket can crash the daemon, and the bytes inside a binary value are only data. The
   exceptions are in README.md's warnings, and under "Slips around a binary value" below.
7. I'm always told what was wrong with a line that's refused or left unfinished. If it costs me the
   connection, I first get every reply and the reason.
8. A range or a repeat gives the same values, bit for bit and in order, as typing them out. A range never
   gives one beyond its ends.
9. A short line can't make the daemon build an enormous list, whatever sizes were declared, and no line
   takes more memory to parse than README.md says.
10. Only a space, a tab or a CR ever counts as a blank.

## Other rules
Where the spec is silent, the library follows SCPI, apart from the first two rules here.

- A keyword's number can't be left out, since a forgotten digit would move the wrong motor. So
  `AXIS:POS 1` is refused, and `AXIS` and `AXIS#` clash.
- A unit's case matters, since `meV` isn't `MeV`. A tree can declare `MM` beside `mm`.
- A keyword that isn't in the inherited branch isn't tried from the root. `AXIS1:POS 1;AXIS2:POS 2` is
  refused, and has to be written with `;:AXIS2`.
- Two different keywords clash if they're in the same branch and share a spelling, long or short.
  So do two choices of one parameter.
- A keyword is a capital, then capitals, digits or `_`, and then small letters or `_`. In a command's
  name, its short spelling can't end in a digit, so `I0` is declared as `I#` with the range 0 to 0.
- Every declared parameter has to be given.
- A blank line has no commands. A last semicolon is ignored, but `;;` is refused.
- An integer has no point, exponent or unit. There's no hexadecimal, `MIN`, `MAX`, NaN or infinity.
- A number's declared limits may be infinite, but have to hold a finite number.
- A number becomes the nearest double, after its unit is applied, so one that's too small becomes 0.
- A unit is a power of ten of the plain number. Its name has letters, `%`, `/` or characters outside
  ASCII, and after the first of those also digits and `^`. It can't start like an exponent, as `e3` does.
- A text is UTF-8 with no LF, CR or zero byte. Its limit counts bytes.
- A binary value has at most 999,999,999 bytes. The form with no size, `#0`, is refused.
- A keyword's number that doesn't fit in an `int64_t` makes its line malformed.
- If a line has several faults, one in its syntax is reported before the first of the others.
- `write` uses short spellings and no units, and keeps every bit of a number. It never splits a command.
- A batch that takes several lines isn't all-or-nothing at the receiver. Each of its lines is.

### Reading ranges and repeats
- A range's part or a repeat's item that isn't valid gives the problem that it would give alone. So an
  integer's step fits in an `int64_t`, a step of `1e999` gives `out_of_range`, and `(2*"a")` and `(2*(1,2))`
  give `bad_syntax` at the byte that's at fault, as `("a")` does.
- An empty part or a fourth gives `bad_range`. In a well-formed line, a fault in a list has the list's
  offset. Of several faults in one list, any may be reported.
- The declared limits don't apply to a step.
- A part counts as typed, and not as it would be rounded. So `1e-999` isn't 0, and gives `bad_range`.
- Ends are compared exactly, after their units, so `1mm:1000um:5mm` and `0:-0:1` have equal ends.
- A range's point that's exactly zero is 0, even if it's an end that was typed as `-0`.
- A count may start with zeros, and have any number of digits. One that doesn't fit in an `int64_t` is
  still a count, so it gives `too_large`.
- Only what ranges and repeats make counts toward a line's 100,000 points. `5:5` and `1*5` each count as
  one, `2*1:3` as six, and `5` as none.
- Outside a list, `1:3:1` and `2*3` give `wrong_type` or `unknown_unit`.

### Writing ranges
- `write` goes through a list from the left. At each item, it takes the longest stretch that one range
  gives bit for bit, however many points that makes. If the range has fewer bytes than the stretch with
  its commas, it writes the range. Otherwise it writes that one item, and tries again at the next.
- A written range's parts are spelled as single items are, and an integer step of 1 is left out.
- A command whose ranges would take a written line past 100,000 points starts the next line.

### Slips around a binary value
- Outside quotes, a size is believed even in an invalid line. One that's too small, as in `TABL #11a,b`,
  gets the line refused, but the lines after it are run.
- `NAME "a;TABL #215"` is a valid text, even if its last quote was meant as a binary value's first byte.
- A newline ends an unclosed quote.

### The sample daemon
- After `line_end_unknown`, it replies with the words of the problem that was found, a space, and the
  words of `line_end_unknown` in round brackets. It logs `closing: the next line can't be found`.
- For a line that never arrives whole, it replies with `error:` and one of these reasons, and logs the same
  words after `closing:`.
  - `a line is too long` comes as soon as 65,536 bytes have come with no end.
  - `the last line was cut off` comes if the input ends sooner than that.
  - `a line was left unfinished` comes when the line's time is up. That goes by when the daemon sees the
    bytes, so it also happens if the daemon was suspended past the limit.
- Any byte starts a line, even a blank. Running or answering earlier lines doesn't use up a line's time.
- Whatever line makes it close, nothing after that line is run or answered, and it exits with 1, even if the
  sender has already gone. On a socket, that's 5 seconds after the error at most, so a sender that reads
  later may lose replies. Over a pipe, it exits as soon as the error is written.
- If a read fails, it sends nothing, logs `closing:` and the system's words, and exits with 1 at once.
