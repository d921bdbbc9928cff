# Notes

## Open questions about the spec
None.

## Rules that must always hold
1. If any command in my line is invalid, none of the line is run.
2. A command after a semicolon goes to the branch and the axis of the command before it, unless I
   start it with a colon.
3. The daemon is never handed a command that wasn't declared, or a value of the wrong type or outside
   its declared limits.
4. No word that I type can mean two things: a tree with clashing abbreviations is refused.
5. Written lines read back as the same commands in the same order, bit for bit, and each line stands
   alone.
6. No written line is longer than the limit.
7. No bytes from a socket can crash the daemon, and the bytes inside a binary value are only data.
8. No part of a line that was left unfinished is ever run, and its sender is told.
9. A refused line always tells me what was wrong with it, even when it costs me the connection.
10. A range gives exactly the numbers that I'd get by typing out its points, and never one beyond its
    ends.
11. A short line can't make the daemon build an enormous list, whatever sizes were declared.
12. A repeat gives the same values, bit for bit and in order, as typing its item that many times.
13. When the daemon drops my connection over a line, I first get every reply and the reason.
14. No line takes more memory to parse than README.md says.
15. Only a space, a tab or a CR ever counts as a blank.

## Other rules
Where the spec is silent, the library follows SCPI, apart from the first two rules here.

- A keyword's number can't be left out, since a forgotten digit would move the wrong motor. So
  `AXIS:POS 1` is refused, and `AXIS` and `AXIS#` clash.
- A unit's case matters, since `meV` isn't `MeV`. A tree can declare `MM` beside `mm`.
- A keyword that isn't in the inherited branch isn't tried from the root. `AXIS1:POS 1;AXIS2:POS 2` is
  refused, and has to be written with `;:AXIS2`.
- Two different keywords clash if they're in the same branch and share a spelling, long or short.
  So do two choices of one parameter.
- A keyword is a capital, then capitals, digits or `_`, and then small letters or `_`. In a command's
  name, its short spelling can't end in a digit, so `I0` is declared as `I#` with the range 0 to 0.
- Only the short and the long spelling are accepted, so `POSI` isn't.
- Every declared parameter has to be given.
- A blank line has no commands. A last semicolon is ignored, but `;;` is refused.
- CR is a blank, so a line ends in LF or CR LF, and never in CR alone.
- An integer has no point, exponent or unit. There's no hexadecimal, `MIN`, `MAX`, NaN or infinity.
- A number's declared limits may be infinite, but have to hold a finite number.
- A number becomes the nearest double, after its unit is applied, so one that's too small becomes 0.
- A unit is a power of ten of the plain number. Its name has letters, `%`, `/` or characters outside
  ASCII, and after the first of those also digits and `^`. It can't start like an exponent, as `e3` does.
- A text is UTF-8 with no LF, CR or zero byte. Its limit counts bytes.
- A binary value has at most 999,999,999 bytes. The form with no size, `#0`, is refused.
- A keyword's number that doesn't fit in an `int64_t` makes its line malformed.
- If a line has several faults, one in its syntax is reported before the first of the others.
- A name, a unit or a choice that isn't UTF-8 aborts the process, since it comes from the daemon's own
  code.
- The line limit counts the newline, so it can be the size of the receiver's buffer.
- `write` uses short spellings and no units, and keeps every bit of a number. It never splits a
  command, and returns no lines if any command is invalid or too long for a line.
- A batch that takes several lines isn't all-or-nothing at the receiver. Each of its lines is.

### Ranges in a list
- A point that's exactly zero is 0, even if it's an end that was typed as `-0`.
- Each part has to be valid by itself, so an integer's step fits in an `int64_t`, and a step of `1e999`
  gives `out_of_range`. The declared limits don't apply to the step.
- A part counts as typed, and not as it would be rounded. So `1e-999` isn't 0, and gives `bad_range`.
- Ends are compared exactly, after their units, so `1mm:1000um:5mm` and `0:-0:1` have equal ends.
- Only what ranges and repeats make counts toward a line's 100,000 points. `5:5` and `1*5` each count as
  one, `2*1:3` as six, and `5` as none.
- A part that isn't valid gives the problem that it would give alone, but an empty part or a fourth
  gives `bad_range`. The offset is the list's. Of several faults in one list, any may be reported.
- Outside a list, `1:3:1` isn't a range, and gives `wrong_type` or `unknown_unit`.
- `write` goes through a list from the left. At each item, it takes the longest stretch that one range
  gives bit for bit, however many points that makes. If the range has fewer bytes than the stretch with
  its commas, it writes the range. Otherwise it writes that one item, and tries again at the next.
- A written range's parts are spelled as single items are, and an integer step of 1 is left out.
- A command whose ranges would take a written line past 100,000 points starts the next line.

### Repeats in a list
- A count may start with zeros, and have any number of digits. One that doesn't fit in an `int64_t` is
  still a count, so it gives `too_large`.
- An item that isn't valid gives the problem that it would give alone. So `(2*"a")` and `(2*(1,2))` are
  malformed lines, as `("a")` is, and give `bad_syntax` at the byte that's at fault.
- Any other fault in a repeat gives `bad_repeat`, at the list's offset. Of several faults in one list,
  any may be reported.
- Outside a list, `2*3` isn't a repeat, and gives `wrong_type` or `unknown_unit`.

### The limits of rule 7
- An invalid line costs its sender the connection in two cases, since a guess at where a binary value
  ends could get data run. One is a malformed line with a `#` before a digit, such as `AXIS#1:POS 1`.
  The other is a refused line whose text may hide a binary value (see README.md), such as
  `SCAN:NAMF "#15"` or `SCAN:NAMF "Fe, sample #15"`.
- A line is taken as typed, so a slip that can't be seen may get data run as commands.
  `NAME "a;TABL #215"` is a valid text, even if its last quote was meant as a binary value's first byte.
  A size that's too small is believed, so the lines after `TABL #11a,b` are run, though it's refused.
  So are those after `TABL # 214` or `TABL #(14)`, which have no size.
- Outside quotes, a binary value's size is believed even in an invalid line, so `SCAN:NAME run #3500`
  swallows the next 500 bytes. The library has no clock, and leaves it to the daemon to limit that
  wait. A newline ends an unclosed quote.
- The library leaves it to the daemon to limit the work that one line causes. A line can take hundreds of
  times its size in memory, and more for what its ranges and repeats make, so a daemon needs one of
  README.md's limits, and `line_size` starts again on every call.

### The sample daemon
- `SCAN:POINts?` replies with the written line, of at most 64 KB, that would load the last list of
  points again. That list is empty at first, and a refused line leaves it as it was.
- After `line_end_unknown`, it replies with the words of the problem that was found, a space, and the
  words of `line_end_unknown` in round brackets. Then it closes.
- A line has 5 seconds to arrive whole, from when the daemon starts waiting for the rest of it. More
  bytes of that line don't restart the time, and running or answering earlier lines doesn't use it up.
- When the time is up, it replies `error: a line was left unfinished`, logs
  `closing: a line was left unfinished`, and exits with 1. That goes by when the daemon sees the bytes,
  so it also happens if the daemon was suspended past the limit.
- Whatever line makes it close, nothing after that line is run or answered. On a socket, it ends its own
  side straight after the error and the log, and discards input until the sender hangs up. It exits 5
  seconds after the error at most, so a sender that reads later than that may lose replies. Over a pipe,
  it exits as soon as the error is written.
- At any other time, it waits for a sender to take its replies, however long that is.
- A connection may be idle for ever between lines. Any byte starts a line, even a blank.
- A line of over 65,536 bytes, with its newline, gets `error: a line is too long`, as soon as that many
  have come with no end. One that's cut off sooner by the end of the input gets
  `error: the last line was cut off`. None of either is run. The daemon logs the same words after
  `closing:`, and exits with 1, even if the sender has already gone.
