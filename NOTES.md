# Notes

## Open questions about the spec
The spec gives one example line, which looks like SCPI. Where it's silent, the library follows SCPI,
apart from the first two choices here.

- **May a keyword's number be left out?** SCPI reads `AXIS:POS 1` as `AXIS1:POS 1`. Here it's
  refused, since a forgotten digit would move the wrong motor. For the same reason `AXIS` and `AXIS#`
  clash.
- **Do units ignore case?** In SCPI they do. Here they don't, since `meV` isn't `MeV`. A tree can
  declare `MM` beside `mm`.
- **Is a keyword that isn't in the inherited branch tried from the root?** No. `AXIS1:POS 1;AXIS2:POS 2`
  is refused, and has to be written with `;:AXIS2`.
- **Does the line limit count the newline?** Yes, so it can be the size of the receiver's buffer.
- **May an invalid line cost the sender its connection?** Yes, in two cases, since a guess at where a
  binary value ends could break rule 7. One is a malformed line with a `#` before a digit, such as
  `AXIS#1:POS 1`. The other is a refused line whose text may hide a binary value (see README.md), such
  as `SCAN:NAMF "#15"` or `SCAN:NAMF "Fe, sample #15"`. The alternative is to read on, and risk
  running data.
- **May a slip that can't be seen get data run as commands?** Yes, since a line is taken as typed.
  `NAME "a;TABL #215"` is a valid text, even if its last quote was meant as a binary value's first byte.
  A size that's too small is believed, so the lines after `TABL #11a,b` are run, though it's refused.
  So are those after `TABL # 214` or `TABL #(14)`, which have no size. Closing the connection after
  every refusal would stop these three, but not a slip that leaves its line valid.
- **May a size in an invalid line swallow the lines after it?** Yes. `SCAN:NAME run #3500`, with no
  quotes, waits for 500 more bytes, so a `STOP` that's sent next is neither run nor answered. The library
  has no clock, so a daemon has to limit that wait, as stage.c does.
- **Should the library limit the work that one line causes?** It doesn't, and leaves that to the daemon.
  A line can take 160 times its size in memory, so rule 7 needs one of README.md's limits. `line_size`
  starts again on each call, so 64 KB of `#` that arrives a byte at a time takes 15 s of CPU. The
  alternatives are a limit on a line's commands, and a `line_size` that resumes. Both change the C API.
- **Should a name, a unit or a choice that isn't UTF-8 be refused?** It aborts the process, since it
  comes from the daemon's own code. Refusing it would mean passing each as bytes, as a text value is.

## Rules that must always hold
1. If any command in my line is invalid, none of the line is run.
2. A command after a semicolon goes to the branch and the axis of the command before it, unless I
   start it with a colon.
3. The daemon is never handed a command that wasn't declared, or a value of the wrong type or outside
   its declared limits.
4. No word that I type can mean two things: a tree with clashing abbreviations is refused.
5. Written lines read back as the same commands in the same order, and each line stands alone.
6. No written line is longer than the limit.
7. No bytes from a socket can crash the daemon, and the bytes inside a binary value are only data.
8. No part of a line that was left unfinished is ever run, and its sender is told.
9. A refused line always tells me what was wrong with it, even when it costs me the connection.

## Other rules
- Two different keywords clash if they're in the same branch and share a spelling, long or short.
  So do two choices of one parameter.
- A keyword is a capital, then capitals, digits or `_`, and then small letters or `_`. In a command's
  name, its short spelling can't end in a digit, so `I0` is declared as `I#` with the range 0 to 0.
- Only the short and the long spelling are accepted, so `POSI` isn't.
- Every declared parameter has to be given.
- A blank line has no commands. A last semicolon is ignored, but `;;` is refused.
- Spaces, tabs and CR are blanks, so a line ends in LF or CR LF, and never in CR alone.
- An integer has no point, exponent or unit. There's no hexadecimal, `MIN`, `MAX`, NaN or infinity.
- A range of numbers may have an infinite end, but has to hold a finite number.
- A number becomes the nearest double, after its unit is applied, so one that's too small becomes 0.
- A unit is a power of ten of the plain number. Its name has letters, `%`, `/` or characters outside
  ASCII, and after the first of those also digits and `^`. It can't start like an exponent, as `e3` does.
- A text is UTF-8 with no LF, CR or zero byte. Its limit counts bytes.
- A binary value has at most 999,999,999 bytes. The form with no size, `#0`, is refused.
- Outside quotes, a binary value's size is believed even in an invalid line. A newline ends an
  unclosed quote.
- A keyword's number that doesn't fit in an `int64_t` makes its line malformed.
- If a line has several faults, one in its syntax is reported before the first of the others.
- `write` uses short spellings and no units, and keeps every bit of a number. It never splits a
  command, and returns no lines if any command is invalid or too long for a line.
- A batch that takes several lines isn't all-or-nothing at the receiver. Each of its lines is.

### The sample daemon
- After `line_end_unknown`, it replies with the words of the problem that was found, a space, and the
  words of `line_end_unknown` in round brackets. Then it closes.
- A line has 5 seconds to arrive whole, from when the daemon starts waiting for the rest of it. More
  bytes of that line don't restart the time, and running or answering earlier lines doesn't use it up.
- When the time is up, it replies `error: a line was left unfinished`, logs
  `closing: a line was left unfinished`, and exits with 1. That goes by when the daemon sees the bytes,
  so it also happens if the daemon was suspended past the limit.
- A connection may be idle for ever between lines. Any byte starts a line, even a blank.
- If the sender hangs up inside a line, or a line fills the 64 KB buffer, none of it is run. The sender
  is told only by the connection's closing, and the reason is logged.
