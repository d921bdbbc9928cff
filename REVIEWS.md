# Reviews

## 2027-01-08, at e6383f9
One bug, in memory use. No wrong command, wrong value or panic was found.

### Bug: `parse` can take more memory than README.md allows for
- **Input:** a tree with the one command `AXIS#:X` (axes 1 to 4, no parameters), and the valid line
  `AXIS1:X`, then `;X` 32,768 times, and a newline. That's 65,544 bytes.
- **Right answer:** it's parsed within 13.5 MB. README.md says to allow 160 times a line's size plus
  3 MB, and NOTES.md gives the same factor. A daemon chooses its buffer or its heap limit from that.
- **What happened:** inside `posline_TRY`, with a heap of that `limit`, it gave `posline_OUT_OF_MEMORY`.
  It needs about 15.3 MB. With `;X` 500,000 times and no heap, the process grew by 184 MB, where the figure
  allows 163 MB. Outside `posline_TRY`, running out of memory aborts the daemon.
- **How far it goes,** by the smallest heap limit that worked on lines of 1 to 2 MB: 188 times the size for
  `I 1;` over and over, 216 times for `A;`, and 280 times for `Z;` at the end of a path of seven
  keywords. So it depends on the tree too. The lines that passed the figure all had commands of one
  letter, and the sample daemon has none.

### Gaps for the owner to decide
README.md or NOTES.md gives each of these, and they look deliberate, but they could hurt a user. The first
five were seen with the sample daemon.

1. **A refused binary value's data can move a motor.** `SCAN:TABL # 214\nAXIS1:POS 50\n\n` is refused, and
   then axis 1 goes to 50. So it does after `SCAN:TABL #(14)` and `SCAN:TABL #11a,b`. Should every refused
   line with a `#` outside quotes cost the connection?
2. **One blank defeats the check for a binary value in a text.** `SCAN:TABL "#215"\nAXIS1:POS 50\n\n` closes
   the connection. With a space after the first quote, it gives `wrong_type`, and axis 1 goes to 50. The
   same rule lets a sender who mistypes a line with the name `"sample #15"` keep the connection.
3. **A size that's too large can swallow an order with no error.** `SCAN:TABL #214ab\nAXIS1:POS 0\n`
   replies `loaded 14 bytes`, and the move is never run. The size has to end just at a line's end.
4. **An innocent slip can cost the connection,** as `AXIS#1:POS 1` does, which is how the name is declared.
5. **A sender isn't told why a line over 64 KB was dropped.** The connection just closes, though rule 9 in
   NOTES.md says that a refused line always says what was wrong.
6. **A command that was read can be too long to write back** within the same limit. `(1000*0.5)` is written
   in 4 KB, and `(1:100000,100001)` in 589 KB, since one point over 100,000 costs a command all its
   ranges. With a smaller limit, the whole batch is refused with `over_line_limit`.
7. **`(100001*0)` is `too_large` whatever size was declared,** unlike in the ticket. That's the open
   question in NOTES.md.

Harmless, but not in NOTES.md: a form feed after a number counts as a blank, so `AXIS1:POS 2\fum` is
accepted. After a keyword it's refused.

### What was tried
All of it went through the C library, from callers that aren't committed.
- 75,000 generated lists of values, ranges and repeats, with units, odd spellings and damage, against a
  separate model in exact fractions. Each accepted list was written and read back, as were 450,000 doubles.
- Numbers with 3 million digits, exponents beyond 64 bits, the ends of the doubles and of `int64_t`, huge
  counts, and both sides of the 100,000 points.
- 3,000 batches with quotes, `#` and newlines in their texts and binary values. Each was written in the
  fewest lines of any split, cut up again by `line_size`, and read back the same.
- Lists of a million items (rising, equal, random and drifting), a million commands, and a 50 MB binary
  value. No call took over 1.3 seconds. Short lines of ranges and repeats took about 2 MB at most.
- Clashing and malformed names, an empty tree, and README.md's example. Under valgrind, using a tree after
  freeing its declarations, and commands after freeing their line and their tree.
- The sample daemon, with its own replies as input, a stalled line, a line cut short, and a full buffer.

## 2027-01-08, at a747d42
A second review, of what the first left out. One bug, in the sample daemon, and none in the library. The
code hasn't changed, so the bug and the gaps above still stand.

### Bug: over TCP, the sample daemon can close without the sender getting its refusal
- **Input:** run hosts/c/stage.c with an accepted TCP connection on loopback as its standard input and
  output, and default socket options. Send `AXIS1:POS?\n`, and read the reply. Then send these in one
  write, and read until the connection ends:
  1. 20 tables, each `SCAN:TABL #44000`, 4,000 bytes of `x`, and a newline
  2. `AXIS#1:POS 1\n`
  3. 20 more tables
- **Right answer:** `loaded 4000 bytes` 20 times, and then `error at column 5: this isn't the form of a
  command (the line is invalid, and may end inside a binary value)`. Rule 9 in NOTES.md says that a refused
  line always tells me what was wrong, even when it costs me the connection. The daemon gives just that over
  a pipe or a Unix socket.
- **What happened:** in 50 runs of 50, the sender got 16 of the `loaded` lines, no error, and then
  `ECONNRESET`. The daemon logged `closing: the next line can't be found`, so it had reached the bad line.
  The sender isn't told which line was wrong, and four lines were run that it has no reply for.
- **How far it goes:** the same happens if the bad line is a table with its space left out. It also happens
  with only short lines, if the sender is slow to read. Send `SCAN:POIN (1000*0.12345)`, 20 lines of
  `SCAN:POIN?` and the bad line, then `AXIS1:POS?` 0.1 s later, and start reading 0.1 s after that. The
  refusal was lost in 10 runs of 10. It did arrive when nothing followed the bad line, and when the 41
  lines were the first on their connection. No wrong command was run, but README.md offers this daemon as
  the one to start from.

### More gaps for the owner to decide
Each was seen. The first four are in README.md or NOTES.md, and look deliberate.

8. **A range in MATLAB's or Julia's order can load the wrong scan with no error.** Those put the step in the
   middle. `SCAN:POIN (0.5:0.5:5)`, meant as ten points, is accepted as the one point 0.5, and so is any
   such range that starts at its step, like `(1:1:10)`. Others, like `(0:0.5:5)`, are refused. Should equal
   ends be refused for numbers, or when a step is typed?
9. **Half a batch can move a motor.** With a limit of 16, `write` puts `AXIS1:VEL 20` and `AXIS1:POS 50` on
   two lines. A receiver whose top speed is 10 refuses the first, and then moves at its old speed. An
   older receiver that refuses a line for its ranges would likewise run the lines after it.
10. **A forgotten quote can get a binary value run, with no error at all.** In
    `SCAN:NAME "a;TABL #216"\nAXIS1:POS 50\n\n\n`, the value's first byte closes the text. Both lines are
    accepted, and the second is a move.
11. **A unit's name in Latin-1 aborts the process,** as `"\xb5m"` for µm does, where other bad names give
    `bad_units`. That matters if a daemon reads its declarations from a file.
12. **A very wide branch is slow.** `Tree_new` took 0.02 s for 1,000 keywords in one branch, 3.6 s for
    16,000 and 70 s for 64,000. A 64 KB line that repeats the last keyword took 0.14, 2.8 and 12 s to parse.
    The same 64,000 commands in branches of 100 made a tree in 0.2 s. No stage is likely to be that wide.
13. **The sample daemon needs a blocking socket,** and doesn't say so. Given a non-blocking one that's idle,
    it exits at once with `closing: Resource temporarily unavailable`.

### What was tried
All of it used the release build, from callers that aren't committed.
- 170,000 generated trees, valid and not, and 975,000 lines for them, many with damaged bytes, against a
  separate model. It judged every tree's problem, and every line's values or its problem, `found` and
  offset. These lines had no ranges or repeats, which the first review covered.
- Each accepted line's commands were written, some with one made invalid, and read back. Every argument was
  overwritten as soon as its call returned.
- All four rounding modes, flush-to-zero and floating-point traps in the host. No answer changed.
- README.md's recipe of a new heap for each line, on 1.2 million lines, with no leak. Running out of memory
  at each allocation of one `Tree_new`, one `parse` and one `write`. Four threads that share a tree and
  keep running out of memory, under valgrind's memcheck and helgrind.
- 4,000 short lines with 100,000 points or nearly, in search of the most memory. The worst took 2.0 MB and
  kept 1.6 MB, as README.md allows.
- A binary value of 999,999,999 bytes and one of a byte more, a batch of 2 million lines, limits of
  `INT64_MIN`, 0 and `INT64_MAX`, and null slices.
- The sample daemon on real TCP and Unix sockets, with senders that don't wait for replies, read late or
  stall. One that sent `#` a byte at a time kept a core busy, but was closed after 5 seconds.
