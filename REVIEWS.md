# Reviews

## 2027-01-08, at e6383f9
One bug, in memory use. No wrong command, wrong value or panic was found.

### Bug: `parse` can take more memory than README.md allows for
- **Input:** a tree with the one command `AXIS#:X` (axes 1 to 4, no parameters), and the valid line
  `AXIS1:X`, then `;X` 32,768 times, and a newline. That's 65,544 bytes.
- **Right answer:** it's parsed within 13.5 MB. README.md says to allow 160 times a line's size plus
  3 MB, and NOTES.md gives the same factor. A daemon chooses its buffer or its heap limit from that.
- **What happened:** inside `posline_TRY`, with a heap of that `limit`, it gave `posline_OUT_OF_MEMORY`.
  It needs about 15.3 MB. With `;X` 500,000 times and no heap, the process grew by 184 MB, where the figure
  allows 163 MB. Outside `posline_TRY`, running out of memory aborts the daemon.
- **How far it goes,** by the smallest heap limit that worked on lines of 1 to 2 MB: 188 times the size for
  `I 1;` over and over, 216 times for `A;`, and 280 times for `Z;` at the end of a path of seven
  keywords. So it depends on the tree too. The lines that passed the figure all had commands of one
  letter, and the sample daemon has none.

### Gaps for the owner to decide
README.md or NOTES.md gives each of these, and they look deliberate, but they could hurt a user. The first
five were seen with the sample daemon.

1. **A refused binary value's data can move a motor.** `SCAN:TABL # 214\nAXIS1:POS 50\n\n` is refused, and
   then axis 1 goes to 50. So it does after `SCAN:TABL #(14)` and `SCAN:TABL #11a,b`. Should every refused
   line with a `#` outside quotes cost the connection?
2. **One blank defeats the check for a binary value in a text.** `SCAN:TABL "#215"\nAXIS1:POS 50\n\n` closes
   the connection. With a space after the first quote, it gives `wrong_type`, and axis 1 goes to 50. The
   same rule lets a sender who mistypes a line with the name `"sample #15"` keep the connection.
3. **A size that's too large can swallow an order with no error.** `SCAN:TABL #214ab\nAXIS1:POS 0\n`
   replies `loaded 14 bytes`, and the move is never run. The size has to end just at a line's end.
4. **An innocent slip can cost the connection,** as `AXIS#1:POS 1` does, which is how the name is declared.
5. **A sender isn't told why a line over 64 KB was dropped.** The connection just closes, though rule 9 in
   NOTES.md says that a refused line always says what was wrong.
6. **A command that was read can be too long to write back** within the same limit. `(1000*0.5)` is written
   in 4 KB, and `(1:100000,100001)` in 589 KB, since one point over 100,000 costs a command all its
   ranges. With a smaller limit, the whole batch is refused with `over_line_limit`.
7. **`(100001*0)` is `too_large` whatever size was declared,** unlike in the ticket. That's the open
   question in NOTES.md.

Harmless, but not in NOTES.md: a form feed after a number counts as a blank, so `AXIS1:POS 2\fum` is
accepted. After a keyword it's refused.

### What was tried
All of it went through the C library, from callers that aren't committed.
- 75,000 generated lists of values, ranges and repeats, with units, odd spellings and damage, against a
  separate model in exact fractions. Each accepted list was written and read back, as were 450,000 doubles.
- Numbers with 3 million digits, exponents beyond 64 bits, the ends of the doubles and of `int64_t`, huge
  counts, and both sides of the 100,000 points.
- 3,000 batches with quotes, `#` and newlines in their texts and binary values. Each was written in the
  fewest lines of any split, cut up again by `line_size`, and read back the same.
- Lists of a million items (rising, equal, random and drifting), a million commands, and a 50 MB binary
  value. No call took over 1.3 seconds. Short lines of ranges and repeats took about 2 MB at most.
- Clashing and malformed names, an empty tree, and README.md's example. Under valgrind, using a tree after
  freeing its declarations, and commands after freeing their line and their tree.
- The sample daemon, with its own replies as input, a stalled line, a line cut short, and a full buffer.
