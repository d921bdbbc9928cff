# posline

A library for a C control daemon. It reads lines such as `AXIS2:POS 1.5mm;VEL 3` against a tree of
keywords that you declare, and returns fully named, typed commands. It also writes a batch of
commands as compact lines within a size limit. The daemon keeps the motors and the sockets.

## Build it and try it

    stet release posline.stet --lib c -o dist/c
    cc -O2 -iquote dist/c hosts/c/stage.c dist/c/libposline.a -pthread -lm -o dist/stage
    printf 'AXIS2:POS 1.5mm;VEL 3\nAXIS1:POS 2;VEL 30\nSETUP?\n' | dist/stage

The second line is refused whole, so axis 1 stays at 0:

    error at column 17: a number is out of range
    AXIS1:VEL 1;POS 0;:AXIS2:VEL 3;POS 1.5
    AXIS3:VEL 1;POS 0

A scan fits on one line, as a range. This one goes from 0 to 5 mm in steps of 10 µm:

    printf 'SCAN:POIN (0mm:5mm:10um);POIN?\n' | dist/stage

The daemon gets a plain list, and writes it back as a range:

    loaded 501 points
    SCAN:POIN (0:5:0.01)

[hosts/c/stage.c](hosts/c/stage.c) is a small daemon to start from. `sh test/hosts.sh` runs its tests
and the library's tests in C.

## Call it
dist/c/posline.h describes every type. The `TEXT` and `LIST` macros are in hosts/c/literals.h.

```c
#include <stdio.h>
#include "literals.h"
#include "posline.h"

int main(void) {
  posline_Quantity travel = {.min = -50, .max = 50, .units = LIST(posline_Unit, {TEXT("mm"), 0}, {TEXT("um"), -3})};
  posline_Declaration position = {
    .name = TEXT("AXIS#:POSition"),
    .numbers = LIST(posline_IntRange, {.min = 1, .max = 4}),
    .parameters = LIST(posline_Parameter, {.kind = posline_Parameter_number, .number = travel}),
  };
  posline_TreeOrTreeError tree = posline_Tree_new((posline_DeclarationSlice){&position, 1});
  if (tree.kind != posline_TreeOrTreeError_ok) return 1;

  const uint8_t line[] = "axis2:pos 250um";
  posline_CommandListOrLineError commands = posline_parse(&tree.ok, (posline_Bytes){line, sizeof line - 1});
  if (commands.kind != posline_CommandListOrLineError_ok) return 1;

  posline_Command move = commands.ok.data[0];  // Prints AXIS#:POSition 2 0.25
  printf("%.*s %d %g\n", (int)move.name.size, move.name.data, (int)move.numbers.data[0], move.values.data[0].number);
  posline_drop_CommandList(&commands.ok);
  posline_drop_Tree(&tree.ok);
}
```

| Function | What it does |
|-|-|
| `posline_Tree_new` | Makes a tree from declarations, or says which one is at fault. Threads can share a tree. |
| `posline_line_size` | Finds where the first line ends in what you've received. Don't search for a newline yourself, since a binary value can hold one. |
| `posline_parse` | Returns all of a line's commands, or a `problem`, its `offset`, and what was `found` there. |
| `posline_Tree_position` | Turns a command's name into the position of its declaration, to switch on. |
| `posline_write` | Returns the lines for a batch, or a problem and the command at fault. |
| `posline_Problem_message`, `posline_TreeProblem_message` | Put a problem into words. |

**Close the connection if `posline_parse` fails with `posline_Problem_line_end_unknown`,** as stage.c
does. That line is invalid and may end inside a binary value, as `SCAN:NAME "a;TABL #214` does, so
what follows mustn't be run. After any other problem, read on. Either way, tell the sender what was
`found`, which is the mistake at that offset. It's never `line_end_unknown`, and in any other refusal
it's the same as `problem`.

**Don't just `close` a socket after an error.** If the sender has sent more, that resets the connection,
and can lose the error and the replies before it. stage.c sends those, calls `shutdown` to end its own
side, and discards whatever comes until the sender hangs up, for 5 seconds at most.

**Give each line a time limit,** since the library has no clock. A stray size, as in
`AXIS1:POS 5 #3500`, makes `posline_line_size` wait for 500 more bytes. The lines that follow are taken
for those bytes, so an order to stop a motor would get no answer and no error. stage.c allows 5 seconds
from when it starts waiting for the rest of a line, however many more bytes come. Then it tells the
sender, and closes without running that line or anything after it.

Free each `ok` with its `posline_drop_` function. Failures own nothing, and no text ends in a zero
byte. The process aborts if memory runs out, if a name, a unit or a choice that C passes isn't UTF-8,
or if a `kind` or a problem isn't one of the header's, unless the call is inside `posline_TRY`.

**Limit your receive buffer,** since parsing a line, whether it's accepted or refused, can take this
many bytes of memory:

    (300 + 4 × N) × the line's size + 3,000,000

N is the size in bytes of the longest name or choice that you declared, since each command gets its own
copy of those, however briefly they were typed. In stage.c that's `AXIS#:POSition?`, so N is 15, and a
line of 65,536 bytes can take 26.6 MB. The 3 MB is for ranges and repeats, however short the line is,
and up to 1.6 MB of it stays with the commands until you free them.

If the buffer has to be large, for binary values, call `posline_parse` inside `posline_TRY`, with a new
`posline_Heap` that has a `limit`, and free the commands with the same heap. hosts/c/memory_test.c
shows how.

**Older receivers refuse ranges,** and `posline_write` uses one wherever it's shorter, so even the list
1, 2, 3 is written as `(1:3)`. Update the programs that read your lines before those that write them.

Two more limits:
- **The bytes after a damaged size are read as lines.** In `SCAN:TABL # 214`, the space leaves no size.
  That line is refused, but the connection stays open, so any commands in the data after it are run.
- **`posline_line_size` starts again on every call,** which is slow if a long line is offered a byte at
  a time. 64 KB of `#` takes about 15 seconds that way. Pass it all that you've received.

## The lines
- `POSition` is typed as `POS` or `POSITION`, in any case. `AXIS#` is typed with a number, as in `AXIS2`.
  A query, such as `AXIS#:POSition?`, has a declaration of its own.
- A line starts at the root. After a semicolon, a command starts in the branch that held the last
  keyword of the one before, or at the root if it begins with a colon.
- A common command, such as `*RST`, can go anywhere, and doesn't change the branch.
- Values follow a space, and are separated by commas. Only spaces, tabs and CR are blanks.

| Parameter | Typed as |
|-|-|
| `integer` | `-12` |
| `number` | `1.5`, `15e-1`, or with a declared unit, `1500um` or `1.5 mm`. The unit is applied for you. |
| `boolean` | `ON`, `OFF`, `1` or `0` |
| `choice` | One of the declared keywords, such as `STEP` for `STEPwise` |
| `text` | `"Fe edge"` or `'it''s'` |
| `binary` | `#15hello`: a `#`, how many digits the size has, the size, and that many bytes |
| `integers`, `numbers` | `(1,2,3)`, `(0.5mm,20um)` or `()`, and with ranges and repeats, `(1:3,4*7,10:20:5)` |

### Ranges
An item of a list may be a range, `first:last:step`. It stands for its points in order, with both ends,
so `(0.3:-0.1:0.1,7)` is 0.3, 0.2, 0.1, 0, -0.1 and 7. Each point is worked out in exact decimals, and
so is the same double as if you'd typed it.

- **The step comes last, unlike in MATLAB.** A range with a typed step and equal ends, such as
  `(0.5:0.5:5)`, is refused. Any other is taken as typed, so `(-2:1:3)` is -2 and 1.
- The step is above zero, whichever way the range runs, and the ends are a whole number of steps apart.
- For integers, `first:last` has a step of 1, and `5:5` is 5. Numbers need a step, and a unit on all
  three parts or on none, as in `(7keV:7.1keV:50eV)`.
- For numbers, the three parts have to be whole multiples of one power of ten, from 1e-100 to 1e100, and
  each smaller in size than 1e15 times that power.
- A range that breaks those rules gives `bad_range`, and an end outside the declared limits gives
  `out_of_range`.
- Every point counts toward its list's declared size, and **the ranges and repeats of one line may
  make 100,000 points in all.** The list that passes either limit gives `too_large`.
- `write` keeps each line within those 100,000 points. A command that would pass them by itself is
  written with no ranges, and so needs a far larger line limit.

### Repeats
An item of a list may be a repeat, `count*item`, with any blanks around the star. It stands for a single
value or a whole range, that many times in a row, and the daemon gets a plain list. The first of these
lines gives 365 dwell times, and the second runs a sweep three times:

    SCAN:DWEL (37*0.5,200*2,128*1.5)
    SCAN:POIN (3*0:5:0.1)

- The count is digits alone, and is at least 1. The declared limits on values don't apply to it.
- A count that isn't valid, a missing count or item, or a second star gives `bad_repeat`. An item that
  isn't valid gives the problem that it would give alone.
- Everything that a repeat makes counts toward its list's declared size, **and toward the line's 100,000
  points.** So `(100001*0)` gives `too_large`, whatever size was declared.
- `write` never uses a repeat, so a receiver that reads ranges needs no update.

[NOTES.md](NOTES.md) has the finer points.

## What's proved
A line is *well formed* if it follows the syntax in [src/grammar.stet](src/grammar.stet), which is written
separately from the code that reads lines. These hold for every tree, line and batch:

- **A line is returned whole or not at all,** with one command for each that was typed. Each is a
  declared command, whose values have the declared types and are within their limits. They're the values
  that were typed, though for a `number` that's only tested (see below).
- **Each command is the one that its implied path names,** with the axis numbers from that path.
- **Every well-formed line of valid commands is accepted,** if its ranges and repeats keep to 100,000
  points.
- **A range of integers gives just its points,** in order from one end to the other, and none beyond
  them. A range of numbers is worked out as a range of integers, as `0:0.5:0.1` is in tenths, and only
  that part of it is proved.
- **A range whose step is typed never gives just one point.**
- **A repeat gives the same values as typing its item that many times,** in order and bit for bit,
  wherever it is in its list.
- **A short line can't return an enormous list.** Its lists have at most 100,000 more items in all than
  it has bytes, whatever sizes were declared.
- **An accepted tree has no clashes.** It holds every declaration. Every spelling of a declared name
  finds that declaration and no other, and no word means two of a parameter's choices.
- **`line_size` ends a well-formed line where `parse` does,** however it arrives, and so never inside
  one of its binary values.
- **Two kinds of refused line always give `line_end_unknown`.** One is a malformed line with a `#` before
  a digit. The other has a text that may hide a binary value, as in `SCAN:NAMF "a;TABL #215"`. That means
  a text with a size as its very first bytes, or anywhere after a `;` or a `,`, which ends before that
  value would.
- **A refusal tells a malformed line from a well-formed one.** `found` is `bad_syntax` or
  `bad_keyword_number` for the first, and never `bad_syntax` for the second. It's never
  `line_end_unknown`, and `problem` is either that or the same as `found`. That it names the right
  mistake is only tested.
- **Written lines read back as the batch,** in order and bit for bit, when each is parsed alone. No
  line is over the limit.
- **`write` only refuses a command** that's invalid, is too long for a line of its own, or has a number
  that fails the check below. The length is that of `write`'s own spelling, which can be far longer than
  what was typed, as it is for `(1000*0.5)`.
- **No input makes `Tree_new`, `line_size`, `parse` or `write` panic or loop forever,** apart from the
  aborts under "Call it".

**Where the proofs stop.**
- **Numbers and units.** It isn't proved that `1500um` gives 1.5, or which spellings of a `number`, a unit
  or a range of numbers are accepted. The proofs take the library's own reading of those as right.
- **Memory and time.** No limit on either is proved, and the figures under "Call it" are only measured.
- **What a sender meant.** A missing quote that leaves a line valid, or a wrong size that leaves it well
  formed, is taken as typed. So a slip can still get a binary value's bytes run as commands.
- **Your C code.** Closing the connection after `line_end_unknown` is up to your daemon.

**Checked on every call:** `write` reads back the text of each double, and compares the bits. The proof
that lines read back rests on that check. A mismatch would be a bug in the library, and would refuse
the batch with `unwritable_number`. It reads back each range of numbers too, and would write the item
singly after a mismatch.

**Only tested:**
- What a number and its unit stand for, and that every finite double can be written. Both are compared
  with C's `strtod`.
- That only a space, a tab or a CR is a blank between a number and its unit.
- Which parts a range of numbers may have, and that it gives the same doubles as typing its points, none
  of them beyond its ends. Those are compared with `strtod` too.
- That `write` uses no repeats, and that the grammar's repeat is the one described above. Generated lists
  with repeats are compared with the same lists typed out.
- That valid trees are accepted, and that malformed names, empty ranges and bad units are refused.
- That a declared name is split at its `:` and `#`. It's proved that the parts spell the name.
- That `write` uses the fewest lines and short values, and finds the longest range at each item. A plain
  model tries every stretch.
- That the two cases of `line_end_unknown` above catch a forgotten closing quote in a refused line.
- That `line_end_unknown` is given for no other reason, and which mistake, offset or command a refusal
  reports.
- That the grammar is the syntax described above. A plain model generates trees with every kind of
  name and parameter, and lines for them, which are parsed, written and read back.
- That `parse` keeps to the figure for memory. Generated trees and lines are parsed within it, with a
  heap and without.
- The C callers, and threads and large inputs. That includes stage.c's time limits, and that a sender
  gets every reply and the reason before it's dropped, over TCP, a Unix socket and pipes.
