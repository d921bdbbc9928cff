# posline

posline is a library for a C program that controls instruments, such as the daemon that moves an X-ray
laboratory's sample stages. It reads the lines that scientists type, checks them, and returns fully
named, typed commands. It also writes a batch of commands as compact lines within a size limit. Your
daemon keeps the motors and the sockets.

A **tree** is the set of commands that your daemon declares. Each command's name is a path of keywords,
such as `AXIS#:POSition`, and names that start alike share a branch. A declaration also gives the type
and the limits of each value that the command takes.

A **line** is what a sender types: commands with semicolons between them, and then LF or CR LF.
`AXIS2:POS 1.5mm;VEL 3` sets the position of axis 2, and then its velocity, since `VEL` stays in the
branch `AXIS2`. If any command in a line is invalid, the whole line is refused.

## Build it and try it
You need `stet` and a C compiler. Run these commands in this folder. The first builds the library, and the
second builds a sample daemon, [hosts/c/stage.c](hosts/c/stage.c), which you can copy to start your own.

    $ stet release posline.stet --lib c -o dist/c
    $ cc -O2 -iquote dist/c hosts/c/stage.c dist/c/libposline.a -pthread -lm -o dist/stage

The daemon reads lines from its standard input, and replies on its standard output. Here the second line
is refused whole, because 30 is too fast, so axis 1 stays at 0:

    $ printf 'AXIS2:POS 1.5mm;VEL 3\nAXIS1:POS 2;VEL 30\nSETUP?\n' | dist/stage
    error at column 17: a number is out of range
    AXIS1:VEL 1;POS 0;:AXIS2:VEL 3;POS 1.5
    AXIS3:VEL 1;POS 0

A scan fits on one line, as a range. This one goes from 0 to 5 mm in steps of 10 µm. The daemon gets a
plain list, and writes it back as a range:

    $ printf 'SCAN:POIN (0mm:5mm:10um);POIN?\n' | dist/stage
    loaded 501 points
    SCAN:POIN (0:5:0.01)

`stet prove` checks the proofs, and `stet test --scripts` runs all of the tests, including those in C.

### The sample daemon's commands and limits
It has the axes 1 to 3. Each starts at position 0, with a velocity of 1. A number with no unit is in
`mm`, or in `mm/s` for a velocity.

| Command | What it takes | What it replies |
|-|-|-|
| `AXIS#:POSition` | A number from -50 to 50, in `mm` or `um` | Nothing |
| `AXIS#:POSition?` | Nothing | The position, in mm |
| `AXIS#:VELocity` | A number from 0.001 to 10, in `mm/s` or `um/s` | Nothing |
| `SCAN:POINts` | A list of up to 1,000 positions | `loaded N points` |
| `SCAN:POINts?` | Nothing | The line that would load the last list again, which is empty at first |
| `SCAN:TABLe` | A binary value of up to 4,096 bytes | `loaded N bytes` |
| `SETup?` | Nothing | Lines of up to 48 bytes that would restore every axis |

- A line may have 65,536 bytes with its newline, and has 5 seconds to arrive whole. If it's longer, is
  late or is cut off by the end of the input, the daemon sends an error, logs it and exits with 1.
- A connection may be idle for ever between lines. The daemon also waits for ever for a sender to take
  its replies, except while it's closing.
- **It needs a blocking socket.** Given a non-blocking one that's idle, it exits at once with
  `closing: Resource temporarily unavailable`.

## How to type a line
- `POSition` is typed as `POS` or `POSITION`, in any case, and in no other way. `AXIS#` is typed with a
  number, as in `AXIS2`. A query, such as `AXIS#:POSition?`, has a declaration of its own.
- A line starts at the root. After a semicolon, a command starts in the branch that held the last
  keyword of the one before, or at the root if it begins with a colon.
- A common command is one that you declare with a star, such as `*RST`. It can go anywhere,
  and doesn't change the branch.
- Values follow a space, and are separated by commas. Only spaces, tabs and CR are blanks.

| Parameter | Typed as |
|-|-|
| `integer` | `-12` |
| `number` | `1.5`, `15e-1`, or with a declared unit, `1500um` or `1.5 mm`. The unit is applied for you. |
| `boolean` | `ON`, `OFF`, `1` or `0` |
| `choice` | One of the declared keywords, such as `STEP` for `STEPwise` |
| `text` | `"Fe edge"` or `'it''s'` |
| `binary` | `#15hello`: a `#`, how many digits the size has, the size, and that many bytes |
| `integers`, `numbers` | `(1,2,3)`, `(0.5mm,20um)` or `()`, and with ranges and repeats, `(1:3,4*7,10:20:5)` |

### Ranges
An item of a list may be a range, `first:last:step`. It stands for its points in order, with both ends,
so `(0.3:-0.1:0.1,7)` is 0.3, 0.2, 0.1, 0, -0.1 and 7. Each point is worked out in exact decimals, and
so is the same double as if you'd typed it.

- **The step comes last, unlike in MATLAB.** A range with a typed step and equal ends, such as
  `(0.5:0.5:5)`, is refused. Any other is taken as typed, so `(-2:1:3)` is -2 and 1.
- The step is above zero, whichever way the range runs, and the ends are a whole number of steps apart.
- For integers, `first:last` has a step of 1, and `5:5` is 5. Numbers need a step, and a unit on all
  three parts or on none, as in `(0mm:1mm:250um)`.
- For numbers, the three parts have to be whole multiples of one power of ten, from 1e-100 to 1e100, and
  each smaller in size than 1e15 times that power.
- A range that breaks those rules gives `bad_range`, and an end outside the declared limits gives
  `out_of_range`.
- Every point counts toward its list's declared size, and **the ranges and repeats of one line may
  make 100,000 points in all.** The list that passes either limit gives `too_large`.
- `write` keeps each line within those 100,000 points. A command that would pass them by itself is
  written with no ranges, and so needs a far larger line limit.

### Repeats
An item of a list may be a repeat, `count*item`, with any blanks around the star. It stands for a single
value or a whole range, that many times in a row, and the daemon gets a plain list. The first of these
lines repeats three positions, and the second runs a sweep three times:

    $ printf 'SCAN:POIN (37*0.5,200*2,128*1.5)\nSCAN:POIN (3*0:5:0.1)\n' | dist/stage
    loaded 365 points
    loaded 153 points

- The count is digits alone, and is at least 1. The declared limits on values don't apply to it.
- A count that isn't valid, a missing count or item, or a second star gives `bad_repeat`. An item that
  isn't valid gives the problem that it would give alone.
- Everything that a repeat makes counts toward its list's declared size, **and toward the line's 100,000
  points.** So `(100001*0)` gives `too_large`, whatever size was declared.
- `write` never uses a repeat, so a receiver that reads ranges needs no update.

[NOTES.md](NOTES.md) has the finer points.

## Call it from C
This program is [hosts/c/example.c](hosts/c/example.c). It declares a tree, reads a line, and writes its
command back. The `TEXT` and `LIST` macros are in hosts/c/literals.h, and dist/c/posline.h describes
every type.

```c
#include <stdio.h>

#include "literals.h"
#include "posline.h"

int main(void) {
  // Declare a tree with one command, for four axes.
  posline_Quantity travel = {.min = -50, .max = 50, .units = LIST(posline_Unit, {TEXT("mm"), 0}, {TEXT("um"), -3})};
  posline_Declaration position = {
    .name = TEXT("AXIS#:POSition"),
    .numbers = LIST(posline_IntRange, {.min = 1, .max = 4}),
    .parameters = LIST(posline_Parameter, {.kind = posline_Parameter_number, .number = travel}),
  };
  posline_TreeOrTreeError tree = posline_Tree_new((posline_DeclarationSlice){&position, 1});
  if (tree.kind != posline_TreeOrTreeError_ok) return 1;

  // Read a line.
  const uint8_t line[] = "axis2:position 250um";
  posline_CommandListOrLineError commands = posline_parse(&tree.ok, (posline_Bytes){line, sizeof line - 1});
  if (commands.kind != posline_CommandListOrLineError_ok) return 1;

  posline_Command move = commands.ok.data[0];
  printf("%.*s %d %g\n", (int)move.name.size, move.name.data, (int)move.numbers.data[0], move.values.data[0].number);

  // Write a batch of that one command, in lines of at most 80 bytes with their newlines.
  posline_LineListOrBatchError lines = posline_write(&tree.ok, (posline_CommandSlice){&move, 1}, 80);
  if (lines.kind != posline_LineListOrBatchError_ok) return 1;
  for (size_t i = 0; i < lines.ok.size; i++) fwrite(lines.ok.data[i].bytes.data, 1, lines.ok.data[i].bytes.size, stdout);

  posline_drop_LineList(&lines.ok);
  posline_drop_CommandList(&commands.ok);
  posline_drop_Tree(&tree.ok);
}
```

    $ cc -O2 -iquote dist/c hosts/c/example.c dist/c/libposline.a -pthread -lm -o dist/example
    $ dist/example
    AXIS#:POSition 2 0.25
    AXIS2:POS 0.25

| Function | What it does |
|-|-|
| `posline_Tree_new` | Makes a tree from declarations, or says which one is at fault. Threads can share a tree. |
| `posline_line_size` | Finds where the first line ends in what you've received. Don't search for a newline yourself, since a binary value can hold one. |
| `posline_parse` | Returns all of a line's commands, or a `problem`, its `offset`, and what was `found` there. |
| `posline_Tree_position` | Turns a command's name into the position of its declaration, to switch on. |
| `posline_write` | Returns the lines for a batch, or a problem and the command at fault. |
| `posline_Problem_message`, `posline_TreeProblem_message` | Put a problem into words. |

Free each `ok` with its `posline_drop_` function. Failures own nothing, and no text ends in a zero
byte. The process aborts if memory runs out, if a name, a unit or a choice that C passes isn't UTF-8,
or if a `kind` or a problem isn't one of the header's, unless the call is inside `posline_TRY`.

## Warnings for your own daemon
**Close the connection if `posline_parse` fails with `posline_Problem_line_end_unknown`,** as stage.c
does. That line is invalid and may end inside a binary value, as `SCAN:NAME "a;TABL #214` does, so
what follows mustn't be run. After any other problem, read on. Either way, tell the sender what was
`found`, which is the mistake at that offset. It's never `line_end_unknown`, and in any other refusal
it's the same as `problem`.

Two kinds of refused line cost the connection in this way:
- The line is malformed, and has a `#` before a digit, as `AXIS#1:POS 1` does.
- The line has a text that may hide a binary value, as `SCAN:NAMF "a;TABL #215"` does. That means a
  text with a size as its very first bytes, or anywhere after a `;` or a `,`, which ends before that
  value would.

**Don't just `close` a socket after an error.** If the sender has sent more, that resets the connection,
and can lose the error and the replies before it. stage.c sends those, calls `shutdown` to end its own
side, and discards whatever comes until the sender hangs up, for 5 seconds at most.

**Give each line a time limit,** since the library has no clock. A stray size, as in
`AXIS1:POS 5 #3500`, makes `posline_line_size` wait for 500 more bytes. The lines that follow are taken
for those bytes, so an order to stop a motor would get no answer and no error. stage.c allows 5 seconds
from when it starts waiting for the rest of a line, however many more bytes come. Then it tells the
sender, and closes without running that line or anything after it.

**Limit your receive buffer,** since parsing a line, whether it's accepted or refused, can take this
many bytes of memory:

    (300 + 4 × N) × the line's size + 3,000,000

N is the size in bytes of the longest name or choice that you declared, since each command gets its own
copy of those, however briefly they were typed. In stage.c that's `AXIS#:POSition?`, so N is 15, and a
line of 65,536 bytes can take 26.6 MB. The 3 MB is for ranges and repeats, however short the line is,
and up to 1.6 MB of it stays with the commands until you free them.

If the buffer has to be large, for binary values, call `posline_parse` inside `posline_TRY`, with a new
`posline_Heap` that has a `limit`, and free the commands with the same heap. hosts/c/memory_test.c
shows how.

**Older receivers refuse ranges,** and `posline_write` uses one wherever it's shorter, so even the list
1, 2, 3 is written as `(1:3)`. Update the programs that read your lines before those that write them.

**The bytes after a damaged size are read as lines.** In `SCAN:TABL # 214`, the space leaves no size.
`SCAN:TABL #(14)` has none either. Such a line is refused, but the connection stays open, so any commands
in the data after it are run.

**`posline_line_size` starts again on every call,** which is slow if a long line is offered a byte at a
time. 64 KB of `#` takes about 15 seconds that way. Pass it all that you've received.

**A branch of thousands of keywords is slow.** With 16,000 keywords in one branch, making the tree took
3.6 seconds, and parsing a line of 64 KB took 2.8. With 1,000, those took 0.02 and 0.14 seconds. Spread
a large tree over smaller branches.

## What's proved
Stet's prover shows that the statements in this section hold for every tree, line and batch. A line is
*well formed* if it follows the syntax in [src/grammar.stet](src/grammar.stet), which is written
separately from the code that reads lines.

**A line is returned whole or not at all,** with one command for each that was typed. Each is the declared
command that its path names, with the axis numbers from that path. Its values have the declared types, and
are within their limits. They're also the values that were typed, though for a `number` that's only
tested. Every well-formed line of valid commands is accepted, if its ranges and repeats keep to 100,000
points.

**Ranges of integers and repeats give just what they stand for.** A range of integers gives its points in
order from one end to the other, and none beyond them. A range of numbers is worked out as a range of
integers, as `0:0.5:0.1` is in tenths, and only that part of it is proved. A range whose step is typed
never gives just one point. A repeat gives the same values as typing its item that many times, in order
and bit for bit, wherever it is in its list.

**A short line can't return an enormous list.** Its lists have at most 100,000 more items in all than it
has bytes, whatever sizes were declared.

**An accepted tree has no clashes.** It holds every declaration. Every spelling of a declared name finds
that declaration and no other, and no word means two of a parameter's choices.

**`line_size` ends a well-formed line where `parse` does,** however the line arrives, and so never inside
one of its binary values. The two kinds of refused line that are listed under "Warnings for your own
daemon" always give `line_end_unknown`.

**A refusal tells a malformed line from a well-formed one.** `found` is `bad_syntax` or
`bad_keyword_number` for the first, and is never `bad_syntax` for the second. It's never
`line_end_unknown`, and `problem` is either that or the same as `found`.

**Written lines read back as the batch,** in order and bit for bit, when each is parsed alone. No line is
over the limit. `write` only refuses a command that's invalid, is too long for a line of its own, or has
a number that fails the check below. The length is that of `write`'s own spelling, which can be far longer
than what was typed, as it is for `(1000*0.5)`.

**No input makes `Tree_new`, `line_size`, `parse` or `write` panic or loop forever,** apart from the
aborts under "Call it from C".

## What's checked on every call
`write` reads back the text of each double, and compares the bits. The proof that lines read back rests on
that check. A mismatch would be a bug in the library, and would refuse the batch with
`unwritable_number`. It reads back each range of numbers too, and would write the item singly after a
mismatch.

## What's only tested
**Numbers and units.** It isn't proved that `1500um` gives 1.5, or which spellings of a `number`, a unit or
a range of numbers are accepted. The proofs take the library's own reading of those as right. Tests use C's
`strtod` to check what a number and its unit stand for, that every finite double can be written, and that a
range gives the same doubles as typing its points, with none beyond its ends. Other tests check which parts
a range may have, and which blanks may come before a unit.

**The syntax.** Tests check that the grammar is the syntax described above. They generate trees with every
kind of name and parameter, and lines for them, which are parsed, written and read back. They also compare
lists that have repeats with the same lists typed out.

**Trees.** Tests check that valid trees are accepted, and that malformed names, empty ranges and bad units
are refused. The parts of a declared name are proved to spell that name, but it's only tested that the name
is split at its `:` and `#`.

**Refusals.** Tests check which mistake, offset or command a refusal reports. They also check that the two
cases of `line_end_unknown` catch a forgotten closing quote in a refused line, and that it's given for no
other reason.

**Short lines.** Tests check that `write` uses the fewest lines, short values and no repeats, and that it
finds the longest range at each item.

**Memory and time.** No limit on either is proved, and the figures on this page are only measured. Tests
parse generated trees and lines within the figure for memory, with a heap and without.

**The C side.** Tests cover calls from C, threads, large inputs and this page's examples. They check the
sample daemon's time limits, and that a sender gets every reply and the reason before it's dropped, over
TCP, a Unix socket and pipes.

## What nothing here can check
The library can't tell what a sender meant. A missing quote that leaves a line valid, or a wrong size that
leaves it well formed, is taken as typed. So a slip can still get a binary value's bytes run as commands.

Nor can it check your C code. Closing the connection after `line_end_unknown` is up to your daemon.
