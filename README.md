# posline

A library for a C control daemon. It reads lines such as `AXIS2:POS 1.5mm;VEL 3` against a tree of
keywords that you declare, and returns fully named, typed commands. It also writes a batch of
commands as compact lines within a size limit. The daemon keeps the motors and the sockets.

## Build it and try it

    stet release posline.stet --lib c -o dist/c
    cc -O2 -iquote dist/c hosts/c/stage.c dist/c/libposline.a -pthread -lm -o dist/stage
    printf 'AXIS2:POS 1.5mm;VEL 3\nAXIS1:POS 2;VEL 30\nSETUP?\n' | dist/stage

The second line is refused whole, so axis 1 stays at 0:

    error at column 17: a number is out of range
    AXIS1:VEL 1;POS 0;:AXIS2:VEL 3;POS 1.5
    AXIS3:VEL 1;POS 0

[hosts/c/stage.c](hosts/c/stage.c) is a small daemon to start from. `sh test/hosts.sh` runs its tests
and the library's tests in C.

## Call it
dist/c/posline.h describes every type. The `TEXT` and `LIST` macros are in hosts/c/literals.h.

```c
#include <stdio.h>
#include "literals.h"
#include "posline.h"

int main(void) {
  posline_Quantity travel = {.min = -50, .max = 50, .units = LIST(posline_Unit, {TEXT("mm"), 0}, {TEXT("um"), -3})};
  posline_Declaration position = {
    .name = TEXT("AXIS#:POSition"),
    .numbers = LIST(posline_IntRange, {.min = 1, .max = 4}),
    .parameters = LIST(posline_Parameter, {.kind = posline_Parameter_number, .number = travel}),
  };
  posline_TreeOrTreeError tree = posline_Tree_new((posline_DeclarationSlice){&position, 1});
  if (tree.kind != posline_TreeOrTreeError_ok) return 1;

  const uint8_t line[] = "axis2:pos 250um";
  posline_CommandListOrLineError commands = posline_parse(&tree.ok, (posline_Bytes){line, sizeof line - 1});
  if (commands.kind != posline_CommandListOrLineError_ok) return 1;

  posline_Command move = commands.ok.data[0];  // Prints AXIS#:POSition 2 0.25
  printf("%.*s %d %g\n", (int)move.name.size, move.name.data, (int)move.numbers.data[0], move.values.data[0].number);
  posline_drop_CommandList(&commands.ok);
  posline_drop_Tree(&tree.ok);
}
```

| Function | What it does |
|-|-|
| `posline_Tree_new` | Makes a tree from declarations, or says which one is at fault. Threads can share a tree. |
| `posline_line_size` | Finds where the first line ends in what you've received. Don't search for a newline yourself, since a binary value can hold one. |
| `posline_parse` | Returns all of a line's commands, or a problem and its offset. |
| `posline_Tree_position` | Turns a command's name into the position of its declaration, to switch on. |
| `posline_write` | Returns the lines for a batch, or a problem and the command at fault. |
| `posline_Problem_message`, `posline_TreeProblem_message` | Put a problem into words. |

**Close the connection if `posline_parse` fails with `posline_Problem_line_end_unknown`,** as stage.c
does. That line is malformed and has a `#` before a digit, as in `SCAN:NAME "a;TABL #214`, so what
follows may be the rest of a binary value, and mustn't be run. After any other problem, read on.

Free each `ok` with its `posline_drop_` function. Failures own nothing, and no text ends in a zero
byte. The process aborts if memory runs out, or if a name, a unit or a choice that C passes isn't
UTF-8, unless the call is inside `posline_TRY`. Parsing can take over 100 times a line's size in memory,
so limit your receive buffer.

## The lines
- `POSition` is typed as `POS` or `POSITION`, in any case. `AXIS#` is typed with a number, as in `AXIS2`.
  A query, such as `AXIS#:POSition?`, has a declaration of its own.
- A line starts at the root. After a semicolon, a command starts in the branch that held the last
  keyword of the one before, or at the root if it begins with a colon.
- A common command, such as `*RST`, can go anywhere, and doesn't change the branch.
- Values follow a space, and are separated by commas.

| Parameter | Typed as |
|-|-|
| `integer` | `-12` |
| `number` | `1.5`, `15e-1`, or with a declared unit, `1500um` or `1.5 mm`. The unit is applied for you. |
| `boolean` | `ON`, `OFF`, `1` or `0` |
| `choice` | One of the declared keywords, such as `STEP` for `STEPwise` |
| `text` | `"Fe edge"` or `'it''s'` |
| `binary` | `#15hello`: a `#`, how many digits the size has, the size, and that many bytes |
| `integers`, `numbers` | `(1,2,3)`, `(0.5mm,20um)` or `()` |

[NOTES.md](NOTES.md) has the finer points.

## What's proved
- **A line is returned whole or not at all,** with one command for each that it was split into. Each
  is a declared command, with keyword numbers and values of the declared types and within their limits.
- **Each command is the one that its implied path names,** with the axis numbers from that path.
- **An accepted tree has no clashes.** It holds every declaration. Every spelling of a declared name
  finds that declaration and no other, and no word means two of a parameter's choices.
- **No bytes make `parse` or `line_size` panic or loop forever,** as long as memory lasts.
- **No written line is over the limit.**

**Checked on every call:** before `write` returns, it finds each line's end, parses each line alone,
and compares the commands with the batch. It's proved that no lines are returned without passing that
check. A mismatch would be a bug in the library, and would abort the call.

**Only tested:** which spellings a keyword has, how names and lines are split, what value a number,
a unit or other typed text stands for, and where a line ends in a stream. So is that valid trees,
lines and batches are accepted, that `write` uses the fewest lines, which problem is reported, and the
C callers. Trees and branches are compared with a plain model, and batches are generated.
