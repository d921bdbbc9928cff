# Notes

## Open questions about the spec
The spec gives one example line, which looks like SCPI. Where it's silent, the library follows SCPI,
apart from the first two choices here.

- **May a keyword's number be left out?** SCPI reads `AXIS:POS 1` as `AXIS1:POS 1`. Here it's
  refused, since a forgotten digit would move the wrong motor. For the same reason `AXIS` and `AXIS#`
  clash.
- **Do units ignore case?** In SCPI they do. Here they don't, since `meV` isn't `MeV`. A tree can
  declare `MM` beside `mm`.
- **Is a keyword that isn't in the inherited branch tried from the root?** No. `AXIS1:POS 1;AXIS2:POS 2`
  is refused, and has to be written with `;:AXIS2`.
- **Does the line limit count the newline?** Yes, so it can be the size of the receiver's buffer.

## Rules that must always hold
1. If any command in my line is invalid, none of the line is run.
2. A command after a semicolon goes to the branch and the axis of the command before it, unless I
   start it with a colon.
3. The daemon is never handed a command that wasn't declared, or a value of the wrong type or outside
   its declared limits.
4. No word that I type can mean two things: a tree with clashing abbreviations is refused.
5. Written lines read back as the same commands in the same order, and each line stands alone.
6. No written line is longer than the limit.
7. No bytes from a socket can crash the daemon, and the bytes inside a binary value are only data.
