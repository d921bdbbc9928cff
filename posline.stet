// Reads and writes lines of instrument commands, such as `AXIS2:POS 1.5mm;VEL 3`.

// Lines come from a socket, and a panic would take the daemon down with it.
must only panic explicitly

import ./src/framing
import ./src/parser
import ./src/tree
import ./src/writer
