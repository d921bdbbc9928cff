// Reads and writes lines of instrument commands, such as `AXIS2:POS 1.5mm;VEL 3`.
import ./src/framing
import ./src/parser
import ./src/tree
import ./src/writer
