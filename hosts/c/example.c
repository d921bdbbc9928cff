#include <stdio.h>

#include "literals.h"
#include "posline.h"

int main(void) {
  // Declare a tree with one command, for four axes.
  posline_Quantity travel = {.min = -50, .max = 50, .units = LIST(posline_Unit, {TEXT("mm"), 0}, {TEXT("um"), -3})};
  posline_Declaration position = {
    .name = TEXT("AXIS#:POSition"),
    .numbers = LIST(posline_IntRange, {.min = 1, .max = 4}),
    .parameters = LIST(posline_Parameter, {.kind = posline_Parameter_number, .number = travel}),
  };
  posline_TreeOrTreeError tree = posline_Tree_new((posline_DeclarationSlice){&position, 1});
  if (tree.kind != posline_TreeOrTreeError_ok) return 1;

  // Read a line.
  const uint8_t line[] = "axis2:position 250um";
  posline_CommandListOrLineError commands = posline_parse(&tree.ok, (posline_Bytes){line, sizeof line - 1});
  if (commands.kind != posline_CommandListOrLineError_ok) return 1;

  posline_Command move = commands.ok.data[0];
  printf("%.*s %d %g\n", (int)move.name.size, move.name.data, (int)move.numbers.data[0], move.values.data[0].number);

  // Write a batch of that one command, in lines of at most 80 bytes with their newlines.
  posline_LineListOrBatchError lines = posline_write(&tree.ok, (posline_CommandSlice){&move, 1}, 80);
  if (lines.kind != posline_LineListOrBatchError_ok) return 1;
  for (size_t i = 0; i < lines.ok.size; i++) fwrite(lines.ok.data[i].bytes.data, 1, lines.ok.data[i].bytes.size, stdout);

  posline_drop_LineList(&lines.ok);
  posline_drop_CommandList(&commands.ok);
  posline_drop_Tree(&tree.ok);
}
