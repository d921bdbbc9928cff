// Holds `parse` to README.md's figure for its memory.
#include <stdio.h>
#include <stdlib.h>
#include <string.h>

#include "literals.h"
#include "posline.h"

#define EXPECT(condition) \
  ((condition) ? (void)0 : (printf("FAILED at line %d: %s\n", __LINE__, #condition), exit(1)))

// This and `figure` say what README.md does, so change them together.
enum { FIXED_PART = 3000000 };

static size_t figure(size_t line_size) { return 160 * line_size + FIXED_PART; }

typedef struct { char bytes[1 << 20]; size_t size; } Buffer;

static Buffer name, line;

static void add(Buffer *buffer, const char *part, size_t count) {
  size_t size = strlen(part);
  EXPECT(buffer->size + size * count <= sizeof buffer->bytes);
  for (size_t i = 0; i < count; i++, buffer->size += size) memcpy(buffer->bytes + buffer->size, part, size);
}

// Makes a tree whose one command is called `name`.
static posline_Tree tree_with(posline_ParameterList parameters) {
  static posline_IntRange ranges[1000];
  size_t count = 0;
  for (size_t i = 0; i < name.size; i++) {
    if (name.bytes[i] == '#') ranges[count++] = (posline_IntRange){.min = 1, .max = 4};
  }

  posline_Declaration declaration = {
    .name = {.data = name.bytes, .size = name.size},
    .numbers = {.data = ranges, .size = count},
    .parameters = parameters,
  };
  posline_TreeOrTreeError tree = posline_Tree_new((posline_DeclarationSlice){&declaration, 1});
  EXPECT(tree.kind == posline_TreeOrTreeError_ok);
  return tree.ok;
}

// Parses `line` in a heap with this limit, and returns how many commands it gave.
static size_t commands_within(size_t limit, const posline_Tree *tree) {
  static posline_CommandListOrLineError commands;
  posline_Heap heap = {.limit = limit};
  posline_Bytes bytes = {(const uint8_t *)line.bytes, line.size};
  if (posline_TRY(&heap, commands = posline_parse(tree, bytes)) != posline_RETURNED) {
    printf("FAILED: out of memory at %zu bytes, for a line of %zu, %.60s\n", limit, line.size, line.bytes);
    exit(1);
  }

  if (commands.kind == posline_CommandListOrLineError_failed) return 0;
  size_t count = commands.ok.size;
  EXPECT(posline_TRY(&heap, posline_drop_CommandList(&commands.ok)) == posline_RETURNED);
  return count;
}

static void test_many_short_commands(const char *declared, const char *first, const char *next) {
  name.size = line.size = 0;
  add(&name, declared, 1);
  add(&line, first, 1);
  add(&line, next, 32768);
  add(&line, "\n", 1);

  posline_Tree tree = tree_with((posline_ParameterList){0});
  EXPECT(commands_within(figure(line.size), &tree) == 32769);
  posline_drop_Tree(&tree);
}

int main(void) {
  test_many_short_commands("AXIS#:X", "AXIS1:X", ";X");
  test_many_short_commands("A#:B#:C#:D#:E#:F#:G#:H#:I#:J#:K#:L#:Z", "A1:B1:C1:D1:E1:F1:G1:H1:I1:J1:K1:L1:Z", ";Z");
}
