// Tests the memory that `parse` takes: README.md's figure, and a heap's limit.
#include <stdio.h>
#include <stdlib.h>
#include <string.h>

#include "literals.h"
#include "posline.h"
#include "test_tree.h"
#include "testing.h"

// A drawn tree has one command, with this name and at most this choice.
static Buffer name, choice, line;

// This and `figure` say what README.md does, so change them together.
enum { FIXED_PART = 3000000 };

static size_t figure(void) {
  size_t longest = name.size > choice.size ? name.size : choice.size;
  return (300 + 4 * longest) * line.size + FIXED_PART;
}

// Enough for a short line that makes no points.
enum { TINY = 10000 };

// Makes a tree whose one command is called `name`.
static posline_Tree tree_with(posline_ParameterList parameters) {
  static posline_IntRange ranges[1000];
  size_t count = 0;
  for (size_t i = 0; i < name.size; i++) {
    if (name.bytes[i] == '#') ranges[count++] = (posline_IntRange){.min = 1, .max = 4};
  }

  posline_Declaration declaration = {
    .name = {.data = name.bytes, .size = name.size},
    .numbers = {.data = ranges, .size = count},
    .parameters = parameters,
  };
  posline_TreeOrTreeError tree = posline_Tree_new((posline_DeclarationSlice){&declaration, 1});
  EXPECT(tree.kind == posline_TreeOrTreeError_ok);
  return tree.ok;
}

// What a parse gave. `problem` is only set for a line that was refused, which has no commands.
typedef struct { bool is_accepted; size_t command_count; posline_Problem problem; } Outcome;

// Parses in a heap with this limit, which has to be enough.
static Outcome parse_within(size_t limit, const posline_Tree *tree, posline_Bytes bytes) {
  static posline_CommandListOrLineError commands;
  posline_Heap heap = {.limit = limit};
  if (posline_TRY(&heap, commands = posline_parse(tree, bytes)) != posline_RETURNED) {
    printf("FAILED: out of memory at %zu bytes, for a line of %zu, %.60s\n", limit, bytes.size, bytes.data);
    exit(1);
  }

  if (commands.kind == posline_CommandListOrLineError_failed) return (Outcome){.problem = commands.failed.problem};
  Outcome outcome = {.is_accepted = true, .command_count = commands.ok.size};
  EXPECT(posline_TRY(&heap, posline_drop_CommandList(&commands.ok)) == posline_RETURNED);
  return outcome;
}

static posline_Bytes line_bytes(void) { return (posline_Bytes){(const uint8_t *)line.bytes, line.size}; }

static size_t commands_within(size_t limit, const posline_Tree *tree) {
  return parse_within(limit, tree, line_bytes()).command_count;
}

static void test_many_short_commands(const char *declared, const char *first, const char *next) {
  name.size = choice.size = line.size = 0;
  add(&name, declared, 1);
  add(&line, first, 1);
  add(&line, next, 32768);
  add(&line, "\n", 1);

  posline_Tree tree = tree_with((posline_ParameterList){0});
  EXPECT(commands_within(figure(), &tree) == 32769);
  posline_drop_Tree(&tree);
}

// An allocator that's as wasteful as a usual malloc can be. Each block has a header, is rounded up, and
// moves whenever it's resized.
enum { HEADER = 16 };

static size_t held, most_held;

static size_t cost_of(size_t size) { return HEADER + (size + 15) / 16 * 16; }

static size_t *header_of(void *block) { return (size_t *)((char *)block - HEADER); }

static void *allocate(size_t size) {
  size_t *header = calloc(1, HEADER + size);
  EXPECT(header);
  held += cost_of(*header = size);
  if (held > most_held) most_held = held;
  return (char *)header + HEADER;
}

static void release(void *block) {
  if (!block) return;
  held -= cost_of(*header_of(block));
  free(header_of(block));
}

static void *resize(void *block, size_t size) {
  void *moved = allocate(size);
  if (block) memcpy(moved, block, size < *header_of(block) ? size : *header_of(block));
  release(block);
  return moved;
}

// Returns the most memory that parsing `line` holds at once, with no heap.
static size_t peak_memory(const posline_Tree *tree) {
  size_t before = most_held = held;
  posline_CommandListOrLineError commands = posline_parse(tree, line_bytes());
  if (commands.kind == posline_CommandListOrLineError_ok) posline_drop_CommandList(&commands.ok);
  return most_held - before;
}

// Returns 0, or a number from 1 up to 2 to the `power`. A list of one more than that has just doubled.
static size_t awkward_count(int power) { return below(3) == 0 ? 0 : (size_t)1 << below(power + 1); }

#define INTEGERS {.kind = posline_Parameter_integers, .integers = {{0, INT64_MAX}, UINT32_MAX}}
#define QUANTITY {.min = 0, .max = 1e9, .units = LIST(posline_Unit, {TEXT("m"), 1})}
#define POINTS {.kind = posline_Parameter_numbers, .numbers = {QUANTITY, UINT32_MAX}}

// Each kind of parameter, with the shortest ways to type a value. The one choice is `choice`.
static const struct Kind { posline_Parameter parameter; const char *typed; } kinds[] = {
  {{.kind = posline_Parameter_integer, .integer = {0, 9}}, "1"},
  {{.kind = posline_Parameter_number, .number = QUANTITY}, "1m"},
  {{.kind = posline_Parameter_boolean}, "1"},
  {{.kind = posline_Parameter_choice}, "C"},
  {{.kind = posline_Parameter_text, .text = 9}, "'a'"},
  {{.kind = posline_Parameter_binary, .binary = 9}, "#11a"},
  {INTEGERS, "()"},
  {INTEGERS, "(1)"},
  {POINTS, "(1,1,1,1,1)"},
  {INTEGERS, "(1:9,1)"},
  {POINTS, "(2*1:4:1,1)"},
};

// Floods of these make a line invalid, at each stage of reading it.
static const char *const floods[] = {";B", ":A", ",1", ",(1)", ",''", ";B 1", ":", "*", "'", "1", "\n"};

// Draws a tree, and a line that types its command over and over in the fewest bytes. It may be damaged.
// Returns whether it was accepted.
static bool try_a_tree_and_a_line(void) {
  name.size = choice.size = line.size = 0;
  size_t depth = below(4) == 0 ? 0 : 1 + awkward_count(6), numbered_share = below(3);
  for (size_t i = 0; i < depth; i++) {
    bool is_numbered = below(2) < numbered_share;
    add(&name, is_numbered ? "A#:" : "A:", 1);
    add(&line, is_numbered ? "A1:" : "A:", 1);
  }

  add(&name, "Z", 1);
  add(&name, "z", below(2) * awkward_count(12));

  struct Kind kind = PICK(kinds);
  size_t value_count = below(2) * (1 + awkward_count(4));
  posline_Text chosen;
  if (value_count > 0 && kind.parameter.kind == posline_Parameter_choice) {
    add(&choice, "C", 1);
    add(&choice, "c", awkward_count(12));
    chosen = (posline_Text){.data = choice.bytes, .size = choice.size};
    kind.parameter.choice = (posline_TextList){.data = &chosen, .size = 1};
  }

  posline_Parameter parameters[17];
  for (size_t i = 0; i < value_count; i++) parameters[i] = kind.parameter;
  posline_Tree tree = tree_with((posline_ParameterList){.data = parameters, .size = value_count});

  for (size_t left = 1 + awkward_count(11); left > 0; left--) {
    add(&line, "Z", 1);
    for (size_t i = 0; i < value_count; i++) {
      add(&line, i == 0 ? " " : ",", 1);
      add(&line, kind.typed, 1);
    }

    if (left > 1) add(&line, ";", 1);
  }

  // A flood goes at the end, or inside the last list.
  if (below(2) == 0) {
    bool is_inside = line.bytes[line.size - 1] == ')' && below(2) == 0;
    line.size -= is_inside;
    add(&line, PICK(floods), 1 + awkward_count(14));
    add(&line, ")", is_inside);
  }

  // Most of the fixed part is kept from lines that make no points, or it could hide what a longer one needs.
  bool makes_points = value_count > 0 && strchr(kind.typed, ':');
  size_t limit = figure() - (makes_points ? 0 : FIXED_PART - TINY);
  bool is_accepted = commands_within(limit, &tree) > 0;
  EXPECT(peak_memory(&tree) <= limit);
  posline_drop_Tree(&tree);
  return is_accepted;
}

static void test_any_tree_and_line(void) {
  int run_count = 3000, accepted_count = 0;
  for (int run = 0; run < run_count; run++) accepted_count += try_a_tree_and_a_line();
  EXPECT(accepted_count > run_count / 4 && accepted_count < run_count * 3 / 4);
}

// Adds a range or a repeat that makes `count` points.
static void add_points(size_t count) {
  static const char *const makers[] = {"%zu*1", "1:%zu:1", "1*1:%zu:1"};
  char item[32];
  sprintf(item, PICK(makers), count);
  add(&line, item, 1);
}

// A short line makes all of its 100,000 points in two parts, each of which may grow a list.
static void test_any_split_of_the_points(void) {
  static const char *const gaps[] = {",", ",1,", ",1);Z ("};
  name.size = choice.size = 0;
  add(&name, "Z", 1);
  posline_Tree tree = tree_with((posline_ParameterList)LIST(posline_Parameter, POINTS));
  for (int run = 0; run < 300; run++) {
    size_t first = below(2) ? 2 + below(99997) : 99998;
    line.size = 0;
    add(&line, "Z (", 1);
    add_points(first);
    add(&line, PICK(gaps), 1);
    add_points(100000 - first);
    add(&line, ",1)", 1);
    EXPECT(commands_within(figure(), &tree) > 0 && peak_memory(&tree) <= figure());
  }

  posline_drop_Tree(&tree);
}

static posline_Tree test_tree;

static void test_a_heap_limit_stops_only_the_line_that_passes_it(void) {
  static uint8_t flood[1 << 20];
  for (size_t i = 0; i < sizeof flood; i++) flood[i] = "A;"[i % 2];

  posline_CommandListOrLineError commands;
  posline_Heap heap = {.limit = 4 * sizeof flood};
  EXPECT(posline_TRY(&heap, commands = posline_parse(&test_tree, (posline_Bytes){flood, sizeof flood})) == posline_OUT_OF_MEMORY);

  // A binary value of the same size fits, and the tree is unharmed.
  int prefix_size = sprintf((char *)flood, "SCAN:TABL #71000000");
  posline_Bytes upload = {flood, prefix_size + 1000000};
  heap = (posline_Heap){.limit = 4 * sizeof flood};
  EXPECT(posline_TRY(&heap, commands = posline_parse(&test_tree, upload)) == posline_RETURNED);
  EXPECT(commands.kind == posline_CommandListOrLineError_ok && commands.ok.data[0].values.data[0].binary.size == 1000000);
  EXPECT(posline_TRY(&heap, posline_drop_CommandList(&commands.ok)) == posline_RETURNED);
}

// Returns whether a line for `test_tree` is accepted. If it isn't, it has to be too large.
static bool is_accepted_within(size_t limit, posline_Bytes bytes) {
  Outcome outcome = parse_within(limit, &test_tree, bytes);
  EXPECT(outcome.is_accepted || outcome.problem == posline_Problem_too_large);
  return outcome.is_accepted;
}

static void test_a_short_line_takes_little_memory(void) {
  EXPECT(is_accepted_within(FIXED_PART, BYTES("SCAN:POIN (1:100000:1,0)")));
  EXPECT(is_accepted_within(FIXED_PART, BYTES("SCAN:POIN (1:49999:1,0,1:50001:1)")));
  EXPECT(is_accepted_within(FIXED_PART, BYTES("SCAN:POIN (1:66000:1,0,1:34000:1)")));
  EXPECT(!is_accepted_within(FIXED_PART, BYTES("SCAN:POIN (1:100000:1);POIN (1:100000:1);POIN (1:100000:1)")));

  // A range that passes the line's limit or its list's is refused before any of it is built.
  EXPECT(!is_accepted_within(TINY, BYTES("SCAN:POIN (0:999999999999999:1)")));
  EXPECT(!is_accepted_within(TINY, BYTES("SLOT1:EVER 0,0,0,FLY,'',#10,(1:100000),()")));
}

static void test_repeats_take_no_more_memory_than_ranges(void) {
  EXPECT(is_accepted_within(FIXED_PART, BYTES("SCAN:POIN (100000*0,0)")));
  EXPECT(is_accepted_within(FIXED_PART, BYTES("SCAN:POIN (1*1:100000:1,0)")));
  EXPECT(is_accepted_within(FIXED_PART, BYTES("SCAN:POIN (2*1:50000:1,0)")));
  EXPECT(is_accepted_within(FIXED_PART, BYTES("SCAN:POIN (99998*0,0,2*0)")));
  EXPECT(is_accepted_within(FIXED_PART, BYTES("SCAN:POIN (66000*0,0,1*1:34000:1)")));
  EXPECT(!is_accepted_within(FIXED_PART, BYTES("SCAN:POIN (100000*0);POIN (100000*0);POIN (100000*0)")));

  // A repeat that passes either limit is refused before even its range is built.
  EXPECT(!is_accepted_within(TINY, BYTES("SCAN:POIN (4000000000*0)")));
  EXPECT(!is_accepted_within(TINY, BYTES("SCAN:POIN (2*1:60000:1)")));
  EXPECT(!is_accepted_within(TINY, BYTES("SLOT1:EVER 0,0,0,FLY,'',#10,(100000*0),()")));
  EXPECT(!is_accepted_within(TINY, BYTES("SLOT1:EVER 0,0,0,FLY,'',#10,(2*1:50000),()")));
}

int main(void) {
  static const posline_Allocator allocator = {allocate, allocate, resize, release};
  posline_use_allocator(&allocator);

  test_any_split_of_the_points();
  test_any_tree_and_line();
  test_many_short_commands("AXIS#:X", "AXIS1:X", ";X");
  test_many_short_commands("A#:B#:C#:D#:E#:F#:G#:H#:I#:J#:K#:L#:Z", "A1:B1:C1:D1:E1:F1:G1:H1:I1:J1:K1:L1:Z", ";Z");

  test_tree = new_test_tree();
  test_a_heap_limit_stops_only_the_line_that_passes_it();
  test_a_short_line_takes_little_memory();
  test_repeats_take_no_more_memory_than_ranges();
  posline_drop_Tree(&test_tree);
}
