// Tests the library as C sees it: every kind of value, each failure, threads, and large inputs.
#include <pthread.h>
#include <stdio.h>
#include <stdlib.h>
#include <string.h>

#include "literals.h"
#include "posline.h"
#include "test_tree.h"
#include "testing.h"

// Whether one of the library's texts or lists of bytes holds just this literal.
#define HOLDS(list, literal) ((list).size == sizeof(literal) - 1 && !memcmp((list).data, literal, (list).size))

static posline_Tree tree;

static posline_CommandList parsed(posline_Bytes line) {
  posline_CommandListOrLineError result = posline_parse(&tree, line);
  EXPECT(result.kind == posline_CommandListOrLineError_ok);
  return result.ok;
}

static posline_LineList written(const posline_Command *commands, size_t count, int64_t limit) {
  posline_LineListOrBatchError result = posline_write(&tree, (posline_CommandSlice){commands, count}, limit);
  EXPECT(result.kind == posline_LineListOrBatchError_ok);
  return result.ok;
}

static void test_every_kind_of_value(void) {
  posline_CommandList commands = parsed(BYTES("slot7:everything -4, 9um, ON, step, 'µ', #13\0\n;, (1, 2), (.5)\r\n"));
  EXPECT(commands.size == 1);

  posline_Command command = commands.data[0];
  EXPECT(HOLDS(command.name, "SLOT#:EVERything") && command.numbers.size == 1 && command.numbers.data[0] == 7);
  EXPECT(command.values.size == 8);

  const posline_Value *values = command.values.data;
  EXPECT(values[0].kind == posline_Value_integer && values[0].integer == -4);
  EXPECT(values[1].kind == posline_Value_number && values[1].number == 0.009);
  EXPECT(values[2].kind == posline_Value_boolean && values[2].boolean);
  EXPECT(values[3].kind == posline_Value_choice && HOLDS(values[3].choice, "STEPwise"));
  EXPECT(values[4].kind == posline_Value_text && HOLDS(values[4].text, "µ"));
  EXPECT(values[5].kind == posline_Value_binary && HOLDS(values[5].binary, "\0\n;"));
  EXPECT(values[6].kind == posline_Value_integers && values[6].integers.size == 2 && values[6].integers.data[1] == 2);
  EXPECT(values[7].kind == posline_Value_numbers && values[7].numbers.size == 1 && values[7].numbers.data[0] == 0.5);

  posline_LineList lines = written(commands.data, 1, 80);
  EXPECT(lines.size == 1 && lines.data[0].command_count == 1);
  EXPECT(HOLDS(lines.data[0].bytes, "SLOT7:EVER -4,9e-3,1,STEP,\"µ\",#13\0\n;,(1,2),(0.5)\n"));
  posline_drop_LineList(&lines);
  posline_drop_CommandList(&commands);
}

static void test_failures(void) {
  posline_Declaration clashing[] = {{.name = TEXT("STATus")}, {.name = TEXT("STATe")}};
  posline_TreeOrTreeError refused = posline_Tree_new((posline_DeclarationSlice){clashing, 2});
  EXPECT(refused.kind == posline_TreeOrTreeError_failed && refused.failed.declaration == 1);
  EXPECT(refused.failed.problem == posline_TreeProblem_clashing_keywords);

  posline_CommandListOrLineError commands = posline_parse(&tree, BYTES("SCAN:STOP;NAME '\xff'"));
  EXPECT(commands.kind == posline_CommandListOrLineError_failed);
  EXPECT(commands.failed.problem == posline_Problem_bad_text && commands.failed.offset == 15);

  posline_CommandSlice batch = LIST(posline_Command, {.name = TEXT("SCAN:STOP")}, {.name = TEXT("SCAN:GO")});
  posline_LineListOrBatchError lines = posline_write(&tree, batch, 80);
  EXPECT(lines.kind == posline_LineListOrBatchError_failed);
  EXPECT(lines.failed.problem == posline_Problem_unknown_command && lines.failed.command == 1);
}

// A caller may have stored these numbers, or have been compiled with them.
static void test_each_problem_keeps_its_number(void) {
  EXPECT(posline_Problem_bad_syntax == 0);
  EXPECT(posline_Problem_unknown_command == 1);
  EXPECT(posline_Problem_bad_keyword_number == 2);
  EXPECT(posline_Problem_wrong_value_count == 3);
  EXPECT(posline_Problem_wrong_type == 4);
  EXPECT(posline_Problem_out_of_range == 5);
  EXPECT(posline_Problem_unknown_unit == 6);
  EXPECT(posline_Problem_unknown_choice == 7);
  EXPECT(posline_Problem_bad_text == 8);
  EXPECT(posline_Problem_too_large == 9);
  EXPECT(posline_Problem_over_line_limit == 10);
  EXPECT(posline_Problem_line_end_unknown == 11);
  EXPECT(posline_Problem_unwritable_number == 12);
  EXPECT(posline_Problem_bad_range == 13);
  EXPECT(posline_Problem_bad_repeat == 14);

  EXPECT(posline_TreeProblem_bad_name == 0);
  EXPECT(posline_TreeProblem_clashing_keywords == 1);
  EXPECT(posline_TreeProblem_declared_twice == 2);
  EXPECT(posline_TreeProblem_bad_numbers == 3);
  EXPECT(posline_TreeProblem_empty_range == 4);
  EXPECT(posline_TreeProblem_bad_units == 5);
  EXPECT(posline_TreeProblem_bad_choices == 6);
  EXPECT(posline_TreeProblem_clashing_choices == 7);
}

static bool is_refused(const posline_Tree *stage, posline_Bytes line, posline_Problem problem, int64_t offset,
                       posline_Problem found) {
  posline_CommandListOrLineError result = posline_parse(stage, line);
  return result.kind == posline_CommandListOrLineError_failed && result.failed.problem == problem &&
         result.failed.offset == offset && result.failed.found == found;
}

static void test_a_refusal_says_what_was_found(void) {
  posline_Declaration name_and_position[] = {
    {.name = TEXT("SCAN:NAME"), .parameters = LIST(posline_Parameter, {.kind = posline_Parameter_text, .text = 40})},
    {
      .name = TEXT("AXIS#:POSition"),
      .numbers = LIST(posline_IntRange, {.min = 1, .max = 3}),
      .parameters = LIST(posline_Parameter, {.kind = posline_Parameter_number, .number = {.min = -50, .max = 50}}),
    },
  };
  posline_TreeOrTreeError stage = posline_Tree_new((posline_DeclarationSlice){name_and_position, 2});
  EXPECT(stage.kind == posline_TreeOrTreeError_ok);

  EXPECT(is_refused(&stage.ok, BYTES("SCAN:NAME \"Fe, sample #15\";:AXIS1:POS 60"), posline_Problem_line_end_unknown, 38,
                    posline_Problem_out_of_range));
  EXPECT(is_refused(&stage.ok, BYTES("SCAN:NAMF \"#15\""), posline_Problem_line_end_unknown, 0,
                    posline_Problem_unknown_command));
  EXPECT(is_refused(&stage.ok, BYTES("AXIS1:POS 60"), posline_Problem_out_of_range, 10, posline_Problem_out_of_range));

  posline_CommandListOrLineError mended = posline_parse(&stage.ok, BYTES("SCAN:NAME \"Fe, sample #15\";:AXIS1:POS 6"));
  EXPECT(mended.kind == posline_CommandListOrLineError_ok && mended.ok.size == 2);
  EXPECT(HOLDS(mended.ok.data[0].values.data[0].text, "Fe, sample #15") && mended.ok.data[1].values.data[0].number == 6);
  posline_drop_CommandList(&mended.ok);
  posline_drop_Tree(&stage.ok);
}

static void test_a_text_that_is_not_utf8_is_refused(void) {
  posline_Value name = {.kind = posline_Value_text, .text = LIST(uint8_t, 0xff)};
  posline_CommandSlice batch = LIST(posline_Command, {.name = TEXT("SCAN:NAME"), .values = {.data = &name, .size = 1}});
  posline_LineListOrBatchError lines = posline_write(&tree, batch, 80);
  EXPECT(lines.kind == posline_LineListOrBatchError_failed && lines.failed.problem == posline_Problem_bad_text);
}

// No proof covers which double a number stands for, so C's own strtod judges both directions.
static void test_numbers_against_strtod(void) {
  uint64_t bits = 1;
  for (int i = 0; i < 200000; i++) {
    bits = next_random(bits);
    char mantissa[32], line[80], scaled[64];
    int exponent = (int)((bits >> 20) % 650) - 343;
    sprintf(mantissa, "%s%d.%llu", i % 3 ? "" : "-", i % 10, (unsigned long long)(bits >> i % 64));
    sprintf(scaled, "%se%d", mantissa, exponent - 3);
    double expected = strtod(scaled, NULL);

    size_t size = sprintf(line, "SCAN:POIN (%se%dum)", mantissa, exponent);
    posline_CommandList commands = parsed((posline_Bytes){(const uint8_t *)line, size});
    EXPECT(!memcmp(commands.data[0].values.data[0].numbers.data, &expected, sizeof expected));

    posline_LineList lines = written(commands.data, 1, 80);
    double read_back = strtod((const char *)lines.data[0].bytes.data + strlen("SCAN:POIN ("), NULL);
    EXPECT(!memcmp(&read_back, &expected, sizeof expected));
    posline_drop_LineList(&lines);
    posline_drop_CommandList(&commands);
  }
}

// It judges a range's points too, at every power of ten and with up to 15 digits.
static void test_ranges_against_strtod(void) {
  uint64_t bits = 1;
  for (int i = 0; i < 20000; i++) {
    bits = next_random(bits);
    int power = i % 201 - 100, count = 8 + i % 13;
    long long first = (long long)(bits >> (15 + i % 47)) * (i % 3 ? 1 : -1), step = 1 + (bits >> (20 + i % 43));
    long long stride = i % 2 ? step : -step, last = first + (count - 1) * stride;

    char line[120], point[40];
    size_t size = sprintf(line, "SCAN:POIN (%llde%dum:%llde%dum:%llde%dum)", first, power + 3, last, power + 3, step, power + 3);
    posline_CommandList commands = parsed((posline_Bytes){(const uint8_t *)line, size});
    posline_F64List points = commands.data[0].values.data[0].numbers;
    EXPECT(points.size == (size_t)count);
    for (int n = 0; n < count; n++) {
      sprintf(point, "%llde%d", first + n * stride, power);
      double expected = strtod(point, NULL);
      EXPECT(!memcmp(&points.data[n], &expected, sizeof expected));
      EXPECT(n == 0 || (stride > 0 ? points.data[n - 1] < points.data[n] : points.data[n - 1] > points.data[n]));
    }

    // They're written as one range again.
    posline_LineList lines = written(commands.data, 1, 80);
    posline_Bytes text = {lines.data[0].bytes.data, lines.data[0].bytes.size};
    EXPECT(!memchr(text.data, ',', text.size));
    posline_CommandList again = parsed(text);
    posline_F64List read_back = again.data[0].values.data[0].numbers;
    EXPECT(read_back.size == points.size && !memcmp(read_back.data, points.data, count * sizeof(double)));
    posline_drop_CommandList(&again);
    posline_drop_LineList(&lines);
    posline_drop_CommandList(&commands);
  }
}

static void *use_the_tree(void *unused) {
  for (int i = 0; i < 2000; i++) test_every_kind_of_value();
  return unused;
}

static void test_threads_share_a_tree(void) {
  pthread_t threads[4];
  for (size_t i = 0; i < COUNT(threads); i++) EXPECT(pthread_create(&threads[i], NULL, use_the_tree, NULL) == 0);
  for (size_t i = 0; i < COUNT(threads); i++) EXPECT(pthread_join(threads[i], NULL) == 0);
}

// Expects that a line of `start`, `count` copies of `part` and then `end` is written back as it is.
static void expect_long_line_reads_back(const char *start, const char *part, size_t count, const char *end) {
  char *text = repeated(start, part, count, end);
  posline_Bytes line = {(const uint8_t *)text, strlen(text)};

  posline_IntOrNone size = posline_line_size(line);
  EXPECT(size.is_some && (size_t)size.value == line.size);
  posline_CommandList commands = parsed(line);
  posline_LineList lines = written(commands.data, commands.size, line.size);
  EXPECT(lines.size == 1 && lines.data[0].bytes.size == line.size);
  EXPECT(!memcmp(lines.data[0].bytes.data, text, line.size));

  posline_drop_LineList(&lines);
  posline_drop_CommandList(&commands);
  free(text);
}

static void test_large_inputs(void) {
  expect_long_line_reads_back("SCAN:STOP", ";STOP", 1000000, "\n");
  expect_long_line_reads_back("SCAN:POIN (0", ",-1.25", 1000000, ")\n");
  expect_long_line_reads_back("SCAN:POIN (1e-3:100:1e-3", "", 0, ")\n");
  expect_long_line_reads_back("SCAN:POIN (0:3:1", ",0:3:1", 24999, ")\n");

  // Stretches that are no shorter as ranges, and then ones that would make too many points.
  expect_long_line_reads_back("SCAN:POIN (7", ",0,1,2", 300000, ")\n");
  expect_long_line_reads_back("SCAN:POIN (7", ",0,1,2,3", 250000, ")\n");
  expect_long_line_reads_back("SCAN:TABL #850000000", "\n;'#\"", 10000000, "\n");
}

int main(void) {
  tree = new_test_tree();

  test_every_kind_of_value();
  test_failures();
  test_each_problem_keeps_its_number();
  test_a_refusal_says_what_was_found();
  test_a_text_that_is_not_utf8_is_refused();
  test_numbers_against_strtod();
  test_ranges_against_strtod();
  test_threads_share_a_tree();
  test_large_inputs();
  posline_drop_Tree(&tree);
}
