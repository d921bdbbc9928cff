// A tree with every kind of parameter, for the tests that call the library.
#ifndef TEST_TREE_H
#define TEST_TREE_H

#include <math.h>

#include "literals.h"
#include "posline.h"
#include "testing.h"

#define BYTES(literal) ((posline_Bytes){(const uint8_t *)literal, sizeof(literal) - 1})

#define ANY_INTEGER {.min = INT64_MIN, .max = INT64_MAX}
#define ANY_LENGTH {.min = -INFINITY, .max = INFINITY, .units = LIST(posline_Unit, {TEXT("um"), -3})}
#define BINARY {.kind = posline_Parameter_binary, .binary = UINT32_MAX}
#define NUMBERS {.kind = posline_Parameter_numbers, .numbers = {ANY_LENGTH, UINT32_MAX}}

static const posline_Declaration declarations[] = {
  {
    .name = TEXT("SLOT#:EVERything"),
    .numbers = LIST(posline_IntRange, {.min = 0, .max = 9}),
    .parameters = LIST(posline_Parameter,
                       {.kind = posline_Parameter_integer, .integer = ANY_INTEGER},
                       {.kind = posline_Parameter_number, .number = ANY_LENGTH},
                       {.kind = posline_Parameter_boolean},
                       {.kind = posline_Parameter_choice, .choice = LIST(posline_Text, TEXT("FLY"), TEXT("STEPwise"))},
                       {.kind = posline_Parameter_text, .text = 20},
                       BINARY,
                       {.kind = posline_Parameter_integers, .integers = {ANY_INTEGER, 2}},
                       NUMBERS),
  },
  {.name = TEXT("SCAN:STOP")},
  {.name = TEXT("SCAN:TABLe"), .parameters = LIST(posline_Parameter, BINARY)},
  {.name = TEXT("SCAN:POINts"), .parameters = LIST(posline_Parameter, NUMBERS)},
  {.name = TEXT("SCAN:NAME"), .parameters = LIST(posline_Parameter, {.kind = posline_Parameter_text, .text = 20})},
};

static inline posline_Tree new_test_tree(void) {
  posline_TreeOrTreeError made = posline_Tree_new((posline_DeclarationSlice){declarations, COUNT(declarations)});
  EXPECT(made.kind == posline_TreeOrTreeError_ok);
  return made.ok;
}

#endif
