// What the tests in this folder share.
#ifndef TESTING_H
#define TESTING_H

#include <stdint.h>
#include <stdio.h>
#include <stdlib.h>
#include <string.h>

#include "literals.h"

// What's being tried, for a test whose line alone wouldn't say.
static char test_name[160];

static inline void fail(const char *file, int line, const char *condition) {
  printf("FAILED at %s:%d%s%s: %s\n", file, line, *test_name ? ", in " : "", test_name, condition);
  exit(1);
}

#define EXPECT(condition) ((condition) ? (void)0 : fail(__FILE__, __LINE__, #condition))

// Steps a random generator, which gives the same bits on every run.
static inline uint64_t next_random(uint64_t bits) { return bits * 6364136223846793005u + 1442695040888963407u; }

// Returns a random number from 0 up to `limit`, which is left out.
static inline size_t below(size_t limit) {
  static uint64_t bits = 1;
  bits = next_random(bits);
  return (bits >> 33) % limit;
}

#define PICK(array) (array)[below(COUNT(array))]

// A text that grows. It ends in a zero byte after each `add`.
typedef struct { char *bytes; size_t size; } Buffer;

// Appends `count` copies of `part`.
static inline void add(Buffer *buffer, const char *part, size_t count) {
  size_t size = strlen(part);
  EXPECT(buffer->bytes = realloc(buffer->bytes, buffer->size + size * count + 1));
  for (size_t i = 0; i < count; i++, buffer->size += size) memcpy(buffer->bytes + buffer->size, part, size);
  buffer->bytes[buffer->size] = 0;
}

// Returns `count` copies of `part`, between `start` and `end`, in memory from malloc.
static inline char *repeated(const char *start, const char *part, size_t count, const char *end) {
  Buffer text = {0};
  add(&text, start, 1);
  add(&text, part, count);
  add(&text, end, 1);
  return text.bytes;
}

#endif
