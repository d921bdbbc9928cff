// Shorthand for passing C's own memory to the library, which reads it in place and never frees it.
#ifndef LITERALS_H
#define LITERALS_H

#define COUNT(array) (sizeof(array) / sizeof *(array))

// A posline_Text, from a string literal.
#define TEXT(literal) {.data = "" literal, .size = sizeof(literal) - 1}

// Any of the library's lists or slices, from its items. It lasts until the enclosing block ends.
#define LIST(type, ...) {.data = (type[]){__VA_ARGS__}, .size = COUNT(((type[]){__VA_ARGS__}))}

#endif
