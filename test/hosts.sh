#!/bin/sh
# Builds the library for C, and runs the C callers' tests. It runs in the package's folder.
set -eu

stet build --lib c posline.stet -o dist/c

compile() {
  cc -O2 -Wall -Wextra -Werror -iquote dist/c "hosts/c/$1.c" dist/c/libposline.a -pthread -lm -o "dist/$1"
}

compile timing_test
dist/timing_test

compile stage
sh hosts/c/stage_test.sh dist/stage

compile connection_test
dist/connection_test dist/stage

compile library_test
dist/library_test

compile memory_test
dist/memory_test

sh hosts/c/readme_test.sh
