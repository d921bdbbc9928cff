#!/bin/sh
# Runs README.md's examples. It runs in the package's folder, once the library has been built in dist/c.
set -eu

sed -n '/^```c$/,/^```$/p' README.md | grep -v '^```' | diff - hosts/c/example.c

# An example is an indented command after `$ `, and then what it prints. The library is built already.
sed -n '/^    \$ /,/^$/s/^    //p' README.md | grep -v '^\$ stet ' > dist/readme_shown.txt
sed -n 's/^\$ //p' dist/readme_shown.txt | while read -r command; do
  printf '$ %s\n' "$command"
  sh -c "$command" < /dev/null 2>&1 || echo "exit $?"
done | diff dist/readme_shown.txt -
