#!/bin/sh
# Builds the library and its C callers, and runs their tests.
set -e

stet build --lib c foretype.stet -o dist/c
for source in hosts/c/*.c; do
  cc -O2 -Wall -Wextra -Werror -Idist/c "$source" dist/c/libforetype.a -pthread -lutil \
    -o "dist/$(basename "$source" .c)"
done

dist/first
dist/patience
python3 -B -m unittest discover -s hosts/c
