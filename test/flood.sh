#!/bin/sh
# Floods the library with output and keys. It has its own build, as hosts.sh may be running too.
set -e

stet build --lib c foretype.stet -o dist/flooded
cc -O2 -Wall -Wextra -Werror -Idist/flooded hosts/c/flood.c dist/flooded/libforetype.a -pthread \
  -o dist/flooded/flood
dist/flooded/flood
