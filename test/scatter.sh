#!/bin/sh
# Runs the C tests of errors against the real scatter. It runs in the package's folder.
set -eu

stet build --lib c rumble.stet -o dist/scatter
cc -O3 -Wall -Wextra -iquote dist/scatter test/scatter.c \
  dist/scatter/librumble.a -pthread -lm -o dist/scatter/run
dist/scatter/run
