#!/bin/sh
# Runs the C tests of changed rock that could read as calm. It runs in the package's folder.
set -eu

stet build --lib c rumble.stet -o dist/faults
cc -O3 -Wall -Wextra -iquote dist/faults -iquote hosts/c test/faults.c hosts/c/volcano.c \
  dist/faults/librumble.a -pthread -lm -o dist/faults/run
dist/faults/run
