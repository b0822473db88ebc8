#!/bin/sh
# Builds the library for C, and runs the batch job and the C tests. It runs in the package's folder.
set -eu

stet build --lib c rumble.stet -o dist/c

compile() {
  cc -O3 -Wall -Wextra -iquote dist/c -iquote hosts/c "$1" hosts/c/volcano.c dist/c/librumble.a \
    -pthread -lm -o "$2"
}

compile hosts/c/batch.c dist/batch
dist/batch > dist/batch.csv
awk -f test/batch.awk dist/batch.csv

compile test/calls.c dist/calls
dist/calls

compile test/clocks.c dist/clocks
dist/clocks
