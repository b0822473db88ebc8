#!/bin/sh
# Builds the library for C, and runs the batch job and each test in test/c, side by side. It runs in
# the package's folder.
set -eu

stet build --lib c rumble.stet -o dist/c

# Builds a C file into dist/, and runs it.
run() {
  program=dist/$(basename "$1" .c)
  cc -O3 -Wall -Wextra -iquote dist/c -iquote hosts/c "$1" hosts/c/volcano.c dist/c/librumble.a \
    -pthread -lm -o "$program"
  "$program"
}

started=
for test in test/c/*.c; do
  run "$test" > "dist/$(basename "$test" .c).log" 2>&1 &
  started="$started $!:$(basename "$test" .c)"
done

# Even if the batch job fails, the tests are waited for.
run hosts/c/batch.c > dist/batch.csv &
status=0
wait $! && awk -f test/c/batch.awk dist/batch.csv || { echo "the batch job failed"; status=1; }

# README.md's lines of CSV are indented, and begin with a day's number or the word "day".
if grep -E '^    (day|[0-9]+),' README.md | cut -c5- | grep -Fxv -f dist/batch.csv; then
  echo "README.md shows those lines, but the batch job doesn't print them"
  status=1
fi

for job in $started; do
  wait "${job%:*}" || { echo "test/c/${job#*:}.c failed:"; status=1; }
  cat "dist/${job#*:}.log"
done

exit $status
