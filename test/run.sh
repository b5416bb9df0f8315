#!/bin/sh
# Runs the built program, $PROGRAM, in an empty folder.
set -eu

# A seed gives the same drawing whether it's printed or saved, and another seed doesn't.
"$PROGRAM" --seed 1 > printed.svg
"$PROGRAM" --seed 1 --out saved.svg
cmp printed.svg saved.svg
"$PROGRAM" --seed 2 > other.svg
if cmp -s printed.svg other.svg; then echo "two seeds gave one drawing"; exit 1; fi

# Without a seed, the drawing names the one that repeats it.
"$PROGRAM" > fresh.svg
seed=$(sed -n 's/^<title>.*, day \([0-9]*\)<.*/\1/p' fresh.svg)
echo "the fresh seed is $seed"
"$PROGRAM" --seed "$seed" | cmp - fresh.svg

# The file holds nothing but four layers of unfilled strokes.
test "$(grep -o '<[a-z]*[ >]' saved.svg | tr -d '< >' | sort -u | xargs)" = "desc g path svg title"
test "$(grep -c '^<g ' saved.svg)" = 4
test "$(grep -o 'fill="[^"]*"' saved.svg)" = 'fill="none"'
test "$(grep '^<path' saved.svg | grep -cvE '^<path d="M[0-9.,]+( [0-9.,]+)+"/>$')" = 0

expect_failure() {
  expected_code=$1
  message=$2
  shift 2
  code=0
  "$PROGRAM" "$@" > out 2> err || code=$?
  if [ "$code" != "$expected_code" ] || [ -s out ] || ! grep -qF -- "$message" err; then
    echo "$*: expected exit code $expected_code and '$message', but got $code: $(cat err)"
    exit 1
  fi
}

expect_failure 2 --seed --seed many
expect_failure 1 'no such file or folder' --seed 1 --out missing/day.svg

# Apart from this script's own files, only the one that --out named was written.
test "$(LC_ALL=C ls -A | xargs)" = "err fresh.svg other.svg out printed.svg saved.svg"
