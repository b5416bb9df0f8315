#!/bin/sh
# Plots whole days on several sheets with the built program, $PROGRAM, in an empty folder.
set -eu
. "$(dirname "$0")/measure.sh"

# Day 6 at the smallest scale, on two sheets and on one with the same area inside its border.
mkdir plots
"$PROGRAM" --seed 6 --paper 210x297 --sheets 2x1 --out "$PWD/plots/day.svg" > printed
test ! -s printed
test "$(ls -A plots | xargs)" = "day-r1c1.svg day-r1c2.svg"
"$PROGRAM" --seed 6 --paper 400x297 --sheets 1x1 > single.svg
cut=$(measure 210 297 plots/*)
whole=$(measure 400 297 single.svg)
test "$((cut - whole))" -ge -1
test "$((cut - whole))" -le 1

sed -n '/<title>/,/<\/desc>/p' single.svg > words
for sheet in plots/*; do
  grep -qF 'width="210mm" height="297mm" viewBox="0 0 210 297"' "$sheet"
  sed -n '/<title>/,/<\/desc>/p' "$sheet" | diff words -
  test "$(grep -o 'stroke-width="[^"]*"' "$sheet" | cut -d '"' -f 2 | xargs)" = "0.3 0.25 0.35 0.25"
done

# The largest day on the most paper, where most sheets have nothing but their marks.
"$PROGRAM" --seed 6 --paper 1200x1200 --sheets 4x4 --out large
test "$(ls large-r[1-4]c[1-4].svg | wc -l)" -eq 16
test "$(grep -c '^<g ' large-r1c1.svg)" = 4
measure 1200 1200 large-*.svg

# A sheet that can't be saved is named.
mkdir blocked-r2c1.svg
code=0
"$PROGRAM" --seed 5 --paper A4 --sheets 2x2 --out blocked.svg 2> err || code=$?
test "$code" = 1
grep -qF blocked-r2c1.svg err

# Apart from this script's own files, only sheets were written, and none after the blocked one.
test "$(LC_ALL=C ls -A | grep -vx 'large-r[1-4]c[1-4]\.svg' | xargs)" = \
  "blocked-r1c1.svg blocked-r1c2.svg blocked-r2c1.svg err plots printed single.svg words"
