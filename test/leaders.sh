#!/bin/sh
# Plots a day with chosen names with the built program, $PROGRAM, in an empty folder.
set -eu

set -- --seed 10 --leaders bo,McTavish --paper A4 --sheets 2x2 --out day.svg
"$PROGRAM" "$@"
test "$(ls -A | xargs)" = "day-r1c1.svg day-r1c2.svg day-r2c1.svg day-r2c2.svg"

# Every sheet's description has the names as they were typed, and as the plan tells them.
"$PROGRAM" "$@" --plan | grep proposes > story
grep -qF 'Umber, McTavish, bo, Tansy' story
for sheet in day-*.svg; do
  sed -n '/<desc>/,/<\/desc>/p' "$sheet" | sed 's/<[^>]*>//' | diff story -
done
