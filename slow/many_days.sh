#!/bin/sh
# Draws a run of days, to find any that the program's own checks would stop. The gate doesn't run
# this, so run it after a change to the clay, the trails or the layout:
#     stet build && slow/many_days.sh [FIRST LAST]
set -eu

seq "${1:-0}" "${2:-199}" | xargs -n 1 -P 4 sh -c '
  test "$("$0" --seed="$1" | tail -n 1)" = "</svg>" || { echo "day $1 failed"; exit 1; }
' "${PROGRAM:-tmp/main}"
echo "every day was drawn"
