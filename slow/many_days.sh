#!/bin/sh
# Draws a run of days, to find any that the program's own checks would stop. Each is drawn with
# its own names and with the longest that can be given. The gate doesn't run this, so run it after a
# change to the clay, the trails or the layout:
#     stet build && slow/many_days.sh [FIRST LAST]
set -eu

seq "${1:-0}" "${2:-199}" | xargs -n 1 -P 4 sh -c '
  case $(($1 % 4)) in
    1) paper=--paper=1200x230 ;;   # 50%
    2) paper=--paper=1200x335 ;;   # 75%, where trails cover the most of the lumps
    3) paper=--paper=1200x1200 ;;  # 150%
    *) paper= ;;
  esac
  for names in "" --leaders=Snowball,McTavish; do
    test "$("$0" --seed="$1" $paper $names | tail -n 1)" = "</svg>" ||
      { echo "day $1 $paper $names failed"; exit 1; }
  done
' "${PROGRAM:-tmp/main}"
echo "every day was drawn"
