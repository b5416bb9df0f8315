#!/bin/sh
# Draws whole days with the built program, $PROGRAM. It stops by itself if the clay has a flaw, a
# whorl is covered or a stroke leaves the paper, so each day only has to come out complete.
set -eu
. "$(dirname "$0")/measure.sh"

cat > story <<'END'
<desc>05:47 Vlei, a leader, proposes. Vlei, Wick. 2 of 5 sneezes: the pack dozes on.
09:20 Ember proposes. Ember, Cinder, Wick, Vlei, Gourd. 5 of 11 sneezes: the pack dozes on.
12:47 Umber, a leader, proposes. Umber, Ember. 2 of 5 sneezes: the pack dozes on.
15:32 Ember proposes. Ember, Tansy, Ember, Wick, Cinder, Umber, Fig, Tansy, Gourd, Fig, Vlei. 11 of 11 sneezes: the hunt begins.</desc>
END

# Day 3 ends in a small ring, and day 6 is as large as any: four rallies, eight dogs, eleven trails.
for seed in 3 6 0 -9223372036854775808 9223372036854775807; do
  "$PROGRAM" --seed="$seed" --out day.svg
  test "$(tail -n 1 day.svg)" = '</svg>'
  test "$(grep -c 'the hunt begins' day.svg)" = 1

  # Every pen has plenty to draw, and nothing but numbers in its strokes.
  awk '/^<g /{ pens++ } /^<path/{ strokes[pens]++ }
    END { for (pen = 1; pen <= 4; pen++) if (strokes[pen] < 500) exit 1 }' day.svg
  test "$(grep '^<path' day.svg | grep -cvE '^<path d="M[0-9.,]+( [0-9.,]+)+"/>$')" = 0

  grep -qxF "<title>Carried by a Sneeze, day $seed</title>" day.svg
  if [ "$seed" = 6 ]; then sed -n '/<desc>/,/<\/desc>/p' day.svg | diff story - ; fi

  case $(grep -c 'proposes' day.svg) in
    3) width=594 ;;
    4) width=760 ;;
    *) echo "day $seed has the wrong number of rallies"; exit 1 ;;
  esac
  grep -q "width=\"${width}mm\" height=\"420mm\"" day.svg

  # The pen travels at most half as far in the air as it draws.
  measure "$width" 420 day.svg
done
