# The scripts in this folder read this in. It isn't a test itself.

# measure WIDTH HEIGHT FILE...
# Prints the length that's drawn inside the borders of sheets of this size, in millimeters. It fails
# if the pen travels more than half as far in the air as it draws on one of them, or if a stroke is
# partly in a border.
measure() {
  width=$1
  height=$2
  shift 2
  awk -F '"' -v right=$((width - 10)) -v bottom=$((height - 10)) '
    /^<path/ {
      count = split(substr($2, 2), at, /[ ,]/)
      span = outside = 0
      for (i = 1; i < count; i += 2) {
        step = sqrt((at[i] - x) ^ 2 + (at[i + 1] - y) ^ 2)
        if (i > 1) span += step; else if (drawn) air += step
        x = at[i] + 0; y = at[i + 1] + 0
        if (x < 10 || x > right || y < 10 || y > bottom) outside += 2
      }
      drawn += span
      if (!outside) inside += span; else if (outside != count) failed = 1
    }
    /^<\/svg>/ { if (air > drawn / 2) failed = 1; air = drawn = 0 }
    END { printf "%d\n", inside; exit failed }' "$@"
}
