#!/bin/sh
# Builds the demo, and checks what it prints by default, for a million orders, and for none.
set -eu

folder=$(mktemp -d)
trap 'rm -rf "$folder"' EXIT
stet build demo/main.stet -o "$folder/demo"

# Takes a range of lines, and then the demo's options.
expect_lines() {
  range=$1
  shift
  "$folder/demo" "$@" | sed -n "${range}p" | tr -s ' ' > "$folder/lines"
  diff - "$folder/lines"
}

expect_lines 4,15 <<END
at the reserve 10,193 66,098 139,527,684 56,610 1,862
in every gap 66,854 47 1,471,133 47 47,585
predicted gaps 4,001 3,670 246,818 40 2,036
paced 4,489 47 80,634 39 8,834

Predicted gaps chores dropped optional ticks forced ticks
mark 26,311 1,340 9,679,038 3,954
sweep 2,264 46 569,088 256
clear 36,504 1,167 1,906,641 384

Longest waits delay chore yielding forced chores earlier orders
order 236501 3,670 0 192 3,478
END

expect_lines 4,7 --orders 1000000 <<END
at the reserve 24,094 66,098 327,985,449 58,053 1,862
in every gap 167,523 47 3,695,885 47 47,478
predicted gaps 16,961 154,214 320,955,398 118,236 1,605
paced 17,634 47 340,210 44 8,730
END

expect_lines '4,$' --orders 0 <<END
at the reserve 0 0 0 0 none
in every gap 0 0 0 0 none
predicted gaps 0 0 0 0 none
paced 0 0 0 0 none

Predicted gaps chores dropped optional ticks forced ticks
mark 0 0 0 0
sweep 0 0 0 0
clear 0 0 0 0

Longest waits delay chore yielding forced chores earlier orders
END
