#!/bin/sh
# Builds the demo, and checks each policy's figures on the default stream and on a million orders.
set -eu

folder=$(mktemp -d)
trap 'rm -rf "$folder"' EXIT
stet build demo/main.stet -o "$folder/demo"

expect_policies() {
  "$folder/demo" "$@" | sed -n '4,7p' | tr -s ' ' > "$folder/policies"
  diff - "$folder/policies"
}

expect_policies <<END
at the reserve 10,193 66,098 139,527,684 56,610 1,862
in every gap 66,854 47 1,471,133 47 47,585
predicted gaps 4,001 3,670 246,818 40 2,036
paced 4,489 47 80,634 39 8,834
END

expect_policies --orders 1000000 <<END
at the reserve 24,094 66,098 327,985,449 58,053 1,862
in every gap 167,523 47 3,695,885 47 47,478
predicted gaps 16,961 154,214 320,955,398 118,236 1,605
paced 17,634 47 340,210 44 8,730
END
