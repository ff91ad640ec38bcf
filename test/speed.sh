#!/usr/bin/env bash
# Runs the built program, $PROGRAM, with so long a delay that packets pile up on their way.
set -eu

# The scenario has ';' between its lines. Its report has to come soon, and have this checksum.
expect_soon() {
  tr ';' '\n' <<< "$1" | timeout 40 "$PROGRAM" > out || { echo "no report in 40s: $1"; exit 1; }
  [ "$(cksum < out)" = "$2" ] || { echo "another report, which ends: $(tail out)"; exit 1; }
}

expect_soon 'servers a b c; run 7d; at 0s for 7d delay 1d disk 3; at 0s for 7d cut b' \
  '3166110622 3175918'
expect_soon 'servers a b; run 7d; at 1m for 7d delay 7d' '2429644054 6350693'
