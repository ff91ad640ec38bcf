#!/usr/bin/env bash
# Runs the built program, $PROGRAM, with so long a delay that packets pile up on their way.
set -eu

# The scenario has ';' between its lines. Its report has to come soon, and have this checksum.
expect_soon() {
  tr ';' '\n' <<< "$1" | timeout 40 "$PROGRAM" > out || { echo "no report in 40s: $1"; exit 1; }
  [ "$(cksum < out)" = "$2" ] || { echo "another report, which ends: $(tail out)"; exit 1; }
}

expect_soon 'servers a b c; run 7d; at 0s for 7d delay 1d disk 3; at 0s for 7d cut b' \
  '3166110622 3175918'
expect_soon 'servers a b; run 7d; at 1m for 7d delay 7d' '2429644054 6350693'

# The milliseconds of processor time that a run takes, if its faults last for all of these hours.
cost() {
  local TIMEFORMAT=%3U seconds
  printf 'servers a b c; run TIME; %s\n' "$2" | sed "s/TIME/$1h/g" | tr ';' '\n' > scenario
  seconds=$({ time "$PROGRAM" scenario > out 2> warnings; } 2>&1) || exit 1
  echo $((10#${seconds//[.,]/}))
}

# Whatever else goes on while packets pile up, four times the run takes about four times as long.
# Work that grows with the pile would take sixteen times as long.
status=0
while read -r faults; do
  short=$(cost 10 "$faults")
  long=$(cost 40 "$faults")
  if ((long > 8 * short + 300)); then
    echo "10h took ${short}ms, but 40h took ${long}ms: $faults"
    status=1
  fi
done <<END
at 1m for TIME delay TIME
at 1m for TIME delay TIME b
at 1m for TIME delay TIME disk 3
at 1m for TIME delay TIME disk 3; at 1m for TIME cut b
at 1m for TIME delay TIME disk 3; at 1m for TIME lose 60%
at 1m for TIME delay TIME disk 3; at 1m for TIME repeat 50%; at 1m for TIME cut disk 2
at 1m for TIME delay TIME disk 3; at 2m hand-over b; at 3m hand-over c; silence 1s
at 1m for 2h delay 1h; at 3h for TIME stall c; standby-watchdog TIME; at 1m for TIME cut b
END
exit $status
