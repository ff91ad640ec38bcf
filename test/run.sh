#!/bin/sh
# Runs the built program, $PROGRAM, on long, wide and extreme scenarios.
set -eu

expect_line() {
  grep -q -- "$1" out || { echo "expected '$1', but the output ends: $(tail out)"; exit 1; }
}

expect_count() {
  found=$(grep -c -- "$2" out || true)
  [ "$found" = "$1" ] || { echo "expected '$2' $1 times, but found it $found times"; exit 1; }
}

# For a day, the servers take turns to stall, every ten minutes. s1 boots late, so s0 owns first.
{
  printf 'servers s0 s1\nrun 1d\nat 0s for 1s power-off s1\n'
  for n in $(seq 1 143); do echo "at ${n}0m for 1m stall s$(((n + 1) % 2))"; done
} > day
"$PROGRAM" day > out
expect_count 144 'takes control'
expect_count 286 'is reset'

# A hundred servers start together, and then the owner dies.
printf 'servers %s\nrun 1m\n' "$(seq -s ' ' 100)" > wide
owner=$("$PROGRAM" wide | awk '/takes control/ { print $2 }')
echo "at 25s for 1m power-off $owner" >> wide
"$PROGRAM" wide > out
expect_count 2 'takes control'
expect_count 0 'is reset'

# For a day, three servers hand the room round, every five seconds.
{
  printf 'servers s0 s1 s2\nrun 1d\nat 0s for 1s stall s1\nat 0s for 1s stall s2\n'
  seq 17000 | awk '{ print "at " 20 + 5 * $1 "s hand-over s" $1 % 3 }'
} > round
"$PROGRAM" round > out
expect_count 17000 'took control at [0-9.]*s$'
expect_count 0 'is reset'

# One of three hundred servers is handed the room, and all the rest answer.
printf 'servers %s\nrun 1m\n' "$(seq -s ' ' 300)" > crowd
printf 'at 0s for 1s stall 77\nat 30s hand-over 77\n' >> crowd
"$PROGRAM" crowd > out
expect_count 1 '77 took control at 3[0-9.]*s$'
expect_count 0 'is reset'

# Hundreds of repeats overlap, and each adds a copy of every command and reply.
{
  printf 'servers a b\nrun 30s\n'
  for n in $(seq 214); do echo 'at 0s for 30s repeat 100%'; done
} > echoes
"$PROGRAM" echoes > out
expect_count 1 'takes control'
expect_count 0 'is reset'

# Every time and drift is as large as it may be.
"$PROGRAM" > out <<END
servers fast slow
run 10y
watchdog 10y
reset-delay 10y
boot-time 10y
check-every 1y
silence 1y
drift 500000ppm
clock fast +500000ppm
clock slow -500000ppm
at 9y for 10y delay 10y
END
expect_line 'the takeover wait is 2365200000.000s'
expect_line 'unmonitored for 315360000.000s of 315360000.000s'

# So is the least that a warning gives. A warning that can't be written changes nothing.
printf 'servers a b\nrun 1s\ncheck-every 10y\nlatency 0s 10y\ndrift 500000ppm\n' > hopeless
"$PROGRAM" hopeless > report 2> out
expect_line 'watchdog 5.000s is below 1892160000.001s'
expect_line 'silence 3.000s is below 3784320000.001s'
"$PROGRAM" hopeless > out 2> /dev/full
cmp report out

# The longest standby-watchdog outlasts a nine-year cut, so only the owner is reset, and once.
"$PROGRAM" > out <<END
servers fast slow
run 10y
watchdog 1d
standby-watchdog 10y
check-every 1h
silence 6h
drift 500000ppm
clock slow -500000ppm
at 30d for 9y cut
END
expect_count 2 'fast is reset'  # It's in the timeline, and under Resets.
expect_count 0 'slow is reset'
expect_count 2 'takes control'
