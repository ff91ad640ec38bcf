# Reviews
Each review describes the commit that it names. Bugs 1 to 4 have since been fixed, and rules 14 and
15 in NOTES.md settle items 1, 2 and 5.

## 2027-01-09, at 9e96b1d
One bug was found. It lengthens a gap. No run had two owners, a panic or a hang.

### What was tried
- The 24 given cases and README.md's examples, which all match.
- 150,000 random runs of 2 to 5 servers, judged from the printed report: rule 5 and its deadline at
  the least settings, rules 7, 8 and 10 after an earlier storm of faults and requests, and rule 8
  with trouble during the first takeover. None failed. The bug below needed a scenario made for it.
- 20,000 runs with times from 0s to 10y and drift up to 50%.
- About 50 spellings of a time, a byte order mark, CRLF, odd names (`disk`, `2`, `for`, 北), a line
  given twice, an empty file, a folder, the report piped back in, and a full disk for the output.
- Size: 1,000 servers take 3s, 100,000 faults 0.3s, and `run 1y` 28s. `run 10y` with the default
  timings wasn't tried, and should take about five minutes.

### Bug 1: a handover that failed long ago makes a later one cost the full wait
    servers a b c d
    run 70m
    at 73s hand-over b
    at 73s for 10s lose 75% b
    at 1h hand-over d

**Right answer:** d takes control with a gap under 2.1s, by rule 10 in NOTES.md and "Maintenance" in
README.md. At 1h the timings are the defaults, every server is running, no other bid is under way,
and there has been no fault for 58 minutes. b's request ended as `went down first`, and a kept the
room throughout. The only reason that README.md gives for a full wait is an absent server.

**What it did:** a hands over at 3600.586s, and d `took control at 3611.500s, after the full wait`.
The gap is 10.914s, and nothing in the report says why. Without b's request, it's 0.038s.

Few seeds show it with that input. This one doesn't depend on the seed, and has a gap of 10.004s at
1h, when the only fault left is one bad disk:

    servers a b c d
    latency 1ms 1ms
    run 70m
    at 0s for 1d cut a disk 3
    at 0s for 1d cut d disk 3
    at 1m hand-over b
    at 60.124s for 10s cut b disk 1
    at 60.124s for 10s cut b disk 2
    at 1h hand-over d

It was only seen with four servers. This reads rule 10's conditions as holding at the time of the
handover. If "no fault" was meant to cover all of the run before it, the rule has to say so.

### For the owner to decide
These follow the written rules, or gaps that they name, but could hurt. In the inputs, `;` separates
lines, and each one also has `servers a b`.

1. **With `standby-watchdog`, a standby that wakes can still depose a healthy owner.** Rule 8 excepts
   the late order of an earlier bid. Is it meant to except all of these? Each also has
   `latency 1ms 1ms; run 2m; standby-watchdog 1m`.
   - `at 3.007s for 9.9s stall a; at 12.9s for 10s delay 4s a`. Only a has any trouble. Its late
     order stops b, both are reset, and the gap is 45.883s. Without the setting, b keeps the room.
   - `check-every 2400ms; at 4.806s for 9.9s stall a`. The one fault is a standby's stall, and its
     order arrives promptly. b takes the room, lets go a second later and is reset, for a gap of
     8.894s. Without the setting, b keeps the room.
   - `at 0s for 500ms stall b; at 4.5s for 4s stall a; at 7.515s for 9.9s stall b`. Here b bids 3.4s
     after a has taken control, on a silence from a's brief stall as a bidder, which ended 9s
     before. a is reset, and the gap is 10.901s.
2. **With `standby-watchdog`, a server that is too slow to own the room can be handed it.**
   `run 3m; standby-watchdog 1m; at 30s for 1m delay 3s b; at 1m hand-over b`. The owner lets go, b
   is reset as a bidder, and the gap is 15.035s. Without the setting, b is down and there is no gap.
   README.md doesn't list this or item 1 among the setting's costs.
3. **A hung standby can leave the room unmonitored for a whole `standby-watchdog`.**
   `run 20m; standby-watchdog 10m; at 50s for 15m stall b; at 1m for 1h power-off a` has a gap of
   634s, against 39s without the setting. README.md says only that it's "reset later".
4. **A stall that begins while its server is down is listed, but does nothing.**
   `run 3m; at 1m for 6s cut; at 90s for 10m stall a; at 90s for 10m stall b`. The timeline says that
   both stall for 600s, yet a monitors the room from 109.397s. NOTES.md says so, but neither the
   report nor README.md does, so a scenario can look safer than the one that was meant.

The owner has already accepted three other gaps, which are as described: an order never lapses, an
absent server costs the full wait, and a lost bid's late heartbeat can stretch a gap past 21s.

## 2027-01-09, at 80ef078
The code is the same as in the review above, so bug 1 and its questions still stand. Three more bugs
were found. No run had two owners or a panic. In the inputs, `;` separates lines.

### What was tried
- The ticket's promise that nothing else changes: 15,000 random runs print the same as at 0900163,
  just before the setting was added, and the same again with `standby-watchdog` equal to `watchdog`.
- 15,000 runs with their lines reordered, and cut short at an event. Each kept the same history.
- Rule 8 at the least settings that get no warning, with up to 20% drift, in 20,000 runs.
- Searches that keep changing a scenario to make its gap worse, in about 260,000 runs. The worst were
  18.082s for rule 7, 2.023s for rule 10, and 5s short of rule 5's deadline. Bug 3 was found by hand.
- README.md's figures and advice, over many seeds and starting times, and cuts of 1s to 6s.
- Faults that last for days, alone and together. A month at 40% loss takes 3s and 200 MB.
- Extreme seeds, closed streams, a link, a pipe, UTF-16, Latin-1, lone CRs, and names with `#`,
  escapes or invisible characters.

### Bug 2: a standby is reset by a loss of the disks that README.md says it rides out
    servers north south; run 2m; standby-watchdog 7s; at 1m for 6s cut

**Right answer:** by README.md, south stays up and the gap is 13s to 15s. It says that the setting
helps when the standbys lose the disks "for longer than `watchdog` but not as long as
`standby-watchdog`", and 6s is between 5s and 7s.

**What it did:** south is reset at 67.364s and the gap is 44.036s, as without the setting. South was
reset with all 200 seeds that were tried. With `standby-watchdog 10s`, cuts from 8.1s up can do it.
The shortfall grows with `check-every`: a 14s cut resets a standby that has
`check-every 4s; silence 10s; watchdog 10s; standby-watchdog 20s`.

These runs keep rule 11 and the ticket's "must hold", so it's the advice that is wrong. Someone who
sizes the setting by it may get no protection.

### Bug 3: an owner lets go for a server whose watchdog has already fired
    servers a b; run 3m; at 30s for 3.3s cut b; at 34s hand-over b

**Right answer:** a gap under 2.1s at most, by rule 10. At 34s the timings are the defaults, both
servers are running, no bid is under way, and the one fault ended 0.7s before.

**What it did:** b bids at 34.194s, a hands over at 34.205s, and b is reset at 35.190s. The gap is
15.040s. The timeline doesn't show when a watchdog fires, so b looks healthy until it's reset.

With the defaults, the request has to come within about a second of the fault's end. A longer reset
delay widens that, though rule 10 then doesn't apply. With
`servers a b; run 3m; reset-delay 20s; at 1m for 6s cut b; at 75s hand-over b`, b takes control 10s
after the fault, and is reset as the owner, for a gap of 32.185s.

Like bug 1, this reads rule 10's "no fault" as holding at the time of the handover.

### Bug 4: a very slow disk and a server that keeps being reset take minutes to simulate
    servers a b c; run 7d; at 0s for 7d delay 1d disk 3; at 0s for 7d cut b

**Right answer:** the report in a few seconds. Either fault alone takes 1s to 3s, and so do both with
`cut disk 3` in place of the delay.

**What it did:** it took 180s, with no output until the end. One fault is enough:
`servers a b; run 7d; at 1m for 7d delay 7d` took 257s, against 0.3s with `cut`. With 1d, 2d and 4d
throughout, it took 2s, 10s and 63s. Only long runs with delays of an hour or more showed it: a year
of the first input with `delay 1h` took 234s, against 44s with `cut disk 3`.

### For the owner to decide
These follow the written rules, but could hurt. They're numbered on from the list above.

5. **A loss of the disks that is well under `watchdog` can reset every server.** With the default of
   5s, `servers a b; run 3m; at 1m for 3.5s cut` has a gap of 44.040s. So does
   `at 60.265s for 3.1s cut`. README.md and the ticket only speak of 6s.
6. **Two bad links cost a handover the full wait, though every server still reaches two disks.**
   `servers a b c; run 3m; at 0s for 1d cut b disk 1; at 0s for 1d cut c disk 2; at 1m hand-over b`
   has a gap of 10.085s. Rule 10 doesn't cover it, but README.md only warns of an absent server.
7. **A fault after the end of the run is dropped without a word.** With
   `servers a b; run 3m; at 5m for 1m power-off a`, the report shows no fault and only the opening
   gap, and it exits with 0. NOTES.md says so, but README.md doesn't, and a slip in `run` looks safe.
