# Reviews

## 2027-01-09, at 9e96b1d
One bug was found. It lengthens a gap. No run had two owners, a panic or a hang.

### What was tried
- The 24 given cases and README.md's examples, which all match.
- 150,000 random runs of 2 to 5 servers, judged from the printed report: rule 5 and its deadline at
  the least settings, rules 7, 8 and 10 after an earlier storm of faults and requests, and rule 8
  with trouble during the first takeover. None failed. The bug below needed a scenario made for it.
- 20,000 runs with times from 0s to 10y and drift up to 50%.
- About 50 spellings of a time, a byte order mark, CRLF, odd names (`disk`, `2`, `for`, 北), a line
  given twice, an empty file, a folder, the report piped back in, and a full disk for the output.
- Size: 1,000 servers take 3s, 100,000 faults 0.3s, and `run 1y` 28s. `run 10y` with the default
  timings wasn't tried, and should take about five minutes.

### Bug 1: a handover that failed long ago makes a later one cost the full wait
    servers a b c d
    run 70m
    at 73s hand-over b
    at 73s for 10s lose 75% b
    at 1h hand-over d

**Right answer:** d takes control with a gap under 2.1s, by rule 10 in NOTES.md and "Maintenance" in
README.md. At 1h the timings are the defaults, every server is running, no other bid is under way,
and there has been no fault for 58 minutes. b's request ended as `went down first`, and a kept the
room throughout. The only reason that README.md gives for a full wait is an absent server.

**What it did:** a hands over at 3600.586s, and d `took control at 3611.500s, after the full wait`.
The gap is 10.914s, and nothing in the report says why. Without b's request, it's 0.038s.

Few seeds show it with that input. This one doesn't depend on the seed, and has a gap of 10.004s at
1h, when the only fault left is one bad disk:

    servers a b c d
    latency 1ms 1ms
    run 70m
    at 0s for 1d cut a disk 3
    at 0s for 1d cut d disk 3
    at 1m hand-over b
    at 60.124s for 10s cut b disk 1
    at 60.124s for 10s cut b disk 2
    at 1h hand-over d

It was only seen with four servers. This reads rule 10's conditions as holding at the time of the
handover. If "no fault" was meant to cover all of the run before it, the rule has to say so.

### For the owner to decide
These follow the written rules, or gaps that they name, but could hurt. In the inputs, `;` separates
lines, and each one also has `servers a b`.

1. **With `standby-watchdog`, a standby that wakes can still depose a healthy owner.** Rule 8 excepts
   the late order of an earlier bid. Is it meant to except all of these? Each also has
   `latency 1ms 1ms; run 2m; standby-watchdog 1m`.
   - `at 3.007s for 9.9s stall a; at 12.9s for 10s delay 4s a`. Only a has any trouble. Its late
     order stops b, both are reset, and the gap is 45.883s. Without the setting, b keeps the room.
   - `check-every 2400ms; at 4.806s for 9.9s stall a`. The one fault is a standby's stall, and its
     order arrives promptly. b takes the room, lets go a second later and is reset, for a gap of
     8.894s. Without the setting, b keeps the room.
   - `at 0s for 500ms stall b; at 4.5s for 4s stall a; at 7.515s for 9.9s stall b`. Here b bids 3.4s
     after a has taken control, on a silence from a's brief stall as a bidder, which ended 9s
     before. a is reset, and the gap is 10.901s.
2. **With `standby-watchdog`, a server that is too slow to own the room can be handed it.**
   `run 3m; standby-watchdog 1m; at 30s for 1m delay 3s b; at 1m hand-over b`. The owner lets go, b
   is reset as a bidder, and the gap is 15.035s. Without the setting, b is down and there is no gap.
   README.md doesn't list this or item 1 among the setting's costs.
3. **A hung standby can leave the room unmonitored for a whole `standby-watchdog`.**
   `run 20m; standby-watchdog 10m; at 50s for 15m stall b; at 1m for 1h power-off a` has a gap of
   634s, against 39s without the setting. README.md says only that it's "reset later".
4. **A stall that begins while its server is down is listed, but does nothing.**
   `run 3m; at 1m for 6s cut; at 90s for 10m stall a; at 90s for 10m stall b`. The timeline says that
   both stall for 600s, yet a monitors the room from 109.397s. NOTES.md says so, but neither the
   report nor README.md does, so a scenario can look safer than the one that was meant.

The owner has already accepted three other gaps, which are as described: an order never lapses, an
absent server costs the full wait, and a lost bid's late heartbeat can stretch a gap past 21s.
