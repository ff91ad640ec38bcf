# Notes

## Open questions about the spec
None.

## Rules that must always hold
1. Within the stated timing limits, two servers never control the room at once, however handovers,
   reboots and faults coincide. A clock whose rate wanders is within them, as long as it stays
   within the drift.
2. Settings whose takeover wait is shorter than the worst-case reset time are refused.
3. A server never renews its watchdog without checking a majority of the disks.
4. A server that stops checking the disks is reset. For one that stays a standby, that happens
   exactly when it has gone a whole `standby-watchdog` without finishing a check.
5. Once the faults are over, somebody monitors the room again, and goes on doing so. This is
   promised for every setting in which `watchdog` and `silence` are above the limits below. A run
   gets a warning exactly when they aren't. A request for a handover counts as a fault.
6. The report shows every moment in which nobody was monitoring the room.
7. With the default timings, a standby that has been running and no other fault, the gap after an
   owner loses power is under 21s, however slow one disk or one link is. This is promised only if
   no heartbeat from anyone but the owner is still on its way.
8. Unless a handover is asked for, one bad disk or any trouble with the standbys never interrupts a
   healthy owner, whatever heartbeats arrive late. The late order of an earlier bid still may, since
   orders never lapse.
9. A wait is cut short only once every other server has answered that order or a higher one. An
   ordinary takeover always waits in full.
10. With the default timings, every server running, no other bid under way, and no fault but one bad
    disk from 10s before the request, a handover resets nobody and its gap is under 2.1s. Only an
    earlier order that the owner or the bidder first reads during the handover may spoil it.
11. A server's place always keeps its latest heartbeat, so a late one never overwrites a newer one.
12. A server bids only on a check that it finishes less than `watchdog` after its previous check or
    its boot, on its own clock, and never once its watchdog has fired. Otherwise it stays a standby,
    renews as one, and keeps any request for a later check. Rules 1 and 8 need this.
13. A lone cut or stall never gets a server reset for not checking if it's shorter than that
    server's timeout, on the fastest clock, less two rounds. With the defaults, that's 2.978s. The
    timeout is that of its last renewal, so a standby that bids has `watchdog` from then on.

For rules 5 and 13, time `check-every` on the slowest clock that the drift allows, and the timeouts
and `silence` on the fastest, each rounded up to a millisecond. Then, for rule 5:

| Setting | Has to last longer than | Least, with the other defaults |
|-|-|-|
| `watchdog` | `check-every` + 2 × the most latency, which is called a round | 1.012s |
| `silence` | `check-every` + 3 × (the most latency − the least) | 1.014s |

If the latency varies by more than `check-every` lasts on the fastest clock, heartbeats can overtake
each other, and `silence` has to outlast `check-every` + 6 × the most latency instead.

Monitoring resumes within six rounds, the reset delay and the boot time, plus the watchdog, silence
and takeover wait on the slowest clock. With the defaults that is about 56s. It counts from the end
of the last fault, and a `delay 2s` ends 2s later than its `for` says.

## Other rules that a user would notice
### Orders and answers
- Of two orders with the same number, the one from the server that is listed first is the higher.
  A server that has booted may use a number again, and then its handover order is the higher.
- A mailbox is never emptied, and a stop order never lapses: a needless gap is better than a risk of
  two owners. An owner obeys a higher order that it finds on even one disk, and even if the sender
  died an hour before. A standby isn't reset by one.
- A standby answers the highest handover order that it can, whatever ordinary orders it has read.
  It writes that answer at once, and again with each check. A bidder may read it on any one disk.
- An answer never lapses. One that is still on the disks from a failed handover counts for a later
  order that is no higher, even if the server that gave it has since gone down.

### Heartbeats
- Heartbeats go through the disks. The network joins servers to disks only.
- A heartbeat is later than another if it's from a later boot, or a later check in the same boot.
- A new heartbeat breaks a standby's silence, even if it arrives late or is from a bid that lost, a
  former owner or the standby itself. So does a new order. An answer doesn't, and nor does a disk
  that holds no heartbeat.

### Resets
- A reset is listed when it's complete, which is always the full reset delay after the watchdog
  fires. A server that loses power isn't listed as reset.
- A reset is put down to a stop order only if the server let go of the room because of one before
  its watchdog fired.
- While two disks are out of reach, servers are reset over and over, each time that their timeout
  runs out, and no new takeover gets as far as its wait. A server that was already waiting may still
  take the room, until it's reset.

### Faults and requests
- A stalled server reads its replies when it wakes. A reset or a power cut ends the stall, and those
  replies are lost.
- A fault on a link affects the packets that are sent while it lasts. If delays overlap, the longest
  applies. If repeats overlap, each adds a copy.
- Faults and requests start after that millisecond's resets and boots, in the order of the
  scenario's lines, and before any server acts. A request at or after the end of the run is never
  made.
- A stalled standby holds a request, and a reset or a power cut drops it.

### Errors and warnings
- A time that isn't whole milliseconds is an error. Digits finer than a nanosecond are ignored.
- A setting that is given twice is an error. `clock` may be given once for each server.
- A known setting or fault with words missing or left over is an error that gives its line number
  and its form. Any error in the time of `standby-watchdog` names that setting.
- A `standby-watchdog` below `watchdog` is an error, which comes before a refusal of the wait.
- A setting below rule 5's limit gets its warning whether it's given or the default. Rules 1 to 4
  and 6 still hold. A scenario that is refused or can't be read gets no warning.
