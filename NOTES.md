# Notes

## Open questions about the spec
- **Can the real disks refuse to overwrite a newer order?** The spec doesn't say what a mailbox does
  with two orders. Here it keeps the higher-ranked one, which takes an atomic compare-and-write, and
  it is never emptied. On disks that only overwrite, a delayed write could erase a newer order, and
  rule 1 would not hold.
- **What makes a peer silent?** Here the owner's heartbeat goes through the disks, and the simulated
  network joins servers to disks only. With heartbeats on a second network, a break in that network
  would have two healthy servers stop each other in turn for as long as it lasted.
- **Who is the rival among three or more servers?** Here it is every other server, since any of them
  may be taking over too. A standby isn't reset by the order.
- **Is a stalled owner monitoring?** Here it isn't, so a stall is a gap. It still counts as
  controlling the room, because it could wake and act at any moment.
- **May one slow disk hold up a takeover?** Here it does, for about twice its delay, because any
  change in the heartbeat breaks the silence, however old it is. If the owner loses power under
  `delay 1m disk 3`, the gap is 134s, and with that disk dead it's 14s. A standby could instead
  ignore a heartbeat that is older than one it has read from the same server.
- **Should settings below rule 5's limits be refused, or warned of?** Here they are accepted without
  a word, since the spec refuses only a short wait. With `watchdog 1s`, nobody ever takes the room.
- **Should a stop order lapse?** Here it never does. An order that reached one disk which the owner
  couldn't read stops that owner when the link is mended, even an hour after its sender died. If
  there is no other server, the gap is 50s. Letting orders lapse would need a new proof of rule 1.

## Rules that must always hold
1. Within the stated timing limits, two servers never control the room at once. A clock whose rate
   wanders is within them, as long as it stays within the drift.
2. Settings whose takeover wait is shorter than the worst-case reset time are refused.
3. A server never renews its watchdog without checking a majority of the disks.
4. A server that stops checking the disks is reset.
5. Once the faults are over, somebody monitors the room again, and goes on doing so. This is
   promised for every setting in which `watchdog` and `silence` are above the limits below.
6. The report shows every moment in which nobody was monitoring the room.

For rule 5, time `check-every` on the slowest clock that the drift allows, and `watchdog` and
`silence` on the fastest, each rounded up to a millisecond. Then:

| Setting | Has to last longer than | Least, with the other defaults |
|-|-|-|
| `watchdog` | `check-every` + 2 × the most latency, which is called a round | 1.012s |
| `silence` | `check-every` + 3 × (the most latency − the least) | 1.014s |

If the latency varies by more than `check-every` lasts on the fastest clock, heartbeats can overtake
each other, and `silence` has to outlast `check-every` + 6 × the most latency instead.

Monitoring resumes within six rounds, the reset delay and the boot time, plus the watchdog, silence
and takeover wait on the slowest clock. With the defaults that is about 56s. It counts from the end
of the last fault, and a `delay 2s` ends 2s later than its `for` says.

## Other rules that a user would notice
- Every server starts as a standby, so each run opens with a gap that lasts until the first takeover.
- Of two orders with the same number, the one from the server that is listed first is the higher.
- A takeover wait that equals the worst-case reset time is accepted.
- A `silence` or a `watchdog` below rule 5's limits is accepted. It may show up as repeated
  takeovers or resets, and the other rules still hold.
- An owner obeys a higher order that it finds on even one disk, and even if the sender has since died.
- While two disks are out of reach, servers are reset over and over, and no new takeover gets as far
  as its wait. A server that was already waiting may still take the room, until it's reset.
- A reset is listed when it's complete, which is always the full reset delay after the watchdog
  fires. A server that loses power isn't listed as reset.
- A reset is put down to a stop order only if the server let go of the room because of one before
  its watchdog fired.
- A stalled server reads its replies when it wakes. A reset or a power cut ends the stall, and those
  replies are lost. A stall that begins while its server is down does nothing.
- A fault on a link affects the packets that are sent while it lasts. If delays overlap, the longest
  applies. If repeats overlap, each adds a copy. A disk keeps its contents through any fault.
- A time that isn't whole milliseconds is an error. Digits finer than a nanosecond are ignored.
- A setting that is given twice is an error. A fault at or after the end of the run never happens.
