# fence

Simulates the servers of a cold room monitor, which share three small disks. Given timing limits and
a list of faults, it prints who controlled the room, who was reset, and when nobody was monitoring.

    stet build
    tmp/main examples/night.txt
    printf 'servers a b c\nrun 2m\nat 20s for 1m lose 20%%\n' | tmp/main --seed 7

After a timeline, the first of those runs prints:

    Ownership
       14.041s  to   35.223s  (21.182s)  north
       44.213s  to  104.616s  (60.403s)  south
      115.542s  to  180.000s  (64.458s)  north

    Resets
       35.223s  north is reset by its watchdog for not checking a majority of the disks
      105.611s  south is reset by its watchdog for not checking a majority of the disks

    Gaps in monitoring
        0.000s  to   14.041s  (14.041s)
       30.000s  to   44.213s  (14.213s)
      104.616s  to  115.542s  (10.926s)

    The room was unmonitored for 39.180s of 180.000s.

It exits with 1 if the takeover wait is refused, 2 if the scenario can't be read, and 3 if output
was lost. The same scenario and seed always give the same run.

## Maintenance
Switching the owner off leaves the room unmonitored for 13s, as a crash does. So hand the room over
first, as examples/maintenance.txt does:

    servers north south
    run 10m

    at 1m hand-over south
    at 70s for 5m power-off north
    at 8m hand-over north

Its report ends:

    Ownership
       14.035s  to   61.376s   (47.341s)  north
       61.382s  to  480.894s  (419.512s)  south
      481.500s  to  600.000s  (118.500s)  north

    Handovers
       60.000s  south took control at 61.382s
      480.000s  north took control at 481.500s

    Resets
      none

    Gaps in monitoring
        0.000s  to   14.035s  (14.035s)
       61.376s  to   61.382s   (0.006s)
      480.894s  to  481.500s   (0.606s)

    The room was unmonitored for 14.647s of 600.000s.

With the default timings, every server running, no other bid under way, and no fault but one bad
disk from 10s before the request, a handover resets nobody and its gap is under 2.1s. Bids that
failed earlier make no difference, unless the owner or the bidder first reads the order of one
during the handover.

**An absent server costs the full wait.** A handover is quick because every other server answers
that it has read the order. One that is switched off can't answer, and through the disks it looks
just like one that is stalled or cut off, which may still believe that it owns the room. Only the
takeover wait proves that such a server has stopped. The owner lets go at once all the same, so the
gap is about 10s to 11s. With three or more servers, bring one back before you hand over again.

**A standby that is unfit doesn't bid.** While its checks are `watchdog` or more apart, it holds the
request and the owner keeps the room. If its watchdog has already fired, it goes down first.

`Handovers` only appears if a request is made during the run. Each request has one outcome:

| Outcome | Meaning |
|-|-|
| `took control at 61.382s` | Every other server answered, and the wait was cut short |
| `took control at 71.304s, after the full wait` | The wait ran to its end |
| `ignored the request` | The server was down, wasn't a standby, or already held a request |
| `was outbid` | It gave way to a higher order. It doesn't try again |
| `went down first` | It was reset or lost power |
| `was still trying` | The run ended first |

## Riding out a short loss of the disks
If the disks are out of reach for 6s, every server is reset, and the room goes unmonitored for 44s
while they boot and one takes over. A standby controls nothing, so it can have a longer watchdog:

    servers north south
    run 2m
    standby-watchdog 1m

    at 1m for 6s cut

The owner is still reset, but the standby stays up and takes over, so the gap is about 13s to 15s.

**A server rides out less than its timeout.** Its last check may be a round old when the loss
begins, and its next may take a round after the loss ends. A round is `check-every` on the slowest
clock plus twice the most latency, which is 1.011s with the defaults. So a lone cut or stall never
gets a server reset for not checking if it's shorter than that server's timeout, on the fastest
clock, less two rounds. With the defaults, that's 2.978s, and a cut of 3.1s can reset every server.

To size a timeout, add two rounds to the longest loss that it has to ride out, multiply by
1 + `drift`, and go above that. For a loss of 6s, that's 8.023s or more, and 7s is too little.

| Timeout | Who has it | What a longer one costs |
|-|-|-|
| `standby-watchdog` | A server that has booted, or last renewed as a standby | A standby that has hung for good is reset later, and can't take over or answer until it has booted |
| `watchdog` | An owner, and a standby from the check on which it bids | The takeover wait grows by twice as much, and so does the gap after a crash |

Neither protects an owner from a stop order. If a standby finds no heartbeat for `silence`, it still
deposes the owner, which is then reset. With the defaults, a stall of 2.9s can do that.

`standby-watchdog` doesn't speed up an ordinary takeover, and a standby that has gone `watchdog`
without a check makes one more before it bids. The worst-case reset time, the takeover wait and the
warnings don't depend on it.

## Warnings
If `watchdog` or `silence` is below the least for which monitoring is promised to resume, a line for
each goes to standard error:

    fence: warning: watchdog 1.000s is below 1.012s, so monitoring may fail even without faults

The first time is the setting, whether given or the default. The second is the least that is
promised, given the scenario's `check-every`, `latency` and `drift`, as NOTES.md works it out. With
too short a watchdog, servers may be reset between two checks. With too short a silence, a standby
may depose a healthy owner. Two servers still never control the room at once.

The run goes ahead, with the same output and exit code. A scenario that is refused or can't be read
gets no warning.

## The rules that a server follows
They are in src/server.stet. Only the rules in NOTES.md have numbers.

- **Checking.** A server reads its mailbox on every disk, and renews its watchdog when two have
  replied: for `standby-watchdog` if that check leaves it a standby, and otherwise for `watchdog`.
- **Heartbeats.** While it owns the room or is taking it over, it also writes a heartbeat to the
  disks. Each server has its own place for one on each disk, and a check reads them all, its own
  included.
- **Taking over.** A standby that finds no heartbeat writes a stop order into every other server's
  mailbox, numbered above any that it has read. Once that is on two disks for each of them, it waits
  out the takeover wait, and then takes control.
- **Giving way.** On reading an order higher than its own, a server abandons its takeover. An owner
  lets go of the room and stops renewing its watchdog.
- **Handing over.** A standby that is asked to take the room bids on its next check on which it's
  fit to, whatever heartbeats it has read. Its handover order is a stop order, except that an owner
  that reads it becomes a standby, and goes on renewing its watchdog.
- **Answering.** A standby answers a handover order once it has read it, or a higher handover order,
  on two disks, so that not even a boot can make it forget. A mailbox keeps its highest handover
  order beside its highest order, so a failed takeover hides none. The standby writes its highest
  answer to the disks at once, and again with each check. An answer isn't a heartbeat.
- **Cutting the wait short.** The sender of a handover order ends its wait as soon as it has read
  every other server's answer to that order or a higher one, on any disks. An ordinary takeover
  always waits in full.
- **Being fit to bid.** A server bids, for a takeover or a handover, only on a check that it
  finishes less than `watchdog` after its previous check or its boot, on its own clock. It never
  bids once its watchdog has fired. Otherwise it stays a standby, renews as one, and keeps any
  request for a later check.

A heartbeat breaks a standby's silence unless the standby has already read a later one from the same
server, on any disk, or this same one on this same disk. Later means from a later boot, or from a
later check in the same boot. So a server's latest heartbeat counts once on each disk, and the old
ones that a slow disk delivers don't count. A new stop order breaks the silence too, and a disk that
holds no heartbeat doesn't.

**A place always keeps its server's latest heartbeat.** A late one never overwrites a newer one. So
old heartbeats can't hide a healthy owner's, or hide a dead one's last from a standby that has
booted. A late heartbeat can still hold a standby up if it has read no later one from that sender
since it booted, as when it's the sender's last. It then counts once on each disk.

**The 21s bound has a limit.** With the default timings and a standby that has been running, the gap
after an owner loses power is under 21s, however slow one disk or link is. That is promised only if
no heartbeat from anyone but the owner is still on its way, to a disk or from there to the standby.
The late heartbeat of a bid that lost, or of a former owner, counts like any other, and can hold the
standby up for another silence.

**Real disks need an atomic compare-and-write, or two servers may control the room.** A mailbox has
to keep the highest order written to it. On a disk that only overwrites, a late write could erase a
newer order. A server's place also has to keep its latest heartbeat, or late ones could hide the new
ones and have it deposed.

The **worst-case reset time** is two watchdog timeouts on the slowest clock, plus the reset delay,
all as the fastest clock would measure it. The watchdog counts twice because a rival may read its
mailbox just before the order lands, stall, and renew at the last moment on that stale reading.

## Scenarios
A scenario has one setting or fault on each line, and `#` begins a comment. Times look like `250ms`,
`1.5s` or `1h30m`, in whole milliseconds up to `10y`.

| Line | Meaning | Default |
|-|-|-|
| `servers north south` | Two or more names. It comes before any line that uses one | required |
| `run 3m` | How long to simulate | required |
| `watchdog 5s` | The watchdog's timeout for a bidder or an owner | 5s |
| `standby-watchdog 1m` | Its timeout after a boot, and for a standby. An error if it's below `watchdog` | `watchdog` |
| `reset-delay 1s` | How long a server may run on after its watchdog fires | 1s |
| `drift 100ppm` | The most that any clock is fast or slow, up to 500000ppm | 100ppm |
| `takeover-wait 12s` | Refused if it's below the worst-case reset time | that time |
| `check-every 1s` | The pause between checks, and between repeats of a request | 1s |
| `silence 3s` | How long a standby goes without a heartbeat before it takes over | 3s |
| `boot-time 30s` | From a reset, or the return of power, until the server runs | 30s |
| `latency 1ms 5ms` | The least and most time that a packet takes | 1ms 5ms |
| `clock north -40ppm` | One server's actual error, within the drift | 0ppm |
| `at 30s for 20s FAULT` | One of the faults below | |
| `at 1m hand-over south` | Asks that server to take the room | |

| Fault | Meaning |
|-|-|
| `stall SERVER` | Its software freezes, while its watchdog runs on |
| `power-off SERVER` | It stops at once, and boots after the power returns |
| `cut LINKS` | Every packet is lost. `cut disk 2` is a failed disk |
| `lose 30% LINKS`, `repeat 30% LINKS` | That share of packets is lost, or arrives twice |
| `delay 2s LINKS` | Packets take that much longer, each way |

LINKS is `north`, `disk 2`, `north disk 2`, or nothing for every link. The disks are 1, 2 and 3.

## What's proved and what's tested
**Proved of the servers and disks,** for any number of servers, any handovers, stalls, power cuts
and reboots, any late, lost or repeated packets, and clocks whose rates wander within the drift:
- Two servers never control the room at once (`Cluster.owner`, argued in src/exclusion.stet and
  src/answers.stet).
- A wait is cut short only under a handover order, and only once every other server has answered
  that order or a higher one (`Cluster.tick`).
- A takeover wait is refused exactly when it's shorter than the worst-case reset time, and no server
  can be given a shorter one (`Settings`).
- A server renews its watchdog only when two different disks have answered its current check. No
  reply counts toward a second renewal (`Machine.receive`, `Server.receive`).
- A server that finishes no more checks stops within its watchdog's timeout, on the slowest clock,
  plus the reset delay (`Machine`).
- A boot arms the watchdog for exactly `standby-watchdog`. So does a check that leaves the server a
  standby, while a bidder's or an owner's arms it for `watchdog`. Nothing else arms it, and once it
  has fired, no check calls the reset off (`Machine.new`, `Machine.receive`).
- A server bids only as it finishes a check, less than `watchdog` after its previous one or its boot
  on its own clock, and never once its watchdog has fired. One that holds a request keeps it until
  the first such check, and then bids (`Machine.receive`).
- A server's place on a disk keeps the latest heartbeat that it has written there (`Disk.serve`).
- A heartbeat counts as new unless the server has already recorded a later one from that sender, or
  this one on this disk (`Heartbeats`). That a standby records all that it reads, and times its
  silence from the new ones, is only tested.

**Proved of a run:**
- A stalled server reads no reply, renews nothing and keeps its role (`Simulation.run_servers`).
- Every millisecond is recorded under the owner that the room had. It's in a gap exactly if there
  was no owner, or a stalled one (`run`, `Simulation.advance_to`).
- The unmonitored total is the number of milliseconds in gaps (`History.unmonitored`).

**The proofs assume these things,** which the simulation provides and no scenario can break. On real
hardware that lacks one, two servers may control the room.
- Watchdogs always work, and each clock stays within the drift.
- A mailbox keeps the highest order written to it, and a disk never loses what it holds. So
  `cut disk 2` stands for a disk that is out of reach, and not for one that is replaced by a blank.
- Each server counts its boots, and keeps that count through a reset or a power cut.
- Every server has the same list of servers, `watchdog`, `reset-delay` and `drift`.
- No packet is damaged, and an owner that lets go of the room stops acting on it at once.

**Where the proofs stop.** They don't show that anyone ever takes the room, that a takeover or a
handover is quick, or that a healthy owner is left alone. Nor do they show that a run ends, or never
panics. Reading the scenario, giving each server its settings at every boot, playing each event on
time and printing the report are only tested.

**Checked at run time:** that each clock is within the drift, that time never goes backward, and
that no number overflows.

**Only tested,** on generated faults, requests and settings. Those include a reset delay, boot time,
drift and latency of zero, takeover waits above the least, and a longer `standby-watchdog`.
- Monitoring resumes and stays on, for the settings and within the time that NOTES.md gives, with
  steady or wandering clocks (src/recovery.tests). This includes the least `watchdog` and `silence`.
- A run gets a warning exactly when its `watchdog` or `silence` is below that least.
- With the default timings and a standby that has been running, the gap after the owner loses power
  is under 21s, however slow one disk or link is (src/takeover.tests). This leaves out runs in which
  a heartbeat from anyone but the owner is still on its way.
- With one sound set of timings and no request, no fault of one disk or of the standbys interrupts a
  healthy owner. The faults begin once it owns the room. Nor does a standby bid against it when the
  heartbeats of earlier bids arrive late, whoever sent them, or after a stall or slow links have
  held the standby up through the whole takeover.
- With the default timings and no fault but one bad disk, a handover resets nobody and its gap is
  under 2.1s (src/quick_handovers.tests). That includes handovers long after a takeover or a handover
  has failed, and with any orders left in the other standbys' mailboxes (src/cluster.tests).
- A lone cut or stall that is shorter than a server's timeout, on the fastest clock, less two rounds
  never gets it reset for not checking (src/riding_out.tests).
- Each request has one outcome, which is the one that the timeline shows.
- Stalls and power cuts last as long as the scenario says. Each reset, boot and takeover comes at
  the millisecond that a plain model of the hardware gives, and each reset has the right cause.
- A stall has no more effect once its server has been reset or has lost power.
- The printed timeline, ownership, resets, gaps and total match the run, to the millisecond.
- A scenario is read as it was written, and a time with part of a millisecond is refused.

**Only tested,** on examples:
- The worst-case reset time is no longer than it has to be: one test gets within 3ms of it.
- A run's cost grows in step with its length, even if a long delay piles up packets (test/speed.sh).
- What each fault does to a link, the messages for a bad scenario, and the report's layout.
