# fence

A hospital's cold room monitor runs on servers that share three small disks. One server, the
*owner*, controls the room, and the others are *standbys*. If the owner falls silent, a standby
writes it a stop order on the disks, waits until its watchdog must have reset it, and takes over.

`fence` simulates those servers, so that you can try timings and faults before you rely on them. It
prints who controlled the room, who was reset, and when nobody was monitoring. If you're building
the real thing, see [What real hardware has to provide](#what-real-hardware-has-to-provide).

## Running a scenario
This scenario is in examples/stall.txt:

    # The owner hangs, and the other server takes over.
    servers north south
    run 1m

    at 30s for 1m stall north

Build the program and run it:

    stet build
    tmp/main examples/stall.txt

It prints this report:

    The worst-case reset time is 11.004s, and the takeover wait is 11.004s.

    Timeline
       3.023s  south finds no heartbeat, and sends stop order 1
       3.026s  north finds no heartbeat, and sends stop order 1
       3.029s  south has its order on a majority of the disks, and waits
       3.031s  north has its order on a majority of the disks, and waits
       4.035s  south gives way to a higher order
      14.035s  north takes control of the room
      30.000s  fault: north stalls for 60.000s
      32.210s  south finds no heartbeat, and sends stop order 2
      32.217s  south has its order on a majority of the disks, and waits
      35.179s  north is reset by its watchdog for not checking a majority of the disks
      43.221s  south takes control of the room

    Ownership
      14.035s  to  35.179s  (21.144s)  north
      43.221s  to  60.000s  (16.779s)  south

    Resets
      35.179s  north is reset by its watchdog for not checking a majority of the disks

    Gaps in monitoring
       0.000s  to  14.035s  (14.035s)
      30.000s  to  43.221s  (13.221s)

    The room was unmonitored for 27.256s of 60.000s.

Without a file, it reads standard input. `--seed 7` draws other network delays and losses, and the
same scenario and seed always give the same run. It exits with 1 if the takeover wait is refused,
2 if the scenario can't be read, and 3 if output was lost.

## Writing a scenario
A scenario has one setting or fault on each line, and `#` begins a comment. Times look like `250ms`,
`1.5s` or `1h30m`, in whole milliseconds up to `10y`. There are more scenarios in examples/.

| Line | Meaning | Default |
|-|-|-|
| `servers north south` | Two or more names, before any line that uses one | required |
| `run 3m` | How long to simulate | required |
| `watchdog 5s` | How long an owner, or a server that is bidding for the room, may go without checking the disks | 5s |
| `standby-watchdog 1m` | The same for a standby, and no less than `watchdog` | `watchdog` |
| `reset-delay 1s` | How long a server runs on after its watchdog fires | 1s |
| `drift 100ppm` | The most that any clock is fast or slow, up to 500000ppm | 100ppm |
| `takeover-wait 12s` | How long a bidder waits, which is refused if it's below the worst-case reset time | that time |
| `check-every 1s` | The pause between checks, and before a lost packet is sent again | 1s |
| `silence 3s` | How long a standby goes without a heartbeat before it bids | 3s |
| `boot-time 30s` | The time from a reset, or the return of power, until the server runs | 30s |
| `latency 1ms 5ms` | The least and most time that a packet takes | 1ms 5ms |
| `clock north -40ppm` | One server's actual error, within the drift | 0ppm |
| `at 30s for 20s FAULT` | One of the faults below | |
| `at 1m hand-over south` | A request that this server take the room | |

| Fault | Meaning |
|-|-|
| `stall SERVER` | Its software freezes, while its watchdog runs on |
| `power-off SERVER` | It stops at once, and boots after the power returns |
| `cut LINKS` | Every packet is lost, so `cut disk 2` is a failed disk |
| `lose 30% LINKS`, `repeat 30% LINKS` | That share of packets is lost, or arrives twice |
| `delay 2s LINKS` | Packets take that much longer, each way |

LINKS is `north`, `disk 2`, `north disk 2`, or nothing for every link. The disks are 1, 2 and 3.

Two slips can make a scenario look safer than the one that you meant:
- A stall that begins while its server is down is listed, but does nothing, even after the boot.
- A fault at or after the end of the run never happens, and the report doesn't mention it.

## Reading the report
The *worst-case reset time* is the longest that an owner can run on once its stop order is in place.
`Timeline` lists every event, and the sections after it sum those up. Every server starts as a
standby, so each run opens with a gap. A stalled owner still controls the room, since it could wake
and act, but its stall counts as a gap.

If a request is made during the run, a `Handovers` section gives its outcome:

| Outcome | Meaning |
|-|-|
| `took control at 61.382s` | Every other server answered, and the wait was cut short |
| `took control at 71.304s, after the full wait` | The wait ran to its end |
| `ignored the request` | The server was down, wasn't a standby, or already held a request |
| `was outbid` | It gave way to a higher order, and doesn't try again |
| `went down first` | It was reset or lost power |
| `was still trying` | The run ended first |

If `watchdog` or `silence` is too short for rule 5 in NOTES.md, a line for each goes to standard
error, and the run goes ahead as usual:

    fence: warning: watchdog 1.000s is below 1.012s, so monitoring may fail even without faults

Servers may then be reset between two checks, or depose a healthy owner, but two still never control
the room at once.

## What's proved and what's tested
Rule numbers are those of NOTES.md, which gives each rule's exact conditions.

**These are proved of the servers and disks,** given the hardware in the last section. They hold for
any number of servers, any handovers, stalls, power cuts and reboots, any late, lost or repeated
packets, and clocks that wander within the drift.
- Two servers never control the room at once (`Cluster.owner`, argued in src/exclusion.stet and
  src/answers.stet).
- A takeover wait is refused exactly when it's shorter than the worst-case reset time (`Settings`).
- A wait is cut short only in a handover, once every other server has answered that order or a
  higher one (`Cluster.tick`).
- A server renews its watchdog only when two different disks have replied to its current check, and
  no reply counts twice (`Machine.receive`, `Server.receive`).
- A server that finishes no more checks stops within its timeout, on the slowest clock, plus the
  reset delay (`Machine`).
- A boot, or a check that leaves a server a standby, arms its watchdog for `standby-watchdog`, and
  a bidder's or an owner's check for `watchdog`. Nothing else arms it, and once it has fired, no
  check calls the reset off (`Machine.new`, `Machine.receive`).
- A server bids only when it's fit to, as rule 12 says. One that holds a request bids on the first
  such check (`Machine.receive`).
- A disk keeps the latest heartbeat that each server has written to it (`Disk.serve`).
- A heartbeat counts as new unless the server has recorded a later one from that sender, or this one
  on this disk (`Heartbeats`). That a standby records them all, and times its silence from the new
  ones, is only tested.

**These are proved of a run.**
- A stalled server reads no reply, renews nothing and keeps its role (`Simulation.run_servers`).
- Every millisecond is recorded under the owner that the room had, and is in a gap exactly if there
  was no owner or a stalled one (`run`, `Simulation.advance_to`). The unmonitored total counts those
  milliseconds (`History.unmonitored`).

The proofs don't show that anyone ever takes the room, or that a run ends without a panic. The
program checks as it runs that clocks are within the drift, that time never goes backward, and that
no number overflows.

**These are only tested,** on generated scenarios.
- Monitoring resumes in time and stays on, and a run gets a warning exactly when that isn't promised
  (rule 5: src/recovery.tests, src/warnings.tests).
- With the default timings, the gap after an owner loses power is under 21s, however slow one disk
  or link is, unless another server's late heartbeat stretches it (rule 7: src/takeover.tests).
- One bad disk or trouble with the standbys never interrupts a healthy owner, under a few sound sets
  of timings (rule 8: src/healthy_owner.tests).
- With the default timings, every server running and one bad disk at most, a handover resets nobody
  and its gap is under 2.1s (rule 10: src/quick_handovers.tests, src/cluster.tests).
- A server rides out a short enough cut or stall (rule 13: src/riding_out.tests).
- Each request has the outcome that the timeline shows (src/handovers.tests).
- Each server gets its settings at every boot, and each fault, reset, boot and takeover comes when a
  plain model of the hardware says it should (src/simulation.tests).
- A scenario is read as it was written, and the report matches the run to the millisecond
  (src/scenario_file.tests, src/report.tests).

Examples alone test the error messages, the report's layout, what each fault does to a link, that
the worst-case reset time is no longer than it has to be, and that a run's cost grows in step with
its length.

## Advice
### Hand the room over before maintenance
Switching the owner off leaves the room unmonitored for 13s, as a crash does. So hand it over first,
as examples/maintenance.txt does. Its two handovers leave gaps of 0.006s and 0.606s.

    at 1m hand-over south
    at 70s for 5m power-off north
    at 8m hand-over north

A handover is quick because every other server answers that it has read the order. If one can't, the
owner still lets go at once, and the gap is about 10s to 11s.
- **An absent server costs the full wait,** since it looks just like one that is stalled and may
  still act. With three or more servers, bring one back before you hand over again.
- **Two bad links to different disks can cost the full wait,** though every server reaches two
  disks. If the bidder has lost disk 1 and another server has lost disk 2, that one finds the order
  on only one disk, and needs two to answer.

### Size the watchdogs for the losses that you expect
If the disks are out of reach for 6s, every server is reset, and the room goes unmonitored for 44s.
With `standby-watchdog 1m`, only the owner is reset, and the gap is about 13s to 15s.

**A server rides out less than its timeout,** since a loss can cost it a round on either side. A
round is `check-every` on the slowest clock plus twice the most latency, or 1.011s with the
defaults, so a cut of 3.1s can reset every server. To size a timeout, add two rounds to the longest
loss, multiply by 1 + `drift`, and go above that. For a loss of 6s, that's 8.023s or more.

- **A longer `watchdog`** adds twice as much to the takeover wait, and to the gap after a crash.
- **A longer `standby-watchdog`** doesn't affect the worst-case reset time, the takeover wait or the
  warnings. But a hung standby can then leave a gap as long as `standby-watchdog`, plus its boot and
  a takeover. With two servers and `standby-watchdog 10m`, a standby that hangs 10s before the owner
  loses power leaves a gap of 634s.

Neither protects an owner from a stop order. With the defaults, a stall of 2.9s can get it deposed.

## How the servers take turns
The code is in src/server.stet.
- **A server checks** its mailbox on every disk, and renews its watchdog when two have replied.
- **An owner or a bidder writes a heartbeat** to its own place on each disk. Checks read them all.
- **A standby that finds no new heartbeat bids.** It writes a stop order into every other server's
  mailbox, numbered above any that it has read. Once that is on two disks for each of them, it waits
  out the takeover wait, and takes control.
- **A server gives way** to an order that is higher than its own. A bidder becomes a standby again.
  An owner lets go of the room and stops renewing its watchdog.
- **A standby that is asked to take the room** bids whatever heartbeats it has read. An owner that
  reads its handover order becomes a standby, and isn't reset.
- **A standby answers** a handover order once it has read it, or a higher handover order, on two
  disks, so that not even a boot can make it forget. The bidder ends its wait as soon as it has read
  every other server's answer.
- **An unfit standby doesn't bid.** While its checks are `watchdog` or more apart, it holds any
  request, and the owner keeps the room. If its watchdog has already fired, it goes down first.

The worst-case reset time is two `watchdog` timeouts on the slowest clock, plus the reset delay, all
as the fastest clock would measure it. The watchdog counts twice because an owner may read its
mailbox just before the order lands, stall, and renew at the last moment on that stale reading.

## What real hardware has to provide
The proofs assume these things, which the simulation provides and no scenario can break. **On
hardware that lacks one, two servers may control the room.**
- The disks have an atomic compare-and-write, so that a late write can't erase a newer one. A
  mailbox keeps its highest order and its highest handover order, and a server's place keeps its
  latest heartbeat and its highest answer.
- A disk never loses what it holds. So `cut disk 2` stands for a disk that is out of reach, and not
  for one that is replaced by a blank.
- Watchdogs always work, and each clock stays within the drift.
- Each server counts its boots, and keeps that count through a reset or a power cut.
- Every server has the same list of servers, `watchdog`, `reset-delay` and `drift`.
- No packet is damaged, and an owner that lets go of the room stops acting on it at once.
