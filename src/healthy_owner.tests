// Rule 8 in NOTES.md: one bad disk, trouble with the standbys or late heartbeats never interrupt a
// healthy owner.
import server/scenarios { run_command }
import ./disks { DiskId }
import ./network { Links }
import ./scenario { Fault, FaultKind, Scenario, cues_of }
import ./simulation { run }
import ./testing/command { expect_report, later_gaps, rows_under, steady, with_tool }
import ./testing/draws { Lasting, UpTo }
import ./testing/storms { Storm }
import ./testing/timings { Timing, patient_timing, sound_timing }

// South's heartbeats land on every disk just after north's, and just before east reads them.
test "the late heartbeats of a bid that lost don't hide a healthy owner's" with scenarios {
  input = """
    servers north south east
    latency 1ms 1ms
    run 2m
    at 0s for 500ms stall east
    at 3.008s for 10s delay 60.2s south
    """
  with_tool(() => { expect later_gaps(input).is_empty() })
}

// North's old heartbeats land on disks 2 and 3 from 120s on, and east can't read disk 1.
test "a former owner's late heartbeats don't hide a healthy owner's" with scenarios {
  input = """
    servers north south east
    latency 1ms 1ms
    run 3m
    at 0s for 500ms stall east
    at 20s for 20s delay 100.5s north disk 2
    at 41s for 20s delay 79.5s north disk 3
    at 62s for 1h power-off north
    at 110s for 1m cut east disk 1
    """
  with_tool(() => { expect later_gaps(input) == ["62.000s to 75.138s (13.138s)"] })
}

// South's heartbeats from its opening bid land on every disk from 123.3s on, when it's the owner.
test "the late heartbeats of an owner's own earlier bid don't hide its new ones" with scenarios {
  input = steady + """
    run 3m
    at 3.008s for 10s delay 120.3s south
    at 50s for 1s power-off north
    """
  with_tool(() => { expect later_gaps(input) == ["50.000s to 64.044s (14.044s)"] })
}

// North's old heartbeats land on disks 2 and 3 from 120s on, while it's still the owner.
test "an owner that was slow to reach two disks doesn't hide its own heartbeats" with scenarios {
  input = """
    servers north south east
    latency 1ms 1ms
    run 3m
    at 0s for 500ms stall east
    at 20s for 20s delay 100.5s north disk 2
    at 41s for 20s delay 79.5s north disk 3
    at 110s for 1m cut east disk 1
    """
  report = """
    Timeline
        0.000s  fault: east stalls for 0.500s
        3.008s  north finds no heartbeat, and sends stop order 1
        3.008s  south finds no heartbeat, and sends stop order 1
        3.010s  north has its order on a majority of the disks, and waits
        3.010s  south gives way to a higher order
       14.014s  north takes control of the room
       20.000s  fault: north's link to disk 2 is 100.500s slower for 20.000s
       41.000s  fault: north's link to disk 3 is 79.500s slower for 20.000s
      110.000s  fault: east's link to disk 1 is cut for 60.000s

    Ownership
      14.014s  to  180.000s  (165.986s)  north

    Resets
      none

    Gaps in monitoring
      0.000s  to  14.014s  (14.014s)

    The room was unmonitored for 14.014s of 180.000s.
    """
  expect_report(input, report)
}

// South's order reaches only disk 3, which north can't read until 200s.
test "a stop order never lapses, though its sender died long ago" with scenarios {
  input = steady + """
    run 5m
    at 20s for 3m cut north disk 3
    at 30s for 4s stall north
    at 32.068s for 2s cut south disk 1
    at 32.068s for 2s cut south disk 2
    at 34s for 10m power-off south
    """
  with_tool(() => {
    output = run_command("", input: input).stdout
    expect rows_under("Resets", output)
      == ["206.334s north is reset by its watchdog after a stop order"]
    expect rows_under("Gaps in monitoring", output) == [
      "0.000s to 14.014s (14.014s)",
      "30.000s to 34.000s (4.000s)",
      "200.334s to 250.348s (50.014s)",
    ]
  })
}

// Moves a fault off the first server, and off all of its links but the one to the weak disk.
fn sparing_first(kind: FaultKind, weak: DiskId) -> FaultKind {
  match kind {
    :stall(0) => :stall(1)
    :power_cut(0) => :power_cut(1)
    :trouble(links, effect) if links.server is none or links.server == 0 =>
      :trouble(Links { ..links, disk: weak }, effect)
    else => kind
  }
}

// The standbys boot late, so the first server owns the room before the drawn faults begin.
test "one bad disk, and any trouble with the standbys, never interrupt a healthy owner" (
  storm: Storm,
  weak: DiskId,
) {
  scenario = Storm { ..storm, timing: each(sound_timing, patient_timing) }.scenario()
  var faults = storm.faults().map(fault => {
    Fault { ..fault, at: fault.at + 300, kind: sparing_first(fault.kind, weak) }
  })

  for id in 1..scenario.names.size {
    faults.push(Fault { at: 0, kind: :power_cut(id), lasts: 60 })
  }

  history = run(Scenario { ..scenario, cues: cues_of(faults) }, storm.seed)
  expect history.ownerships.map(held => held.owner) == [0]
  expect history.gaps.all(gap => gap.to <= 300)
}

// Nobody owns the room yet, so the second server may be about to bid when it's held up.
test "however long a standby is held up, it never bids against a healthy owner" (
  storm: Storm,
  lasts: Lasting<300>,
) {
  timing = Timing { ..sound_timing, extra_watchdog: 150, watchdog: each(20, 50) }
  scenario = Storm { ..storm, timing }.scenario()
  kind = each(FaultKind.stall(1), FaultKind.trouble(Links { server: 1 }, :delay(lasts)))
  for at in 35..65 {
    faults = [Fault { at, kind, lasts: if kind is :stall(_) { lasts } else { 200 } }]
    history = run(Scenario { ..scenario, cues: cues_of(faults), length: 600 }, storm.seed)
    for (time, event) in history.events {
      if event is not :became(1, :ordering(_), _) { continue }
      expect not history.ownerships.any(held => held.interval.from < time < held.interval.to)
    }
  }
}

// Holds a delay's packets up for this much longer.
fn prolonged(kind: FaultKind, by: Int) -> FaultKind {
  if kind is :trouble(links, :delay(extra)) { :trouble(links, :delay(extra + by)) } else { kind }
}

// The drawn faults strike anyone at first, and what they delay arrives in the second half of the
// run. Everyone boots for that, the first server soonest, and the faults come again but spare it.
// A late order may still stop it, so what must never happen is that a standby bids against it.
test "no standby bids against a healthy owner, whatever heartbeats of earlier bids arrive late" (
  storm: Storm,
  weak: DiskId,
  lag: UpTo<2000>,
) {
  half = 2500

  // Heartbeats hide each other best when the latency is steady, and all links were slow at once.
  timing = each(sound_timing, Timing { ..sound_timing, latency_spread: 0 }, patient_timing)
  scenario = Storm { ..storm, timing }.scenario()
  var faults: List<Fault> = [
    Fault { at: 250, kind: :trouble(Links {}, :delay(half + lag)), lasts: 60 },
  ]
  for fault in storm.faults() {
    faults.push(Fault { ..fault, kind: prolonged(fault.kind, by: half + 300) })
    faults.push(Fault { ..fault, at: fault.at + half + 300, kind: sparing_first(fault.kind, weak) })
  }

  for id in 0..scenario.names.size {
    faults.push(Fault { at: half, kind: :power_cut(id), lasts: if id == 0 { 1 } else { 60 } })
  }

  history = run(Scenario { ..scenario, cues: cues_of(faults), length: 2 * half + 500 }, storm.seed)
  held = history.ownerships.first_where(held => held.interval.from > half) else panic("no owner")
  expect held.owner == 0
  for (time, event) in history.events {
    if held.interval.from <= time < held.interval.to {
      expect event is not :became(_, :ordering(_), _)
    }
  }

  ends = held.interval.to
  expect ends == history.end
    or history.events.any(((time, event)) => time == ends and event is :became(0, :stopped, _))
}
