// Rule 8 in NOTES.md: one bad disk, trouble with the standbys or late heartbeats never interrupt a
// healthy owner.
import ./disks { DiskId }
import ./network { Links }
import ./scenario { Fault, FaultKind, Scenario }
import ./simulation { run }
import ./testing/storms { Storm }
import ./testing/timings { Timing, patient_timing, sound_timing }

// Moves a fault off the first server, and off all of its links but the one to the weak disk.
fn sparing_first(kind: FaultKind, weak: DiskId) -> FaultKind {
  match kind {
    :stall(0) => :stall(1)
    :power_cut(0) => :power_cut(1)
    :trouble(links, effect) if links.server is none or links.server == 0 =>
      :trouble(Links { ..links, disk: weak }, effect)
    else => kind
  }
}

// The standbys boot late, so the first server owns the room before the drawn faults begin.
test "one bad disk, and any trouble with the standbys, never interrupt a healthy owner" (
  storm: Storm,
  weak: DiskId,
) {
  scenario = Storm { ..storm, timing: each(sound_timing, patient_timing), asks: [] }.scenario()
  var faults = scenario.faults.map(fault => {
    Fault { ..fault, at: fault.at + 300, kind: sparing_first(fault.kind, weak) }
  })

  for id in 1..scenario.names.size {
    faults.push(Fault { at: 0, kind: :power_cut(id), lasts: 60 })
  }

  history = run(Scenario { ..scenario, faults }, storm.seed)
  expect history.ownerships.map(held => held.owner) == [0]
  expect history.gaps.all(gap => gap.to <= 300)
}

type Nap = Int where 1 <= it <= 300

// Nobody owns the room yet, so the second server may be about to bid when it's held up.
test "however long a standby is held up, it never bids against a healthy owner" (
  storm: Storm,
  lasts: Nap,
) {
  timing = Timing { ..sound_timing, extra_watchdog: 150, watchdog: each(20, 50) }
  scenario = Storm { ..storm, timing, blows: [], asks: [] }.scenario()
  kind = each(FaultKind.stall(1), FaultKind.trouble(Links { server: 1 }, :delay(lasts)))
  for at in 35..65 {
    faults = [Fault { at, kind, lasts: if kind is :stall(_) { lasts } else { 200 } }]
    history = run(Scenario { ..scenario, faults, length: 600 }, storm.seed)
    for (time, event) in history.events {
      if event is not :became(1, :ordering(_)) { continue }
      expect not history.ownerships.any(held => held.interval.from < time < held.interval.to)
    }
  }
}

type Lag = Int where 0 <= it <= 2000

// Holds a delay's packets up for this much longer.
fn prolonged(kind: FaultKind, by: Int) -> FaultKind {
  if kind is :trouble(links, :delay(extra)) { :trouble(links, :delay(extra + by)) } else { kind }
}

// The drawn faults strike anyone at first, and what they delay arrives in the second half of the
// run. Everyone boots for that, the first server soonest, and the faults come again but spare it.
// A late order may still stop it, so what must never happen is that a standby bids against it.
test "no standby bids against a healthy owner, whatever heartbeats of earlier bids arrive late" (
  storm: Storm,
  weak: DiskId,
  lag: Lag,
) {
  half = 2500

  // Heartbeats hide each other best when the latency is steady, and all links were slow at once.
  timing = each(sound_timing, Timing { ..sound_timing, latency_spread: 0 }, patient_timing)
  scenario = Storm { ..storm, timing, asks: [] }.scenario()
  var faults: List<Fault> = [
    Fault { at: 250, kind: :trouble(Links {}, :delay(half + lag)), lasts: 60 },
  ]
  for fault in scenario.faults {
    faults.push(Fault { ..fault, kind: prolonged(fault.kind, by: half + 300) })
    faults.push(Fault { ..fault, at: fault.at + half + 300, kind: sparing_first(fault.kind, weak) })
  }

  for id in 0..scenario.names.size {
    faults.push(Fault { at: half, kind: :power_cut(id), lasts: if id == 0 { 1 } else { 60 } })
  }

  history = run(Scenario { ..scenario, faults, length: 2 * half + 500 }, storm.seed)
  held = history.ownerships.first_where(held => held.interval.from > half) else panic("no owner")
  expect held.owner == 0
  for (time, event) in history.events {
    if held.interval.from <= time < held.interval.to {
      expect event is not :became(_, :ordering(_))
    }
  }

  ends = held.interval.to
  expect ends == history.end or history.events.has((ends, :became(0, :stopped)))
}
