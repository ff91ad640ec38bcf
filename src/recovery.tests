// Rule 5: once the faults are over, somebody monitors the room again. Rules 8 and 13, on the faults
// that are ridden out, follow it. The limits here are the ones in NOTES.md, and none of them is
// worked out by the code under test.
import ./disks { DiskId }
import ./history { Event, History }
import ./network { Links }
import ./scenario { Fault, FaultKind, Scenario }
import ./scenario_file { parse }
import ./simulation { run }
import ./testing/storms { Storm, Timing, patient_timing, sound_timing }
import ./timing { Limits, Settings }

const million = 1_000_000

// The most true time that a clock within the drift takes to measure this long.
fn Timing.at_slowest(self, span: Int) -> Int { (span * million).ceil_div(million - @drift) }

// And the least.
fn Timing.at_fastest(self, span: Int) -> Int { (span * million).ceil_div(million + @drift) }

// The shortest setting that lasts longer than this true time on every clock.
fn Timing.outlasting(self, time: Int) -> Int { time * (million + @drift) / million + 1 }

// The longest time from the end of one check to the end of the next, when there are no faults.
fn Timing.longest_round(self) -> Int { @at_slowest(@check_every) + 2 * @latency().most }

fn Timing.shortest_watchdog(self) -> Int { @outlasting(@longest_round()) }

fn Timing.shortest_silence(self) -> Int {
  can_overtake = @latency_spread > @at_fastest(@check_every)
  lateness = if can_overtake { 6 * @latency().most } else { 3 * @latency_spread }
  @outlasting(@at_slowest(@check_every) + lateness)
}

// Raises whatever is too short to exactly the shortest for which rule 5 is promised.
fn Timing.promised(self) -> Timing {
  Timing {
    ..self,
    watchdog: max(@watchdog, @shortest_watchdog()),
    silence: max(@silence, @shortest_silence()),
  }
}

pub fn least_promised(timing: Timing) -> Timing {
  Timing { ..timing, watchdog: 1, silence: 1 }.promised()
}

// At worst, the faults leave a server that is bound to be reset, and it deposes the owner first.
// Then everyone has to boot, sit out the silence, and wait. Each step may take a check or two.
fn Timing.longest_recovery(self) -> Int {
  restart = @at_slowest(@watchdog) + @reset_delay + @boot_time
  takeover = @at_slowest(@silence) + @at_slowest(@settings().takeover_wait)
  restart + takeover + 6 * @longest_round()
}

// A delay isn't over until the last packet that it held up has arrived.
fn end_of(fault: Fault) -> Int {
  fault.at + fault.lasts + if fault.kind is :trouble(_, :delay(extra)) { extra } else { 0 }
}

// The storm under promised settings: as drawn, with the least watchdog, and with the least silence
// too. Each run goes on for long after its deadline.
pub fn promised_runs(storm: Storm) -> List<Promise> {
  drawn = storm.timing
  [drawn, Timing { ..drawn, watchdog: 1 }, Timing { ..drawn, watchdog: 1, silence: 1 }].map(low => {
    timing = low.promised()
    scenario = Storm { ..storm, timing }.scenario()
    deadline = (scenario.faults.map(end_of).max() else 0) + timing.longest_recovery()
    length = deadline + 50 * timing.longest_round() + timing.longest_recovery()
    Promise { scenario: Scenario { ..scenario, length }, deadline }
  })
}

pub data Promise { scenario: Scenario, deadline: Int }

pub fn Promise.check(self, history: History) {
  expect history.gaps.all(gap => gap.to <= @deadline)
  expect history.events.all(((time, _)) => time <= @deadline)
}

test "under any promised settings, monitoring resumes in time and then nothing disturbs it" (
  storm: Storm,
) {
  promise = each(promised_runs(storm))
  promise.check(run(promise.scenario, storm.seed))
}

// The first server has the slowest clock and a head start, and the second has the fastest clock.
fn calm(timing: Timing) -> History {
  pair = Storm { timing, tilts: [-1, 1, 0, 0], spares: 0, blows: [], asks: [], seed: 1 }.scenario()
  run(Scenario { ..pair, faults: [Fault { at: 0, kind: :power_cut(1), lasts: 1 }] }, seed: 1)
}

test "the limit on the watchdog is exact: a millisecond less, and nobody ever monitors the room" {
  timing = Timing { ..sound_timing, drift: 0, least_latency: 3, latency_spread: 0 }
  expect timing.shortest_watchdog() == 17
  expect calm(Timing { ..timing, watchdog: 17 }).ownerships.size == 1
  expect calm(Timing { ..timing, watchdog: 16 }).ownerships.is_empty()
}

test "a silence that is two milliseconds under its limit deposes a healthy owner" {
  timing = Timing { ..sound_timing, watchdog: 12, reset_delay: 0, drift: 100, latency_spread: 0 }
  expect timing.shortest_silence() == 12
  expect calm(Timing { ..timing, silence: 12 }).ownerships.map(held => held.owner) == [0]
  expect calm(Timing { ..timing, silence: 10 }).ownerships.map(held => held.owner) == [0, 1]
}

// Moves a fault off the first server, and off all of its links but the one to the weak disk.
fn sparing_first(kind: FaultKind, weak: DiskId) -> FaultKind {
  match kind {
    :stall(0) => :stall(1)
    :power_cut(0) => :power_cut(1)
    :trouble(links, effect) if links.server is none or links.server == 0 =>
      :trouble(Links { ..links, disk: weak }, effect)
    else => kind
  }
}

// The standbys boot late, so the first server owns the room before the drawn faults begin.
test "one bad disk, and any trouble with the standbys, never interrupt a healthy owner" (
  storm: Storm,
  weak: DiskId,
) {
  scenario = Storm { ..storm, timing: each(sound_timing, patient_timing), asks: [] }.scenario()
  var faults = scenario.faults.map(fault => {
    Fault { ..fault, at: fault.at + 300, kind: sparing_first(fault.kind, weak) }
  })

  for id in 1..scenario.names.size {
    faults.push(Fault { at: 0, kind: :power_cut(id), lasts: 60 })
  }

  history = run(Scenario { ..scenario, faults }, storm.seed)
  expect history.ownerships.map(held => held.owner) == [0]
  expect history.gaps.all(gap => gap.to <= 300)
}

type Nap = Int where 1 <= it <= 300

// Nobody owns the room yet, so the second server may be about to bid when it's held up.
test "however long a standby is held up, it never bids against a healthy owner" (
  storm: Storm,
  lasts: Nap,
) {
  timing = Timing { ..sound_timing, extra_watchdog: 150, watchdog: each(20, 50) }
  scenario = Storm { ..storm, timing, blows: [], asks: [] }.scenario()
  kind = each(FaultKind.stall(1), FaultKind.trouble(Links { server: 1 }, :delay(lasts)))
  for at in 35..65 {
    faults = [Fault { at, kind, lasts: if kind is :stall(_) { lasts } else { 200 } }]
    history = run(Scenario { ..scenario, faults, length: 600 }, storm.seed)
    for (time, event) in history.events {
      if event is not :became(1, :ordering(_)) { continue }
      expect not history.ownerships.any(held => held.interval.from < time < held.interval.to)
    }
  }
}

type Lag = Int where 0 <= it <= 2000

// Holds a delay's packets up for this much longer.
fn prolonged(kind: FaultKind, by: Int) -> FaultKind {
  if kind is :trouble(links, :delay(extra)) { :trouble(links, :delay(extra + by)) } else { kind }
}

// The drawn faults strike anyone at first, and what they delay arrives in the second half of the
// run. Everyone boots for that, the first server soonest, and the faults come again but spare it.
// A late order may still stop it, so what must never happen is that a standby bids against it.
test "no standby bids against a healthy owner, whatever heartbeats of earlier bids arrive late" (
  storm: Storm,
  weak: DiskId,
  lag: Lag,
) {
  half = 2500

  // Heartbeats hide each other best when the latency is steady, and all links were slow at once.
  timing = each(sound_timing, Timing { ..sound_timing, latency_spread: 0 }, patient_timing)
  scenario = Storm { ..storm, timing, asks: [] }.scenario()
  var faults: List<Fault> = [
    Fault { at: 250, kind: :trouble(Links {}, :delay(half + lag)), lasts: 60 },
  ]
  for fault in scenario.faults {
    faults.push(Fault { ..fault, kind: prolonged(fault.kind, by: half + 300) })
    faults.push(Fault { ..fault, at: fault.at + half + 300, kind: sparing_first(fault.kind, weak) })
  }

  for id in 0..scenario.names.size {
    faults.push(Fault { at: half, kind: :power_cut(id), lasts: if id == 0 { 1 } else { 60 } })
  }

  history = run(Scenario { ..scenario, faults, length: 2 * half + 500 }, storm.seed)
  held = history.ownerships.first_where(held => held.interval.from > half) else panic("no owner")
  expect held.owner == 0
  for (time, event) in history.events {
    if held.interval.from <= time < held.interval.to {
      expect event is not :became(_, :ordering(_))
    }
  }

  ends = held.interval.to
  expect ends == history.end or history.events.has((ends, :became(0, :stopped)))
}

// Rule 13: a lone cut or stall that is shorter than this resets no server that has this timeout.
fn Timing.loss_limit(self, timeout: Int) -> Int { @at_fastest(timeout) - 2 * @longest_round() }

// Whether these events leave the server a standby that has renewed as one before this time.
fn has_standby_timeout(events: [(Int, Event)], id: Int, time: Int, timing: Timing) -> Bool {
  for (since, event) in reverse events {
    if event is :booted(who) and who == id { return true }
    if event is :became(who, :standby) | :handed_over(who) and who == id {
      return since + timing.longest_round() < time
    }

    if event is :became(who, _) and who == id { return false }
  }

  true
}

type Onset = Int where 0 <= it <= 2000

test "a lone cut or stall under a timeout less two rounds resets nobody for not checking" (
  storm: Storm,
  at: Onset,
  weak: DiskId,
) {
  // The drawn watchdog is added to two rounds, so that there is some loss for it to ride out.
  timing = storm.timing
  drawn = timing.settings()
  watchdog = timing.outlasting(2 * timing.longest_round()) + timing.watchdog + 1
  settings = Settings(
    Limits { ..drawn.limits, watchdog },
    drawn.pace,
    none,
    watchdog + timing.extra_watchdog,
  )
  lasts = timing.loss_limit(each(watchdog, settings.standby_watchdog)) - 1
  kind = each(
    FaultKind.stall(0),
    FaultKind.stall(1),
    FaultKind.trouble(Links {}, :lose(100)),
    FaultKind.trouble(Links { server: 0 }, :lose(100)),
    FaultKind.trouble(Links { server: 1 }, :lose(100)),
    FaultKind.trouble(Links { disk: weak }, :lose(100)),
  )

  var scenario = Scenario { ..Storm { ..storm, blows: [] }.scenario(), settings }
  scenario.faults.push(Fault { at, kind, lasts })
  events = run(scenario, storm.seed).events
  for row, (_, event) in events {
    :reset(id, :missed_checks) = event else continue
    expect lasts >= timing.loss_limit(watchdog)
    expect not has_standby_timeout(events[..row], id, at, timing)
  }
}

test "with the defaults, a cut or a stall under 2.978s resets nobody for not checking" {
  error = each(-100, 100)
  fault = each("cut", "stall a", "stall b")
  for at in 20_000..21_011 {
    scenario = parse("servers a b\nrun 30s\nclock a {error}ppm\nat {at}ms for 2977ms {fault}")
    expect not run(scenario, seed: at).events
      .any(((_, event)) => event is :reset(_, :missed_checks))
  }
}
