// Handovers in generated runs.
import ./disks { DiskId }
import ./history { Event, History }
import ./network { Effect, Latency, Links }
import ./scenario { Fault, FaultKind, Scenario }
import ./simulation { run }
import ./testing/storms { Storm }
import ./testing/timeline { takes_down }
import ./timing { Limits, Pace, Settings }

// Whether these events leave the server up, as a standby, and holding no request.
fn is_free(events: [(Int, Event)], id: ServerId) -> Bool {
  for (_, event) in reverse events {
    if takes_down(event, id) { return false }
    if event is :fault(fault) and fault.kind == :hand_over(id) { return false }
    if event is :became(who, role) and who == id { return role is :standby }
    if event == :booted(id) or event == :handed_over(id) { return true }
  }

  true
}

// What a reader of the timeline would say became of the request in this row.
fn outcome_of(events: [(Int, Event)], row: Int, id: ServerId, scenario: Scenario) -> Outcome {
  if not is_free(events[..row], id) { return :ignored }

  var waiting_since = 0
  for (time, event) in events[row..] {
    if takes_down(event, id) { return :went_down }
    :became(who, role) = event else continue
    if who != id { continue }
    match role {
      :ordering(order) => expect order.is_handover
      :waiting(_, _) => waiting_since = time
      :in_control(_) => {
        waited = (time - waiting_since) * (1_000_000 + scenario.clocks[id])
        return :took_control(time, waited >= scenario.settings.takeover_wait * 1_000_000)
      }
      :standby => return :outbid
      :stopped => panic("only an owner is stopped")
    }
  }

  :still_trying
}

test "each request has one outcome, which is the one that the timeline shows" (storm: Storm) {
  scenario = Scenario { ..each(storm.variants()).scenario(), length: each(1000, 2500) }
  history = run(scenario, storm.seed)
  var expected = List<Handover>()
  for row, (asked_at, event) in history.events {
    :fault(Fault { kind: :hand_over(server), .. }) = event else continue
    outcome = outcome_of(history.events, row, server, scenario)
    expected.push(Handover { asked_at, server, outcome })
  }

  expect history.handovers.all == expected
  expect expected.size
    == scenario.faults.count(fault => fault.kind is :hand_over(_) and fault.at < scenario.length)
}

type Seat = Int where 0 <= it < 4
type Tilt = Int where -1 <= it <= 1
type Phase = Int where 0 <= it <= 1100
type Onset = Int where 0 <= it <= 60_000
type Harm = cut | lose | repeat | delay(Onset)

// Without `lasts`, it goes on to the end of the run.
data Flaw { at: Onset, lasts: Onset?, harm: Harm, server: Seat? }
type Flaws = List<Flaw> where it.size <= 6

// The default timings, and one bad disk. Each server starts to check the disks at its own time.
data Site { spares: Seat, tilts: [Tilt; 4], phases: [Phase; 4], disk: DiskId, flaws: Flaws }

const run_length = 80_000

fn Harm.effect(self) -> Effect {
  match self {
    :cut => :lose(100)
    :lose => :lose(50)
    :repeat => :repeat(100)
    :delay(extra) => :delay(extra)
  }
}

fn Site.scenario(self) -> Scenario {
  count = 2 + @spares % 3
  late_starts =
    List.filled_by(count, id => Fault { at: 0, kind: :stall(id), lasts: 1 + @phases[id] })
  flaws = @flaws.map(flaw => {
    links = Links { server: flaw.server.map(seat => seat % count), disk: @disk }
    Fault {
      at: flaw.at,
      kind: :trouble(links, flaw.harm.effect()),
      lasts: 1 + (flaw.lasts else run_length),
    }
  })

  Scenario {
    names: List.filled_by(count, id => "s{id}"),
    clocks: List.filled_by(count, id => @tilts[id] * Limits {}.drift),
    settings: Settings(Limits {}, Pace {}),
    latency: Latency {},
    boot_time: 30_000,
    length: run_length,
    faults: late_starts + flaws,
  }
}

test "with one bad disk at most, each handover resets nobody and its gap is under 2.1s" (
  site: Site,
  turns: [(Seat, Phase); 10],
  seed: Int,
) {
  var scenario = site.scenario()
  count = scenario.names.size
  [first] = run(scenario, seed).ownerships else panic("a bad disk interrupted the owner")
  var owners: List<ServerId> = [first.owner]
  for turn, (seat, phase) in turns {
    next = (owners[turn] + 1 + seat % (count - 1)) % count
    scenario.faults.push(Fault {
      at: 20_000 + 5000 * turn + phase,
      kind: :hand_over(next),
      lasts: 0,
    })

    owners.push(next)
  }

  history = run(scenario, seed)
  expect history.ownerships.map(held => held.owner) == owners
  expect history.handovers.all.all(handover => handover.outcome is :took_control(_, false))
  expect not history.events.any(((_, event)) => event is :reset(_, _))
  expect history.gaps[1..].all(gap => gap.length() < 2100)
}

// An earlier bid among four servers, whose sender loses power as soon as it has sent its orders.
// Most or all of them are lost, except on the bad disk. From then on, only the sender and one
// witness reach that disk, so nobody first reads an old order during a later handover.
data Misfire { server: Seat, witness: Seat, is_handover: Bool, is_lost: Bool }

fn Misfire.spoil(self, take scenario: Scenario, bad: DiskId, seed: Int) -> Scenario {
  [held] = run(scenario, seed).ownerships else panic("nothing interrupts the owner")
  scenario.faults.push(
    if @is_handover {
      Fault { at: 20_000, kind: :hand_over((held.owner + 1 + @server % 3) % 4), lasts: 0 }
    } else {
      Fault { at: 20_000, kind: :stall(held.owner), lasts: 3500 }
    }
  )

  for (at, event) in run(scenario, seed).events {
    :became(sender, :ordering(_)) = event else continue
    if at < 20_000 { continue }
    for disk in 0..3 {
      loss = Effect.lose(if @is_lost { 100 } else { 70 })
      kind = FaultKind.trouble(Links { server: sender, disk }, loss)
      if disk != bad { scenario.faults.push(Fault { at, kind, lasts: 1 }) }
    }

    for server in 0..4 {
      if server == sender or server == @witness { continue }
      kind = FaultKind.trouble(Links { server, disk: bad }, :lose(100))
      scenario.faults.push(Fault { at, kind, lasts: scenario.length })
    }

    scenario.faults.push(Fault { at: at + 1, kind: :power_cut(sender), lasts: 1 })
    break
  }

  scenario
}

test "long after a bid has failed, a handover resets nobody and its gap is under 2.1s" (
  site: Site,
  misfire: Misfire,
  seed: Int,
) {
  asked_at = 200_000
  calm = Scenario { ..Site { ..site, spares: 2, flaws: [] }.scenario(), length: 220_000 }
  var scenario = misfire.spoil(calm, site.disk, seed)
  before = run(scenario, seed)
  expect before.gaps.all(gap => gap.to < asked_at)
  owner = before.ownerships.last()?.owner else panic("monitoring resumes")
  next = (owner + each(1..4)) % 4
  scenario.faults.push(Fault { at: asked_at, kind: :hand_over(next), lasts: 0 })

  history = run(scenario, seed)
  expect history.handovers.all.last()?.outcome is some(:took_control(_, false))
  expect history.ownerships.map(held => held.owner)
    == before.ownerships.map(held => held.owner) + [next]
  expect history.events.all(((time, event)) => time < asked_at or event is not :reset(_, _))
  expect history.unmonitored() - before.unmonitored() < 2100
}
