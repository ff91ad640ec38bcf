// Rule 10 in NOTES.md: a handover resets nobody and its gap is under 2.1s, whatever bids have
// failed before it.
import server/scenarios { run_command }
import ./disks { DiskId, ServerId }
import ./network { Effect, Links }
import ./scenario { Fault, FaultKind, Request, Scenario }
import ./simulation { run }
import ./testing/command { expect_report, later_gaps, rows_under, trio, with_tool }
import ./testing/draws { Harm, Seat, UpTo }
import ./testing/sites { Site }

test "the room is handed over and back, with a short gap and no reset, even with a disk dead"
    with scenarios {
  input = trio + """
    run 4m
    at 1m hand-over south
    at 70s for 1m power-off north
    at 170s for 1m cut disk 2
    at 180.1s hand-over north
    """
  report = """
    Timeline
        0.000s  fault: south stalls for 0.300s
        0.000s  fault: east stalls for 0.600s
        3.000s  north finds no heartbeat, and sends stop order 1
        3.000s  north has its order on a majority of the disks, and waits
       14.004s  north takes control of the room
       60.000s  south is asked to take the room
       60.300s  south sends handover order 2
       60.300s  south has its order on a majority of the disks, and waits
       61.000s  north hands over the room
       61.300s  south takes control of the room
       70.000s  fault: north loses power for 60.000s
      160.000s  north boots
      170.000s  fault: each link to disk 2 is cut for 60.000s
      180.100s  north is asked to take the room
      181.000s  north sends handover order 3
      181.000s  north has its order on a majority of the disks, and waits
      181.300s  south hands over the room
      182.000s  north takes control of the room

    Ownership
       14.004s  to   61.000s   (46.996s)  north
       61.300s  to  181.300s  (120.000s)  south
      182.000s  to  240.000s   (58.000s)  north

    Handovers
       60.000s  south took control at 61.300s
      180.100s  north took control at 182.000s

    Resets
      none

    Gaps in monitoring
        0.000s  to   14.004s  (14.004s)
       61.000s  to   61.300s   (0.300s)
      181.300s  to  182.000s   (0.700s)

    The room was unmonitored for 15.004s of 240.000s.
    """
  expect_report(input, report)
}

// B's order reaches only disk 3, where c alone reads it. It outranks d's, which has the same
// number.
test "a handover that failed long ago doesn't slow a later one" with scenarios {
  input = """
    servers a b c d
    latency 1ms 1ms
    run 4m
    at 0s for 4m cut a disk 3
    at 0s for 4m cut d disk 3
    at 1m hand-over b
    at 60.124s for 10s cut b disk 1
    at 60.124s for 10s cut b disk 2
    at 3m hand-over d
    """
  report = """
    Timeline
        0.000s  fault: a's link to disk 3 is cut for 240.000s
        0.000s  fault: d's link to disk 3 is cut for 240.000s
        3.008s  a finds no heartbeat, and sends stop order 1
        3.008s  b finds no heartbeat, and sends stop order 1
        3.008s  c finds no heartbeat, and sends stop order 1
        3.008s  d finds no heartbeat, and sends stop order 1
        3.010s  a has its order on a majority of the disks, and waits
        3.010s  b gives way to a higher order
        3.010s  c gives way to a higher order
        3.010s  d gives way to a higher order
       14.014s  a takes control of the room
       60.000s  b is asked to take the room
       60.124s  fault: b's link to disk 1 is cut for 10.000s
       60.124s  fault: b's link to disk 2 is cut for 10.000s
       60.124s  b sends handover order 2
       66.124s  b is reset by its watchdog for not checking a majority of the disks
       96.124s  b boots
      180.000s  d is asked to take the room
      180.364s  d sends handover order 2
      180.366s  d has its order on a majority of the disks, and waits
      181.366s  a hands over the room
      181.368s  d takes control of the room

    Ownership
       14.014s  to  181.366s  (167.352s)  a
      181.368s  to  240.000s   (58.632s)  d

    Handovers
       60.000s  b went down first
      180.000s  d took control at 181.368s

    Resets
      66.124s  b is reset by its watchdog for not checking a majority of the disks

    Gaps in monitoring
        0.000s  to   14.014s  (14.014s)
      181.366s  to  181.368s   (0.002s)

    The room was unmonitored for 14.016s of 240.000s.
    """
  expect_report(input, report)
}

test "a handover that failed on lossy links doesn't slow one an hour later" with scenarios {
  input = """
    servers a b c d
    run 70m
    at 73s hand-over b
    at 73s for 10s lose 75% b
    at 1h hand-over d
    """
  with_tool(() => {
    expect later_gaps(input) == ["3601.406s to 3601.444s (0.038s)"]
  })
}

// With these seeds, b's order reaches c's mailbox but not a's or d's.
test "a takeover that failed long ago doesn't slow a handover" with scenarios {
  input = """
    servers a b c d
    latency 0s 0s
    run 4m
    at 0s for 300ms stall b
    at 0s for 600ms stall c
    at 0s for 900ms stall d
    at 59.5s for 3s stall a
    at 62.3s for 1ms lose 60% b
    at 62.301s for 1s power-off b
    at 3m hand-over d
    """
  seed = each(736, 789, 1270, 2006, 2067, 2313, 2666, 2875)
  with_tool(() => {
    output = run_command("--seed {seed}", input: input).stdout
    expect output.contains("b finds no heartbeat, and sends stop order 2")
    expect output.contains("d sends handover order 2")
    expect rows_under("Handovers", output) == ["180.000s d took control at 181.900s"]
  })
}

// When a server first checks the disks, or a request comes, within a little over one round.
type Phase = UpTo<1100>

// Without `lasts`, it goes on to the end of the run.
data Flaw { at: UpTo<60_000>, lasts: UpTo<60_000>?, harm: Harm<0, 60_000>, server: Seat? }
type Flaws = List<Flaw> where it.size <= 6

// The default timings, and one bad disk. Each server starts to check the disks at its own time.
data BadDisk { site: Site, phases: [Phase; 4], disk: DiskId, flaws: Flaws }

const run_length = 80_000

fn BadDisk.scenario(self) -> Scenario {
  count = @site.server_count()
  late_starts =
    List.filled_by(count, id => Fault { at: 0, kind: :stall(id), lasts: 1 + @phases[id] })
  flaws = @flaws.map(flaw => {
    links = Links { server: flaw.server.map(seat => seat % count), disk: @disk }
    Fault {
      at: flaw.at,
      kind: :trouble(links, flaw.harm.effect()),
      lasts: 1 + (flaw.lasts else run_length),
    }
  })

  @site.scenario(run_length, late_starts + flaws)
}

test "with one bad disk at most, each handover resets nobody and its gap is under 2.1s" (
  bad: BadDisk,
  turns: [(Seat, Phase); 10],
  seed: Int,
) {
  var scenario = bad.scenario()
  count = scenario.names.size
  [first] = run(scenario, seed).ownerships else panic("a bad disk interrupted the owner")
  var owners: List<ServerId> = [first.owner]
  for turn, (seat, phase) in turns {
    next = (owners[turn] + 1 + seat % (count - 1)) % count
    scenario.cues.push(:request(Request { at: 20_000 + 5000 * turn + phase, server: next }))
    owners.push(next)
  }

  history = run(scenario, seed)
  expect history.ownerships.map(held => held.owner) == owners
  expect history.handovers.all.all(handover => handover.outcome is :took_control(_, false))
  expect not history.events.any(((_, event)) => event is :reset(_, _))
  expect history.gaps[1..].all(gap => gap.length() < 2100)
}

// An earlier bid among four servers, whose sender loses power as soon as it has sent its orders.
// Most or all of them are lost, except on the bad disk. From then on, only the sender and one
// witness reach that disk, so nobody first reads an old order during a later handover.
data Misfire { server: Seat, witness: Seat, is_handover: Bool, is_lost: Bool }

fn Misfire.spoil(self, take scenario: Scenario, bad: DiskId, seed: Int) -> Scenario {
  [held] = run(scenario, seed).ownerships else panic("nothing interrupts the owner")
  scenario.cues.push(
    if @is_handover {
      :request(Request { at: 20_000, server: (held.owner + 1 + @server % 3) % 4 })
    } else {
      :fault(Fault { at: 20_000, kind: :stall(held.owner), lasts: 3500 })
    }
  )

  for (at, event) in run(scenario, seed).events {
    :became(sender, :ordering(_), _) = event else continue
    if at < 20_000 { continue }
    for disk in 0..3 {
      loss = Effect.lose(if @is_lost { 100 } else { 70 })
      kind = FaultKind.trouble(Links { server: sender, disk }, loss)
      if disk != bad { scenario.cues.push(:fault(Fault { at, kind, lasts: 1 })) }
    }

    for server in 0..4 {
      if server == sender or server == @witness { continue }
      kind = FaultKind.trouble(Links { server, disk: bad }, :lose(100))
      scenario.cues.push(:fault(Fault { at, kind, lasts: scenario.length }))
    }

    scenario.cues.push(:fault(Fault { at: at + 1, kind: :power_cut(sender), lasts: 1 }))
    break
  }

  scenario
}

test "long after a bid has failed, a handover resets nobody and its gap is under 2.1s" (
  bad: BadDisk,
  misfire: Misfire,
  seed: Int,
) {
  asked_at = 200_000
  four = Site { ..bad.site, spares: 2 }
  calm = Scenario { ..BadDisk { ..bad, site: four, flaws: [] }.scenario(), length: 220_000 }
  var scenario = misfire.spoil(calm, bad.disk, seed)
  before = run(scenario, seed)
  expect before.gaps.all(gap => gap.to < asked_at)
  owner = before.ownerships.last()?.owner else panic("monitoring resumes")
  next = (owner + each(1..4)) % 4
  scenario.cues.push(:request(Request { at: asked_at, server: next }))

  history = run(scenario, seed)
  expect history.handovers.all.last()?.outcome is some(:took_control(_, false))
  expect history.ownerships.map(held => held.owner)
    == before.ownerships.map(held => held.owner) + [next]
  expect history.events.all(((time, event)) => time < asked_at or event is not :reset(_, _))
  expect history.unmonitored() - before.unmonitored() < 2100
}
