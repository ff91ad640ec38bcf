// Rule 13 in NOTES.md: a server rides out a lone cut or stall that is short enough.
import server/scenarios { run_command }
import ./disks { DiskId }
import ./history { Event }
import ./network { Links }
import ./scenario { Fault, FaultKind, Scenario }
import ./scenario_file { parse }
import ./simulation { run }
import ./testing/command { expect_report, pair, rows_under, with_tool }
import ./testing/draws { UpTo }
import ./testing/storms { Storm }
import ./testing/timings { Timing }
import ./timing { Limits, Settings }

test "a standby rides out a short loss of the disks, and takes over from the owner that didn't"
    with scenarios {
  input = pair + """
    standby-watchdog 1m
    run 2m
    at 1m for 6s cut
    """
  report = """
    Timeline
       0.000s  fault: south stalls for 0.300s
       3.000s  north finds no heartbeat, and sends stop order 1
       3.000s  north has its order on a majority of the disks, and waits
      14.004s  north takes control of the room
      60.000s  fault: every link is cut for 6.000s
      65.000s  north is reset by its watchdog for not checking a majority of the disks
      67.300s  south finds no heartbeat, and sends stop order 2
      67.300s  south has its order on a majority of the disks, and waits
      78.304s  south takes control of the room
      95.000s  north boots

    Ownership
      14.004s  to   65.000s  (50.996s)  north
      78.304s  to  120.000s  (41.696s)  south

    Resets
      65.000s  north is reset by its watchdog for not checking a majority of the disks

    Gaps in monitoring
       0.000s  to  14.004s  (14.004s)
      65.000s  to  78.304s  (13.304s)

    The room was unmonitored for 27.308s of 120.000s.
    """
  expect_report(input, report)
}

// The servers that a run resets, in alphabetical order.
fn reset_servers(input: Str) -> Text {
  rows = rows_under("Resets", run_command("", input: input).stdout)
  rows.map(row => "{row.words().list()[1]}").sorted().join(" ")
}

test "a cut that is shorter than a timeout may reset its server, unless that is sized as in README"
    with scenarios {
  (lines, reset) = each(
    ("at 60.265s for 3.1s cut", "north south"),
    ("at 60.265s for 2977ms cut", ""),
    ("at 1m for 6s cut\nstandby-watchdog 7s", "north south"),
    ("at 1m for 6s cut\nstandby-watchdog 8023ms", "north"),
    ("at 1m for 6s cut\nwatchdog 8023ms", ""),
  )

  with_tool(() => {
    expect reset_servers("servers north south\nrun 2m\n{lines}") == reset
  })
}

// A lone cut or stall that is shorter than this resets no server that has this timeout.
fn Timing.loss_limit(self, timeout: Int) -> Int { @at_fastest(timeout) - 2 * @longest_round() }

// Whether these events leave the server a standby that has renewed as one before this time.
fn has_standby_timeout(events: [(Int, Event)], id: Int, time: Int, timing: Timing) -> Bool {
  for (since, event) in reverse events {
    if event is :booted(who) and who == id { return true }
    if event is :became(who, role, _) and who == id {
      return role is :standby and since + timing.longest_round() < time
    }
  }

  true
}

test "a lone cut or stall under a timeout less two rounds resets nobody for not checking" (
  storm: Storm,
  at: UpTo<2000>,
  weak: DiskId,
) {
  // The drawn watchdog is added to two rounds, so that there is some loss for it to ride out.
  timing = storm.timing
  drawn = timing.settings()
  watchdog = timing.outlasting(2 * timing.longest_round()) + timing.watchdog + 1
  settings = Settings(
    Limits { ..drawn.limits, watchdog },
    drawn.pace,
    none,
    watchdog + timing.extra_watchdog,
  )
  lasts = timing.loss_limit(each(watchdog, settings.standby_watchdog)) - 1
  kind = each(
    FaultKind.stall(0),
    FaultKind.stall(1),
    FaultKind.trouble(Links {}, :lose(100)),
    FaultKind.trouble(Links { server: 0 }, :lose(100)),
    FaultKind.trouble(Links { server: 1 }, :lose(100)),
    FaultKind.trouble(Links { disk: weak }, :lose(100)),
  )

  var scenario = Scenario { ..Storm { ..storm, blows: [] }.scenario(), settings }
  scenario.cues.push(:fault(Fault { at, kind, lasts }))
  events = run(scenario, storm.seed).events
  for row, (_, event) in events {
    :reset(id, :missed_checks) = event else continue
    expect lasts >= timing.loss_limit(watchdog)
    expect not has_standby_timeout(events[..row], id, at, timing)
  }
}

test "with the defaults, a cut or a stall under 2.978s resets nobody for not checking" {
  error = each(-100, 100)
  fault = each("cut", "stall a", "stall b")
  for at in 20_000..21_011 {
    scenario = parse("servers a b\nrun 30s\nclock a {error}ppm\nat {at}ms for 2977ms {fault}")
    expect not run(scenario, seed: at).events
      .any(((_, event)) => event is :reset(_, :missed_checks))
  }
}
