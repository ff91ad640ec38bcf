// Rule 13 in NOTES.md: a server rides out a lone cut or stall that is short enough.
import ./disks { DiskId }
import ./history { Event }
import ./network { Links }
import ./scenario { Fault, FaultKind, Scenario }
import ./scenario_file { parse }
import ./simulation { run }
import ./testing/storms { Storm }
import ./testing/timings { Timing }
import ./timing { Limits, Settings }

// A lone cut or stall that is shorter than this resets no server that has this timeout.
fn Timing.loss_limit(self, timeout: Int) -> Int { @at_fastest(timeout) - 2 * @longest_round() }

// Whether these events leave the server a standby that has renewed as one before this time.
fn has_standby_timeout(events: [(Int, Event)], id: Int, time: Int, timing: Timing) -> Bool {
  for (since, event) in reverse events {
    if event is :booted(who) and who == id { return true }
    if event is :became(who, :standby) | :handed_over(who) and who == id {
      return since + timing.longest_round() < time
    }

    if event is :became(who, _) and who == id { return false }
  }

  true
}

type Onset = Int where 0 <= it <= 2000

test "a lone cut or stall under a timeout less two rounds resets nobody for not checking" (
  storm: Storm,
  at: Onset,
  weak: DiskId,
) {
  // The drawn watchdog is added to two rounds, so that there is some loss for it to ride out.
  timing = storm.timing
  drawn = timing.settings()
  watchdog = timing.outlasting(2 * timing.longest_round()) + timing.watchdog + 1
  settings = Settings(
    Limits { ..drawn.limits, watchdog },
    drawn.pace,
    none,
    watchdog + timing.extra_watchdog,
  )
  lasts = timing.loss_limit(each(watchdog, settings.standby_watchdog)) - 1
  kind = each(
    FaultKind.stall(0),
    FaultKind.stall(1),
    FaultKind.trouble(Links {}, :lose(100)),
    FaultKind.trouble(Links { server: 0 }, :lose(100)),
    FaultKind.trouble(Links { server: 1 }, :lose(100)),
    FaultKind.trouble(Links { disk: weak }, :lose(100)),
  )

  var scenario = Scenario { ..Storm { ..storm, blows: [] }.scenario(), settings }
  scenario.faults.push(Fault { at, kind, lasts })
  events = run(scenario, storm.seed).events
  for row, (_, event) in events {
    :reset(id, :missed_checks) = event else continue
    expect lasts >= timing.loss_limit(watchdog)
    expect not has_standby_timeout(events[..row], id, at, timing)
  }
}

test "with the defaults, a cut or a stall under 2.978s resets nobody for not checking" {
  error = each(-100, 100)
  fault = each("cut", "stall a", "stall b")
  for at in 20_000..21_011 {
    scenario = parse("servers a b\nrun 30s\nclock a {error}ppm\nat {at}ms for 2977ms {fault}")
    expect not run(scenario, seed: at).events
      .any(((_, event)) => event is :reset(_, :missed_checks))
  }
}
