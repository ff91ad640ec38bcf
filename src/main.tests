// These tests run the real main on a simulated machine.
import server/scenarios { CommandResult, run_command, write_file }
import ./disks { Order }
import ./history { Event }
import ./scenario { Fault, Scenario }
import ./testing/command { exact, expect_report, later_gaps, pair, rows_under }
import ./testing/command { stamp, steady, trio, warning_line, with_tool }
import ./testing/storms { Storm, file_of, storm_length }
import ./testing/timeline { rooms_from }
import ./testing/timings { Timing, least_promised }

const stall_report = """
  The worst-case reset time is 11.000s, and the takeover wait is 11.000s.

  Timeline
     3.000s  north finds no heartbeat, and sends stop order 1
     3.000s  south finds no heartbeat, and sends stop order 1
     3.000s  north has its order on a majority of the disks, and waits
     3.000s  south gives way to a higher order
    14.000s  north takes control of the room
    20.500s  fault: north stalls for 4.000s
    23.000s  south finds no heartbeat, and sends stop order 2
    23.000s  south has its order on a majority of the disks, and waits
    24.500s  north reads a stop order, and lets go of the room
    26.000s  north is reset by its watchdog after a stop order
    34.000s  south takes control of the room
    56.000s  north boots

  Ownership
    14.000s  to  24.500s  (10.500s)  north
    34.000s  to  60.000s  (26.000s)  south

  Resets
    26.000s  north is reset by its watchdog after a stop order

  Gaps in monitoring
     0.000s  to  14.000s  (14.000s)
    20.500s  to  34.000s  (13.500s)

  The room was unmonitored for 27.500s of 60.000s.

  """

test "it prints ownership, resets and gaps" with scenarios {
  stall = "{exact}run 1m\nat 20.5s for 4s stall north\n"
  scenarios.run(main, autostart: false, files: [("stall", stall.bytes)], () => {
    expect run_command("stall") == CommandResult { stdout: stall_report }
  })
}

test "each kind of fault is described, and an empty section says so" with scenarios {
  with_tool(() => {
    for (fault, description) in [
      ("power-off south", "south loses power"),
      ("cut north disk 2", "north's link to disk 2 is cut"),
      ("lose 5% south", "each of south's links loses 5% of packets"),
      ("repeat 7% disk 3", "each link to disk 3 repeats 7% of packets"),
      ("delay 20ms", "every link is 0.020s slower"),
    ] {
      output = run_command("", input: "{exact}run 2s\nat 1s for 9s {fault}").stdout
      expect output.contains("  1.000s  fault: {description} for 9.000s\n\nOwnership\n  none\n")
    }
  })
}

test "a seed gives the same run each time, and another gives a different one" with scenarios {
  with_tool(() => {
    input = "servers a b c\nrun 30s\nlatency 1ms 200ms"
    first = run_command("--seed 7", input: input)
    expect run_command("--seed 7", input: input) == first
    expect run_command("--seed 8", input: input) != first
  })
}

test "a wait that is a millisecond too short is refused" with scenarios {
  with_tool(() => {
    expect run_command("", input: "{exact}run 1s\ntakeover-wait 11s").exit_code == 0
    expect run_command("", input: "{exact}run 1s\ntakeover-wait 10.999s") == CommandResult {
      exit_code: 1,
      stderr: "fence: refused: the takeover wait of 10.999s is shorter than the worst-case "
        + "reset time of 11.000s\n",
    }
  })
}

test "a scenario that can't be read exits with 2" with scenarios {
  with_tool(() => {
    expect run_command("x")
      == CommandResult { exit_code: 2, stderr: "fence: \"x\": no such file or folder\n" }
    expect run_command("", input: "{exact}go")
      == CommandResult { exit_code: 2, stderr: "fence: line 4: `go` isn't a setting or a fault\n" }
    write_file("binary", [0xff])
    expect run_command("binary")
      == CommandResult { exit_code: 2, stderr: "fence: the scenario isn't UTF-8\n" }
  })
}

test "a line with a word missing is told its form, and standby-watchdog is named" with scenarios {
  (line, message) = each(
    ("watchdog", "expected `watchdog TIME`"),
    ("watchdog 1s 2s", "expected `watchdog TIME`"),
    ("at 1m for 2s stall", "expected `at TIME for TIME stall SERVER`"),
    ("standby-watchdog 0s", "in `standby-watchdog`, expected at least 1ms, but found `0s`"),
  )

  with_tool(() => {
    expect run_command("", input: "servers a b\nrun 1m\n{line}\n")
      == CommandResult { exit_code: 2, stderr: "fence: line 3: {message}\n" }
  })
}

const night: [u8] = embed "../examples/night.txt"

test "the example gives the owners that README.md shows" with scenarios {
  owners = """
    Ownership
       14.041s  to   35.223s  (21.182s)  north
       44.213s  to  104.616s  (60.403s)  south
      115.542s  to  180.000s  (64.458s)  north
    """
  with_tool(() => { expect run_command("", input: night).stdout.contains(owners) })
}

const maintenance: [u8] = embed "../examples/maintenance.txt"

test "the maintenance run gives what README.md shows" with scenarios {
  with_tool(() => {
    output = run_command("", input: maintenance).stdout
    expect rows_under("Handovers", output)
      == ["60.000s south took control at 61.382s", "480.000s north took control at 481.500s"]
    expect rows_under("Resets", output).is_empty()
    expect later_gaps(maintenance.utf8_lossy())
      == ["61.376s to 61.382s (0.006s)", "480.894s to 481.500s (0.606s)"]
  })
}

test "a request for a server that isn't listed exits with 2" with scenarios {
  with_tool(() => {
    expect run_command("", input: "servers north south\nrun 2m\nat 1m hand-over west\n")
      == CommandResult {
        exit_code: 2,
        stderr: "fence: line 3: `west` isn't in a `servers` line above\n",
      }
  })
}

test "a standby-watchdog below the watchdog exits with 2, even if the wait is too short as well"
    with scenarios {
  lines = each(
    "standby-watchdog 7999ms\nwatchdog 8s",
    "watchdog 8s\nstandby-watchdog 7999ms",
    "standby-watchdog 4999ms",
    "takeover-wait 1s\nstandby-watchdog 4999ms",
  )

  with_tool(() => {
    expect run_command("", input: "servers north south\nrun 1m\n{lines}\n") == CommandResult {
      exit_code: 2,
      stderr: "fence: `standby-watchdog` is shorter than `watchdog`\n",
    }
  })
}

// Warnings.

test "a watchdog that is too short gets a warning, and the run goes ahead" with scenarios {
  with_tool(() => {
    printed = run_command("", input: "{steady}run 10s\nwatchdog 1s")
    expect printed.exit_code == 0 and printed.stderr == warning_line("watchdog", "1.000s", "1.004s")
    expect rows_under("Gaps in monitoring", printed.stdout) == ["0.000s to 10.000s (10.000s)"]
  })
}

test "each setting below its least gets a line, whether it's given or the default" with scenarios {
  (lines, warnings) = each(
    ("watchdog 1012ms\nsilence 1014ms", ""),
    ("watchdog 1s", warning_line("watchdog", "1.000s", "1.012s")),
    ("watchdog 1012ms\nsilence 1013ms", warning_line("silence", "1.013s", "1.014s")),
    (
      "check-every 5s",
      warning_line("watchdog", "5.000s", "5.012s") + warning_line("silence", "3.000s", "5.014s"),
    ),
    // Heartbeats can overtake each other once the latency varies by more than a second.
    ("latency 0s 1s", warning_line("silence", "3.000s", "4.002s")),
    ("latency 0s 1001ms", warning_line("silence", "3.000s", "7.008s")),
  )

  with_tool(() => {
    printed = run_command("", input: "servers north south\nrun 1s\n{lines}")
    expect printed.exit_code == 0 and printed.stderr == warnings
  })
}

test "a scenario that is refused or can't be read gets no warning" with scenarios {
  with_tool(() => {
    input = "servers north south\nrun 1m\nwatchdog 1s\n"
    expect run_command("", input: "{input}takeover-wait 3s") == CommandResult {
      exit_code: 1,
      stderr: "fence: refused: the takeover wait of 3.000s is shorter than the worst-case "
        + "reset time of 3.003s\n",
    }

    expect run_command("", input: "{input}go")
      == CommandResult { exit_code: 2, stderr: "fence: line 4: `go` isn't a setting or a fault\n" }
  })
}

// The limits here are the ones under which recovery.tests tries the promise.
fn warnings_for(timing: Timing) -> Text {
  least = least_promised(timing)
  var warnings = ""
  if timing.watchdog < least.watchdog {
    warnings.add(warning_line("watchdog", stamp(timing.watchdog), stamp(least.watchdog)))
  }

  if timing.silence < least.silence {
    warnings.add(warning_line("silence", stamp(timing.silence), stamp(least.silence)))
  }

  warnings
}

test "there is no warning exactly when monitoring is promised to resume" (storm: Storm)
    with scenarios {
  var timing = least_promised(storm.timing)
  timing.watchdog -= each(0, 1)
  timing.silence -= each(0, 1)
  input = file_of(Scenario { ..Storm { ..storm, timing }.scenario(), length: 1 })
  with_tool(() => {
    printed = run_command("", input: input)
    expect printed.exit_code == 0 and printed.stderr == warnings_for(timing)
  })
}

// Generated runs, from the scenario's text to the printed report.

// One row for each longest stretch of milliseconds that have the same label, if they have one.
fn stretches(labels: [Text?]) -> List<Text> {
  var rows = List<Text>(), from = 0
  for to in 1..=labels.size {
    if to < labels.size and labels[to] == labels[from] { continue }
    if labels[from] is some(label) {
      rows.push("{stamp(from)} to {stamp(to)} ({stamp(to - from)}){label}")
    }

    from = to
  }

  rows
}

// How an event's row begins, after its time.
fn gist(event: Event, names: [Text]) -> Text {
  match event {
    :fault(Fault { kind: :stall(id), lasts, .. }) => "fault: {names[id]} stalls for {stamp(lasts)}"
    :fault(Fault { kind: :power_cut(id), .. }) => "fault: {names[id]} loses power"
    :fault(Fault { kind: :hand_over(id), .. }) => "{names[id]} is asked to take the room"
    :fault(_) => "fault: "
    :handed_over(id) => "{names[id]} hands over the room"
    :became(id, :ordering(Order { round, is_handover: true, .. })) =>
      "{names[id]} sends handover order {round}"
    :became(id, :ordering(_)) => "{names[id]} finds no heartbeat"
    :became(id, :waiting(_, _)) => "{names[id]} has its order on a majority"
    :became(id, :in_control(_)) => "{names[id]} takes control"
    :became(id, :standby) => "{names[id]} gives way"
    :became(id, :stopped) => "{names[id]} reads a stop order, and lets go"
    :reset(id, :stop_order) => "{names[id]} is reset by its watchdog after a stop order"
    :reset(id, :missed_checks) => "{names[id]} is reset by its watchdog for not checking"
    :booted(id) => "{names[id]} boots"
  }
}

test "the printed report has every event, owner, reset and gap, and the right total" (storm: Storm)
    with scenarios {
  variant = each(storm.variants())
  scenario = variant.scenario()
  names = scenario.names
  events = simulation.run(scenario, storm.seed).events
  rooms = rooms_from(events, names.size, storm_length)
  with_tool(() => {
    printed = run_command("--seed {storm.seed}", input: file_of(scenario))
    output = printed.stdout
    expect printed == CommandResult { stdout: output, stderr: warnings_for(variant.timing) }
    expect output.lines()[0].ends_with("takeover wait is {stamp(scenario.settings.takeover_wait)}.")

    rows = rows_under("Timeline", output)
    expect rows.size == events.size
    for at, (time, event) in events {
      expect rows[at].starts_with("{stamp(time)} {gist(event, names)}")
    }

    expect rows_under("Resets", output) == rows.filter(row => row.contains(" is reset "))
    expect rows_under("Ownership", output)
      == stretches(rooms.map(room => room.owner.map(id => " {names[id]}")))
    expect rows_under("Gaps in monitoring", output)
      == stretches(rooms.map(room => if room.is_monitored { none } else { "" }))

    total = stamp(rooms.count(room => not room.is_monitored))
    expect output.ends_with("\n\nThe room was unmonitored for {total} of {stamp(storm_length)}.\n")
  })
}
