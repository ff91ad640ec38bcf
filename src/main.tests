// These tests run the real main on a simulated machine.
import server/scenarios { CommandResult, run_command, write_file }
import ./disks { Order }
import ./history { Event }
import ./scenario { Fault, Scenario }
import ./testing/command { exact, expect_report, later_gaps, pair, reset_servers, rows_under }
import ./testing/command { stamp, steady, trio, warning_line, with_tool }
import ./testing/storms { Storm, file_of, storm_length }
import ./testing/timeline { rooms_from }
import ./testing/timings { Timing, least_promised }

const stall_report = """
  The worst-case reset time is 11.000s, and the takeover wait is 11.000s.

  Timeline
     3.000s  north finds no heartbeat, and sends stop order 1
     3.000s  south finds no heartbeat, and sends stop order 1
     3.000s  north has its order on a majority of the disks, and waits
     3.000s  south gives way to a higher order
    14.000s  north takes control of the room
    20.500s  fault: north stalls for 4.000s
    23.000s  south finds no heartbeat, and sends stop order 2
    23.000s  south has its order on a majority of the disks, and waits
    24.500s  north reads a stop order, and lets go of the room
    26.000s  north is reset by its watchdog after a stop order
    34.000s  south takes control of the room
    56.000s  north boots

  Ownership
    14.000s  to  24.500s  (10.500s)  north
    34.000s  to  60.000s  (26.000s)  south

  Resets
    26.000s  north is reset by its watchdog after a stop order

  Gaps in monitoring
     0.000s  to  14.000s  (14.000s)
    20.500s  to  34.000s  (13.500s)

  The room was unmonitored for 27.500s of 60.000s.

  """

test "it prints ownership, resets and gaps" with scenarios {
  stall = "{exact}run 1m\nat 20.5s for 4s stall north\n"
  scenarios.run(main, autostart: false, files: [("stall", stall.bytes)], () => {
    expect run_command("stall") == CommandResult { stdout: stall_report }
  })
}

test "each kind of fault is described, and an empty section says so" with scenarios {
  with_tool(() => {
    for (fault, description) in [
      ("power-off south", "south loses power"),
      ("cut north disk 2", "north's link to disk 2 is cut"),
      ("lose 5% south", "each of south's links loses 5% of packets"),
      ("repeat 7% disk 3", "each link to disk 3 repeats 7% of packets"),
      ("delay 20ms", "every link is 0.020s slower"),
    ] {
      output = run_command("", input: "{exact}run 2s\nat 1s for 9s {fault}").stdout
      expect output.contains("  1.000s  fault: {description} for 9.000s\n\nOwnership\n  none\n")
    }
  })
}

test "a seed gives the same run each time, and another gives a different one" with scenarios {
  with_tool(() => {
    input = "servers a b c\nrun 30s\nlatency 1ms 200ms"
    first = run_command("--seed 7", input: input)
    expect run_command("--seed 7", input: input) == first
    expect run_command("--seed 8", input: input) != first
  })
}

test "a wait that is a millisecond too short is refused" with scenarios {
  with_tool(() => {
    expect run_command("", input: "{exact}run 1s\ntakeover-wait 11s").exit_code == 0
    expect run_command("", input: "{exact}run 1s\ntakeover-wait 10.999s") == CommandResult {
      exit_code: 1,
      stderr: "fence: refused: the takeover wait of 10.999s is shorter than the worst-case "
        + "reset time of 11.000s\n",
    }
  })
}

test "a scenario that can't be read exits with 2" with scenarios {
  with_tool(() => {
    expect run_command("x")
      == CommandResult { exit_code: 2, stderr: "fence: \"x\": no such file or folder\n" }
    expect run_command("", input: "{exact}go")
      == CommandResult { exit_code: 2, stderr: "fence: line 4: `go` isn't a setting or a fault\n" }
    write_file("binary", [0xff])
    expect run_command("binary")
      == CommandResult { exit_code: 2, stderr: "fence: the scenario isn't UTF-8\n" }
  })
}

test "a line with a word missing is told its form, and standby-watchdog is named" with scenarios {
  (line, message) = each(
    ("watchdog", "expected `watchdog TIME`"),
    ("watchdog 1s 2s", "expected `watchdog TIME`"),
    ("at 1m for 2s stall", "expected `at TIME for TIME stall SERVER`"),
    ("standby-watchdog 0s", "in `standby-watchdog`, expected at least 1ms, but found `0s`"),
  )

  with_tool(() => {
    expect run_command("", input: "servers a b\nrun 1m\n{line}\n")
      == CommandResult { exit_code: 2, stderr: "fence: line 3: {message}\n" }
  })
}

const night: [u8] = embed "../examples/night.txt"

test "the example gives the owners that README.md shows" with scenarios {
  owners = """
    Ownership
       14.041s  to   35.223s  (21.182s)  north
       44.213s  to  104.616s  (60.403s)  south
      115.542s  to  180.000s  (64.458s)  north
    """
  with_tool(() => { expect run_command("", input: night).stdout.contains(owners) })
}

const maintenance: [u8] = embed "../examples/maintenance.txt"

test "the maintenance run gives what README.md shows" with scenarios {
  with_tool(() => {
    output = run_command("", input: maintenance).stdout
    expect rows_under("Handovers", output)
      == ["60.000s south took control at 61.382s", "480.000s north took control at 481.500s"]
    expect rows_under("Resets", output).is_empty()
    expect later_gaps(maintenance.utf8_lossy())
      == ["61.376s to 61.382s (0.006s)", "480.894s to 481.500s (0.606s)"]
  })
}

test "a request for a server that isn't listed exits with 2" with scenarios {
  with_tool(() => {
    expect run_command("", input: "servers north south\nrun 2m\nat 1m hand-over west\n")
      == CommandResult {
        exit_code: 2,
        stderr: "fence: line 3: `west` isn't in a `servers` line above\n",
      }
  })
}

// The standby's watchdog.

test "a standby rides out a short loss of the disks, and takes over from the owner that didn't"
    with scenarios {
  input = pair + """
    standby-watchdog 1m
    run 2m
    at 1m for 6s cut
    """
  report = """
    Timeline
       0.000s  fault: south stalls for 0.300s
       3.000s  north finds no heartbeat, and sends stop order 1
       3.000s  north has its order on a majority of the disks, and waits
      14.004s  north takes control of the room
      60.000s  fault: every link is cut for 6.000s
      65.000s  north is reset by its watchdog for not checking a majority of the disks
      67.300s  south finds no heartbeat, and sends stop order 2
      67.300s  south has its order on a majority of the disks, and waits
      78.304s  south takes control of the room
      95.000s  north boots

    Ownership
      14.004s  to   65.000s  (50.996s)  north
      78.304s  to  120.000s  (41.696s)  south

    Resets
      65.000s  north is reset by its watchdog for not checking a majority of the disks

    Gaps in monitoring
       0.000s  to  14.004s  (14.004s)
      65.000s  to  78.304s  (13.304s)

    The room was unmonitored for 27.308s of 120.000s.
    """
  expect_report(input, report)
}

test "a standby is reset only after a whole standby-watchdog, on its own clock" with scenarios {
  input = trio + """
    standby-watchdog 20s
    run 2m
    clock east -100ppm
    at 30s for 15s stall south
    at 30s for 25s cut east
    """
  report = """
    Timeline
       0.000s  fault: south stalls for 0.300s
       0.000s  fault: east stalls for 0.600s
       3.000s  north finds no heartbeat, and sends stop order 1
       3.000s  north has its order on a majority of the disks, and waits
      14.004s  north takes control of the room
      30.000s  fault: south stalls for 15.000s
      30.000s  fault: each of east's links is cut for 25.000s
      50.632s  east is reset by its watchdog for not checking a majority of the disks
      80.632s  east boots

    Ownership
      14.004s  to  120.000s  (105.996s)  north

    Resets
      50.632s  east is reset by its watchdog for not checking a majority of the disks

    Gaps in monitoring
      0.000s  to  14.004s  (14.004s)

    The room was unmonitored for 14.004s of 120.000s.
    """
  expect_report(input, report)
}

test "the standby-watchdog runs from the start of the run" with scenarios {
  input = pair + """
    standby-watchdog 1m
    run 1m
    at 0s for 9500ms cut
    """
  report = """
    Timeline
       0.000s  fault: south stalls for 0.300s
       0.000s  fault: every link is cut for 9.500s
      11.000s  north finds no heartbeat, and sends stop order 1
      11.000s  north has its order on a majority of the disks, and waits
      22.004s  north takes control of the room

    Ownership
      22.004s  to  60.000s  (37.996s)  north

    Resets
      none

    Gaps in monitoring
      0.000s  to  22.004s  (22.004s)

    The room was unmonitored for 22.004s of 60.000s.
    """
  expect_report(input, report)
}

test "an owner that has handed over gets the standby-watchdog, and the new owner doesn't"
    with scenarios {
  input = pair + """
    standby-watchdog 30s
    run 2m
    at 30s hand-over south
    at 40s for 10s cut
    """
  report = """
    Timeline
       0.000s  fault: south stalls for 0.300s
       3.000s  north finds no heartbeat, and sends stop order 1
       3.000s  north has its order on a majority of the disks, and waits
      14.004s  north takes control of the room
      30.000s  south is asked to take the room
      30.300s  south sends handover order 2
      30.300s  south has its order on a majority of the disks, and waits
      31.000s  north hands over the room
      31.300s  south takes control of the room
      40.000s  fault: every link is cut for 10.000s
      45.300s  south is reset by its watchdog for not checking a majority of the disks
      53.000s  north finds no heartbeat, and sends stop order 3
      53.000s  north has its order on a majority of the disks, and waits
      64.004s  north takes control of the room
      75.300s  south boots

    Ownership
      14.004s  to   31.000s  (16.996s)  north
      31.300s  to   45.300s  (14.000s)  south
      64.004s  to  120.000s  (55.996s)  north

    Handovers
      30.000s  south took control at 31.300s

    Resets
      45.300s  south is reset by its watchdog for not checking a majority of the disks

    Gaps in monitoring
       0.000s  to  14.004s  (14.004s)
      31.000s  to  31.300s   (0.300s)
      45.300s  to  64.004s  (18.704s)

    The room was unmonitored for 33.008s of 120.000s.
    """
  expect_report(input, report)
}

test "the standby-watchdog runs from a boot" with scenarios {
  input = pair + """
    standby-watchdog 15s
    run 2m
    at 20s for 10s power-off south
    at 50s for 1m cut south
    """
  report = """
    Timeline
        0.000s  fault: south stalls for 0.300s
        3.000s  north finds no heartbeat, and sends stop order 1
        3.000s  north has its order on a majority of the disks, and waits
       14.004s  north takes control of the room
       20.000s  fault: south loses power for 10.000s
       50.000s  fault: each of south's links is cut for 60.000s
       60.000s  south boots
       76.000s  south is reset by its watchdog for not checking a majority of the disks
      106.000s  south boots

    Ownership
      14.004s  to  120.000s  (105.996s)  north

    Resets
      76.000s  south is reset by its watchdog for not checking a majority of the disks

    Gaps in monitoring
      0.000s  to  14.004s  (14.004s)

    The room was unmonitored for 14.004s of 120.000s.
    """
  expect_report(input, report)
}

test "the standby-watchdog may equal the watchdog" with scenarios {
  input = pair + """
    standby-watchdog 3s
    watchdog 3s
    run 1m
    at 20s for 10s stall south
    """
  report = """
    Timeline
       0.000s  fault: south stalls for 0.300s
       3.000s  north finds no heartbeat, and sends stop order 1
       3.000s  north has its order on a majority of the disks, and waits
      10.003s  north takes control of the room
      20.000s  fault: south stalls for 10.000s
      23.300s  south is reset by its watchdog for not checking a majority of the disks
      53.300s  south boots

    Ownership
      10.003s  to  60.000s  (49.997s)  north

    Resets
      23.300s  south is reset by its watchdog for not checking a majority of the disks

    Gaps in monitoring
      0.000s  to  10.003s  (10.003s)

    The room was unmonitored for 10.003s of 60.000s.
    """
  expect_report(input, report, wait: "7.003s")
}

test "a standby that holds a request through a long stall bids on its second check after it"
    with scenarios {
  input = "{pair}standby-watchdog 1m\nrun 2m\nat 59s for 20s stall south\nat 1m hand-over south"
  with_tool(() => {
    expect rows_under("Handovers", run_command("", input: input).stdout)
      == ["60.000s south took control at 82.000s"]
  })
}

// South boots, and stalls on the replies to its first check while north takes the room back. On
// those it would send handover order 2 again, whose old answer is on disk 3 and north's order
// isn't.
test "a standby that slept through a takeover doesn't take the room on old answers" with scenarios {
  input = """
    servers north south
    run 1m
    standby-watchdog 1m
    boot-time 1s
    at 0s for 300ms stall south
    at 30s hand-over south
    at 30.9s for 1s power-off south
    at 32.9s hand-over south
    at 32.901s for 20s stall south
    at 33s for 1m cut north disk 3
    """
  seed = each(4, 9, 17, 18, 19)
  with_tool(() => {
    output = run_command("--seed {seed}", input: input).stdout
    rows = rows_under("Timeline", output).map(row => "{row.cut(' ').1 else ""}")
    expect rows.last_items(5) == [
      "north takes control of the room",
      "south sends handover order 4",
      "south has its order on a majority of the disks, and waits",
      "north hands over the room",
      "south takes control of the room",
    ]
  })
}

// North stalls on the replies that would have had it bid, and south bids instead.
test "a standby that slept through a takeover doesn't bid against the new owner" with scenarios {
  input = "{steady}standby-watchdog 1m\nrun 1m\nat 3.007s for 30s stall north"
  with_tool(() => {
    output = run_command("", input: input).stdout
    expect rows_under("Ownership", output) == ["14.014s to 60.000s (45.986s) south"]
    expect rows_under("Resets", output).is_empty()
  })
}

test "a standby bids on its second check after a long cut, if it had already sat out the silence"
    with scenarios {
  input = "{steady}standby-watchdog 1m\nrun 1m\nat 3s for 30s cut"
  with_tool(() => {
    expect rows_under("Timeline", run_command("", input: input).stdout)[1]
      == "34.010s north finds no heartbeat, and sends stop order 1"
  })
}

test "a standby-watchdog below the watchdog exits with 2, even if the wait is too short as well"
    with scenarios {
  lines = each(
    "standby-watchdog 7999ms\nwatchdog 8s",
    "watchdog 8s\nstandby-watchdog 7999ms",
    "standby-watchdog 4999ms",
    "takeover-wait 1s\nstandby-watchdog 4999ms",
  )

  with_tool(() => {
    expect run_command("", input: "servers north south\nrun 1m\n{lines}\n") == CommandResult {
      exit_code: 2,
      stderr: "fence: `standby-watchdog` is shorter than `watchdog`\n",
    }
  })
}

test "a cut that is shorter than a timeout may reset its server, unless that is sized as in README"
    with scenarios {
  (lines, reset) = each(
    ("at 60.265s for 3.1s cut", "north south"),
    ("at 60.265s for 2977ms cut", ""),
    ("at 1m for 6s cut\nstandby-watchdog 7s", "north south"),
    ("at 1m for 6s cut\nstandby-watchdog 8023ms", "north"),
    ("at 1m for 6s cut\nwatchdog 8023ms", ""),
  )

  with_tool(() => {
    expect reset_servers("servers north south\nrun 2m\n{lines}") == reset
  })
}

// Late checks.

// B's watchdog fires at 34.062s, and it finishes a check just after.
test "an owner keeps the room if the standby that is asked for it is about to be reset"
    with scenarios {
  input = """
    servers a b
    latency 1ms 1ms
    run 2m
    at 30s for 3.3s cut b
    at 34s hand-over b
    """
  report = """
    Timeline
       3.008s  a finds no heartbeat, and sends stop order 1
       3.008s  b finds no heartbeat, and sends stop order 1
       3.010s  a has its order on a majority of the disks, and waits
       3.010s  b gives way to a higher order
      14.014s  a takes control of the room
      30.000s  fault: each of b's links is cut for 3.300s
      34.000s  b is asked to take the room
      35.062s  b is reset by its watchdog for not checking a majority of the disks
      65.062s  b boots

    Ownership
      14.014s  to  120.000s  (105.986s)  a

    Handovers
      34.000s  b went down first

    Resets
      35.062s  b is reset by its watchdog for not checking a majority of the disks

    Gaps in monitoring
      0.000s  to  14.014s  (14.014s)

    The room was unmonitored for 14.014s of 120.000s.
    """
  expect_report(input, report)
}

test "a standby whose watchdog has fired doesn't bid, however promptly it checks afterward"
    with scenarios {
  input = """
    servers a b
    latency 1ms 1ms
    run 2m
    reset-delay 20s
    at 1m for 6s cut b
    at 75s hand-over b
    """
  report = """
    Timeline
        3.008s  a finds no heartbeat, and sends stop order 1
        3.008s  b finds no heartbeat, and sends stop order 1
        3.010s  a has its order on a majority of the disks, and waits
        3.010s  b gives way to a higher order
       33.016s  a takes control of the room
       60.000s  fault: each of b's links is cut for 6.000s
       75.000s  b is asked to take the room
       84.122s  b is reset by its watchdog for not checking a majority of the disks
      114.122s  b boots

    Ownership
      33.016s  to  120.000s  (86.984s)  a

    Handovers
      75.000s  b went down first

    Resets
      84.122s  b is reset by its watchdog for not checking a majority of the disks

    Gaps in monitoring
      0.000s  to  33.016s  (33.016s)

    The room was unmonitored for 33.016s of 120.000s.
    """
  expect_report(input, report, wait: "30.006s")
}

test "a standby that wakes to slow links doesn't bid on the check that it stalled in"
    with scenarios {
  input = """
    servers a b
    latency 1ms 1ms
    run 2m
    standby-watchdog 1m
    at 3.007s for 9.9s stall a
    at 12.9s for 10s delay 4s a
    """
  report = """
    Timeline
       3.007s  fault: a stalls for 9.900s
       3.008s  b finds no heartbeat, and sends stop order 1
       3.010s  b has its order on a majority of the disks, and waits
      12.900s  fault: each of a's links is 4.000s slower for 10.000s
      14.014s  b takes control of the room

    Ownership
      14.014s  to  120.000s  (105.986s)  b

    Resets
      none

    Gaps in monitoring
      0.000s  to  14.014s  (14.014s)

    The room was unmonitored for 14.014s of 120.000s.
    """
  expect_report(input, report)
}

test "a standby that wakes doesn't bid on a silence that ended while it was stalled"
    with scenarios {
  input = """
    servers a b
    latency 1ms 1ms
    run 2m
    standby-watchdog 1m
    at 0s for 500ms stall b
    at 4.5s for 4s stall a
    at 7.515s for 9.9s stall b
    """
  report = """
    Timeline
       0.000s  fault: b stalls for 0.500s
       3.008s  a finds no heartbeat, and sends stop order 1
       3.010s  a has its order on a majority of the disks, and waits
       4.500s  fault: a stalls for 4.000s
       7.515s  fault: b stalls for 9.900s
      14.014s  a takes control of the room

    Ownership
      14.014s  to  120.000s  (105.986s)  a

    Resets
      none

    Gaps in monitoring
      0.000s  to  14.014s  (14.014s)

    The room was unmonitored for 14.014s of 120.000s.
    """
  expect_report(input, report)
}

test "a standby that is too slow to own the room keeps its request until it's quick again"
    with scenarios {
  input = """
    servers a b
    latency 1ms 1ms
    run 2m
    standby-watchdog 1m
    at 30s for 1m delay 3s b
    at 1m hand-over b
    """
  report = """
    Timeline
       3.008s  a finds no heartbeat, and sends stop order 1
       3.008s  b finds no heartbeat, and sends stop order 1
       3.010s  a has its order on a majority of the disks, and waits
       3.010s  b gives way to a higher order
      14.014s  a takes control of the room
      30.000s  fault: each of b's links is 3.000s slower for 60.000s
      60.000s  b is asked to take the room
      91.082s  b sends handover order 2
      91.084s  b has its order on a majority of the disks, and waits
      91.186s  a hands over the room
      92.080s  b takes control of the room

    Ownership
      14.014s  to   91.186s  (77.172s)  a
      92.080s  to  120.000s  (27.920s)  b

    Handovers
      60.000s  b took control at 92.080s

    Resets
      none

    Gaps in monitoring
       0.000s  to  14.014s  (14.014s)
      91.186s  to  92.080s   (0.894s)

    The room was unmonitored for 14.908s of 120.000s.
    """
  expect_report(input, report)
}

// Warnings.

test "a watchdog that is too short gets a warning, and the run goes ahead" with scenarios {
  with_tool(() => {
    printed = run_command("", input: "{steady}run 10s\nwatchdog 1s")
    expect printed.exit_code == 0 and printed.stderr == warning_line("watchdog", "1.000s", "1.004s")
    expect rows_under("Gaps in monitoring", printed.stdout) == ["0.000s to 10.000s (10.000s)"]
  })
}

test "each setting below its least gets a line, whether it's given or the default" with scenarios {
  (lines, warnings) = each(
    ("watchdog 1012ms\nsilence 1014ms", ""),
    ("watchdog 1s", warning_line("watchdog", "1.000s", "1.012s")),
    ("watchdog 1012ms\nsilence 1013ms", warning_line("silence", "1.013s", "1.014s")),
    (
      "check-every 5s",
      warning_line("watchdog", "5.000s", "5.012s") + warning_line("silence", "3.000s", "5.014s"),
    ),
    // Heartbeats can overtake each other once the latency varies by more than a second.
    ("latency 0s 1s", warning_line("silence", "3.000s", "4.002s")),
    ("latency 0s 1001ms", warning_line("silence", "3.000s", "7.008s")),
  )

  with_tool(() => {
    printed = run_command("", input: "servers north south\nrun 1s\n{lines}")
    expect printed.exit_code == 0 and printed.stderr == warnings
  })
}

test "a scenario that is refused or can't be read gets no warning" with scenarios {
  with_tool(() => {
    input = "servers north south\nrun 1m\nwatchdog 1s\n"
    expect run_command("", input: "{input}takeover-wait 3s") == CommandResult {
      exit_code: 1,
      stderr: "fence: refused: the takeover wait of 3.000s is shorter than the worst-case "
        + "reset time of 3.003s\n",
    }

    expect run_command("", input: "{input}go")
      == CommandResult { exit_code: 2, stderr: "fence: line 4: `go` isn't a setting or a fault\n" }
  })
}

// The limits here are the ones under which recovery.tests tries the promise.
fn warnings_for(timing: Timing) -> Text {
  least = least_promised(timing)
  var warnings = ""
  if timing.watchdog < least.watchdog {
    warnings.add(warning_line("watchdog", stamp(timing.watchdog), stamp(least.watchdog)))
  }

  if timing.silence < least.silence {
    warnings.add(warning_line("silence", stamp(timing.silence), stamp(least.silence)))
  }

  warnings
}

test "there is no warning exactly when monitoring is promised to resume" (storm: Storm)
    with scenarios {
  var timing = least_promised(storm.timing)
  timing.watchdog -= each(0, 1)
  timing.silence -= each(0, 1)
  input = file_of(Scenario { ..Storm { ..storm, timing }.scenario(), length: 1 })
  with_tool(() => {
    printed = run_command("", input: input)
    expect printed.exit_code == 0 and printed.stderr == warnings_for(timing)
  })
}

// Generated runs, from the scenario's text to the printed report.

// One row for each longest stretch of milliseconds that have the same label, if they have one.
fn stretches(labels: [Text?]) -> List<Text> {
  var rows = List<Text>(), from = 0
  for to in 1..=labels.size {
    if to < labels.size and labels[to] == labels[from] { continue }
    if labels[from] is some(label) {
      rows.push("{stamp(from)} to {stamp(to)} ({stamp(to - from)}){label}")
    }

    from = to
  }

  rows
}

// How an event's row begins, after its time.
fn gist(event: Event, names: [Text]) -> Text {
  match event {
    :fault(Fault { kind: :stall(id), lasts, .. }) => "fault: {names[id]} stalls for {stamp(lasts)}"
    :fault(Fault { kind: :power_cut(id), .. }) => "fault: {names[id]} loses power"
    :fault(Fault { kind: :hand_over(id), .. }) => "{names[id]} is asked to take the room"
    :fault(_) => "fault: "
    :handed_over(id) => "{names[id]} hands over the room"
    :became(id, :ordering(Order { round, is_handover: true, .. })) =>
      "{names[id]} sends handover order {round}"
    :became(id, :ordering(_)) => "{names[id]} finds no heartbeat"
    :became(id, :waiting(_, _)) => "{names[id]} has its order on a majority"
    :became(id, :in_control(_)) => "{names[id]} takes control"
    :became(id, :standby) => "{names[id]} gives way"
    :became(id, :stopped) => "{names[id]} reads a stop order, and lets go"
    :reset(id, :stop_order) => "{names[id]} is reset by its watchdog after a stop order"
    :reset(id, :missed_checks) => "{names[id]} is reset by its watchdog for not checking"
    :booted(id) => "{names[id]} boots"
  }
}

test "the printed report has every event, owner, reset and gap, and the right total" (storm: Storm)
    with scenarios {
  variant = each(storm.variants())
  scenario = variant.scenario()
  names = scenario.names
  events = simulation.run(scenario, storm.seed).events
  rooms = rooms_from(events, names.size, storm_length)
  with_tool(() => {
    printed = run_command("--seed {storm.seed}", input: file_of(scenario))
    output = printed.stdout
    expect printed == CommandResult { stdout: output, stderr: warnings_for(variant.timing) }
    expect output.lines()[0].ends_with("takeover wait is {stamp(scenario.settings.takeover_wait)}.")

    rows = rows_under("Timeline", output)
    expect rows.size == events.size
    for at, (time, event) in events {
      expect rows[at].starts_with("{stamp(time)} {gist(event, names)}")
    }

    expect rows_under("Resets", output) == rows.filter(row => row.contains(" is reset "))
    expect rows_under("Ownership", output)
      == stretches(rooms.map(room => room.owner.map(id => " {names[id]}")))
    expect rows_under("Gaps in monitoring", output)
      == stretches(rooms.map(room => if room.is_monitored { none } else { "" }))

    total = stamp(rooms.count(room => not room.is_monitored))
    expect output.ends_with("\n\nThe room was unmonitored for {total} of {stamp(storm_length)}.\n")
  })
}
