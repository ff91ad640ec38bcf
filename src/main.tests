// The command itself: its arguments, its streams and its exit codes.
import server/scenarios { CommandResult, run_command, write_file }
import ./testing/command { exact, expect_report, with_opening, with_tool }

const stall_report = """
  The worst-case reset time is 11.000s, and the takeover wait is 11.000s.

  Timeline
     3.000s  north finds no heartbeat, and sends stop order 1
     3.000s  south finds no heartbeat, and sends stop order 1
     3.000s  north has its order on a majority of the disks, and waits
     3.000s  south gives way to a higher order
    14.000s  north takes control of the room
    20.500s  fault: north stalls for 4.000s
    23.000s  south finds no heartbeat, and sends stop order 2
    23.000s  south has its order on a majority of the disks, and waits
    24.500s  north reads a stop order, and lets go of the room
    26.000s  north is reset by its watchdog after a stop order
    34.000s  south takes control of the room
    56.000s  north boots

  Ownership
    14.000s  to  24.500s  (10.500s)  north
    34.000s  to  60.000s  (26.000s)  south

  Resets
    26.000s  north is reset by its watchdog after a stop order

  Gaps in monitoring
     0.000s  to  14.000s  (14.000s)
    20.500s  to  34.000s  (13.500s)

  The room was unmonitored for 27.500s of 60.000s.

  """

test "it prints ownership, resets and gaps" with scenarios {
  stall = "{exact}run 1m\nat 20.5s for 4s stall north\n"
  scenarios.run(main, autostart: false, files: [("stall", stall.bytes)], () => {
    expect run_command("stall") == CommandResult { stdout: stall_report }
  })
}

test "a run follows all of its settings, with its clocks at the ends of the drift" with scenarios {
  input = """
    servers a b
    latency 2ms 2ms
    run 1m
    drift 100000ppm
    clock a -100000ppm
    clock b +100000ppm
    watchdog 2s
    reset-delay 0s
    check-every 400ms
    silence 1.5s
    takeover-wait 6s
    boot-time 5s
    at 10s for 40s repeat 100% disk 1
    at 20s for 10s delay 200ms b
    at 22s for 2s delay 1.5s b
    """
  report = """
    Timeline
       1.476s  b finds no heartbeat, and sends stop order 1
       1.480s  b has its order on a majority of the disks, and waits
       6.935s  b takes control of the room
      10.000s  fault: each link to disk 1 repeats 100% of packets for 40.000s
      20.000s  fault: each of b's links is 0.200s slower for 10.000s
      22.000s  fault: each of b's links is 1.500s slower for 2.000s
      23.801s  a finds no heartbeat, and sends stop order 2
      23.805s  a has its order on a majority of the disks, and waits
      24.003s  b is reset by its watchdog for not checking a majority of the disks
      29.003s  b boots
      30.472s  a takes control of the room

    Ownership
       6.935s  to  24.003s  (17.068s)  b
      30.472s  to  60.000s  (29.528s)  a

    Resets
      24.003s  b is reset by its watchdog for not checking a majority of the disks

    Gaps in monitoring
       0.000s  to   6.935s  (6.935s)
      24.003s  to  30.472s  (6.469s)

    The room was unmonitored for 13.404s of 60.000s.
    """
  expect_report(input, report, reset_time: "4.891s", wait: "6.000s")
}

test "it reads a file with comments, whose servers are named like a disk and an amount"
    with scenarios {
  input = """
    # Servers may be named like a disk or an amount.

    servers disk 2s
    latency 1ms 1ms
    run 2m  # Two minutes.
    at 20s for 10s delay 1s 2s
    at 40s for 5s lose 100% disk disk 2
    at 1m for 10s cut disk
    """
  report = """
    Timeline
       3.008s  disk finds no heartbeat, and sends stop order 1
       3.008s  2s finds no heartbeat, and sends stop order 1
       3.010s  disk has its order on a majority of the disks, and waits
       3.010s  2s gives way to a higher order
      14.014s  disk takes control of the room
      20.000s  fault: each of 2s's links is 1.000s slower for 10.000s
      40.000s  fault: disk's link to disk 2 is cut for 5.000s
      60.000s  fault: each of disk's links is cut for 10.000s
      63.116s  2s finds no heartbeat, and sends stop order 2
      63.118s  2s has its order on a majority of the disks, and waits
      65.122s  disk is reset by its watchdog for not checking a majority of the disks
      74.122s  2s takes control of the room
      95.122s  disk boots

    Ownership
      14.014s  to   65.122s  (51.108s)  disk
      74.122s  to  120.000s  (45.878s)  2s

    Resets
      65.122s  disk is reset by its watchdog for not checking a majority of the disks

    Gaps in monitoring
       0.000s  to  14.014s  (14.014s)
      65.122s  to  74.122s   (9.000s)

    The room was unmonitored for 23.014s of 120.000s.
    """
  scenarios.run(main, autostart: false, files: [("plans/odd.txt", input.bytes)], () => {
    expect run_command("--seed 9 plans/odd.txt") == CommandResult { stdout: with_opening(report) }
  })
}

test "a seed gives the same run each time, and another gives a different one" with scenarios {
  with_tool(() => {
    input = "servers a b c\nrun 30s\nlatency 1ms 200ms"
    first = run_command("--seed 7", input: input)
    expect run_command("--seed 7", input: input) == first
    expect run_command("--seed 8", input: input) != first
  })
}

test "a wait that is a millisecond too short is refused" with scenarios {
  with_tool(() => {
    expect run_command("", input: "{exact}run 1s\ntakeover-wait 11s").exit_code == 0
    expect run_command("", input: "{exact}run 1s\ntakeover-wait 10.999s") == CommandResult {
      exit_code: 1,
      stderr: "fence: refused: the takeover wait of 10.999s is shorter than the worst-case "
        + "reset time of 11.000s\n",
    }
  })
}

test "a scenario that can't be read exits with 2" with scenarios {
  with_tool(() => {
    expect run_command("x")
      == CommandResult { exit_code: 2, stderr: "fence: \"x\": no such file or folder\n" }
    expect run_command("", input: "{exact}go")
      == CommandResult { exit_code: 2, stderr: "fence: line 4: `go` isn't a setting or a fault\n" }
    write_file("binary", [0xff])
    expect run_command("binary")
      == CommandResult { exit_code: 2, stderr: "fence: the scenario isn't UTF-8\n" }
  })
}

test "a line with a word missing is told its form, and standby-watchdog is named" with scenarios {
  (line, message) = each(
    ("watchdog", "expected `watchdog TIME`"),
    ("watchdog 1s 2s", "expected `watchdog TIME`"),
    ("at 1m for 2s stall", "expected `at TIME for TIME stall SERVER`"),
    ("standby-watchdog 0s", "in `standby-watchdog`, expected at least 1ms, but found `0s`"),
  )

  with_tool(() => {
    expect run_command("", input: "servers a b\nrun 1m\n{line}\n")
      == CommandResult { exit_code: 2, stderr: "fence: line 3: {message}\n" }
  })
}

test "an amount that is missing or too large, or a clock that is given twice, exits with 2"
    with scenarios {
  (lines, message) = each(
    (
      "at 20s for 2s lose a",
      "line 3: expected `at TIME for TIME lose N% LINKS`, where LINKS is nothing, `SERVER`, "
        + "`disk N` or `SERVER disk N`",
    ),
    ("at 20s for 2s lose 101% a", "line 3: expected 0% to 100%, but found `101%`"),
    ("clock a 5ppm\nclock b 5ppm\nclock a 6ppm", "line 5: `clock a` is given twice"),
  )

  with_tool(() => {
    expect run_command("", input: "servers a b\nrun 1m\n{lines}\n")
      == CommandResult { exit_code: 2, stderr: "fence: {message}\n" }
  })
}

test "a request for a server that isn't listed exits with 2" with scenarios {
  with_tool(() => {
    expect run_command("", input: "servers north south\nrun 2m\nat 1m hand-over west\n")
      == CommandResult {
        exit_code: 2,
        stderr: "fence: line 3: `west` isn't in a `servers` line above\n",
      }
  })
}

test "a standby-watchdog below the watchdog exits with 2, even if the wait is too short as well"
    with scenarios {
  lines = each(
    "standby-watchdog 7999ms\nwatchdog 8s",
    "watchdog 8s\nstandby-watchdog 7999ms",
    "standby-watchdog 4999ms",
    "takeover-wait 1s\nstandby-watchdog 4999ms",
  )

  with_tool(() => {
    expect run_command("", input: "servers north south\nrun 1m\n{lines}\n") == CommandResult {
      exit_code: 2,
      stderr: "fence: `standby-watchdog` is shorter than `watchdog`\n",
    }
  })
}
