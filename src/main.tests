// The command itself: its arguments, its streams and its exit codes.
import server/scenarios { CommandResult, run_command, write_file }
import ./testing/command { exact, with_tool }

const stall_report = """
  The worst-case reset time is 11.000s, and the takeover wait is 11.000s.

  Timeline
     3.000s  north finds no heartbeat, and sends stop order 1
     3.000s  south finds no heartbeat, and sends stop order 1
     3.000s  north has its order on a majority of the disks, and waits
     3.000s  south gives way to a higher order
    14.000s  north takes control of the room
    20.500s  fault: north stalls for 4.000s
    23.000s  south finds no heartbeat, and sends stop order 2
    23.000s  south has its order on a majority of the disks, and waits
    24.500s  north reads a stop order, and lets go of the room
    26.000s  north is reset by its watchdog after a stop order
    34.000s  south takes control of the room
    56.000s  north boots

  Ownership
    14.000s  to  24.500s  (10.500s)  north
    34.000s  to  60.000s  (26.000s)  south

  Resets
    26.000s  north is reset by its watchdog after a stop order

  Gaps in monitoring
     0.000s  to  14.000s  (14.000s)
    20.500s  to  34.000s  (13.500s)

  The room was unmonitored for 27.500s of 60.000s.

  """

test "it prints ownership, resets and gaps" with scenarios {
  stall = "{exact}run 1m\nat 20.5s for 4s stall north\n"
  scenarios.run(main, autostart: false, files: [("stall", stall.bytes)], () => {
    expect run_command("stall") == CommandResult { stdout: stall_report }
  })
}

test "a seed gives the same run each time, and another gives a different one" with scenarios {
  with_tool(() => {
    input = "servers a b c\nrun 30s\nlatency 1ms 200ms"
    first = run_command("--seed 7", input: input)
    expect run_command("--seed 7", input: input) == first
    expect run_command("--seed 8", input: input) != first
  })
}

test "a wait that is a millisecond too short is refused" with scenarios {
  with_tool(() => {
    expect run_command("", input: "{exact}run 1s\ntakeover-wait 11s").exit_code == 0
    expect run_command("", input: "{exact}run 1s\ntakeover-wait 10.999s") == CommandResult {
      exit_code: 1,
      stderr: "fence: refused: the takeover wait of 10.999s is shorter than the worst-case "
        + "reset time of 11.000s\n",
    }
  })
}

test "a scenario that can't be read exits with 2" with scenarios {
  with_tool(() => {
    expect run_command("x")
      == CommandResult { exit_code: 2, stderr: "fence: \"x\": no such file or folder\n" }
    expect run_command("", input: "{exact}go")
      == CommandResult { exit_code: 2, stderr: "fence: line 4: `go` isn't a setting or a fault\n" }
    write_file("binary", [0xff])
    expect run_command("binary")
      == CommandResult { exit_code: 2, stderr: "fence: the scenario isn't UTF-8\n" }
  })
}

test "a line with a word missing is told its form, and standby-watchdog is named" with scenarios {
  (line, message) = each(
    ("watchdog", "expected `watchdog TIME`"),
    ("watchdog 1s 2s", "expected `watchdog TIME`"),
    ("at 1m for 2s stall", "expected `at TIME for TIME stall SERVER`"),
    ("standby-watchdog 0s", "in `standby-watchdog`, expected at least 1ms, but found `0s`"),
  )

  with_tool(() => {
    expect run_command("", input: "servers a b\nrun 1m\n{line}\n")
      == CommandResult { exit_code: 2, stderr: "fence: line 3: {message}\n" }
  })
}

test "a request for a server that isn't listed exits with 2" with scenarios {
  with_tool(() => {
    expect run_command("", input: "servers north south\nrun 2m\nat 1m hand-over west\n")
      == CommandResult {
        exit_code: 2,
        stderr: "fence: line 3: `west` isn't in a `servers` line above\n",
      }
  })
}

test "a standby-watchdog below the watchdog exits with 2, even if the wait is too short as well"
    with scenarios {
  lines = each(
    "standby-watchdog 7999ms\nwatchdog 8s",
    "watchdog 8s\nstandby-watchdog 7999ms",
    "standby-watchdog 4999ms",
    "takeover-wait 1s\nstandby-watchdog 4999ms",
  )

  with_tool(() => {
    expect run_command("", input: "servers north south\nrun 1m\n{lines}\n") == CommandResult {
      exit_code: 2,
      stderr: "fence: `standby-watchdog` is shorter than `watchdog`\n",
    }
  })
}
