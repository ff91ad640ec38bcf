// Rule 5 in NOTES.md: a run gets a warning exactly when monitoring isn't promised to resume.
import server/scenarios { CommandResult, run_command }
import ./scenario { Scenario }
import ./testing/command { rows_under, steady, warning_line, warnings_for, with_tool }
import ./testing/storms { Storm, file_of }
import ./testing/timings { least_promised }

test "a watchdog that is too short gets a warning, and the run goes ahead" with scenarios {
  with_tool(() => {
    printed = run_command("", input: "{steady}run 10s\nwatchdog 1s")
    expect printed.exit_code == 0 and printed.stderr == warning_line("watchdog", "1.000s", "1.004s")
    expect rows_under("Gaps in monitoring", printed.stdout) == ["0.000s to 10.000s (10.000s)"]
  })
}

test "each setting below its least gets a line, whether it's given or the default" with scenarios {
  (lines, warnings) = each(
    ("watchdog 1012ms\nsilence 1014ms", ""),
    ("watchdog 1s", warning_line("watchdog", "1.000s", "1.012s")),
    ("watchdog 1012ms\nsilence 1013ms", warning_line("silence", "1.013s", "1.014s")),
    (
      "check-every 5s",
      warning_line("watchdog", "5.000s", "5.012s") + warning_line("silence", "3.000s", "5.014s"),
    ),
    // Heartbeats can overtake each other once the latency varies by more than a second.
    ("latency 0s 1s", warning_line("silence", "3.000s", "4.002s")),
    ("latency 0s 1001ms", warning_line("silence", "3.000s", "7.008s")),
  )

  with_tool(() => {
    printed = run_command("", input: "servers north south\nrun 1s\n{lines}")
    expect printed.exit_code == 0 and printed.stderr == warnings
  })
}

test "a scenario that is refused or can't be read gets no warning" with scenarios {
  with_tool(() => {
    input = "servers north south\nrun 1m\nwatchdog 1s\n"
    expect run_command("", input: "{input}takeover-wait 3s") == CommandResult {
      exit_code: 1,
      stderr: "fence: refused: the takeover wait of 3.000s is shorter than the worst-case "
        + "reset time of 3.003s\n",
    }

    expect run_command("", input: "{input}go")
      == CommandResult { exit_code: 2, stderr: "fence: line 4: `go` isn't a setting or a fault\n" }
  })
}

test "there is no warning exactly when monitoring is promised to resume" (storm: Storm)
    with scenarios {
  var timing = least_promised(storm.timing)
  timing.watchdog -= each(0, 1)
  timing.silence -= each(0, 1)
  input = file_of(Scenario { ..Storm { ..storm, timing }.scenario(), length: 1 })
  with_tool(() => {
    printed = run_command("", input: input)
    expect printed.exit_code == 0 and printed.stderr == warnings_for(timing)
  })
}
