// Helpers for the tests that run the real main on a simulated machine, and read what it prints.
import server/scenarios { CommandResult, run_command }
import ../main
import ./timings { Timing, least_promised }

// With exact clocks and an instant network, the times can be worked out by hand.
pub const exact = "servers north south\ndrift 0ppm\nlatency 0s 0s\n"

// Two servers whose packets each take a millisecond.
pub const steady = "servers north south\nlatency 1ms 1ms\n"

// South checks the disks 300ms after north.
pub const pair = "servers north south\nlatency 0s 0s\nat 0s for 300ms stall south\n"

// And east checks them 600ms after north.
pub const trio = "servers north south east\nlatency 0s 0s\nat 0s for 300ms stall south\n"
  + "at 0s for 600ms stall east\n"

pub fn with_tool(scene: fn()) { scenarios.run(main.main, autostart: false, scene) }

// The whole output of a run, given all that follows its opening line. The takeover wait is the
// worst-case reset time, unless it's given.
pub fn with_opening(report: Str, reset_time: Str = "11.004s", wait: Str? = none) -> Text {
  "The worst-case reset time is {reset_time}, and the takeover wait is {wait else reset_time}.\n\n"
    + "{report}\n"
}

pub fn expect_report(input: Str, report: Str, reset_time: Str = "11.004s", wait: Str? = none) {
  output = with_opening(report, reset_time, wait)
  with_tool(() => {
    expect run_command("", input: input) == CommandResult { stdout: output }
  })
}

// The lines under a heading, with a single space between their words.
pub fn rows_under(heading: Str, output: Str) -> List<Text> {
  (_, some(rest)) = output.cut_text("\n{heading}\n") else panic("there is no {heading}")
  rows = rest.cut_text("\n\n").0.lines().map(line => line.words().list().join(" "))
  expect not rows.is_empty()
  if rows == ["none"] { [] } else { rows }
}

// The gaps in a run, after the one that it opens with.
pub fn later_gaps(input: Str) -> List<Text> {
  copy rows_under("Gaps in monitoring", run_command("", input: input).stdout)[1..]
}

// A time as the report shows it.
pub fn stamp(milliseconds: Int) -> Text { "{(F64(milliseconds) / 1000.0).to_fixed(3)}s" }

pub fn warning_line(setting: Str, value: Str, least: Str) -> Text {
  "fence: warning: {setting} {value} is below {least}, so monitoring may fail even without faults\n"
}

// What a run should warn of, by the limits under which src/recovery.tests tries the promise.
pub fn warnings_for(timing: Timing) -> Text {
  least = least_promised(timing)
  var warnings = ""
  if timing.watchdog < least.watchdog {
    warnings.add(warning_line("watchdog", stamp(timing.watchdog), stamp(least.watchdog)))
  }

  if timing.silence < least.silence {
    warnings.add(warning_line("silence", stamp(timing.silence), stamp(least.silence)))
  }

  warnings
}
