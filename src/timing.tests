test "with exact clocks, the worst case is two watchdog timeouts and the reset delay" {
  expect Limits { watchdog: 5000, reset_delay: 1000, drift: 0 }.worst_case_reset() == 11_000
}

test "drift counts against both the rival's watchdog and the waiting server's clock" {
  // At 10% slow, 9s of watchdog last 10s. At 10% fast, the 21s in all look like 23.1s.
  expect Limits { watchdog: 9000, reset_delay: 1000, drift: 100_000 }.worst_case_reset() == 23_100
}

test "parts of a millisecond round up" {
  expect Limits { watchdog: 1, reset_delay: 0, drift: 1 }.worst_case_reset() == 5
}

test "the largest limits don't overflow" {
  limits = Limits { watchdog: longest_time, reset_delay: longest_time, drift: largest_drift }
  expect limits.worst_case_reset() * 2 == longest_time * 15
}

test "a wait is refused only if it's shorter than the worst case" {
  limits = Limits { drift: 0 }
  expect Settings(limits, Pace {}, 10_999) fails WaitTooShort {
    wait: 10_999,
    worst_case_reset: 11_000,
  }

  expect Settings(limits, Pace {}, 11_000).takeover_wait == 11_000
  expect Settings(limits, Pace {}, 60_000).takeover_wait == 60_000
  expect Settings(limits, Pace {}).takeover_wait == 11_000
}
