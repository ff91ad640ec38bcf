// The timing settings, and the worst-case reset time that follows from them.
//
// Times are in milliseconds. A server's own clock is read in nanoseconds, so that a clock that is
// wrong by some parts per million still gains a whole number in each true millisecond.

// These two limits keep every clock reading within 64 bits.
pub const longest_time = 3650 * 24 * 60 * 60 * 1000
pub const largest_drift = 500_000

pub const ns_per_ms = 1_000_000

pub type Span = Int where 0 <= it <= longest_time
pub type Period = Int where 1 <= it <= longest_time

// In parts per million.
pub type Drift = Int where 0 <= it <= largest_drift

// What the hardware promises. Safety rests on these, and on nothing about software or disk speed.
pub data Limits {
  watchdog: Period = 5000,   // A watchdog fires this long after its last renewal, by its own clock.
  reset_delay: Span = 1000,  // A server has stopped at most this long after its watchdog fires.
  drift: Drift = 100,        // No clock runs faster or slower than this.
}

// The most true time from a bidder's or an owner's renewal until its watchdog fires.
pub fn Limits.slowest_watchdog(self) -> Int { @slowest(@watchdog) }

// The most true time that a clock can take to measure this timeout.
pub fn Limits.slowest(self, timeout: Period) -> Int {
  spec slowest_rate = ns_per_ms - @drift
  claim (result - 1) * slowest_rate < timeout * ns_per_ms <= result * slowest_rate

  (timeout * ns_per_ms).ceil_div(ns_per_ms - @drift)
}

// The most true time for which a rival may stay in control after a stop order reaches a majority of
// the disks.
//
// The watchdog counts twice. The rival may read its mailbox just before the order arrives, stall
// until its watchdog has nearly fired, renew it on the strength of that reading, and stall again.
pub fn Limits.slowest_stop(self) -> Int { 2 * @slowest_watchdog() + @reset_delay }

// That time, as the fastest clock would measure it.
pub fn Limits.worst_case_reset(self) -> Int {
  spec on_fastest_clock = @slowest_stop() * (ns_per_ms + @drift)
  claim (result - 1) * ns_per_ms < on_fastest_clock <= result * ns_per_ms

  (@slowest_stop() * (ns_per_ms + @drift)).ceil_div(ns_per_ms)
}

// How eager the servers are. A poor choice causes gaps, but never two owners.
pub data Pace {
  check_every: Period = 1000,  // The pause between checks, and between repeats of a lost command.
  silence: Period = 3000,      // A standby takes over after this long without a heartbeat.
}

pub type Settings {
  pub readonly limits: Limits,
  pub readonly pace: Pace,
  pub readonly takeover_wait: Int,

  // The watchdog's timeout after a boot or a standby's renewal. It isn't one of the limits, since a
  // standby controls nothing.
  pub readonly standby_watchdog: Period,
}
  claim @takeover_wait >= @limits.worst_case_reset()
  claim @standby_watchdog >= @limits.watchdog

pub data WaitTooShort { wait: Int, worst_case_reset: Int }

// If no wait is given, it's the shortest that is safe.
pub fn Settings.new(
  limits: Limits,
  pace: Pace,
  takeover_wait: Span? = none,
  standby_watchdog: Period? = none,
) -> Settings {
  proved require if standby_watchdog is some(timeout) { timeout >= limits.watchdog }
  claim fails == (takeover_wait is some(wait) and wait < limits.worst_case_reset())
  claim if succeeds { result.limits == limits and result.pace == pace }
  claim if succeeds {
    result.standby_watchdog == (standby_watchdog else limits.watchdog)
  }

  claim if succeeds {
    result.takeover_wait == (takeover_wait else limits.worst_case_reset())
  }

  worst_case_reset = limits.worst_case_reset()
  wait: Int = takeover_wait else worst_case_reset
  if wait < worst_case_reset { fail WaitTooShort { wait, worst_case_reset } }
  Settings {
    limits,
    pace,
    takeover_wait: wait,
    standby_watchdog: standby_watchdog else limits.watchdog,
  }
}
