// Generated settings, and the limits that NOTES.md gives for them. None of those limits is worked
// out by the code under test.
import ../network { Latency }
import ../timing { Drift, Limits, Pace, Settings }
import ./draws { Lasting, UpTo }

// The settings of a run. Each one that may be zero in a scenario may be zero here.
pub data Timing {
  watchdog: Lasting<150>,
  extra_watchdog: UpTo<150>,  // How far the standby's watchdog is above that.
  reset_delay: UpTo<150>,
  drift: Drift,
  extra_wait: UpTo<150>,  // How far the takeover wait is above the least.
  check_every: Lasting<20>,
  silence: Lasting<150>,
  boot_time: UpTo<150>,
  least_latency: UpTo<5>,
  latency_spread: UpTo<5>,
}

// Settings that work well, so that the faults decide what happens.
pub const sound_timing = Timing {
  watchdog: 50,
  extra_watchdog: 0,
  reset_delay: 10,
  drift: 100_000,
  extra_wait: 0,
  check_every: 10,
  silence: 40,
  boot_time: 20,
  least_latency: 0,
  latency_spread: 3,
}

// The same, with standbys that outlast most faults, and a whole takeover.
pub const patient_timing = Timing { ..sound_timing, extra_watchdog: 150 }

pub fn Timing.settings(self) -> Settings {
  limits = Limits { watchdog: @watchdog, reset_delay: @reset_delay, drift: @drift }
  pace = Pace { check_every: @check_every, silence: @silence }
  Settings(limits, pace, limits.worst_case_reset() + @extra_wait, @watchdog + @extra_watchdog)
}

pub fn Timing.latency(self) -> Latency {
  Latency { least: @least_latency, most: @least_latency + @latency_spread }
}

const million = 1_000_000

// The most true time that a clock within the drift takes to measure this long.
fn Timing.at_slowest(self, span: Int) -> Int { (span * million).ceil_div(million - @drift) }

// And the least.
pub fn Timing.at_fastest(self, span: Int) -> Int { (span * million).ceil_div(million + @drift) }

// The shortest setting that lasts longer than this true time on every clock.
pub fn Timing.outlasting(self, time: Int) -> Int { time * (million + @drift) / million + 1 }

// The longest time from the end of one check to the end of the next, when there are no faults.
pub fn Timing.longest_round(self) -> Int { @at_slowest(@check_every) + 2 * @latency().most }

pub fn Timing.shortest_watchdog(self) -> Int { @outlasting(@longest_round()) }

pub fn Timing.shortest_silence(self) -> Int {
  can_overtake = @latency_spread > @at_fastest(@check_every)
  lateness = if can_overtake { 6 * @latency().most } else { 3 * @latency_spread }
  @outlasting(@at_slowest(@check_every) + lateness)
}

// Raises whatever is too short to exactly the shortest for which rule 5 in NOTES.md is promised.
pub fn Timing.promised(self) -> Timing {
  Timing {
    ..self,
    watchdog: max(@watchdog, @shortest_watchdog()),
    silence: max(@silence, @shortest_silence()),
  }
}

pub fn least_promised(timing: Timing) -> Timing {
  Timing { ..timing, watchdog: 1, silence: 1 }.promised()
}

// At worst, the faults leave a server that is bound to be reset, and it deposes the owner first.
// Then everyone has to boot, sit out the silence, and wait. Each step may take a check or two.
pub fn Timing.longest_recovery(self) -> Int {
  restart = @at_slowest(@watchdog) + @reset_delay + @boot_time
  takeover = @at_slowest(@silence) + @at_slowest(@settings().takeover_wait)
  restart + takeover + 6 * @longest_round()
}
