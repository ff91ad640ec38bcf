// Finds the settings that are below the least for which NOTES.md promises that monitoring resumes.
import ./network { Latency }
import ./timing { Drift, Period, Settings, ns_per_ms }

pub type Timeout = watchdog | silence

pub data Shortfall { setting: Timeout, value: Period, least: Int }

pub fn shortfalls(settings: Settings, latency: Latency) -> List<Shortfall> {
  drift = settings.limits.drift
  check_every = settings.pace.check_every
  pause = settings.limits.slowest(check_every)
  spread = latency.most - latency.least
  can_overtake = spread > on_fastest_clock(check_every, drift)
  lateness = if can_overtake { 6 * latency.most } else { 3 * spread }
  watchdog = Shortfall {
    setting: :watchdog,
    value: settings.limits.watchdog,
    least: least_to_outlast(pause + 2 * latency.most, drift),
  }

  silence = Shortfall {
    setting: :silence,
    value: settings.pace.silence,
    least: least_to_outlast(pause + lateness, drift),
  }

  [watchdog, silence].filter(found => found.value < found.least)
}

// The least true time for which a setting lasts, rounded up to a millisecond.
fn on_fastest_clock(setting: Period, drift: Drift) -> Int {
  (setting * ns_per_ms).ceil_div(ns_per_ms + drift)
}

// The shortest setting that lasts longer than this true time, even on the fastest clock.
fn least_to_outlast(time: Int, drift: Drift) -> Int {
  require time >= 0
  claim every setting: Period {
    (setting >= result) == (on_fastest_clock(setting, drift) > time)
  }

  time * (ns_per_ms + drift) / ns_per_ms + 1
}
