// Rule 5 in NOTES.md: once the faults are over, somebody monitors the room again.
import ./history { History }
import ./scenario { Fault, Scenario }
import ./simulation { run }
import ./testing/promises { promised_runs }
import ./testing/sites { Site }
import ./testing/storms { Storm }
import ./testing/timings { Timing, sound_timing }

test "under any promised settings, monitoring resumes in time and then nothing disturbs it" (
  storm: Storm,
) {
  promise = each(promised_runs(storm))
  promise.check(run(promise.scenario, storm.seed))
}

// The first server has the slowest clock and a head start, and the second has the fastest clock.
fn calm(timing: Timing) -> History {
  site = Site { spares: 0, tilts: [-1, 1, 0, 0] }
  pair = Storm { timing, site, blows: [], asks: [], seed: 1 }.scenario()
  late_start = Fault { at: 0, kind: :power_cut(1), lasts: 1 }
  run(Scenario { ..pair, cues: [:fault(late_start)] }, seed: 1)
}

test "the limit on the watchdog is exact: a millisecond less, and nobody ever monitors the room" {
  timing = Timing { ..sound_timing, drift: 0, least_latency: 3, latency_spread: 0 }
  expect timing.shortest_watchdog() == 17
  expect calm(Timing { ..timing, watchdog: 17 }).ownerships.size == 1
  expect calm(Timing { ..timing, watchdog: 16 }).ownerships.is_empty()
}

test "a silence that is two milliseconds under its limit deposes a healthy owner" {
  timing = Timing { ..sound_timing, watchdog: 12, reset_delay: 0, drift: 100, latency_spread: 0 }
  expect timing.shortest_silence() == 12
  expect calm(Timing { ..timing, silence: 12 }).ownerships.map(held => held.owner) == [0]
  expect calm(Timing { ..timing, silence: 10 }).ownerships.map(held => held.owner) == [0, 1]
}
