// How soon a standby takes over from an owner that loses power, with the default timings.
import ./disks { DiskId }
import ./network { Latency, Links }
import ./scenario { Fault, Scenario }
import ./simulation { run }
import ./timing { Limits, Pace, Settings }

type Onset = Int where 0 <= it <= 120_000
type Lasting = Int where 1 <= it <= 120_000
type Lag = Int where 0 <= it <= 6000
type Tilt = Int where -1 <= it <= 1
type Seat = Int where 0 <= it < 4

// Without `lasts`, it goes on to the end of the run.
data Slowdown { at: Onset, lasts: Lasting?, lag: Lag }
type Slowdowns = List<Slowdown> where it.size <= 4

// One disk, or one server's link to it, is slow by amounts that may change during the run.
data Site { spares: Seat, tilts: [Tilt; 4], server: Seat?, disk: DiskId, slowdowns: Slowdowns }

const run_length = 200_000

// A heartbeat from a bid that lost may hold a standby up too, as README.md says. So either the
// opening bids are over before anything is slow, or the first server bids alone.
fn Site.scenario(self, lag_scale: Int, is_contested: Bool) -> Scenario {
  count = 2 + @spares % 3
  links = Links { server: @server.map(seat => seat % count), disk: @disk }
  var faults = @slowdowns.map(slow => Fault {
    at: slow.at + if is_contested { 5000 } else { 0 },
    kind: :trouble(links, :delay(slow.lag * lag_scale)),
    lasts: slow.lasts else run_length,
  })

  if not is_contested {
    for id in 1..count { faults.push(Fault { at: 0, kind: :stall(id), lasts: 500 }) }
  }

  Scenario {
    names: List.filled_by(count, id => "s{id}"),
    clocks: List.filled_by(count, id => @tilts[id] * Limits {}.drift),
    settings: Settings(Limits {}, Pace {}),
    latency: Latency {},
    boot_time: 30_000,
    length: run_length,
    faults,
  }
}

test "however slow one disk or link is, the gap after the owner loses power is under 21s" (
  site: Site,
  owned_for: Onset,
  seed: Int,
) {
  var scenario = site.scenario(lag_scale: each(1, 10, 100), is_contested: each(false, true))
  [held] = run(scenario, seed).ownerships else panic("a slow disk interrupted the owner")
  dies = held.interval.from + 1 + owned_for
  scenario.faults.push(Fault { at: dies, kind: :power_cut(held.owner), lasts: run_length })

  gaps = run(scenario, seed).gaps
  expect gaps.size == 2 and gaps[1].from == dies
  expect gaps[1].length() < 21_000
}
