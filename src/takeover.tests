// Rule 7 in NOTES.md: how soon a standby takes over from an owner that loses power.
import server/scenarios
import ./disks { DiskId }
import ./network { Links }
import ./scenario { Fault, Scenario }
import ./simulation { run }
import ./testing/command { later_gaps, steady, with_tool }
import ./testing/draws { Lasting, Seat, UpTo }
import ./testing/sites { Site }

test "a very slow disk holds up a takeover no more than a dead one" with scenarios {
  trouble = each("cut", "delay 1m", "delay 5m")
  input = "{steady}run 10m\nat 30s for 10m {trouble} disk 3\nat 4m for 10m power-off north"
  with_tool(() => {
    expect later_gaps(input) == ["240.000s to 253.494s (13.494s)"]
  })
}

test "the owner's slow link to one disk doesn't hold up a takeover" with scenarios {
  input = """
    servers north south east
    latency 1ms 1ms
    run 4m
    at 20s for 4m delay 45s north disk 1
    at 2m for 10m power-off north
    """
  with_tool(() => {
    expect later_gaps(input) == ["120.000s to 133.254s (13.254s)"]
  })
}

test "the late heartbeat of a bid that lost can stretch a gap past 21s" with scenarios {
  input = """
    servers north south east
    run 1m
    at 0s for 18s delay 6.5s disk 3
    at 14.18s for 1m power-off north
    """
  with_tool(() => { expect later_gaps(input) == ["14.180s to 35.192s (21.012s)"] })
}

// Without `lasts`, it goes on to the end of the run.
data Slowdown { at: UpTo<120_000>, lasts: Lasting<120_000>?, lag: UpTo<6000> }
type Slowdowns = List<Slowdown> where it.size <= 4

// One disk, or one server's link to it, is slow by amounts that may change during the run.
data SlowDisk { server: Seat?, disk: DiskId, slowdowns: Slowdowns }

const run_length = 200_000

// A heartbeat from a bid that lost may hold a standby up too, as rule 7 says. So either the
// opening bids are over before anything is slow, or the first server bids alone.
fn SlowDisk.scenario(self, site: Site, lag_scale: Int, is_contested: Bool) -> Scenario {
  count = site.server_count()
  links = Links { server: @server.map(seat => seat % count), disk: @disk }
  var faults = @slowdowns.map(slow => Fault {
    at: slow.at + if is_contested { 5000 } else { 0 },
    kind: :trouble(links, :delay(slow.lag * lag_scale)),
    lasts: slow.lasts else run_length,
  })

  if not is_contested {
    for id in 1..count { faults.push(Fault { at: 0, kind: :stall(id), lasts: 500 }) }
  }

  site.scenario(run_length, faults)
}

test "however slow one disk or link is, the gap after the owner loses power is under 21s" (
  site: Site,
  slow: SlowDisk,
  owned_for: UpTo<120_000>,
  seed: Int,
) {
  var scenario = slow.scenario(site, lag_scale: each(1, 10, 100), is_contested: each(false, true))
  [held] = run(scenario, seed).ownerships else panic("a slow disk interrupted the owner")
  dies = held.interval.from + 1 + owned_for
  scenario.cues.push(:fault(Fault { at: dies, kind: :power_cut(held.owner), lasts: run_length }))

  gaps = run(scenario, seed).gaps
  expect gaps.size == 2 and gaps[1].from == dies
  expect gaps[1].length() < 21_000
}
