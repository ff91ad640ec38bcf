import ./network { Links }
import ./testing/draws { Seat, UpTo }
import ./timing { Limits, Pace }

fn cluster_of(clocks: [ClockError], limits: Limits = Limits {}, pace: Pace = Pace {}) -> Cluster {
  Cluster(Settings(limits, pace), clocks, Latency { least: 0, most: 0 }, seed: 1)
}

fn Cluster.owners(self) -> List<Int> {
  @machines.filter(machine => machine.controls_room(@now)).map(machine => machine.server.id)
}

fn Cluster.deliver_due(edit self) {
  while @network.next_flight() is some(flight) and flight.due <= @now { @deliver_next_packet() }
}

// Runs these servers a millisecond at a time, while the others stall.
fn Cluster.run(edit self, running: [ServerId], until: Int) {
  for time in @now + 1..=until {
    @advance_to(time)
    for id in running { @tick(id) }
    @deliver_due()
    expect @owners().size <= 1
  }
}

test "when three servers bid at once, the first wins and nobody is reset" {
  var cluster = cluster_of([0, 0, 0])
  cluster.run([0, 1, 2], until: 20_000)
  expect cluster.owners() == [0]
  expect cluster.machines.all(machine => machine.is_up(cluster.now))
}

test "an order that is left in a mailbox doesn't stop its server from taking over after a boot" {
  var cluster = cluster_of([0, 0])
  cluster.run([1], until: 15_000)
  expect cluster.owners() == [1]
  cluster.cut_power(1)
  cluster.boot(0)
  cluster.run([0], until: 31_000)
  expect cluster.owners() == [0]
}

// The owner's clock is as slow as the limits allow, and the standby's is as fast.
test "the worst case really happens, and the shortest wait only just outlasts it" {
  limits = Limits { watchdog: 9000, reset_delay: 1000, drift: 100_000 }
  var cluster = cluster_of([-100_000, 100_000], limits, Pace { check_every: 1 })
  cluster.run([0], until: 30_000)
  cluster.boot(1)
  expect cluster.owners() == [0]

  // The owner stalls until the standby is about to send its order, and then renews its watchdog.
  while cluster.machines[1].server.role is :standby { cluster.run([1], until: cluster.now + 1) }
  cluster.run([0], until: cluster.now + 1)

  // It reads its mailbox once more, but only gets the replies in its watchdog's last millisecond.
  ordered_at = cluster.now + 2
  cluster.advance_to(ordered_at)
  cluster.tick(0)
  while cluster.network.next_flight()?.packet.body is some(:command(_)) {
    cluster.deliver_next_packet()
  }

  for _ in 0..disk_count {
    cluster.hold_next_packet(cluster.machines[0].watchdog_fires - 1)
  }

  cluster.tick(1)
  cluster.deliver_due()

  // Two watchdogs of 10s and the reset delay make 21s.
  cluster.run([1], until: ordered_at + 20_996)
  expect cluster.owners() == [0]
  cluster.run([1], until: ordered_at + 20_999)
  expect cluster.owners().is_empty()
  cluster.run([1], until: ordered_at + 21_000)
  expect cluster.owners() == [1]
}

type Round = Int where 1 <= it <= 3

// The order of a bid that failed, as it lands in one mailbox on one disk.
data Leftover {
  at: UpTo<5000>,
  seat: Seat,
  disk: DiskId,
  round: Round,
  sender: Seat,
  is_handover: Bool,
}

// Server 0 owns the room, and server 3 is asked for it at 19s. Neither first reads any of these
// orders during the handover, but the other two may.
test "whatever orders failed bids leave with the standbys, a handover's gap is under 2.1s" (
  leftovers: List<Leftover>,
  phases: [UpTo<1000>; 3],
  dead: DiskId?,
  seed: Int,
) {
  var cluster = Cluster(Settings(Limits {}, Pace {}), [0, 0, 0, 0], Latency {}, seed)
  if dead is some(disk) {
    cluster.add_trouble(Trouble { links: Links { disk }, effect: :lose(100), until: 30_000 })
  }

  cluster.run([0], until: 15_000)
  var gap = 0
  for time in 15_000..25_000 {
    for id in 1..4 {
      if time == 15_000 + phases[id - 1] { cluster.boot(id) }
    }

    for left in leftovers {
      rival = 1 + left.seat % 3
      if time != if rival == 3 { 15_000 } else { 17_000 + left.at } { continue }
      order = Order { round: left.round, sender: left.sender, is_handover: left.is_handover }
      _ = cluster.disks[left.disk].serve(left.sender, :stop(rival, order))
    }

    if time == 19_000 { expect cluster.ask_to_take_room(3) }
    cluster.run([0, 1, 2, 3], until: time + 1)
    if cluster.owners().is_empty() { gap += 1 }
  }

  expect cluster.owners() == [3] and gap < 2100
  expect cluster.machines.all(machine => machine.watchdog_fires > cluster.now)
}
