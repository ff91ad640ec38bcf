import ./disks { CheckId }

fn between(server: ServerId, disk: DiskId) -> Packet {
  Packet { server, disk, body: :command(:check(CheckId { boot: 1, number: 0 })) }
}

fn steady_network() -> Network { Network(Latency { least: 2, most: 2 }, seed: 1) }

// Returns each packet's time of arrival, server and disk.
fn Network.drain(edit self) -> List<(Int, Int, Int)> {
  var arrivals = List<(Int, Int, Int)>()
  while @next_flight() is some(flight) {
    expect @take_next() == flight.packet
    arrivals.push((flight.due, flight.packet.server, flight.packet.disk))
  }

  arrivals
}

test "a cut loses only the packets of its own link, and only while it lasts" {
  var network = steady_network()
  network.add_trouble(Trouble { links: Links { server: 0, disk: 1 }, effect: :lose(100), until: 9 })
  for packet in [between(0, 1), between(0, 2), between(1, 1)] { network.send(packet, 8) }
  network.send(between(0, 1), 9)
  expect network.drain() == [(10, 0, 2), (10, 1, 1), (11, 0, 1)]
}

test "a delayed packet is overtaken, and only the longest delay applies" {
  var network = steady_network()
  for extra in [50, 30] {
    network.add_trouble(Trouble { links: Links { disk: 0 }, effect: :delay(extra), until: 9 })
  }

  network.send(between(0, 0), 0)
  network.send(between(0, 1), 1)
  expect network.drain() == [(3, 0, 1), (52, 0, 0)]
}

test "a repeated packet arrives twice" {
  var network = steady_network()
  network.add_trouble(Trouble { links: Links {}, effect: :repeat(100), until: 9 })
  network.send(between(1, 2), 0)
  expect network.drain() == [(2, 1, 2), (2, 1, 2)]
}

test "a held packet arrives later" {
  var network = steady_network()
  for disk in 0..2 { network.send(between(0, disk), 0) }
  network.hold_next(7)
  expect network.drain() == [(2, 0, 1), (7, 0, 0)]
}

test "dropping a server's held packets leaves those on their way, and other servers' too" {
  var network = steady_network()
  for packet in [between(0, 0), between(1, 0), between(0, 1)] { network.send(packet, 0) }
  for _ in 0..2 { network.hold_next(7) }
  network.drop_held(0)
  expect network.drain() == [(2, 0, 1), (7, 1, 0)]
}

test "a lossy link loses about its share, and the rest arrive within the latency" {
  var network = Network(Latency { least: 3, most: 6 }, seed: 1)
  network.add_trouble(Trouble { links: Links {}, effect: :lose(30), until: 9 })
  for _ in 0..1000 { network.send(between(0, 0), 0) }
  times = network.drain().map(arrival => arrival.0)
  expect 650 < times.size < 750
  expect times.is_sorted() and times.first() == 3 and times.last() == 6
}

type OneOfTwo = Int where 0 <= it < 2
type Soon = Int where 0 <= it < 6
type Step = send(OneOfTwo, Soon) | hold(Soon) | drop(OneOfTwo) | deliver

// The model keeps each packet's time of arrival, its server and whether it's held, in order.
test "a dropped packet never comes next, and no other is lost or out of order" (steps: List<Step>) {
  var network = steady_network(), model = List<(Int, ServerId, Bool)>()
  for step in steps + List.filled(steps.size, Step.deliver) {
    match step {
      :send(server, now) => {
        network.send(between(server, 0), now)
        model.push((now + 2, server, false))
      }
      :hold(due) => {
        network.hold_next(due)
        if not model.is_empty() { model.push((due, model.remove(0).1, true)) }
      }
      :drop(server) => {
        network.drop_held(server)
        model.retain(((_, to, is_held)) => not (is_held and to == server))
      }
      :deliver => {
        _ = network.take_next()
        if not model.is_empty() { _ = model.remove(0) }
      }
    }

    model.sort_by(flight => flight.0)
    expect network.next_flight().map(next => (next.due, next.packet.server, next.is_held))
      == model.first()
  }
}
