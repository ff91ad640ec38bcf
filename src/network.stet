// The simulated network between the servers and the disks. It may delay, reorder, lose and repeat
// packets, but it never makes one up.
import random
import ./disks { DiskId, Reply, Command, ServerId }
import ./timing { Span }

pub type Body = command(Command) | reply(Reply)

pub data Packet { server: ServerId, disk: DiskId, body: Body }

// How long a packet takes on a healthy link.
pub data Latency { least: Span = 1, most: Span = 5 } where least <= most

pub type Percent = Int where 0 <= it <= 100

pub type Effect = lose(Percent) | repeat(Percent) | delay(Span)

// The links between a server and a disk, in both directions. None stands for all of them.
pub data Links { server: ServerId? = none, disk: DiskId? = none }

fn Links.carry(self, packet: Packet) -> Bool {
  (@server is none or @server == packet.server) and (@disk is none or @disk == packet.disk)
}

// It affects the packets that are sent before `until`.
pub data Trouble { links: Links, effect: Effect, until: Int }

// A held packet has reached its server, and waits there until it's due to be read.
pub data Flight { due: Int, serial: Int, packet: Packet, is_held: Bool }

fn arrives_first(a: Flight, b: Flight) -> Bool { (a.due, a.serial) < (b.due, b.serial) }

// Decides what becomes of each packet.
type Conditions { latency: Latency, rng: random.Rng, troubles: List<Trouble> = [] }

// Returns the time at which each copy of the packet arrives.
fn Conditions.arrivals(edit self, packet: Packet, now: Int) -> List<Int> {
  @troubles.retain(trouble => now < trouble.until)
  var copies = 1, delay = 0
  for trouble in @troubles {
    if not trouble.links.carry(packet) { continue }
    match trouble.effect {
      :lose(percent) => if @rng.below(100) < percent { return [] }
      :repeat(percent) => if @rng.below(100) < percent { copies += 1 }
      :delay(extra) => delay = max(delay, extra)
    }
  }

  List.filled_by(copies, _ => now + delay + @rng.between(@latency.least, @latency.most))
}

pub type Network {
  conditions: Conditions,
  flights: Heap<Flight> = Heap(),
  sent: Int = 0,

  // A server's held packets are dropped if their serial is below this. A long delay can leave days
  // of packets in `flights`, so they aren't searched for, but thrown away as they come to the
  // front.
  dropped_below: Map<ServerId, Int> = Map(),
}

pub fn Network.new(latency: Latency, seed: Int) -> Network {
  claim result.packets().size == 0

  Network { conditions: Conditions { latency, rng: random.new(seed) } }
}

// Every packet that may yet arrive or be read, and any dropped ones that are still in `flights`.
// Those are never delivered, so what holds of all these packets holds of each one that is.
pub spec fn Network.packets(self) -> [Packet] { @flights.items().map(flight => flight.packet) }

pub fn Network.add_trouble(edit self, trouble: Trouble) {
  claim @packets() == old @packets()

  @conditions.troubles.push(trouble)
}

pub fn Network.send(edit self, packet: Packet, now: Int) {
  claim every carried in @packets() { carried == packet or (old @packets()).has(carried) }

  for due in @conditions.arrivals(packet, now) { @launch(packet, due, is_held: false) }
}

fn Network.launch(edit self, packet: Packet, due: Int, is_held: Bool) {
  claim every carried in @packets() { carried == packet or (old @packets()).has(carried) }

  @flights.push(Flight { due, serial: @sent, packet, is_held }, arrives_first)
  @sent += 1
}

pub fn Network.next_flight(self) -> Flight? { try @flights.peek() }

// Removes the packet that arrives next.
pub fn Network.take_next(edit self) -> Packet? {
  claim result == (old self).next_flight()?.packet
  claim if result is some(packet) { (old @packets()).has(packet) }
  claim every carried in @packets() { (old @packets()).has(carried) }

  next = @flights.pop(arrives_first)?.packet
  @skip_dropped()
  next
}

// Has the packet that arrives next wait, unread, until `due`.
pub fn Network.hold_next(edit self, due: Int) {
  claim every carried in @packets() { (old @packets()).has(carried) }

  if @take_next() is some(packet) { @launch(packet, due, is_held: true) }
}

pub fn Network.drop_held(edit self, server: ServerId) {
  claim every carried in @packets() { (old @packets()).has(carried) }

  @dropped_below[server] = @sent
  @skip_dropped()
}

fn Network.skip_dropped(edit self) {
  claim every carried in @packets() { (old @packets()).has(carried) }

  while @flights.peek() is some(flight) and @is_dropped(flight) { @flights.pop(arrives_first) }
}

fn Network.is_dropped(self, flight: Flight) -> Bool {
  flight.is_held
    and @dropped_below.get(flight.packet.server) is some(limit)
    and flight.serial < limit
}
