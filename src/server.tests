import ./disks { Mailbox }
import ./timing { Limits, Pace }

const second = 1000 * ns_per_ms

// It checks every second, takes over after 3s of silence, and then waits for 11s.
fn booted(id: ServerId, standby_watchdog: Period? = none) -> Server {
  Server(id, 3, Settings(Limits { drift: 0 }, Pace {}, none, standby_watchdog), boot: 2, clock: 0)
}

fn reading(check: CheckId, order: Order?, heartbeats: [Heartbeat]) -> Reply {
  var mailbox = Mailbox()
  if order is some(stored) { mailbox.store(stored) }
  var places = List.filled(3, Place {})
  for heartbeat in heartbeats { places[heartbeat.sender].heartbeat = heartbeat.check }
  :checked(Reading { check, mailbox, places: Frozen.of(places) })
}

fn empty_reading(check: CheckId) -> Reply { reading(check, none, []) }

test "the watchdog is renewed by the second disk to reply, and only once" {
  var server = booted(0)
  reply = empty_reading(server.check)
  expect [2, 2, 0, 1, 0].map(disk => server.receive(disk, reply, 0))
    == [false, false, true, false, false]
}

test "replies from before a reset don't renew the watchdog" {
  var server = booted(0)
  stale = empty_reading(CheckId { boot: 1, number: 0 })
  for disk in 0..3 { expect not server.receive(disk, stale, 0) }
}

test "an unfinished check is repeated, and a late reply to it still counts" {
  var server = booted(0)
  check = server.check
  expect server.tick(0) == [:check(check)]
  expect not server.receive(0, empty_reading(check), 1)
  expect server.tick(second - 1).is_empty()
  expect server.tick(second) == [:check(check)]
  expect server.receive(1, empty_reading(check), 2 * second)
  expect server.next_tick() == 3 * second
}

// Has two disks give the same reply to the open check, and returns whether that renewed the
// watchdog.
fn Server.pass_check(
  edit self,
  clock: Int,
  mailbox: Order? = none,
  heartbeats: [Heartbeat] = [],
) -> ignorable Bool {
  reply = reading(@check, mailbox, heartbeats)
  _ = @receive(0, reply, clock)
  @receive(1, reply, clock)
}

const own_order = Order { round: 1, sender: 1 }

// Server 1, which began a takeover at 3s.
fn ordering() -> Server {
  var server = booted(1)
  for at in 0..=3 { server.pass_check(at * second) }
  server
}

// The same server, whose order was stored at 4s.
fn waiting() -> Server {
  var server = ordering()
  for rival in [0, 2] {
    for disk in 0..2 {
      _ = server.receive(disk, :stored(rival, own_order), 4 * second)
    }
  }

  server
}

fn in_control() -> Server {
  var server = waiting()
  _ = server.tick(15 * second)
  server
}

test "after a silence, a standby sends a stop order to every rival" {
  var server = ordering()
  expect server.tick(3 * second)
    == [:check(server.check), :beat(server.check), :stop(0, own_order), :stop(2, own_order)]
}

test "a standby stays one while the heartbeat changes" {
  var server = booted(1)
  for at in 0..20 {
    heartbeat = Heartbeat { sender: 0, check: CheckId { boot: 1, number: at } }
    server.pass_check(at * second, heartbeats: [heartbeat])
  }

  expect server.role == :standby
}

type Few = Int where 0 <= it < 3

data Beat { boot: Few, number: Few }

fn Beat.is_later_than(self, other: Beat) -> Bool {
  @boot > other.boot or (@boot == other.boot and @number > other.number)
}

test "a heartbeat breaks the silence unless a later one was read, or this one on this disk" (
  reads: List<(DiskId, [Beat?; 3])>,
) {
  var server = booted(1)
  for at, (disk, found) in reads {
    var heartbeats = List<Heartbeat>(), has_news = false
    for sender in 0..3 {
      beat = found[sender] else continue
      check = CheckId { boot: beat.boot, number: beat.number }
      heartbeats.push(Heartbeat { sender, check })
      is_stale = reads[..at].any(((earlier_disk, earlier)) => {
        earlier[sender] is some(known)
          and (known.is_later_than(beat) or (known == beat and earlier_disk == disk))
      })

      if not is_stale { has_news = true }
    }

    clock = at + 1
    expected = if has_news { clock } else { server.last_heard }
    _ = server.receive(disk, reading(server.check, none, heartbeats), clock)
    expect server.last_heard == expected
  }
}

test "a standby doesn't take its own stall for silence" {
  var server = booted(1)
  server.pass_check(0)
  server.pass_check(4 * second)
  expect server.role == :standby
}

test "a standby doesn't outbid an order that has only just arrived" {
  var server = booted(1)
  for at in 0..3 { server.pass_check(at * second) }
  server.pass_check(3 * second, Order { round: 1, sender: 2 })
  expect server.role == :standby
}

test "a new order outranks the one in the server's own mailbox" {
  var server = booted(1)
  for at in 0..=3 {
    expect server.pass_check(at * second, Order { round: 7, sender: 0 })
  }

  expect server.role == :ordering(Order { round: 8, sender: 1 })
}

test "the wait starts only when every rival's order is on two disks" {
  var server = ordering()
  for disk in 0..3 { _ = server.receive(disk, :stored(0, own_order), 4 * second) }
  for _ in 0..2 { _ = server.receive(0, :stored(2, own_order), 4 * second) }
  _ = server.receive(1, :stored(2, Order { round: 0, sender: 1 }), 4 * second)
  expect server.tick(5 * second).filter(command => command is :stop(_, _)) == [:stop(2, own_order)]

  _ = server.receive(2, :stored(2, own_order), 6 * second)
  expect server.role == :waiting(own_order, 17 * second)
}

test "control comes at the end of the wait, and no sooner" {
  var server = waiting()
  _ = server.tick(15 * second - 1)
  expect server.role is :waiting(_, _) and server.next_tick() == 15 * second
  _ = server.tick(15 * second)
  expect server.role == :in_control(own_order)
}

test "a takeover gives way to a higher order, without a reset" {
  var server = each(ordering(), waiting())
  expect server.pass_check(5 * second, Order { round: 1, sender: 0 })
  expect server.role == :standby
}

test "an owner ignores a lower order" {
  var server = in_control()
  expect server.pass_check(16 * second, Order { round: 1, sender: 2 })
  expect server.role == :in_control(own_order)
}

test "an owner stops at a higher order, and never renews its watchdog again" {
  var server = in_control()
  expect not server.pass_check(16 * second, Order { round: 2, sender: 2 })
  expect server.role == :stopped and server.next_tick() is none
  expect server.tick(17 * second).is_empty() and not server.pass_check(17 * second)
}

// Handovers.

const own_handover = Order { ..own_order, is_handover: true }
const rival_handover = Order { round: 2, sender: 2, is_handover: true }

test "a standby that is asked bids when it finishes a check, whatever heartbeats it has read" {
  var server = booted(1)
  expect server.ask_to_take_room() and server.tick(0) == [:check(server.check)]
  server.pass_check(0, heartbeats: [Heartbeat { sender: 0, check: server.check }])
  expect server.tick(0).filter(command => command is :stop(_, _))
    == [:stop(0, own_handover), :stop(2, own_handover)]
}

test "a server ignores a request if it isn't a standby, or already holds one" {
  var holding = booted(1), stopped = in_control()
  _ = holding.ask_to_take_room()
  stopped.pass_check(16 * second, Order { round: 2, sender: 2 })
  before = each(holding, ordering(), waiting(), in_control(), stopped)
  var server = copy before
  expect not server.ask_to_take_room() and server == before
}

test "a request that is outbid isn't tried again" {
  var server = booted(1)
  _ = server.ask_to_take_room()
  server.pass_check(0)
  for at in 1..3 { server.pass_check(at * second, rival_handover) }
  expect server.role == :standby
}

test "a higher handover order makes a standby of an owner or a bidder, which renews its watchdog" {
  var server = each(ordering(), waiting(), in_control())
  _ = server.receive(2, reading(server.check, rival_handover, []), 16 * second)
  expect server.role == :standby
  expect server.receive(0, empty_reading(server.check), 16 * second)
}

test "a standby finds a silence though the disks hold both kinds of order with one number" {
  var server = booted(1)
  for at in 0..=3 {
    for disk, order in [rival_handover, Order { ..rival_handover, is_handover: false }] {
      _ = server.receive(disk, reading(server.check, order, []), at * second)
    }
  }

  expect server.role == :ordering(Order { round: 3, sender: 1 })
}

fn Server.read_mailbox(edit self, disk: DiskId, order: Order, clock: Int) {
  _ = @receive(disk, reading(CheckId { boot: 2, number: 0 }, order, []), clock)
}

test "a standby answers once it has read the order on two disks, and again with each check" {
  var server = booted(1)
  server.pass_check(0)
  for _ in 0..2 { server.read_mailbox(2, rival_handover, 1) }
  expect server.next_tick() == second and server.tick(1).is_empty()

  server.read_mailbox(0, rival_handover, 2)
  expect server.next_tick() == 2 and server.tick(2) == [:answer(rival_handover)]
  expect server.next_tick() == second and server.tick(3).is_empty()
  expect server.tick(second) == [:check(server.check), :answer(rival_handover)]
}

test "a standby answers the highest handover order that two disks have equaled or outranked" {
  ordinary = Order { round: 3, sender: 0 }
  higher = Order { ..ordinary, is_handover: true }
  (orders, answer) = each<([Order; 3], Order?)>(
    ([ordinary, ordinary, ordinary], none),
    ([ordinary, ordinary, higher], none),
    ([rival_handover, rival_handover, ordinary], rival_handover),
    ([rival_handover, rival_handover, higher], rival_handover),
    ([higher, rival_handover, ordinary], rival_handover),
    ([higher, rival_handover, higher], higher),
  )

  var server = booted(1)
  for disk, order in orders { server.read_mailbox(disk, order, 0) }
  commands = server.tick(second)
  expect commands[0] == :check(server.check)
  expect commands[1..] == if answer is some(order) { [Command.answer(order)] } else { [] }
}

test "a server stops answering when it bids" {
  var server = booted(1)
  for at in 0..=3 { server.pass_check(at * second, rival_handover) }
  expect server.role is :ordering(_)
  expect not server.tick(3 * second).any(command => command is :answer(_))
}

fn Server.read_answer(edit self, disk: DiskId, rival: ServerId, answer: Order, clock: Int) {
  var places = List.filled(3, Place {})
  places[rival].answer = answer
  found = Reading { check: @check, mailbox: Mailbox(), places: Frozen.of(places) }
  _ = @receive(disk, :checked(found), clock)
}

// Server 1, which was asked to take the room and has just bid.
fn asked() -> Server {
  var server = booted(1)
  _ = server.ask_to_take_room()
  server.pass_check(0)
  _ = server.tick(0)
  server
}

fn Server.place_order(edit self, clock: Int) {
  order = @role.order() else panic("it has bid")
  for rival in [0, 2] {
    for disk in 0..2 { _ = @receive(disk, :stored(rival, order), clock) }
  }
}

test "the wait ends as soon as every rival's answer to this order or a higher one has been read" {
  var server = asked()
  server.place_order(0)
  server.read_answer(0, 0, own_handover, 1)
  server.read_answer(
    0,
    2,
    each(Order { ..own_handover, sender: 2 }, Order { ..own_handover, round: 0 }),
    1,
  )
  _ = server.tick(1)
  expect server.role == :waiting(own_handover, 11 * second)

  server.read_answer(2, 2, each(own_handover, rival_handover), 2)
  expect server.next_tick() == 2
  _ = server.tick(2)
  expect server.role == :in_control(own_handover)
}

test "answers that come before the order is known to be in place count once it is" {
  var server = asked()
  for rival in [0, 2] { server.read_answer(0, rival, own_handover, 1) }
  _ = server.tick(1)
  expect server.role == :ordering(own_handover)

  server.place_order(2)
  _ = server.tick(2)
  expect server.role == :in_control(own_handover)
}

test "the answers to a bid that lost don't count toward the next" {
  var server = asked()
  for rival in [0, 2] { server.read_answer(0, rival, own_handover, 1) }
  server.pass_check(second, rival_handover)
  expect server.ask_to_take_room()
  server.pass_check(2 * second)
  server.place_order(2 * second)
  _ = server.tick(2 * second)
  expect server.role is :waiting(_, _)
}

// Before it booted, it may have sent a handover order with the same number.
test "an ordinary takeover waits in full, whatever answers it reads" {
  answer = each(own_order, own_handover)
  var server = waiting()
  for rival in [0, 2] { server.read_answer(0, rival, answer, 5 * second) }
  _ = server.tick(15 * second - 1)
  expect server.role is :waiting(_, _)
}

// Late checks.

// Server 1, which wants to bid on its next check, and the time of its last one or its boot.
fn eager(is_asked: Bool, standby_watchdog: Period) -> (Server, Int) {
  var server = booted(1, standby_watchdog)
  if is_asked {
    _ = server.ask_to_take_room()
    return (server, 0)
  }

  for at in 0..3 { server.pass_check(at * second) }
  (server, 2 * second)
}

test "a standby bids on a check that it finishes just within the watchdog" {
  is_asked = each(false, true)
  (standby, since) = eager(is_asked, each(5000, 60_000))
  var server = copy standby
  server.pass_check(since + 5 * second - 1)
  expect server.role == :ordering(Order { ..own_order, is_handover: is_asked })
  expect server.timeout == 5000
}

test "after a late check, a standby renews as one, and bids on the next that is on time" {
  is_asked = each(false, true)
  (standby, since) = eager(is_asked, 60_000)
  var server = copy standby
  for at in [5, 10, 69] {
    expect server.pass_check(since + at * second)
    expect server.role == :standby and server.timeout == 60_000
  }

  server.pass_check(since + 70 * second)
  expect server.role == :ordering(Order { ..own_order, is_handover: is_asked })
}

test "a standby never bids once its watchdog has fired" {
  timeout = each(5, 60)
  (standby, since) = eager(each(false, true), timeout * 1000)
  var server = copy standby
  for at in timeout..timeout + 10 { server.pass_check(since + at * second) }
  expect server.role == :standby
}

test "a bidder that gives way too late for its watchdog doesn't bid again" {
  var server = booted(1, 60_000)
  for at in 0..=3 { server.pass_check(at * second) }
  for at in 8..20 { server.pass_check(at * second, rival_handover) }
  expect server.role == :standby
}
