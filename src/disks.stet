// The three shared disks: what they hold, and the commands that they serve.

pub const disk_count = 3

pub type DiskId = Int where 0 <= it < disk_count

// A server's position in the list of servers.
pub type ServerId = Size

pub data DiskSet { members: [Bool; disk_count] = [false; disk_count] }

pub fn DiskSet.has(self, disk: DiskId) -> Bool { @members[disk] }

pub fn DiskSet.add(edit self, disk: DiskId) { @members[disk] = true }

pub fn DiskSet.is_majority(self) -> Bool {
  claim result == (@has(0) and @has(1) or @has(0) and @has(2) or @has(1) and @has(2))

  @members.count(is_member => is_member) * 2 > disk_count
}

// A stop order tells a server to give up any control that it holds under a lower-ranked order. So
// an old order does no harm, and a mailbox never has to be emptied. A handover order is one
// that was asked for, and spares the owner its reset.
pub data Order { round: Int, sender: ServerId, is_handover: Bool = false }

// The later round wins, and within a round, the server that is listed first.
//
// A server that has booted may use a round again, for the other kind of order. If those two tied,
// a standby that read one on each disk would keep finding a new order, and never a silence.
pub fn Order.outranks(self, other: Order) -> Bool {
  if @round != other.round { return @round > other.round }
  if @sender != other.sender { return @sender < other.sender }
  @is_handover and not other.is_handover
}

// Whether `held` is `order`, or one that outranks it.
pub spec fn covers(held: Order?, order: Order) -> Bool {
  held is some(kept) and not order.outranks(kept)
}

pub fn keep_highest(edit held: Order?, order: Order) {
  claim held == old held or held == order
  claim covers(held, order)
  claim if old held is some(earlier) { covers(held, earlier) }

  if held is some(kept) and kept.outranks(order) { return }
  held = order
}

// The highest handover order is kept as well, so that the higher order of a takeover that failed
// can't hide from a standby that it's asked for an answer.
pub type Mailbox { pub readonly highest: Order? = none, pub readonly handover: Order? = none }
  claim if @handover is some(order) { order.is_handover and covers(@highest, order) }

pub fn Mailbox.new() -> Mailbox { Mailbox {} }

pub fn Mailbox.store(edit self, order: Order) {
  claim covers(@highest, order) and if order.is_handover { covers(@handover, order) }
  claim if old @highest is some(earlier) { covers(@highest, earlier) }

  keep_highest(edit @highest, order)
  if order.is_handover { keep_highest(edit @handover, order) }
}

// Names one of a server's checks. The boot keeps a reply from before a reset from counting after.
pub data CheckId { boot: Int, number: Int }

pub fn CheckId.is_later_than(self, other: CheckId) -> Bool {
  claim result == (@boot > other.boot or (@boot == other.boot and @number > other.number))

  (@boot, @number) > (other.boot, other.number)
}

// Only a new heartbeat means anything. It shows that its sender has finished another check.
pub data Heartbeat { sender: ServerId, check: CheckId }

pub type Command =
  | check(CheckId)                       // Read the sender's own mailbox, and every place.
  | beat(CheckId)                        // Write a heartbeat.
  | stop(rival: ServerId, order: Order)  // Write an order into a rival's mailbox.
  | answer(Order)                        // Write the sender's answer to a handover order.

// What one server has written about itself. No other server can overwrite it.
pub data Place {
  heartbeat: CheckId? = none,
  answer: Order? = none,  // The highest handover order that it has answered.
}

// A late heartbeat never overwrites a newer one. Otherwise, the slow links that a server once had
// could hide that it's now a healthy owner.
fn Place.write_heartbeat(edit self, check: CheckId) {
  if @heartbeat is some(held) and held.is_later_than(check) { return }
  @heartbeat = check
}

// One for each server. Readings share them with the disk, until it's next written to.
pub type Places = Frozen<List<Place>>

pub data Reading { check: CheckId, mailbox: Mailbox, places: Places }

pub type Reply = checked(Reading) | stored(rival: ServerId, order: Order)

pub type Disk { pub readonly mailboxes: List<Mailbox>, pub readonly places: Places }

pub fn Disk.new(server_count: Size) -> Disk {
  Disk {
    mailboxes: List.filled(server_count, Mailbox()),
    places: Frozen.of(List.filled(server_count, Place {})),
  }
}

pub fn Disk.serve(edit self, sender: ServerId, command: Command) -> Reply? {
  // No order is ever lost, except to a higher one.
  claim @mailboxes.size == old @mailboxes.size
  claim every server, held in old @mailboxes {
    if held.highest is some(order) { covers(@mailboxes[server].highest, order) }
  }

  // A place keeps the latest heartbeat that its own server has written.
  claim @places.size == old @places.size
  claim every server, place in old @places.value {
    @places[server].heartbeat
      == if server == sender
          and command is :beat(check)
          and not (place.heartbeat is some(held) and held.is_later_than(check)) {
            some(check)
          } else {
            place.heartbeat
          }
  }

  match command {
    :check(check) => :checked(Reading { check, mailbox: @mailboxes[sender], places: @places })
    :beat(check) => {
      @places.edit_value(places => places[sender].write_heartbeat(check))
      none
    }
    :stop(rival, order) => {
      @mailboxes[rival].store(order)
      :stored(rival, order)
    }
    :answer(order) => {
      @places.edit_value(places => keep_highest(edit places[sender].answer, order))
      none
    }
  }
}
