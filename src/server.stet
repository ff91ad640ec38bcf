// The rules that each server follows. A server knows only its own clock, in nanoseconds, and the
// replies that reach it. Any command or reply may be late, lost or repeated.
//
// - A server sends *commands* to the disks, and gets their *replies*.
// - A *request* comes from a person, and asks a standby to take the room.
// - A standby *bids* for the room by sending an order: for a handover if it holds a request, and
//   otherwise for a takeover.
// - An *answer* is a standby's promise never to bid below a handover order that it has read.
import ./disks { CheckId, DiskId, DiskSet, Heartbeat, Order, Reading, Reply, Command, ServerId }
import ./disks { Place, covers, keep_highest }
import ./heartbeats { Heartbeats }
import ./sightings { Sightings }
import ./timing { Period, Settings, ns_per_ms }

pub type Role =
  | standby
  | ordering(Order)                    // It's writing its stop order into every rival's mailbox.
  | waiting(order: Order, until: Int)  // The order is on a majority, but a rival may still be up.
  | in_control(Order)
  | stopped  // It was ordered to stop, and waits for its watchdog.

// The order under which a server holds the room, or is taking it over.
pub fn Role.order(self) -> Order? {
  match self {
    :ordering(order) | :waiting(order, _) | :in_control(order) => order
    :standby | :stopped => none
  }
}

// The order that a server has got onto a majority of the disks, for every rival.
pub spec fn Role.placed_order(self) -> Order? {
  if self is :ordering(_) { none } else { @order() }
}

pub type Server {
  pub readonly id: ServerId,
  pub readonly server_count: Size,
  pub readonly settings: Settings,
  pub readonly role: Role = :standby,

  // The one check that is open. It's repeated until a majority of the disks have replied, and
  // only then is the next one begun, so no check is older than the renewal before it.
  pub readonly check: CheckId,
  pub readonly replied: DiskSet = DiskSet {},
  check_began: Int,
  next_poll: Int,

  // When it last renewed its watchdog, or armed it at its boot, and for how long.
  pub readonly renewed_at: Int,
  pub readonly timeout: Period,

  // One of its renewals since the boot came too late, so it's about to be reset.
  pub readonly missed_watchdog: Bool = false,

  // The highest order that it has read in its own mailbox, and the handover orders there.
  pub readonly highest_seen: Order? = none,
  pub readonly handovers_seen: Sightings = Sightings(),

  // For each server, the disks that have stored the order of its latest bid in its mailbox.
  pub readonly confirmed: List<DiskSet>,

  // For each server, whether a check has shown its answer to the latest bid's order or a higher
  // one.
  pub readonly has_answer_from: List<Bool>,

  // It was asked to take the room, and bids when it next finishes a check that lets it.
  pub readonly holds_request: Bool = false,

  // A reply may call for a new answer, or end the wait. Either is due from when the reply came.
  last_reply: Int,
  last_answer: Order? = none,

  heartbeats: Heartbeats,
  last_heard: Int,
}
  claim @check.number >= 0 and not @replied.is_majority()
  claim @confirmed.size == @server_count and @has_answer_from.size == @server_count

  // Only a standby ever has the longer timeout.
  claim @timeout == @settings.limits.watchdog
    or (@timeout == @settings.standby_watchdog and @role is :standby)

  claim if @holds_request { @role is :standby }

  claim every seen in @handovers_seen.by_disk {
    if seen is some(order) { covers(@highest_seen, order) }
  }

  // A server only bids after a check, and never goes on once it has read a higher order.
  claim if @role.order() is some(own) {
    own.sender == @id
      and @check.number > 0
      and not (@highest_seen is some(seen) and seen.outranks(own))
  }

  // It only waits or takes control once its order is on a majority of the disks, for every rival.
  claim if @role.placed_order() is not none {
    every rival in 0..@server_count { rival == @id or @confirmed[rival].is_majority() }
  }

// `boot` has to be higher each time that this server starts.
pub fn Server.new(
  id: ServerId,
  server_count: Size,
  settings: Settings,
  boot: Int,
  clock: Int,
) -> Server {
  claim result.replied == DiskSet {} and result.role == :standby

  Server {
    id,
    server_count,
    settings,
    check: CheckId { boot, number: 0 },
    check_began: clock,
    next_poll: clock,
    renewed_at: clock,
    timeout: settings.standby_watchdog,
    confirmed: List.filled(server_count, DiskSet {}),
    has_answer_from: List.filled(server_count, false),
    last_reply: clock,
    heartbeats: Heartbeats(server_count),
    last_heard: clock,
  }
}

// Returns false if it ignores the request.
pub fn Server.ask_to_take_room(edit self) -> Bool {
  if @role is not :standby or @holds_request { return false }
  @holds_request = true
  true
}

// The clock reading at which `tick` next has something to do.
pub fn Server.next_tick(self) -> Int? {
  if @owes_answer() or @can_cut_wait_short() { return @last_reply }
  match @role {
    :stopped => none
    :waiting(_, until) => min(@next_poll, until)
    :standby | :ordering(_) | :in_control(_) => @next_poll
  }
}

// The order that it answers. Two disks have to hold it or a higher one, so that the server can keep
// its promise: its first check finds that order again, even after a boot.
pub fn Server.answer(self) -> Order? {
  if @role is :standby { @handovers_seen.on_majority } else { none }
}

fn Server.owes_answer(self) -> Bool { @answer() is some(order) and @last_answer != order }

pub fn Server.has_every_answer(self) -> Bool {
  every rival, has_answer in @has_answer_from { rival == @id or has_answer }
}

fn Server.can_cut_wait_short(self) -> Bool {
  @role is :waiting(order, _) and order.is_handover and @has_every_answer()
}

// Returns the commands to send to every disk.
pub fn Server.tick(edit self, clock: Int) -> List<Command> {
  // Control only comes when the wait is over, or every rival has answered a handover order.
  claim @role == old @role
    or (old @role is :waiting(order, until)
      and (clock >= until or (order.is_handover and @has_every_answer()))
      and @role == :in_control(order))
  claim every command in result {
    if command is :check(check) { check == @check }
  }

  claim every command in result {
    if command is :answer(order) { @answer() == order }
  }

  if @role is :waiting(order, until) and (clock >= until or @can_cut_wait_short()) {
    @role = :in_control(order)
  }

  is_polling = @role is not :stopped and clock >= @next_poll
  if not is_polling and not @owes_answer() { return [] }

  var commands = List<Command>()
  if is_polling {
    @next_poll = @after_pause(clock)
    commands = @poll()
  }

  // A new answer is written at once, and then again with each check.
  if @answer() is some(order) {
    commands.push(:answer(order))
    @last_answer = order
  }

  commands
}

fn Server.after_pause(self, clock: Int) -> Int { clock + @settings.pace.check_every * ns_per_ms }

// What it sends to every disk as a check begins, and again until the check is finished.
fn Server.poll(self) -> List<Command> {
  claim every command in result {
    if command is :check(check) { check == @check }
  }

  claim every command in result { command is not :answer(_) }

  var commands: List<Command> = [:check(@check)]

  // The heartbeat starts with the bid, so that other standbys don't outbid it during the wait.
  if @role.order() is not none { commands.push(:beat(@check)) }
  if @role is :ordering(order) {
    for rival in 0..@server_count {
      if @needs_order(rival) { commands.push(:stop(rival, order)) }
    }
  }

  commands
}

fn Server.needs_order(self, rival: ServerId) -> Bool {
  rival != @id and not @confirmed[rival].is_majority()
}

// Whether this is a reply to the open check, to which a different disk has replied already.
pub spec fn Server.is_second_reply(self, disk: DiskId, reply: Reply) -> Bool {
  reply is :checked(reading)
    and reading.check == @check
    and any other in 0..3 { other != disk and @replied.has(other) }
}

// Returns true if the watchdog is to be renewed, for `timeout`.
pub fn Server.receive(edit self, disk: DiskId, reply: Reply, clock: Int) -> Bool {
  // A renewal takes replies to the open check from two different disks, and uses them up.
  claim result == ((old self).is_second_reply(disk, reply) and @role is not :stopped)
  claim if result {
    @check == CheckId { boot: old @check.boot, number: old @check.number + 1 }
      and @replied == DiskSet {}
  } else {
    @check == old @check
  }

  // It only bids as it finishes a check.
  claim if @role is :ordering(_) and @role != old @role { result }

  // A disk only counts once it has replied to the open check.
  claim every counted in 0..3 {
    if @replied.has(counted) and not (old @replied).has(counted) {
      counted == disk and reply is :checked(reading) and reading.check == @check
    }
  }

  // An order that it reads is never forgotten.
  claim if reply is :checked(reading) and reading.mailbox.highest is some(order) {
    covers(@highest_seen, order)
  }

  claim if old @highest_seen is some(order) { covers(@highest_seen, order) }

  // A disk only confirms an order by saying that it has stored it.
  claim @server_count == old @server_count
  claim if @role.order() is some(own) {
    every rival, disks in @confirmed {
      every counted in 0..3 {
        if disks.has(counted) {
          ((old @role).order() == own and (old @confirmed)[rival].has(counted))
            or (counted == disk and reply == :stored(rival, own))
        }
      }
    }
  }

  // The whole takeover wait starts when the order is in place.
  claim if @role != old @role and @role.placed_order() is some(order) {
    old @role == :ordering(order)
      and @role is :waiting(_, until)
      and until == clock + @settings.takeover_wait * ns_per_ms
  }

  @last_reply = clock
  match reply {
    :checked(reading) => {
      @read_heartbeats(disk, reading.places.value, clock)
      if reading.mailbox.highest is some(order) { @read_order(order, clock) }
      if reading.mailbox.handover is some(order) { @handovers_seen.record(disk, order) }
      @read_answers(reading.places.value)
      is_finished = @count_reply(disk, reading.check)
      if is_finished { @finish_check(clock) }
      is_finished
    }
    :stored(rival, order) => {
      @confirm_order(disk, rival, order, clock)
      false
    }
  }
}

fn Server.read_heartbeats(edit self, disk: DiskId, places: [Place], clock: Int) {
  for sender, place in places {
    check = place.heartbeat else continue
    if @heartbeats.record(disk, Heartbeat { sender, check }) { @last_heard = clock }
  }
}

// An order on even one disk is obeyed, since it may be the only one that two majorities share.
fn Server.read_order(edit self, order: Order, clock: Int) {
  was_highest = @highest_seen
  keep_highest(edit @highest_seen, order)

  // A new order may arrive before its sender's first heartbeat, so it breaks the silence too.
  if @highest_seen != was_highest { @last_heard = clock }
  if @role.order() is some(own) and order.outranks(own) {
    @role = if @role is :in_control(_) and not order.is_handover { :stopped } else { :standby }
  }
}

// A promise never to bid below a higher order is as good as one about its own.
fn Server.read_answers(edit self, places: [Place]) {
  claim @has_answer_from.size == old @has_answer_from.size
  claim every rival, has_answer in @has_answer_from {
    has_answer
      == ((old @has_answer_from)[rival]
        or (@role.order() is some(own)
          and rival < places.size
          and covers(places[rival].answer, own)))
  }

  own = @role.order() else return
  for rival, place in places {
    if place.answer is some(answer) and not own.outranks(answer) { @has_answer_from[rival] = true }
  }
}

// Returns true if this reply makes a majority for the open check, and so uses the replies up.
fn Server.count_reply(edit self, disk: DiskId, check: CheckId) -> Bool {
  if @role is :stopped or check != @check { return false }
  @replied.add(disk)
  if not @replied.is_majority() { return false }

  @replied = DiskSet {}
  true
}

// A bidder has an owner's timeout, and doesn't pause, since its order goes out with its next check.
fn Server.finish_check(edit self, clock: Int) {
  if @wants_room() and @may_bid(clock) {
    @open_next_check(begins: clock)
    @renew(@settings.limits.watchdog, clock)
    @bid()
  } else {
    @open_next_check(begins: @after_pause(clock))
    @renew(@timeout_of_role(), clock)
  }
}

fn Server.wants_room(self) -> Bool { @role is :standby and (@holds_request or @found_silence()) }

// Silence counts only up to the start of the check, or a standby would mistake its own stall for
// the owner's.
fn Server.found_silence(self) -> Bool {
  @check_began - @last_heard >= @settings.pace.silence * ns_per_ms
}

// A server that is about to be reset, or checks too slowly for an owner's watchdog, would only cost
// the owner the room. And what a late check has read may be from before a whole takeover.
fn Server.may_bid(self, clock: Int) -> Bool {
  not @missed_watchdog and clock - @renewed_at < @settings.limits.watchdog * ns_per_ms
}

fn Server.open_next_check(edit self, begins: Int) {
  @check.number += 1
  @check_began = begins
  @next_poll = begins
}

fn Server.timeout_of_role(self) -> Period {
  if @role is :standby { @settings.standby_watchdog } else { @settings.limits.watchdog }
}

fn Server.renew(edit self, timeout: Period, clock: Int) {
  proved require timeout == @settings.limits.watchdog or timeout == @timeout_of_role()

  if clock - @renewed_at >= @timeout * ns_per_ms { @missed_watchdog = true }
  @renewed_at = clock
  @timeout = timeout
}

fn Server.bid(edit self) {
  proved require @check.number > 0 and @timeout == @settings.limits.watchdog

  last_round = @highest_seen?.round else 0
  @role = :ordering(Order { round: last_round + 1, sender: @id, is_handover: @holds_request })
  @holds_request = false
  @confirmed = List.filled(@server_count, DiskSet {})
  @has_answer_from = List.filled(@server_count, false)
}

// The wait starts only when the order is on a majority of the disks for every rival.
fn Server.confirm_order(edit self, disk: DiskId, rival: ServerId, order: Order, clock: Int) {
  if @role != :ordering(order) { return }
  @confirmed[rival].add(disk)
  if any server in 0..@server_count { @needs_order(server) } { return }
  @role = :waiting(order, clock + @settings.takeover_wait * ns_per_ms)
}
