// The terms of Cluster's claims about answers, which show why a wait may be cut short.
//
// The wait is only there to make sure that each rival has either stopped or read the order. An
// answer says that it has read it, or a higher one, on two disks. A boot makes it forget, but it
// can't bid until it has finished a new check, and any two disks include one of those. So a server
// that has answered an order never holds the room under a lower one.
part of cluster

// An answer that a server has sent, with the boot that it was in and the disks that held the order.
data Answer { server: ServerId, order: Order, boot: Int, seen_on: DiskSet }

spec fn answers_in(commands: [Command], sender: Server) -> [Answer] {
  some(order) = sender.answer() else return []
  if not commands.has(:answer(order)) { return [] }
  seen_on = sender.handovers_seen.disks_covering(order)
  [Answer { server: sender.id, order, boot: sender.check.boot, seen_on }]
}

spec fn was_sent(sent: [Answer], server: Int, order: Order) -> Bool {
  any answer in sent { answer.server == server and answer.order == order }
}

// Whether this server has answered this order or a higher one.
spec fn has_answered(sent: [Answer], server: Int, order: Order) -> Bool {
  any answer in sent { answer.server == server and covers(answer.order, order) }
}

// No disk, packet or taker has an answer that wasn't sent, by that server.
spec fn places_are_true(places: [Place], sent: [Answer]) -> Bool {
  every server, place in places {
    if place.answer is some(order) { was_sent(sent, server, order) }
  }
}

spec fn carries_true_answers(packet: Packet, sent: [Answer]) -> Bool {
  match packet.body {
    :command(:answer(order)) => was_sent(sent, packet.server, order)
    :reply(:checked(reading)) => places_are_true(reading.places.value, sent)
    :command(_) | :reply(:stored(_, _)) => true
  }
}

spec fn has_true_answers(taker: Server, sent: [Answer]) -> Bool {
  some(order) = taker.role.order() else return true
  every rival, has_answer in taker.has_answer_from {
    if has_answer { has_answered(sent, rival, order) }
  }
}

spec fn sightings_are_true(server: Server, disks: [Disk]) -> Bool {
  every disk, seen in server.handovers_seen.by_disk {
    if seen is some(order) { holds(disks, disk, server.id, order) }
  }
}

spec fn is_on_majority(answer: Answer, disks: [Disk]) -> Bool {
  answer.seen_on.is_majority() and every disk in 0..disk_count {
    if answer.seen_on.has(disk) { holds(disks, disk, answer.server, answer.order) }
  }
}

// A server knows of an order that it has answered, unless it has booted since and has yet to hear
// from one of those disks.
spec fn remembers(server: Server, answer: Answer) -> Bool {
  has_heard = any disk in 0..disk_count { answer.seen_on.has(disk) and server.replied.has(disk) }
  answer.boot <= server.check.boot
    and if answer.boot == server.check.boot or server.check.number > 0 or has_heard {
      covers(server.highest_seen, answer.order)
    }
}

// Those disks' replies to its checks in any later boot have the order in them.
spec fn recalls_order(packet: Packet, answer: Answer) -> Bool {
  :reply(:checked(reading)) = packet.body else return true
  if packet.server == answer.server
      and reading.check.boot > answer.boot
      and answer.seen_on.has(packet.disk) {
    covers(reading.mailbox.highest, answer.order)
  }
}
