// The terms of Cluster's claims, which show that two servers never control the room at once.
//
// Say that a taker's order reached a majority of a rival's mailboxes at time T. Any check that the
// rival opens after T reads a majority too, so it finds that order, or a higher one, on some disk.
// The taker only takes control after the slowest stop, and a rival that is still up by then has
// finished such a check. So if both were in control, each would have read an order at least as high
// as the other's. But their orders differ, and no owner has read one that is higher than its own.
// A standby's longer watchdog lets it stay up without such a check, but it only bids on a check
// that it finished within an owner's timeout.
// A taker that has every rival's answer needn't wait to know this, as answers.stet shows.
part of cluster

spec fn is_well_formed(machines: [Machine], disks: [Disk]) -> Bool {
  disks.size == disk_count
    and (every disk in disks { disk.mailboxes.size == machines.size })
    and every id, machine in machines {
      machine.server.id == id
        and machine.server.server_count == machines.size
        and machine.limits() == machines[0].limits()
    }
}

// No packet is about a check that has yet to be opened, or reports an order that wasn't stored.
spec fn is_genuine(packet: Packet, machines: [Machine], disks: [Disk]) -> Bool {
  packet.server < machines.size and match packet.body {
    :command(:check(check)) => has_opened(machines[packet.server], check)
    :command(_) => true
    :reply(:checked(reading)) => has_opened(machines[packet.server], reading.check)
      and if reading.mailbox.highest is some(order) {
        holds(disks, packet.disk, packet.server, order)
      }
    :reply(:stored(rival, order)) => holds(disks, packet.disk, rival, order)
  }
}

spec fn has_opened(machine: Machine, check: CheckId) -> Bool {
  open = machine.server.check
  check.boot < open.boot or (check.boot == open.boot and check.number <= open.number)
}

spec fn holds(disks: [Disk], disk: Int, rival: Int, order: Order) -> Bool {
  0 <= disk < disks.size
    and 0 <= rival < disks[disk].mailboxes.size
    and covers(disks[disk].mailboxes[rival].highest, order)
}

spec fn has_confirmed(taker: Machine, rival: Int, disk: DiskId) -> Bool {
  0 <= rival < taker.server.server_count and taker.server.confirmed[rival].has(disk)
}

spec fn confirmations_are_true(taker: Machine, disks: [Disk]) -> Bool {
  some(order) = taker.server.role.order() else return true
  every rival in 0..taker.server.server_count {
    every disk in 0..disk_count {
      if has_confirmed(taker, rival, disk) { holds(disks, disk, rival, order) }
    }
  }
}

// A rival knows of the taker's order once it has finished a check that it opened after the order
// was placed, or in such a check has heard from one of the disks that hold the order.
spec fn has_heeded(rival: Machine, taker: Machine) -> Bool {
  some(order) = taker.server.role.placed_order() else return true
  id = rival.server.id
  has_finished = taker.order_placed < rival.previous_check_opened and rival.server.check.number > 0
  has_heard = taker.order_placed < rival.check_opened and any disk in 0..disk_count {
    has_confirmed(taker, id, disk) and rival.server.replied.has(disk)
  }

  if id != taker.server.id and (has_finished or has_heard) {
    covers(rival.server.highest_seen, order)
  }
}

// Those disks' replies to such a check have the order in them.
spec fn shows_order(packet: Packet, rival: Machine, taker: Machine) -> Bool {
  some(order) = taker.server.role.placed_order() else return true
  :reply(:checked(reading)) = packet.body else return true
  if reading.check == rival.server.check
      and taker.order_placed < rival.check_opened
      and has_confirmed(taker, packet.server, packet.disk) {
    covers(reading.mailbox.highest, order)
  }
}

// If both are in control, the rival has read the taker's order or a higher one.
spec fn knows_order(rival: Machine, taker: Machine, now: Int) -> Bool {
  :in_control(order) = taker.server.role else return true
  if taker.controls_room(now) and rival.controls_room(now) and rival.server.id != taker.server.id {
    covers(rival.server.highest_seen, order)
  }
}
