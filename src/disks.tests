const first_check = CheckId { boot: 1, number: 0 }

fn Disk.read(edit self, server: ServerId) -> Reading {
  some(:checked(reading)) = @serve(server, :check(first_check)) else panic("a check gets a reply")
  reading
}

test "two different disks are a majority, and the same one twice isn't" {
  first = each(0..3)
  second = each(0..3)
  var set = DiskSet {}
  set.add(first)
  set.add(second)
  expect set.is_majority() == (first != second)
}

test "an order goes into the rival's mailbox and no other" {
  var disk = Disk(3)
  order = Order { round: 1, sender: 0 }
  expect disk.serve(0, :stop(2, order)) == :stored(2, order)
  expect [0, 1, 2].map(server => disk.read(server).mailbox.highest) == [none, none, order]
}

test "a late write doesn't erase a higher order" {
  var disk = Disk(3)
  highest = Order { round: 2, sender: 1 }
  late = each(Order { round: 1, sender: 0 }, Order { round: 2, sender: 2 })
  _ = disk.serve(highest.sender, :stop(0, highest))
  _ = disk.serve(late.sender, :stop(0, late))
  expect disk.read(0).mailbox.highest == highest
}

test "a mailbox keeps its highest handover order, even below an ordinary one" {
  handover = Order { round: 2, sender: 2, is_handover: true }
  ordinary = Order { round: 3, sender: 1 }
  lower = Order { ..handover, round: 1 }
  var disk = Disk(3)
  for order in each([ordinary, handover, lower], [lower, handover, ordinary]) {
    _ = disk.serve(order.sender, :stop(0, order))
  }

  mailbox = disk.read(0).mailbox
  expect mailbox.highest == ordinary and mailbox.handover == handover
}

fn Reading.heartbeats(self) -> List<CheckId?> { @places.map(place => place.heartbeat) }

test "a check reads each server's heartbeat, its own included, as they were at the time" {
  var disk = Disk(3)
  before = disk.read(1)
  later_check = CheckId { boot: 1, number: 7 }
  expect disk.serve(0, :beat(first_check)) is none
  expect disk.serve(1, :beat(later_check)) is none
  expect disk.read(1).heartbeats() == [first_check, later_check, none]
  expect before.heartbeats() == [none, none, none]
}

test "a heartbeat only overwrites one from an earlier boot, or an earlier check in the same boot" {
  (boot, number, overwrites) = each((2, 10, true), (2, 3, false), (1, 12, false), (3, 3, true))
  var disk = Disk(2)
  held = CheckId { boot: 2, number: 9 }
  arriving = CheckId { boot, number }
  _ = disk.serve(0, :beat(held))
  _ = disk.serve(0, :beat(arriving))
  expect disk.read(1).heartbeats()[0] == if overwrites { arriving } else { held }
}

test "an answer goes into its sender's place, isn't a heartbeat, and outlasts a late one" {
  var disk = Disk(3)
  order = Order { round: 3, sender: 0, is_handover: true }
  expect disk.serve(2, :answer(order)) is none
  _ = disk.serve(2, :answer(Order { ..order, round: 2 }))
  expect disk.read(0).places.map(place => place.answer) == [none, none, order]
  expect disk.read(0).heartbeats() == [none, none, none]
}
