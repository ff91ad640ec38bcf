// What a server remembers of the handover orders that it has read in its mailbox. The order of a
// bid that failed may hide a later, lower one on any disk, and then it stands in for that one.
import ./disks { DiskId, DiskSet, Order, covers, disk_count, keep_highest }

pub type Sightings {
  // The highest that it has read on each disk.
  pub readonly by_disk: [Order?; disk_count] = [none; disk_count],

  // The highest that two of those equal or outrank.
  pub readonly on_majority: Order? = none,
}
  claim every order: Order {
    covers(@on_majority, order) == @disks_covering(order).is_majority()
  }

pub fn Sightings.new() -> Sightings { Sightings {} }

pub spec fn Sightings.disks_covering(self, order: Order) -> DiskSet {
  DiskSet {
    members: [covers(@by_disk[0], order), covers(@by_disk[1], order), covers(@by_disk[2], order)],
  }
}

pub fn Sightings.record(edit self, disk: DiskId, order: Order) {
  claim covers(@by_disk[disk], order)
  claim every other, seen in @by_disk {
    seen == (old @by_disk)[other] or (other == disk and seen == order)
  }

  keep_highest(edit @by_disk[disk], order)
  for other, seen in @by_disk {
    if other != disk and seen is some(there) {
      keep_highest(edit @on_majority, if there.outranks(order) { order } else { there })
    }
  }
}
