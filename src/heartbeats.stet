// What a server remembers of the heartbeats that it has read. A slow disk or link may go on
// delivering a dead server's old heartbeats for minutes, and those are no sign of life.
import ./disks { CheckId, DiskId, DiskSet, Heartbeat }

// A server's latest heartbeat, and the disks on which that one has been read. It counts once on
// each of them: counting it once in all would more than double the gaps on lossy links.
data Latest { check: CheckId, read_on: DiskSet = DiskSet {} }

pub type Heartbeats { by_sender: List<Latest?> }

pub fn Heartbeats.new(server_count: Size) -> Heartbeats {
  claim every disk: DiskId {
    every heartbeat: Heartbeat { not result.is_stale(disk, heartbeat) }
  }

  Heartbeats { by_sender: List.filled(server_count, none) }
}

// Whether reading this heartbeat on this disk would be no news.
pub spec fn Heartbeats.is_stale(self, disk: DiskId, heartbeat: Heartbeat) -> Bool {
  some(some(latest)) = @by_sender.get(heartbeat.sender) else return false
  latest.check.is_later_than(heartbeat.check)
    or (latest.check == heartbeat.check and latest.read_on.has(disk))
}

// Returns true if the heartbeat is news.
pub fn Heartbeats.record(edit self, disk: DiskId, heartbeat: Heartbeat) -> Bool {
  claim result == not (old self).is_stale(disk, heartbeat)

  // It makes its sender's earlier heartbeats stale, and itself on this disk, and nothing else.
  claim every other_disk: DiskId {
    every other: Heartbeat {
      @is_stale(other_disk, other)
        == ((old self).is_stale(other_disk, other)
          or (other.sender == heartbeat.sender and heartbeat.check.is_later_than(other.check))
          or (other == heartbeat and other_disk == disk))
    }
  }

  var latest = @by_sender[heartbeat.sender] else Latest { check: heartbeat.check }
  if heartbeat.check.is_later_than(latest.check) { latest = Latest { check: heartbeat.check } }
  if heartbeat.check != latest.check or latest.read_on.has(disk) { return false }

  latest.read_on.add(disk)
  @by_sender[heartbeat.sender] = latest
  true
}
