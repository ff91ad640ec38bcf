// The rules that each server follows. A server knows only its own clock, in nanoseconds, and the
// replies that reach it. Any request or reply may be late, lost or repeated.
import ./disks { CheckId, DiskId, DiskSet, Reading, Reply, Request, ServerId }
import ./timing { Settings, ns_per_ms }

pub type Server {
  pub readonly id: ServerId,
  pub readonly settings: Settings,

  // The one check that is open. It's repeated until a majority of the disks have answered it, and
  // only then is the next one begun, so no check is older than the renewal before it.
  pub readonly check: CheckId,
  pub readonly answered: DiskSet = DiskSet {},
  next_poll: Int,
}

// `boot` has to be higher each time that this server starts.
pub fn Server.new(id: ServerId, settings: Settings, boot: Int, clock: Int) -> Server {
  Server { id, settings, check: CheckId { boot, number: 0 }, next_poll: clock }
}

// The clock reading at which `tick` next has something to do.
pub fn Server.next_tick(self) -> Int { @next_poll }

// Returns the requests to send to every disk.
pub fn Server.tick(edit self, clock: Int) -> List<Request> {
  if clock < @next_poll { return [] }
  @next_poll = clock + @settings.pace.check_every * ns_per_ms
  [:check(@check)]
}

// Returns true if the watchdog is to be renewed.
pub fn Server.receive(edit self, disk: DiskId, reply: Reply, clock: Int) -> Bool {
  // A renewal takes answers to the open check from two different disks, and uses them up.
  claim if result {
    reply is :checked(reading)
      and reading.check == old @check
      and (any other in 0..3 { other != disk and (old @answered).has(other) })
      and @check == CheckId { boot: old @check.boot, number: old @check.number + 1 }
      and @answered == DiskSet {}
  }

  // A disk only counts once it has answered the open check.
  claim every counted in 0..3 {
    if @answered.has(counted) and not (old @answered).has(counted) {
      counted == disk and reply is :checked(reading) and reading.check == @check
    }
  }

  match reply {
    :checked(reading) => @count_answer(disk, reading, clock)
    :stored(_, _) => false
  }
}

// Returns true if this answer completes the open check.
fn Server.count_answer(edit self, disk: DiskId, reading: Reading, clock: Int) -> Bool {
  if reading.check != @check { return false }
  @answered.add(disk)
  if not @answered.is_majority() { return false }

  @check.number += 1
  @answered = DiskSet {}
  @next_poll = clock + @settings.pace.check_every * ns_per_ms
  true
}
