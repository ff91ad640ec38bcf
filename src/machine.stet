// A server on simulated hardware: a clock that drifts, a watchdog and a power supply. Here `now` is
// the true time, which the server never sees.
import ./disks { DiskId, Reply, Request, ServerId }
import ./server { Server }
import ./timing { Settings, largest_drift, ns_per_ms }

// How fast a clock runs, in parts per million. A slow one is negative.
pub type ClockError = Int where -largest_drift <= it <= largest_drift

pub type Machine {
  pub readonly server: Server,
  pub readonly clock_error: ClockError,
  pub readonly watchdog_fires: Int,

  // A reset always takes the longest that it may, and the server runs on until it's complete.
  pub readonly up_until: Int,
}

// Boots a machine, which arms its watchdog.
pub fn Machine.new(
  id: ServerId,
  server_count: Size,
  settings: Settings,
  clock_error: ClockError,
  boot: Int,
  now: Int,
) -> Machine {
  watchdog_fires = now + true_duration(settings.limits.watchdog * ns_per_ms, clock_error)
  Machine {
    server: Server(id, server_count, settings, boot, clock_at(now, clock_error)),
    clock_error,
    watchdog_fires,
    up_until: watchdog_fires + settings.limits.reset_delay,
  }
}

fn clock_at(now: Int, error: ClockError) -> Int { now * (ns_per_ms + error) }

// The true time that a clock takes to gain this many nanoseconds.
fn true_duration(nanoseconds: Int, error: ClockError) -> Int {
  nanoseconds.ceil_div(ns_per_ms + error)
}

pub fn Machine.is_up(self, now: Int) -> Bool { now < @up_until }

// A stall makes no difference to this, since a stalled owner may wake and act at any moment.
pub fn Machine.controls_room(self, now: Int) -> Bool {
  @is_up(now) and @server.role is :in_control(_)
}

// The true time at which `tick` next has something to do.
pub fn Machine.next_tick(self) -> Int? { true_duration(try @server.next_tick(), @clock_error) }

pub fn Machine.tick(edit self, now: Int) -> List<Request> {
  if not @is_up(now) { return [] }
  @server.tick(clock_at(now, @clock_error))
}

pub fn Machine.receive(edit self, disk: DiskId, reply: Reply, now: Int) {
  if not @is_up(now) { return }
  renews = @server.receive(disk, reply, clock_at(now, @clock_error))

  // Once the watchdog has fired, nothing calls the reset off.
  if renews and now < @watchdog_fires {
    limits = @server.settings.limits
    @watchdog_fires = now + true_duration(limits.watchdog * ns_per_ms, @clock_error)
    @up_until = @watchdog_fires + limits.reset_delay
  }
}

pub fn Machine.cut_power(edit self, now: Int) { @up_until = min(@up_until, now) }

// Returns this machine as it is after a fresh boot, which keeps nothing that the server knew.
pub fn Machine.rebooted(self, now: Int) -> Machine {
  boot = @server.check.boot + 1
  Machine(@server.id, @server.confirmed.size, @server.settings, @clock_error, boot, now)
}
