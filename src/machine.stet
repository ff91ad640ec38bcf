// A server on simulated hardware: a clock that drifts, a watchdog and a power supply. Here `now` is
// the true time, which the server never sees.
import ./disks { DiskId, DiskSet, Reply, Request, ServerId }
import ./server { Server }
import ./timing { Limits, Settings, largest_drift, ns_per_ms }

// How fast a clock runs, in parts per million. A slow one is negative.
pub type ClockError = Int where -largest_drift <= it <= largest_drift

pub type Machine {
  pub readonly server: Server,
  pub readonly clock_error: ClockError,
  pub readonly watchdog_fires: Int,

  // A reset always takes the longest that it may, and the server runs on until it's complete.
  pub readonly up_until: Int,

  // When the server's last check was finished, or else when it booted.
  pub readonly check_opened: ProofOnly<Int>,

  // What that time was during the check that was finished last.
  pub readonly previous_check_opened: ProofOnly<Int>,

  // When the server's order was in place, and it began to wait.
  pub readonly order_placed: ProofOnly<Int>,
}
  claim @clock_error.abs() <= @limits().drift
  claim @previous_check_opened <= @check_opened

  // A server that finishes no more checks is reset.
  claim @watchdog_fires <= @check_opened + @limits().slowest_watchdog()
  claim @up_until <= @watchdog_fires + @limits().reset_delay

  // It can't stay up for long on the strength of what it read in its last check.
  claim if @server.check.number > 0 {
    @up_until <= @previous_check_opened + @limits().slowest_stop()
  }

  claim if @server.role is :waiting(_, until) {
    until == @order_placed * (ns_per_ms + @clock_error) + @server.settings.takeover_wait * ns_per_ms
  }

  // Only a disk's reply can renew the watchdog, or count toward a renewal.
  claim every method except [receive] {
    @watchdog_fires == old @watchdog_fires
      and @check_opened == old @check_opened
      and @server.check == old @server.check
      and @server.answered == old @server.answered
  }

pub fn Machine.limits(self) -> Limits { @server.settings.limits }

// Nothing that the machine has done lies in the future, and an owner has waited for long enough.
pub spec fn Machine.fits_time(self, now: Int) -> Bool {
  @check_opened <= now
    and (@server.role is not :in_control(_) or @order_placed + @limits().slowest_stop() <= now)
}

// Boots a machine, which arms its watchdog.
pub fn Machine.new(
  id: ServerId,
  server_count: Size,
  settings: Settings,
  clock_error: ClockError,
  boot: Int,
  now: Int,
) -> Machine {
  proved require clock_error.abs() <= settings.limits.drift

  watchdog_fires = now + watchdog_period(settings.limits, clock_error)
  Machine {
    server: Server(id, server_count, settings, boot, clock_at(now, clock_error)),
    clock_error,
    watchdog_fires,
    up_until: watchdog_fires + settings.limits.reset_delay,
    check_opened: proof_only(now),
    previous_check_opened: proof_only(now),
    order_placed: proof_only(now),
  }
}

fn clock_at(now: Int, error: ClockError) -> Int { now * (ns_per_ms + error) }

// The true time that a clock takes to gain this many nanoseconds.
fn true_duration(nanoseconds: Int, error: ClockError) -> Int {
  nanoseconds.ceil_div(ns_per_ms + error)
}

fn watchdog_period(limits: Limits, error: ClockError) -> Int {
  proved require error.abs() <= limits.drift
  claim 0 < result <= limits.slowest_watchdog()

  true_duration(limits.watchdog * ns_per_ms, error)
}

pub fn Machine.is_up(self, now: Int) -> Bool { now < @up_until }

// A stall makes no difference to this, since a stalled owner may wake and act at any moment.
pub fn Machine.controls_room(self, now: Int) -> Bool {
  @is_up(now) and @server.role is :in_control(_)
}

// The true time at which `tick` next has something to do.
pub fn Machine.next_tick(self) -> Int? { true_duration(try @server.next_tick(), @clock_error) }

pub fn Machine.tick(edit self, now: Int) -> List<Request> {
  claim if (old self).fits_time(now) { @fits_time(now) }

  if not @is_up(now) { return [] }
  @server.tick(clock_at(now, @clock_error))
}

pub fn Machine.receive(edit self, disk: DiskId, reply: Reply, now: Int) {
  proved require @fits_time(now)
  claim @fits_time(now)
  claim @check_opened == if @server.check == old @server.check { old @check_opened } else { now }

  // A server never renews its watchdog without checking a majority of the disks.
  claim if @watchdog_fires != old @watchdog_fires {
    (old @server).is_second_answer(disk, reply)
      and @server.check.number > old @server.check.number
      and @server.answered == DiskSet {}
  }

  if not @is_up(now) { return }
  limits = @limits()
  spec was = @server.role
  renews = @server.receive(disk, reply, clock_at(now, @clock_error))
  @order_placed = proof_only(if was is :ordering(_) { now } else { @order_placed })
  if not renews { return }

  @previous_check_opened = @check_opened
  @check_opened = proof_only(now)

  // Once the watchdog has fired, nothing calls the reset off.
  if now < @watchdog_fires {
    @watchdog_fires = now + watchdog_period(limits, @clock_error)
    @up_until = @watchdog_fires + limits.reset_delay
  }
}

pub fn Machine.cut_power(edit self, now: Int) { @up_until = min(@up_until, now) }

// Returns this machine as it is after a fresh boot, which keeps nothing that the server knew.
pub fn Machine.rebooted(self, now: Int) -> Machine {
  boot = @server.check.boot + 1
  Machine(@server.id, @server.confirmed.size, @server.settings, @clock_error, boot, now)
}
