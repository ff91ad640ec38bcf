// A server on simulated hardware: a clock that drifts, a watchdog and a power supply. Here `now` is
// the true time, which the server never sees.
import ./crystal { ClockError, Crystal, keeps_pace }
import ./disks { DiskId, DiskSet, Reply, Command, ServerId }
import ./server { Server }
import ./timing { Limits, Period, Settings, ns_per_ms }

pub type ResetCause = stop_order | missed_checks

pub type Machine {
  pub readonly server: Server,
  pub readonly clock: Crystal,

  // The clock reading at which the watchdog fires.
  pub readonly watchdog_due: Int,

  // The true time at which it fired, or will if the clock keeps its present rate.
  pub readonly watchdog_fires: Int,

  // Why it fired, or will if it isn't renewed.
  pub readonly reset_cause: ResetCause = :missed_checks,

  // A reset always takes the longest that it may, and the server runs on until it's complete.
  pub readonly up_until: Int,

  // When the server's last check was finished, or else when it booted.
  pub readonly check_opened: ProofOnly<Int>,

  // What that time was during the check that was finished last.
  pub readonly previous_check_opened: ProofOnly<Int>,

  // When the server's order was in place, and it began to wait.
  pub readonly order_placed: ProofOnly<Int>,

  // The clock has kept its present rate since this time, and no timer has been started.
  pub readonly steady_since: ProofOnly<Int>,
}
  claim @clock.error.abs() <= @limits().drift
  claim @previous_check_opened <= @check_opened <= @steady_since

  // The watchdog fires when its clock says so, and has run down at least as on the slowest clock.
  claim if @steady_since < @watchdog_fires {
    @clock.first_shows(@watchdog_due, @watchdog_fires)
      and (@steady_since - @check_opened) * (ns_per_ms - @limits().drift)
        <= @server.timeout * ns_per_ms - @clock.left_until(@watchdog_due, @steady_since)
  }

  // A server that finishes no more checks is reset.
  claim @watchdog_fires <= @check_opened + @limits().slowest(@server.timeout)
  claim @up_until <= @watchdog_fires + @limits().reset_delay

  // Its clock has gained at least as much since that check as the slowest would have.
  claim (@steady_since - @check_opened) * (ns_per_ms - @limits().drift)
    <= @clock.shows(@steady_since) - @server.renewed_at

  // The server can tell from that clock whether its watchdog has fired.
  claim if @watchdog_fires <= @steady_since { @watchdog_due <= @clock.shows(@steady_since) }
  claim if @server.missed_watchdog {
    @watchdog_fires <= @steady_since
  } else {
    @watchdog_due == @server.renewed_at + @server.timeout * ns_per_ms
  }

  // It can't stay up for long on the strength of what it read in its last check, unless it has the
  // longer timeout, which a bidder or an owner never has.
  claim if @server.check.number > 0 and @server.timeout == @limits().watchdog {
    @up_until <= @previous_check_opened + @limits().slowest_stop()
      and if @check_opened < @watchdog_fires {
        @check_opened <= @previous_check_opened + @limits().slowest_watchdog()
      }
  }

  // The takeover wait has run down at most as on the fastest clock.
  claim if @server.role is :waiting(_, until) {
    (@steady_since - @order_placed) * (ns_per_ms + @limits().drift)
      >= @server.settings.takeover_wait * ns_per_ms - @clock.left_until(until, @steady_since)
  }

  // Only a disk's reply can renew the watchdog, or count toward a renewal.
  claim every method except [receive] {
    @watchdog_due == old @watchdog_due
      and @check_opened == old @check_opened
      and @server.check == old @server.check
      and @server.replied == old @server.replied
      and @server.renewed_at == old @server.renewed_at
  }

  // Nothing else brings a reset forward.
  claim every method except [receive, set_clock_error, cut_power] { @up_until == old @up_until }

  claim every method except [receive, set_clock_error] {
    @watchdog_fires == old @watchdog_fires and @clock == old @clock
  }

pub fn Machine.limits(self) -> Limits { @server.settings.limits }

// Nothing that the machine has done lies in the future, and an owner has waited for long enough,
// unless every rival has answered its handover order.
pub spec fn Machine.fits_time(self, now: Int) -> Bool {
  @steady_since <= now
    and if @server.role is :in_control(order) {
      @order_placed + @limits().slowest_stop() <= now
        or (order.is_handover and @server.has_every_answer())
    }
}

// It's reset after exactly this timeout on its own clock and the reset delay, if nothing changes.
spec fn Machine.is_armed_for(self, timeout: Period, now: Int) -> Bool {
  @clock.left_until(@watchdog_due, now) == timeout * ns_per_ms
    and @clock.first_shows(@watchdog_due, @watchdog_fires)
    and @up_until == @watchdog_fires + @limits().reset_delay
}

// Its watchdog hasn't fired, and less than `watchdog` has passed since its last check or its boot.
spec fn Machine.is_fit_to_bid(self, now: Int) -> Bool {
  now < @watchdog_fires and @clock.shows(now) - @server.renewed_at < @limits().watchdog * ns_per_ms
}

spec fn Machine.has_bid_since(self, earlier: Machine) -> Bool {
  @server.role is :ordering(_) and @server.role != earlier.server.role
}

// Boots a machine, which arms its watchdog.
pub fn Machine.new(
  id: ServerId,
  server_count: Size,
  settings: Settings,
  clock_error: ClockError,
  boot: Int,
  now: Int,
) -> Machine {
  proved require clock_error.abs() <= settings.limits.drift
  claim result.is_armed_for(settings.standby_watchdog, now)
  claim result.server.renewed_at == result.clock.shows(now)

  clock = Crystal { error: clock_error }
  watchdog_due = clock.read(now) + settings.standby_watchdog * ns_per_ms
  watchdog_fires = clock.time_of(watchdog_due)
  Machine {
    server: Server(id, server_count, settings, boot, clock.read(now)),
    clock,
    watchdog_due,
    watchdog_fires,
    up_until: watchdog_fires + settings.limits.reset_delay,
    check_opened: proof_only(now),
    previous_check_opened: proof_only(now),
    order_placed: proof_only(now),
    steady_since: proof_only(now),
  }
}

pub fn Machine.is_up(self, now: Int) -> Bool { now < @up_until }

// A stall makes no difference to this, since a stalled owner may wake and act at any moment.
pub fn Machine.controls_room(self, now: Int) -> Bool {
  @is_up(now) and @server.role is :in_control(_)
}

// The true time at which `tick` next has something to do.
pub fn Machine.next_tick(self) -> Int? { @clock.time_of(try @server.next_tick()) }

pub fn Machine.tick(edit self, now: Int) -> List<Command> {
  claim if (old self).fits_time(now) { @fits_time(now) }

  if not @is_up(now) { return [] }
  @server.tick(@clock.read(now))
}

pub fn Machine.receive(edit self, disk: DiskId, reply: Reply, now: Int) {
  proved require @fits_time(now)
  claim @fits_time(now)
  claim @check_opened == if @server.check == old @server.check { old @check_opened } else { now }

  // A server never renews its watchdog without checking a majority of the disks.
  claim if @watchdog_due != old @watchdog_due
      or @watchdog_fires != old @watchdog_fires
      or @up_until != old @up_until {
    (old @server).is_second_reply(disk, reply)
      and @server.check.number > old @server.check.number
      and @server.replied == DiskSet {}
  }

  // A check that's finished in time does renew it, for exactly one timeout of its new role.
  claim @clock == old @clock
  claim if @server.check != old @server.check and now < old @watchdog_fires {
    if @server.role is :standby {
      @is_armed_for(@server.settings.standby_watchdog, now)
    } else {
      @is_armed_for(@limits().watchdog, now)
    }
  }

  claim if now >= old @watchdog_fires { @up_until == old @up_until }

  // A server only bids as it finishes a check, and only if it's fit to.
  claim if @has_bid_since(old self) {
    @server.check != old @server.check and (old self).is_fit_to_bid(now)
  }

  claim @server.renewed_at
    == if @server.check == old @server.check { old @server.renewed_at } else { @clock.shows(now) }

  // So nobody gives up the room to a server whose reset is already on its way.
  claim if @has_bid_since(old self) { @is_armed_for(@limits().watchdog, now) }

  // A request is kept until the first check on which the server is fit to bid, and then it does.
  claim if old @server.holds_request {
    @server.holds_request == not @has_bid_since(old self)
      and if @server.check != old @server.check and (old self).is_fit_to_bid(now) {
        @has_bid_since(old self)
      }
  }

  if not @is_up(now) { return }
  limits = @limits()
  proof keeps_pace(@clock, limits.drift, @steady_since, now)
  prove (now < @watchdog_fires) == (@clock.shows(now) < @watchdog_due)
  spec was = @server.role
  renews = @server.receive(disk, reply, @clock.read(now))
  @order_placed = proof_only(if was is :ordering(_) { now } else { @order_placed })
  @steady_since = proof_only(now)
  if @server.role is :stopped and now < @watchdog_fires { @reset_cause = :stop_order }
  if not renews { return }

  // A bidder's or an owner's check took no longer than `watchdog`, or else came too late.
  prove if @server.timeout == limits.watchdog {
    now <= @check_opened + limits.slowest_watchdog()
      or @watchdog_fires <= @check_opened + limits.slowest_watchdog()
  }

  @previous_check_opened = @check_opened
  @check_opened = proof_only(now)

  // Once the watchdog has fired, nothing calls the reset off.
  if now < @watchdog_fires {
    @watchdog_due = @clock.read(now) + @server.timeout * ns_per_ms
    @watchdog_fires = @clock.time_of(@watchdog_due)
    proof fires_in_time(limits, @server.timeout, @clock, @watchdog_due, now, now, @watchdog_fires)
    @up_until = @watchdog_fires + limits.reset_delay
  }
}

// Has the clock run at another rate from now on, which moves the moment when the watchdog fires.
pub fn Machine.set_clock_error(edit self, error: ClockError, now: Int) {
  proved require error.abs() <= @limits().drift and @fits_time(now)
  claim @fits_time(now) and @server == old @server
  claim @clock.error == error and @clock.shows(now) == (old @clock).shows(now)
  claim @is_up(now) == (old self).is_up(now)

  was_up = @is_up(now)
  limits = @limits()
  proof keeps_pace(@clock, limits.drift, @steady_since, now)
  @clock.set_error(error, now)
  @steady_since = proof_only(now)
  if now >= @watchdog_fires { return }

  @watchdog_fires = @clock.time_of(@watchdog_due)
  proof fires_in_time(
    limits, @server.timeout, @clock, @watchdog_due, @check_opened, now, @watchdog_fires,
  )
  if was_up { @up_until = @watchdog_fires + limits.reset_delay }
}

// A watchdog that has kept up with the slowest clock so far fires no later than it would on that.
proof fn fires_in_time(
  limits: Limits,
  timeout: Period,
  clock: Crystal,
  due: Int,
  armed: Int,
  now: Int,
  fires: Int,
) {
  spec slowest_rate = ns_per_ms - limits.drift

  require clock.error.abs() <= limits.drift and clock.first_shows(due, fires)
  require 0 < clock.left_until(due, now) <= timeout * ns_per_ms - (now - armed) * slowest_rate

  claim now < fires <= armed + limits.slowest(timeout)
}

// Returns false if the request is ignored.
pub fn Machine.ask_to_take_room(edit self, now: Int) -> Bool {
  @is_up(now) and @server.ask_to_take_room()
}

pub fn Machine.cut_power(edit self, now: Int) { @up_until = min(@up_until, now) }

// Returns this machine as it is after a fresh boot, which keeps nothing that the server knew.
pub fn Machine.rebooted(self, now: Int) -> Machine {
  boot = @server.check.boot + 1
  Machine(@server.id, @server.server_count, @server.settings, @clock.error, boot, now)
}
