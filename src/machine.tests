import ./disks { Mailbox, Reading }
import ./timing { Limits, Pace }

fn booted(clock_error: ClockError = 0) -> Machine {
  require clock_error.abs() <= 200_000

  limits = Limits { watchdog: 9000, reset_delay: 1000, drift: 200_000 }
  Machine(0, 2, Settings(limits, Pace {}), clock_error, boot: 1, now: 0)
}

fn Machine.hear_from(edit self, disks: [DiskId], now: Int) {
  reply = Reply.checked(Reading { check: @server.check, mailbox: Mailbox(), places: Frozen.of([]) })
  for disk in disks { @receive(disk, reply, now) }
}

test "a machine that hears from only one disk is reset" {
  var machine = booted()
  machine.hear_from([0], 8000)
  expect machine.is_up(9999) and not machine.is_up(10_000)
}

test "a check puts the reset off, but only until the watchdog has fired" {
  var machine = booted()
  machine.hear_from([0, 1], 8999)
  expect machine.up_until == 18_999
  machine.hear_from([0, 1], 17_999)
  expect machine.up_until == 18_999
}

test "the watchdog and the server's timers run by the machine's own clock" {
  expect booted(-100_000).watchdog_fires == 10_000
  var fast = booted(200_000)
  expect fast.watchdog_fires == 7500
  _ = fast.tick(0)
  expect fast.next_tick() == 834
  expect fast.tick(833).is_empty() and not fast.tick(834).is_empty()
}

test "a machine without power does nothing until it's booted again" {
  var machine = booted()
  machine.cut_power(5)
  machine.hear_from([0, 1], 5)
  expect not machine.is_up(5) and machine.tick(5).is_empty()

  again = machine.rebooted(100)
  expect again.up_until == 10_100 and again.server.check.boot == 2
}

test "a change of rate moves the watchdog and the timers by what they have left to run" {
  var machine = booted(200_000)
  _ = machine.tick(0)

  // In 500ms the clock has gained 600ms, which leaves 400ms to the next check and 8.4s of watchdog.
  machine.set_clock_error(-200_000, 500)
  expect machine.next_tick() == 1000
  expect machine.watchdog_fires == 11_000 and machine.up_until == 12_000
}

test "a change of rate doesn't call off a reset, or bring back the power" {
  var fired = booted()
  fired.set_clock_error(-200_000, 9000)
  expect fired.up_until == 10_000

  var unplugged = booted()
  unplugged.cut_power(5)
  unplugged.set_clock_error(each(-200_000, 200_000), 5)
  expect not unplugged.is_up(5)
}

test "a machine without power ignores a request, and forgets one that it held" {
  var holding = booted(), unplugged = booted()
  expect holding.ask_to_take_room(5) and not holding.rebooted(100).server.holds_request
  unplugged.cut_power(5)
  expect not unplugged.ask_to_take_room(5)
}
