import ./timing { Limits, Pace }

const second = 1000 * ns_per_ms

// It checks every second, takes over after 3s of silence, and then waits for 11s.
fn booted(id: ServerId) -> Server {
  Server(id, Settings(Limits { drift: 0 }, Pace {}), boot: 2, clock: 0)
}

fn empty_reading(check: CheckId) -> Reply {
  :checked(Reading { check, mailbox: none, heartbeat: none })
}

test "the watchdog is renewed by the second disk to answer, and only once" {
  var server = booted(0)
  reply = empty_reading(server.check)
  expect [2, 2, 0, 1, 0].map(disk => server.receive(disk, reply, 0))
    == [false, false, true, false, false]
}

test "answers from before a reset don't renew the watchdog" {
  var server = booted(0)
  stale = empty_reading(CheckId { boot: 1, number: 0 })
  for disk in 0..3 { expect not server.receive(disk, stale, 0) }
}

test "an unanswered check is repeated, and a late answer to it still counts" {
  var server = booted(0)
  check = server.check
  expect server.tick(0) == [:check(check)]
  expect not server.receive(0, empty_reading(check), 1)
  expect server.tick(second - 1).is_empty()
  expect server.tick(second) == [:check(check)]
  expect server.receive(1, empty_reading(check), 2 * second)
  expect server.next_tick() == 3 * second
}
