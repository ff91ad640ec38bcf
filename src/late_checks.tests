// Rule 12 in NOTES.md: a server only bids on a check that is on time, and never once its watchdog
// has fired.
import server/scenarios { run_command }
import ./testing/command { expect_report, pair, rows_under, steady, with_tool }

test "a standby that holds a request through a long stall bids on its second check after it"
    with scenarios {
  input = "{pair}standby-watchdog 1m\nrun 2m\nat 59s for 20s stall south\nat 1m hand-over south"
  with_tool(() => {
    expect rows_under("Handovers", run_command("", input: input).stdout)
      == ["60.000s south took control at 82.000s"]
  })
}

test "a standby bids on its second check after a long cut, if it had already sat out the silence"
    with scenarios {
  input = "{steady}standby-watchdog 1m\nrun 1m\nat 3s for 30s cut"
  with_tool(() => {
    expect rows_under("Timeline", run_command("", input: input).stdout)[1]
      == "34.010s north finds no heartbeat, and sends stop order 1"
  })
}

test "a standby that is too slow to own the room keeps its request until it's quick again"
    with scenarios {
  input = """
    servers a b
    latency 1ms 1ms
    run 2m
    standby-watchdog 1m
    at 30s for 1m delay 3s b
    at 1m hand-over b
    """
  report = """
    Timeline
       3.008s  a finds no heartbeat, and sends stop order 1
       3.008s  b finds no heartbeat, and sends stop order 1
       3.010s  a has its order on a majority of the disks, and waits
       3.010s  b gives way to a higher order
      14.014s  a takes control of the room
      30.000s  fault: each of b's links is 3.000s slower for 60.000s
      60.000s  b is asked to take the room
      91.082s  b sends handover order 2
      91.084s  b has its order on a majority of the disks, and waits
      91.186s  a hands over the room
      92.080s  b takes control of the room

    Ownership
      14.014s  to   91.186s  (77.172s)  a
      92.080s  to  120.000s  (27.920s)  b

    Handovers
      60.000s  b took control at 92.080s

    Resets
      none

    Gaps in monitoring
       0.000s  to  14.014s  (14.014s)
      91.186s  to  92.080s   (0.894s)

    The room was unmonitored for 14.908s of 120.000s.
    """
  expect_report(input, report)
}

// South boots, and stalls on the replies to its first check while north takes the room back. On
// those it would send handover order 2 again, whose old answer is on disk 3 and north's order
// isn't.
//
// Such a bid only does harm if its order is confirmed, and the answer read, before disk 1 or 2
// shows north's order. That depends on the latencies that the seed draws. These are the first five
// seeds with which it happened, and gave two owners, when a late check could still lead to a bid.
test "a standby that slept through a takeover doesn't take the room on old answers" with scenarios {
  input = """
    servers north south
    run 1m
    standby-watchdog 1m
    boot-time 1s
    at 0s for 300ms stall south
    at 30s hand-over south
    at 30.9s for 1s power-off south
    at 32.9s hand-over south
    at 32.901s for 20s stall south
    at 33s for 1m cut north disk 3
    """
  seed = each(4, 9, 17, 18, 19)
  with_tool(() => {
    output = run_command("--seed {seed}", input: input).stdout
    rows = rows_under("Timeline", output).map(row => "{row.cut(' ').1 else ""}")
    expect rows.last_items(5) == [
      "north takes control of the room",
      "south sends handover order 4",
      "south has its order on a majority of the disks, and waits",
      "north hands over the room",
      "south takes control of the room",
    ]
  })
}

// North stalls on the replies that would have had it bid, and south bids instead.
test "a standby that slept through a takeover doesn't bid against the new owner" with scenarios {
  input = "{steady}standby-watchdog 1m\nrun 1m\nat 3.007s for 30s stall north"
  with_tool(() => {
    output = run_command("", input: input).stdout
    expect rows_under("Ownership", output) == ["14.014s to 60.000s (45.986s) south"]
    expect rows_under("Resets", output).is_empty()
  })
}

test "a standby that wakes to slow links doesn't bid on the check that it stalled in"
    with scenarios {
  input = """
    servers a b
    latency 1ms 1ms
    run 2m
    standby-watchdog 1m
    at 3.007s for 9.9s stall a
    at 12.9s for 10s delay 4s a
    """
  report = """
    Timeline
       3.007s  fault: a stalls for 9.900s
       3.008s  b finds no heartbeat, and sends stop order 1
       3.010s  b has its order on a majority of the disks, and waits
      12.900s  fault: each of a's links is 4.000s slower for 10.000s
      14.014s  b takes control of the room

    Ownership
      14.014s  to  120.000s  (105.986s)  b

    Resets
      none

    Gaps in monitoring
      0.000s  to  14.014s  (14.014s)

    The room was unmonitored for 14.014s of 120.000s.
    """
  expect_report(input, report)
}

test "a standby that wakes doesn't bid on a silence that ended while it was stalled"
    with scenarios {
  input = """
    servers a b
    latency 1ms 1ms
    run 2m
    standby-watchdog 1m
    at 0s for 500ms stall b
    at 4.5s for 4s stall a
    at 7.515s for 9.9s stall b
    """
  report = """
    Timeline
       0.000s  fault: b stalls for 0.500s
       3.008s  a finds no heartbeat, and sends stop order 1
       3.010s  a has its order on a majority of the disks, and waits
       4.500s  fault: a stalls for 4.000s
       7.515s  fault: b stalls for 9.900s
      14.014s  a takes control of the room

    Ownership
      14.014s  to  120.000s  (105.986s)  a

    Resets
      none

    Gaps in monitoring
      0.000s  to  14.014s  (14.014s)

    The room was unmonitored for 14.014s of 120.000s.
    """
  expect_report(input, report)
}

// B's watchdog fires at 34.062s, and it finishes a check just after.
test "an owner keeps the room if the standby that is asked for it is about to be reset"
    with scenarios {
  input = """
    servers a b
    latency 1ms 1ms
    run 2m
    at 30s for 3.3s cut b
    at 34s hand-over b
    """
  report = """
    Timeline
       3.008s  a finds no heartbeat, and sends stop order 1
       3.008s  b finds no heartbeat, and sends stop order 1
       3.010s  a has its order on a majority of the disks, and waits
       3.010s  b gives way to a higher order
      14.014s  a takes control of the room
      30.000s  fault: each of b's links is cut for 3.300s
      34.000s  b is asked to take the room
      35.062s  b is reset by its watchdog for not checking a majority of the disks
      65.062s  b boots

    Ownership
      14.014s  to  120.000s  (105.986s)  a

    Handovers
      34.000s  b went down first

    Resets
      35.062s  b is reset by its watchdog for not checking a majority of the disks

    Gaps in monitoring
      0.000s  to  14.014s  (14.014s)

    The room was unmonitored for 14.014s of 120.000s.
    """
  expect_report(input, report)
}

test "a standby whose watchdog has fired doesn't bid, however promptly it checks afterward"
    with scenarios {
  input = """
    servers a b
    latency 1ms 1ms
    run 2m
    reset-delay 20s
    at 1m for 6s cut b
    at 75s hand-over b
    """
  report = """
    Timeline
        3.008s  a finds no heartbeat, and sends stop order 1
        3.008s  b finds no heartbeat, and sends stop order 1
        3.010s  a has its order on a majority of the disks, and waits
        3.010s  b gives way to a higher order
       33.016s  a takes control of the room
       60.000s  fault: each of b's links is cut for 6.000s
       75.000s  b is asked to take the room
       84.122s  b is reset by its watchdog for not checking a majority of the disks
      114.122s  b boots

    Ownership
      33.016s  to  120.000s  (86.984s)  a

    Handovers
      75.000s  b went down first

    Resets
      84.122s  b is reset by its watchdog for not checking a majority of the disks

    Gaps in monitoring
      0.000s  to  33.016s  (33.016s)

    The room was unmonitored for 33.016s of 120.000s.
    """
  expect_report(input, report, reset_time: "30.006s")
}
