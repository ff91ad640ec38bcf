// Rule 4 in NOTES.md: when a server that stops checking is reset, and which timeout it has.
import server/scenarios
import ./testing/command { expect_report, pair, trio }

test "a standby is reset only after a whole standby-watchdog, on its own clock" with scenarios {
  input = trio + """
    standby-watchdog 20s
    run 2m
    clock east -100ppm
    at 30s for 15s stall south
    at 30s for 25s cut east
    """
  report = """
    Timeline
       0.000s  fault: south stalls for 0.300s
       0.000s  fault: east stalls for 0.600s
       3.000s  north finds no heartbeat, and sends stop order 1
       3.000s  north has its order on a majority of the disks, and waits
      14.004s  north takes control of the room
      30.000s  fault: south stalls for 15.000s
      30.000s  fault: each of east's links is cut for 25.000s
      50.632s  east is reset by its watchdog for not checking a majority of the disks
      80.632s  east boots

    Ownership
      14.004s  to  120.000s  (105.996s)  north

    Resets
      50.632s  east is reset by its watchdog for not checking a majority of the disks

    Gaps in monitoring
      0.000s  to  14.004s  (14.004s)

    The room was unmonitored for 14.004s of 120.000s.
    """
  expect_report(input, report)
}

test "the standby-watchdog runs from the start of the run" with scenarios {
  input = pair + """
    standby-watchdog 1m
    run 1m
    at 0s for 9500ms cut
    """
  report = """
    Timeline
       0.000s  fault: south stalls for 0.300s
       0.000s  fault: every link is cut for 9.500s
      11.000s  north finds no heartbeat, and sends stop order 1
      11.000s  north has its order on a majority of the disks, and waits
      22.004s  north takes control of the room

    Ownership
      22.004s  to  60.000s  (37.996s)  north

    Resets
      none

    Gaps in monitoring
      0.000s  to  22.004s  (22.004s)

    The room was unmonitored for 22.004s of 60.000s.
    """
  expect_report(input, report)
}

test "the standby-watchdog runs from a boot" with scenarios {
  input = pair + """
    standby-watchdog 15s
    run 2m
    at 20s for 10s power-off south
    at 50s for 1m cut south
    """
  report = """
    Timeline
        0.000s  fault: south stalls for 0.300s
        3.000s  north finds no heartbeat, and sends stop order 1
        3.000s  north has its order on a majority of the disks, and waits
       14.004s  north takes control of the room
       20.000s  fault: south loses power for 10.000s
       50.000s  fault: each of south's links is cut for 60.000s
       60.000s  south boots
       76.000s  south is reset by its watchdog for not checking a majority of the disks
      106.000s  south boots

    Ownership
      14.004s  to  120.000s  (105.996s)  north

    Resets
      76.000s  south is reset by its watchdog for not checking a majority of the disks

    Gaps in monitoring
      0.000s  to  14.004s  (14.004s)

    The room was unmonitored for 14.004s of 120.000s.
    """
  expect_report(input, report)
}

test "an owner that has handed over gets the standby-watchdog, and the new owner doesn't"
    with scenarios {
  input = pair + """
    standby-watchdog 30s
    run 2m
    at 30s hand-over south
    at 40s for 10s cut
    """
  report = """
    Timeline
       0.000s  fault: south stalls for 0.300s
       3.000s  north finds no heartbeat, and sends stop order 1
       3.000s  north has its order on a majority of the disks, and waits
      14.004s  north takes control of the room
      30.000s  south is asked to take the room
      30.300s  south sends handover order 2
      30.300s  south has its order on a majority of the disks, and waits
      31.000s  north hands over the room
      31.300s  south takes control of the room
      40.000s  fault: every link is cut for 10.000s
      45.300s  south is reset by its watchdog for not checking a majority of the disks
      53.000s  north finds no heartbeat, and sends stop order 3
      53.000s  north has its order on a majority of the disks, and waits
      64.004s  north takes control of the room
      75.300s  south boots

    Ownership
      14.004s  to   31.000s  (16.996s)  north
      31.300s  to   45.300s  (14.000s)  south
      64.004s  to  120.000s  (55.996s)  north

    Handovers
      30.000s  south took control at 31.300s

    Resets
      45.300s  south is reset by its watchdog for not checking a majority of the disks

    Gaps in monitoring
       0.000s  to  14.004s  (14.004s)
      31.000s  to  31.300s   (0.300s)
      45.300s  to  64.004s  (18.704s)

    The room was unmonitored for 33.008s of 120.000s.
    """
  expect_report(input, report)
}

test "the standby-watchdog may equal the watchdog" with scenarios {
  input = pair + """
    standby-watchdog 3s
    watchdog 3s
    run 1m
    at 20s for 10s stall south
    """
  report = """
    Timeline
       0.000s  fault: south stalls for 0.300s
       3.000s  north finds no heartbeat, and sends stop order 1
       3.000s  north has its order on a majority of the disks, and waits
      10.003s  north takes control of the room
      20.000s  fault: south stalls for 10.000s
      23.300s  south is reset by its watchdog for not checking a majority of the disks
      53.300s  south boots

    Ownership
      10.003s  to  60.000s  (49.997s)  north

    Resets
      23.300s  south is reset by its watchdog for not checking a majority of the disks

    Gaps in monitoring
      0.000s  to  10.003s  (10.003s)

    The room was unmonitored for 10.003s of 60.000s.
    """
  expect_report(input, report, reset_time: "7.003s")
}

test "a hung standby leaves a gap until its watchdog has fired and it has booted and taken over"
    with scenarios {
  input = """
    servers a b
    latency 1ms 1ms
    run 15m
    standby-watchdog 10m
    at 50s for 15m stall b
    at 1m for 1h power-off a
    """
  report = """
    Timeline
        3.008s  a finds no heartbeat, and sends stop order 1
        3.008s  b finds no heartbeat, and sends stop order 1
        3.010s  a has its order on a majority of the disks, and waits
        3.010s  b gives way to a higher order
       14.014s  a takes control of the room
       50.000s  fault: b stalls for 900.000s
       60.000s  fault: a loses power for 3600.000s
      650.102s  b is reset by its watchdog for not checking a majority of the disks
      680.102s  b boots
      683.110s  b finds no heartbeat, and sends stop order 2
      683.112s  b has its order on a majority of the disks, and waits
      694.116s  b takes control of the room

    Ownership
       14.014s  to   60.000s   (45.986s)  a
      694.116s  to  900.000s  (205.884s)  b

    Resets
      650.102s  b is reset by its watchdog for not checking a majority of the disks

    Gaps in monitoring
       0.000s  to   14.014s   (14.014s)
      60.000s  to  694.116s  (634.116s)

    The room was unmonitored for 648.130s of 900.000s.
    """
  expect_report(input, report)
}
