// What becomes of a request for a handover, and when it costs the full wait (rule 9 in NOTES.md).
import server/scenarios { run_command }
import ./history { Event }
import ./scenario { Scenario }
import ./simulation { run }
import ./testing/command { exact, expect_report, later_gaps, pair, rows_under, trio, with_tool }
import ./testing/storms { Storm }
import ./testing/timeline { takes_down }

test "an owner hands over the room when a standby is asked to take it, and isn't reset"
    with scenarios {
  input = "{exact}run 1m\nat 20.5s hand-over south"
  with_tool(() => {
    expect rows_under("Timeline", run_command("", input: input).stdout)[5..] == [
      "20.500s south is asked to take the room",
      "21.000s south sends handover order 2",
      "21.000s south has its order on a majority of the disks, and waits",
      "22.000s north hands over the room",
      "23.000s south takes control of the room",
    ]
  })
}

test "an absent server costs the full wait, unless it boots in time to answer" with scenarios {
  input = trio + """
    run 3m
    at 40.7s for 1m power-off east
    at 1m hand-over south
    at 126.1s hand-over north
    """
  report = """
    Timeline
        0.000s  fault: south stalls for 0.300s
        0.000s  fault: east stalls for 0.600s
        3.000s  north finds no heartbeat, and sends stop order 1
        3.000s  north has its order on a majority of the disks, and waits
       14.004s  north takes control of the room
       40.700s  fault: east loses power for 60.000s
       60.000s  south is asked to take the room
       60.300s  south sends handover order 2
       60.300s  south has its order on a majority of the disks, and waits
       61.000s  north hands over the room
       71.304s  south takes control of the room
      126.100s  north is asked to take the room
      127.000s  north sends handover order 3
      127.000s  north has its order on a majority of the disks, and waits
      127.300s  south hands over the room
      130.700s  east boots
      131.000s  north takes control of the room

    Ownership
       14.004s  to   61.000s  (46.996s)  north
       71.304s  to  127.300s  (55.996s)  south
      131.000s  to  180.000s  (49.000s)  north

    Handovers
       60.000s  south took control at 71.304s, after the full wait
      126.100s  north took control at 131.000s

    Resets
      none

    Gaps in monitoring
        0.000s  to   14.004s  (14.004s)
       61.000s  to   71.304s  (10.304s)
      127.300s  to  131.000s   (3.700s)

    The room was unmonitored for 28.008s of 180.000s.
    """
  expect_report(input, report)
}

test "a stalled owner costs the full wait, and a stalled standby holds one request" with scenarios {
  input = pair + """
    run 2m
    at 59.5s for 20s stall north
    at 1m hand-over south
    at 110s for 2s stall north
    at 110.5s hand-over north
    at 111.5s hand-over north
    """
  report = """
    Timeline
        0.000s  fault: south stalls for 0.300s
        3.000s  north finds no heartbeat, and sends stop order 1
        3.000s  north has its order on a majority of the disks, and waits
       14.004s  north takes control of the room
       59.500s  fault: north stalls for 20.000s
       60.000s  south is asked to take the room
       60.300s  south sends handover order 2
       60.300s  south has its order on a majority of the disks, and waits
       65.000s  north is reset by its watchdog for not checking a majority of the disks
       71.304s  south takes control of the room
       95.000s  north boots
      110.000s  fault: north stalls for 2.000s
      110.500s  north is asked to take the room
      111.500s  north is asked to take the room
      112.000s  north sends handover order 3
      112.000s  north has its order on a majority of the disks, and waits
      112.300s  south hands over the room
      113.000s  north takes control of the room

    Ownership
       14.004s  to   65.000s  (50.996s)  north
       71.304s  to  112.300s  (40.996s)  south
      113.000s  to  120.000s   (7.000s)  north

    Handovers
       60.000s  south took control at 71.304s, after the full wait
      110.500s  north took control at 113.000s
      111.500s  north ignored the request

    Resets
      65.000s  north is reset by its watchdog for not checking a majority of the disks

    Gaps in monitoring
        0.000s  to   14.004s  (14.004s)
       59.500s  to   71.304s  (11.804s)
      112.300s  to  113.000s   (0.700s)

    The room was unmonitored for 26.508s of 120.000s.
    """
  expect_report(input, report)
}

test "an owner that finds the order on only one disk hands over, but doesn't answer"
    with scenarios {
  input = pair + """
    run 90s
    at 50s for 1m cut south disk 1
    at 50s for 1m cut north disk 3
    at 1m hand-over south
    """
  report = """
    Timeline
       0.000s  fault: south stalls for 0.300s
       3.000s  north finds no heartbeat, and sends stop order 1
       3.000s  north has its order on a majority of the disks, and waits
      14.004s  north takes control of the room
      50.000s  fault: south's link to disk 1 is cut for 60.000s
      50.000s  fault: north's link to disk 3 is cut for 60.000s
      60.000s  south is asked to take the room
      60.300s  south sends handover order 2
      60.300s  south has its order on a majority of the disks, and waits
      61.000s  north hands over the room
      71.304s  south takes control of the room

    Ownership
      14.004s  to  61.000s  (46.996s)  north
      71.304s  to  90.000s  (18.696s)  south

    Handovers
      60.000s  south took control at 71.304s, after the full wait

    Resets
      none

    Gaps in monitoring
       0.000s  to  14.004s  (14.004s)
      61.000s  to  71.304s  (10.304s)

    The room was unmonitored for 24.308s of 90.000s.
    """
  expect_report(input, report)
}

test "two bad links to different disks cost the full wait, though every server reaches two"
    with scenarios {
  input = """
    servers a b c
    run 3m
    at 0s for 3m cut b disk 1
    at 0s for 3m cut c disk 2
    at 1m hand-over b
    """
  with_tool(() => { expect later_gaps(input) == ["61.375s to 71.460s (10.085s)"] })
}

test "a request may be outbid, ignored by the owner, or overtaken by the end of the run"
    with scenarios {
  input = trio + """
    run 90s
    at 60.1s hand-over south
    at 60.1s hand-over east
    at 70.1s hand-over east
    at 89.5s hand-over north
    """
  report = """
    Timeline
       0.000s  fault: south stalls for 0.300s
       0.000s  fault: east stalls for 0.600s
       3.000s  north finds no heartbeat, and sends stop order 1
       3.000s  north has its order on a majority of the disks, and waits
      14.004s  north takes control of the room
      60.100s  south is asked to take the room
      60.100s  east is asked to take the room
      60.300s  south sends handover order 2
      60.300s  south has its order on a majority of the disks, and waits
      60.600s  east sends handover order 3
      60.600s  east has its order on a majority of the disks, and waits
      61.000s  north hands over the room
      61.300s  south gives way to a higher order
      61.600s  east takes control of the room
      70.100s  east is asked to take the room
      89.500s  north is asked to take the room

    Ownership
      14.004s  to  61.000s  (46.996s)  north
      61.600s  to  90.000s  (28.400s)  east

    Handovers
      60.100s  south was outbid
      60.100s  east took control at 61.600s
      70.100s  east ignored the request
      89.500s  north was still trying

    Resets
      none

    Gaps in monitoring
       0.000s  to  14.004s  (14.004s)
      61.000s  to  61.600s   (0.600s)

    The room was unmonitored for 14.604s of 90.000s.
    """
  expect_report(input, report)
}

test "a server that goes down drops its handover, and ignores a request while it's down"
    with scenarios {
  input = trio + """
    run 90s
    at 1m hand-over south
    at 60.8s for 1m power-off south
    at 80.5s hand-over south
    at 90s hand-over south
    """
  report = """
    Timeline
       0.000s  fault: south stalls for 0.300s
       0.000s  fault: east stalls for 0.600s
       3.000s  north finds no heartbeat, and sends stop order 1
       3.000s  north has its order on a majority of the disks, and waits
      14.004s  north takes control of the room
      60.000s  south is asked to take the room
      60.300s  south sends handover order 2
      60.300s  south has its order on a majority of the disks, and waits
      60.800s  fault: south loses power for 60.000s
      61.000s  north hands over the room
      64.600s  east finds no heartbeat, and sends stop order 3
      64.600s  east has its order on a majority of the disks, and waits
      75.604s  east takes control of the room
      80.500s  south is asked to take the room

    Ownership
      14.004s  to  61.000s  (46.996s)  north
      75.604s  to  90.000s  (14.396s)  east

    Handovers
      60.000s  south went down first
      80.500s  south ignored the request

    Resets
      none

    Gaps in monitoring
       0.000s  to  14.004s  (14.004s)
      61.000s  to  75.604s  (14.604s)

    The room was unmonitored for 28.608s of 90.000s.
    """
  expect_report(input, report)
}

test "a request that falls with a power cut comes in the order of their lines" with scenarios {
  (lines, outcome) = each(
    ("at 1m hand-over south\nat 1m for 1s power-off south", "went down first"),
    ("at 1m for 1s power-off south\nat 1m hand-over south", "ignored the request"),
  )

  with_tool(() => {
    expect rows_under("Handovers", run_command("", input: "{pair}run 2m\n{lines}").stdout)
      == ["60.000s south {outcome}"]
  })
}

test "a reset drops the request that a stalled standby held" with scenarios {
  input = "{pair}run 3m\nat 59s for 20s stall south\nat 1m hand-over south"
  with_tool(() => {
    expect rows_under("Handovers", run_command("", input: input).stdout)
      == ["60.000s south went down first"]
    expect later_gaps(input).is_empty()
  })
}

test "a request at the end of the run never happens, and gets no section" with scenarios {
  with_tool(() => {
    expect run_command("", input: "{pair}run 1m\nat 1m hand-over south")
      == run_command("", input: "{pair}run 1m")
  })
}

// B boots and uses the same number again, and the answers of a and c are still on the disks.
test "an answer from a failed handover counts for the next, though its server is down"
    with scenarios {
  input = """
    servers a b c
    latency 0s 0s
    run 90s
    boot-time 500ms
    at 0s for 300ms stall b
    at 0s for 600ms stall c
    at 1m hand-over b
    at 61.1s for 100ms power-off b
    at 61.5s for 1h power-off c
    at 62s hand-over b
    """
  report = """
    Timeline
       0.000s  fault: b stalls for 0.300s
       0.000s  fault: c stalls for 0.600s
       3.000s  a finds no heartbeat, and sends stop order 1
       3.000s  a has its order on a majority of the disks, and waits
      14.004s  a takes control of the room
      60.000s  b is asked to take the room
      60.300s  b sends handover order 2
      60.300s  b has its order on a majority of the disks, and waits
      61.000s  a hands over the room
      61.100s  fault: b loses power for 0.100s
      61.500s  fault: c loses power for 3600.000s
      61.700s  b boots
      62.000s  b is asked to take the room
      62.700s  b sends handover order 2
      62.700s  b has its order on a majority of the disks, and waits
      62.700s  b takes control of the room

    Ownership
      14.004s  to  61.000s  (46.996s)  a
      62.700s  to  90.000s  (27.300s)  b

    Handovers
      60.000s  b went down first
      62.000s  b took control at 62.700s

    Resets
      none

    Gaps in monitoring
       0.000s  to  14.004s  (14.004s)
      61.000s  to  62.700s   (1.700s)

    The room was unmonitored for 15.704s of 90.000s.
    """
  expect_report(input, report)
}

// Whether these events leave the server up, as a standby, and holding no request.
fn is_free(events: [(Int, Event)], id: ServerId) -> Bool {
  for (_, event) in reverse events {
    if takes_down(event, id) { return false }
    if event == :asked(id) { return false }
    if event is :became(who, role, _) and who == id { return role is :standby }
    if event == :booted(id) { return true }
  }

  true
}

// What a reader of the timeline would say became of the request in this row.
fn outcome_of(events: [(Int, Event)], row: Int, id: ServerId, scenario: Scenario) -> Outcome {
  if not is_free(events[..row], id) { return :ignored }

  var waiting_since = 0
  for (time, event) in events[row..] {
    if takes_down(event, id) { return :went_down }
    :became(who, role, _) = event else continue
    if who != id { continue }
    match role {
      :ordering(order) => expect order.is_handover
      :waiting(_, _) => waiting_since = time
      :in_control(_) => {
        waited = (time - waiting_since) * (1_000_000 + scenario.clocks[id])
        return :took_control(time, waited >= scenario.settings.takeover_wait * 1_000_000)
      }
      :standby => return :outbid
      :stopped => panic("only an owner is stopped")
    }
  }

  :still_trying
}

test "each request has one outcome, which is the one that the timeline shows" (storm: Storm) {
  scenario = Scenario { ..each(storm.variants()).scenario(), length: each(1000, 2500) }
  history = run(scenario, storm.seed)
  var expected = List<Handover>()
  for row, (asked_at, event) in history.events {
    :asked(server) = event else continue
    outcome = outcome_of(history.events, row, server, scenario)
    expected.push(Handover { asked_at, server, outcome })
  }

  expect history.handovers.all == expected
  expect expected.size
    == scenario.cues.count(cue => cue is :request(request) and request.at < scenario.length)
}
