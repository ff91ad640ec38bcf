// The printed report, which shows every gap in monitoring (rule 6 in NOTES.md).
import server/scenarios { CommandResult, run_command }
import ./disks { Order }
import ./simulation
import ./testing/command { exact, expect_report, rows_under, stamp, warnings_for, with_tool }
import ./testing/storms { Storm, file_of, storm_length }
import ./testing/timeline { rooms_from }

test "each kind of fault is described, and an empty section says so" with scenarios {
  with_tool(() => {
    for (fault, description) in [
      ("power-off south", "south loses power"),
      ("cut north disk 2", "north's link to disk 2 is cut"),
      ("lose 5% south", "each of south's links loses 5% of packets"),
      ("repeat 7% disk 3", "each link to disk 3 repeats 7% of packets"),
      ("delay 20ms", "every link is 0.020s slower"),
    ] {
      output = run_command("", input: "{exact}run 2s\nat 1s for 9s {fault}").stdout
      expect output.contains("  1.000s  fault: {description} for 9.000s\n\nOwnership\n  none\n")
    }
  })
}

test "a stall of a server that is down is listed but does nothing, and a late fault is left out"
    with scenarios {
  input = """
    servers a b
    latency 1ms 1ms
    run 3m
    at 1m for 6s cut
    at 90s for 10m stall a
    at 90s for 10m stall b
    at 3m for 1m power-off a
    at 5m for 1m cut
    """
  report = """
    Timeline
        3.008s  a finds no heartbeat, and sends stop order 1
        3.008s  b finds no heartbeat, and sends stop order 1
        3.010s  a has its order on a majority of the disks, and waits
        3.010s  b gives way to a higher order
       14.014s  a takes control of the room
       60.000s  fault: every link is cut for 6.000s
       65.122s  a is reset by its watchdog for not checking a majority of the disks
       65.122s  b is reset by its watchdog for not checking a majority of the disks
       90.000s  fault: a stalls for 600.000s
       90.000s  fault: b stalls for 600.000s
       95.122s  a boots
       95.122s  b boots
       98.130s  a finds no heartbeat, and sends stop order 2
       98.130s  b finds no heartbeat, and sends stop order 2
       98.132s  a has its order on a majority of the disks, and waits
       98.132s  b gives way to a higher order
      109.136s  a takes control of the room

    Ownership
       14.014s  to   65.122s  (51.108s)  a
      109.136s  to  180.000s  (70.864s)  a

    Resets
      65.122s  a is reset by its watchdog for not checking a majority of the disks
      65.122s  b is reset by its watchdog for not checking a majority of the disks

    Gaps in monitoring
       0.000s  to   14.014s  (14.014s)
      65.122s  to  109.136s  (44.014s)

    The room was unmonitored for 58.028s of 180.000s.
    """
  expect_report(input, report)
}

// One row for each longest stretch of milliseconds that have the same label, if they have one.
fn stretches(labels: [Text?]) -> List<Text> {
  var rows = List<Text>(), from = 0
  for to in 1..=labels.size {
    if to < labels.size and labels[to] == labels[from] { continue }
    if labels[from] is some(label) {
      rows.push("{stamp(from)} to {stamp(to)} ({stamp(to - from)}){label}")
    }

    from = to
  }

  rows
}

// How an event's row begins, after its time.
fn gist(event: Event, names: [Text]) -> Text {
  match event {
    :fault(Fault { kind: :stall(id), lasts, .. }) => "fault: {names[id]} stalls for {stamp(lasts)}"
    :fault(Fault { kind: :power_cut(id), .. }) => "fault: {names[id]} loses power"
    :fault(_) => "fault: "
    :asked(id) => "{names[id]} is asked to take the room"
    :became(id, :ordering(Order { round, is_handover: true, .. }), _) =>
      "{names[id]} sends handover order {round}"
    :became(id, :ordering(_), _) => "{names[id]} finds no heartbeat"
    :became(id, :waiting(_, _), _) => "{names[id]} has its order on a majority"
    :became(id, :in_control(_), _) => "{names[id]} takes control"
    :became(id, :standby, :in_control(_)) => "{names[id]} hands over the room"
    :became(id, :standby, _) => "{names[id]} gives way"
    :became(id, :stopped, _) => "{names[id]} reads a stop order, and lets go"
    :reset(id, :stop_order) => "{names[id]} is reset by its watchdog after a stop order"
    :reset(id, :missed_checks) => "{names[id]} is reset by its watchdog for not checking"
    :booted(id) => "{names[id]} boots"
  }
}

test "the printed report has every event, owner, reset and gap, and the right total" (storm: Storm)
    with scenarios {
  variant = each(storm.variants())
  scenario = variant.scenario()
  names = scenario.names
  events = simulation.run(scenario, storm.seed).events
  rooms = rooms_from(events, names.size, storm_length)
  with_tool(() => {
    printed = run_command("--seed {storm.seed}", input: file_of(scenario))
    output = printed.stdout
    expect printed == CommandResult { stdout: output, stderr: warnings_for(variant.timing) }
    expect output.lines()[0].ends_with("takeover wait is {stamp(scenario.settings.takeover_wait)}.")

    rows = rows_under("Timeline", output)
    expect rows.size == events.size
    for at, (time, event) in events {
      expect rows[at].starts_with("{stamp(time)} {gist(event, names)}")
    }

    expect rows_under("Resets", output) == rows.filter(row => row.contains(" is reset "))
    expect rows_under("Ownership", output)
      == stretches(rooms.map(room => room.owner.map(id => " {names[id]}")))
    expect rows_under("Gaps in monitoring", output)
      == stretches(rooms.map(room => if room.is_monitored { none } else { "" }))

    total = stamp(rooms.count(room => not room.is_monitored))
    expect output.ends_with("\n\nThe room was unmonitored for {total} of {stamp(storm_length)}.\n")
  })
}
