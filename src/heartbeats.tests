// Which heartbeats break a standby's silence, in whole runs. The last two rely on rule 11 in
// NOTES.md, that a late heartbeat never overwrites a newer one.
import server/scenarios { run_command }
import ./testing/command { later_gaps, rows_under, steady, with_tool }

test "the owner's last heartbeat counts again when a slow disk delivers it" with scenarios {
  input = "{steady}run 2m\nat 20s for 2m delay 1s disk 2\nat 1m for 10m power-off north"
  with_tool(() => { expect later_gaps(input) == ["60.000s to 75.138s (15.138s)"] })
}

// North's last heartbeat reaches the disks at 62.1s, 64.1s and 66.1s, and south bids at 69.1s.
test "a dead owner's last heartbeat holds a standby up once for each disk that it's late to reach"
    with scenarios {
  input = steady + """
    run 2m
    at 60s for 1s delay 2s north disk 1
    at 60s for 1s delay 4s north disk 2
    at 60s for 1s delay 6s north disk 3
    at 61s for 1h power-off north
    """
  with_tool(() => { expect later_gaps(input) == ["61.000s to 80.148s (19.148s)"] })
}

// South wakes to find north's new heartbeat, whose check has a lower number than the last it read.
test "a heartbeat from a later boot breaks the silence" with scenarios {
  input = steady + """
    run 3m
    boot-time 1s
    at 2m for 100ms power-off north
    at 121s for 4s stall south
    """
  with_tool(() => {
    expect rows_under("Ownership", run_command("", input: input).stdout)
      == ["14.014s to 120.000s (105.986s) north", "135.114s to 180.000s (44.886s) north"]
  })
}

// North's last heartbeat is still in its place on the other disks when south boots.
test "a standby that boots reads a dead server's last heartbeat, and ignores older ones"
    with scenarios {
  input = steady + """
    run 10m
    at 20s for 2m delay 2m north disk 3
    at 2m for 1h power-off north
    at 140s for 1s power-off south
    """
  with_tool(() => {
    expect later_gaps(input) == ["120.000s to 133.254s (13.254s)", "140.000s to 185.014s (45.014s)"]
  })
}

// From 160s to 200s, north's old heartbeats land after its last on both disks that south can read.
test "old heartbeats don't hide their sender's last from a standby that has booted" with scenarios {
  input = steady + """
    run 5m
    at 20s for 40s delay 140s north disk 3
    at 61s for 40s delay 99s north disk 2
    at 2m for 1h power-off north
    at 140s for 1s power-off south
    at 150s for 1h cut south disk 1
    """
  with_tool(() => {
    expect later_gaps(input) == ["120.000s to 133.254s (13.254s)", "140.000s to 185.014s (45.014s)"]
  })
}
