// These tests run the real main on a simulated machine.
import server/scenarios { CommandResult, run_command, write_file }

// With exact clocks and an instant network, the times can be worked out by hand.
const exact = "servers north south\ndrift 0ppm\nlatency 0s 0s\n"

fn with_tool(scene: fn()) {
  stall = "{exact}run 1m\nat 20.5s for 4s stall north\n"
  scenarios.run(main, autostart: false, files: [("stall", stall.bytes)], scene)
}

const stall_report = """
  The worst-case reset time is 11.000s, and the takeover wait is 11.000s.

  Timeline
     3.000s  north finds no heartbeat, and sends stop order 1
     3.000s  south finds no heartbeat, and sends stop order 1
     3.000s  north has its order on a majority of the disks, and waits
     3.000s  south gives way to a higher order
    14.000s  north takes control of the room
    20.500s  fault: north stalls for 4.000s
    23.000s  south finds no heartbeat, and sends stop order 2
    23.000s  south has its order on a majority of the disks, and waits
    24.500s  north reads a stop order, and lets go of the room
    26.000s  north is reset by its watchdog after a stop order
    34.000s  south takes control of the room
    56.000s  north boots

  Ownership
    14.000s  to  24.500s  (10.500s)  north
    34.000s  to  60.000s  (26.000s)  south

  Resets
    26.000s  north is reset by its watchdog after a stop order

  Gaps in monitoring
     0.000s  to  14.000s  (14.000s)
    20.500s  to  34.000s  (13.500s)

  The room was unmonitored for 27.500s of 60.000s.

  """

test "it prints ownership, resets and gaps" with scenarios {
  with_tool(() => {
    expect run_command("stall") == CommandResult { stdout: stall_report }
  })
}

test "each kind of fault is described, and an empty section says so" with scenarios {
  with_tool(() => {
    for (fault, description) in [
      ("power-off south", "south loses power"),
      ("cut north disk 2", "north's link to disk 2 is cut"),
      ("lose 5% south", "each of south's links loses 5% of packets"),
      ("repeat 7% disk 3", "each link to disk 3 repeats 7% of packets"),
      ("delay 20ms", "every link is 0.020s slower"),
    ] {
      output = run_command("", input: "{exact}run 2s\nat 1s for 9s {fault}").stdout
      expect output.contains("  1.000s  fault: {description} for 9.000s\n\nOwnership\n  none\n")
    }
  })
}

test "a seed gives the same run each time, and another gives a different one" with scenarios {
  with_tool(() => {
    input = "servers a b c\nrun 30s\nlatency 1ms 200ms"
    first = run_command("--seed 7", input: input)
    expect run_command("--seed 7", input: input) == first
    expect run_command("--seed 8", input: input) != first
  })
}

test "a wait that is a millisecond too short is refused" with scenarios {
  with_tool(() => {
    expect run_command("", input: "{exact}run 1s\ntakeover-wait 11s").exit_code == 0
    expect run_command("", input: "{exact}run 1s\ntakeover-wait 10.999s") == CommandResult {
      exit_code: 1,
      stderr: "fence: refused: the takeover wait of 10.999s is shorter than the worst-case "
        + "reset time of 11.000s\n",
    }
  })
}

test "a scenario that can't be read exits with 2" with scenarios {
  with_tool(() => {
    expect run_command("x")
      == CommandResult { exit_code: 2, stderr: "fence: \"x\": no such file or folder\n" }
    expect run_command("", input: "{exact}go")
      == CommandResult { exit_code: 2, stderr: "fence: line 4: `go` isn't a setting or a fault\n" }
    write_file("binary", [0xff])
    expect run_command("binary")
      == CommandResult { exit_code: 2, stderr: "fence: the scenario isn't UTF-8\n" }
  })
}

const night: [u8] = embed "../examples/night.txt"

test "the example gives the owners that README.md shows" with scenarios {
  owners = """
    Ownership
       14.041s  to   35.223s  (21.182s)  north
       44.213s  to  104.616s  (60.403s)  south
      115.542s  to  180.000s  (64.458s)  north
    """
  with_tool(() => { expect run_command("", input: night).stdout.contains(owners) })
}
