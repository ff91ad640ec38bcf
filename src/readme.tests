// The examples that README.md shows.
import server/scenarios { run_command }
import ./testing/command { later_gaps, rows_under, with_tool }

const night: [u8] = embed "../examples/night.txt"

test "the example gives the owners that README.md shows" with scenarios {
  owners = """
    Ownership
       14.041s  to   35.223s  (21.182s)  north
       44.213s  to  104.616s  (60.403s)  south
      115.542s  to  180.000s  (64.458s)  north
    """
  with_tool(() => { expect run_command("", input: night).stdout.contains(owners) })
}

const maintenance: [u8] = embed "../examples/maintenance.txt"

test "the maintenance run gives what README.md shows" with scenarios {
  with_tool(() => {
    output = run_command("", input: maintenance).stdout
    expect rows_under("Handovers", output)
      == ["60.000s south took control at 61.382s", "480.000s north took control at 481.500s"]
    expect rows_under("Resets", output).is_empty()
    expect later_gaps(maintenance.utf8_lossy())
      == ["61.376s to 61.382s (0.006s)", "480.894s to 481.500s (0.606s)"]
  })
}
