// The scenarios in examples/, and the figures that README.md gives.
import server/scenarios { run_command }
import ./testing/command { later_gaps, rows_under, with_tool }

const readme: [u8] = embed "../README.md"
const stall: [u8] = embed "../examples/stall.txt"

// These lines as a block of code in Markdown.
fn indented(text: Str) -> Text {
  text.lines().map(line => if line.is_empty() { "\n" } else { "    {line}\n" }).join("")
}

test "README.md shows its first example's whole input and whole report" with scenarios {
  with_tool(() => {
    output = run_command("", input: stall).stdout
    expect readme.contains("examples/stall.txt:\n\n{indented(stall.utf8_lossy())}\nBuild")
    expect readme.contains("this report:\n\n{indented(output)}\nWithout")
  })
}

const night: [u8] = embed "../examples/night.txt"

test "the night example has three owners in turn" with scenarios {
  owners = """
    Ownership
       14.041s  to   35.223s  (21.182s)  north
       44.213s  to  104.616s  (60.403s)  south
      115.542s  to  180.000s  (64.458s)  north
    """
  with_tool(() => { expect run_command("", input: night).stdout.contains(owners) })
}

const maintenance: [u8] = embed "../examples/maintenance.txt"

test "the maintenance example hands over twice, with the gaps that README.md gives" with scenarios {
  with_tool(() => {
    output = run_command("", input: maintenance).stdout
    expect rows_under("Handovers", output)
      == ["60.000s south took control at 61.382s", "480.000s north took control at 481.500s"]
    expect rows_under("Resets", output).is_empty()
    expect later_gaps(maintenance.utf8_lossy())
      == ["61.376s to 61.382s (0.006s)", "480.894s to 481.500s (0.606s)"]
  })
}
