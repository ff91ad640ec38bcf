// fence [--seed N] [FILE]
import cli
import io
import system
import ./report { seconds }
import ./scenario_file { Invalid }
import ./shortfalls { Shortfall, shortfalls }
import ./simulation
import ./timing { WaitTooShort }

// Simulates cold room servers that fence each other through three shared disks, and prints
// ownership, resets and gaps in monitoring.
data Options {
  file: cli.File?,  // the scenario, if it isn't on standard input
  seed: Int = 1,    // chooses the network's delays and losses
}

Options is cli.Cli { file as "FILE", seed as "--seed N" }

const exit_refused: u8 = 1
const exit_bad_input: u8 = 2
const exit_output_lost: u8 = 3

fn complain(exit_code: u8, message: Str) -> u8 {
  io.report(exit_code, "fence: {system.unquoted_line(message)}")
}

fn main() -> u8 {
  options = cli.read<Options>("fence") catch e { return cli.report(e) }
  bytes = io.reader_or_stdin(options.file?.path()).read_all() catch e {
    return complain(exit_bad_input, "{e}")
  }

  text = bytes.utf8() else return complain(exit_bad_input, "the scenario isn't UTF-8")
  scenario = scenario_file.parse(text) catch e {
    return match e {
      Invalid(invalid) => complain(exit_bad_input, invalid.message)
      WaitTooShort(short) => complain(exit_refused, refusal(short))
    }
  }

  for shortfall in shortfalls(scenario.settings, scenario.latency) {
    io.print_error(warning(shortfall))
  }

  output = report.report(scenario, simulation.run(scenario, options.seed))
  io.with_stdout(print => print(output)) catch e {
    return complain(exit_output_lost, "the output is incomplete: {e}")
  }

  0
}

fn refusal(short: WaitTooShort) -> Text {
  "refused: the takeover wait of {seconds(short.wait)} is shorter than the worst-case reset time "
    + "of {seconds(short.worst_case_reset)}"
}

fn warning(short: Shortfall) -> Text {
  "fence: warning: {short.setting.name} {seconds(short.value)} is below {seconds(short.least)}, "
    + "so monitoring may fail even without faults"
}
