import cli
import io
import system
import ./chaos
import ./parser
import ./report
import ./scenario { longest_run, server_name }
import ./simulation

// Simulates a kitchen's servers, and prints its timeline and how late each prompt was.
data Options {
  scenario: cli.FileOrDash,  // the scenario file, or - for standard input
  seed: u64 = 1,             // chooses the delays, losses and election timeouts
  chaos: chaos.Interval?,    // adds a random fault about this often, such as 30s
}

Options is cli.Cli { scenario as "SCENARIO" }

table Failure  | exit_code: u8 {
  gave_up      | 1
  bad_input    | 2
  lost_output  | 3
  disagreement | 4
}

fn stop(failure: Failure, message: Str) -> u8 {
  io.report(failure.exit_code, "kitchen: {system.unquoted_line(message)}")
}

fn main() -> u8 {
  options = cli.read<Options>("kitchen") catch e { return cli.report(e) }
  bytes = io.reader_or_stdin(options.scenario.path()).read_all() catch e {
    return stop(:bad_input, "{e}")
  }

  text = bytes.utf8() else return stop(:bad_input, "the scenario isn't UTF-8")
  parsed = parser.parse(text) catch e { return stop(:bad_input, "line {e.number}: {e.message}") }
  history = simulation.run(parsed, options.seed, options.chaos) catch e {
    return stop(:disagreement, "{server_name(e.server)} disagrees about prompt {e.position + 1}")
  }

  io.with_stdout(print => print(report.write(history))) catch e {
    return stop(:lost_output, "the output is incomplete: {e}")
  }

  match history.ending {
    :finished => 0
    :stalled => stop(:gave_up, "the servers stopped making progress")
    :out_of_time => stop(:gave_up, "the run reached its limit of {longest_run / 1h}h")
  }
}
