// staffing FORECAST POLICY
//
// Prints the agents that a support line needs in each half hour.
import cli
import io
import system
import ./clock
import ./forecast
import ./need
import ./policy

// Works out the agents needed for a forecast of calls.
data Options {
  forecast: cli.File,  // CSV with the columns date, time and calls
  policy: cli.File,    // JSON with the target and the permitted shifts
}

Options is cli.Cli { forecast as "FORECAST", policy as "POLICY" }

// The ways that a run can fail. Each one holds the message for the user.
type Failure = bad_input(Text) | write_failed(Text)

fn read(file: cli.File) -> Text {
  io.read_text(file.path()) catch e { fail Failure.bad_input(e.unquoted()) }
}

fn run(options: Options) {
  policy_text = read(options.policy)
  forecast_text = read(options.forecast)
  rules = policy.parse(policy_text) catch e { fail Failure.bad_input("{options.policy}: {e}") }
  half_hours = forecast.parse(forecast_text, rules) catch e {
    fail Failure.bad_input("{options.forecast}: {e}")
  }

  var output = ""
  for half_hour in half_hours {
    agents = need.agents_needed(half_hour.traffic, rules.target)
    output.add("{clock.date_of(half_hour.start)} {clock.time_of(half_hour.start)} {agents}\n")
  }

  io.write_stdout(output) catch e { fail Failure.write_failed("the output is incomplete: {e}") }
}

// Prints the message on standard error, with any control characters escaped, and returns the code.
fn report_error(exit_code: u8, message: Str) -> u8 {
  io.report(exit_code, "staffing: {system.unquoted_line(message)}")
}

fn main() -> u8 {
  options = cli.read<Options>("staffing") catch e { return cli.report(e) }
  run(options) catch failure {
    return match failure {
      :bad_input(message) => report_error(2, message)
      :write_failed(message) => report_error(3, message)
    }
  }

  0
}
