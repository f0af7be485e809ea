// staffing FORECAST POLICY [--team TEAM] [--csv roster|waits|people|hours]
//
// Prints a roster for a support line, with its predicted waits and the half hours it leaves short.
import cli
import io
import system
import ./forecast
import ./plan { Plan }
import ./policy
import ./promises
import ./report
import ./team

// Works out the agents needed for a forecast of calls, and covers that need with shifts. Exits
// with 1 if the roster leaves a half hour short.
data Options {
  forecast: cli.File,  // CSV with the columns date, time and calls
  policy: cli.File,    // JSON with the target and the permitted shifts
  team: cli.File?,     // JSON with your people and their limits, to put a name on every shift
  csv: report.Sheet?,  // print one table as CSV, with any short half hours on standard error
}
  where team is not none or not (csv is some(:people | :hours)),
    "--csv people and --csv hours need --team"

Options is cli.Cli {
  forecast as "FORECAST", policy as "POLICY", team as "--team TEAM", csv as "--csv"
}

// The ways that a run can fail. Each one holds the message for the user.
type Failure = bad_input(Text) | write_failed(Text)

fn read(file: cli.File) -> Text {
  io.read_text(file.path()) catch e { fail Failure.bad_input(e.unquoted()) }
}

fn make_plan(options: Options) -> Plan {
  // A plan is only made from what both files were accepted as.
  claim before Plan.new(planned, followed, _) {
    any read(file) returned text {
      identical(file, options.policy)
        and policy.parse(text) returns parsed
        and identical(parsed, followed)
    }
      and any read(file) returned text {
        identical(file, options.forecast)
          and forecast.parse(text, followed) returns parsed
          and identical(parsed, planned)
      }
  }

  // If a team's file is given, the plan is for what that was accepted as.
  claim before Plan.new(_, followed, named) {
    if options.team is some(given) {
      any read(file) returned text {
        identical(file, given)
          and team.parse(text, followed.shifts) returns parsed
          and named is some(staff)
          and identical(parsed, staff)
      }
    } else {
      named is none
    }
  }

  // The team's promises were accepted too, for that policy and that forecast.
  claim before Plan.new(planned, followed, named) {
    if named is some(staff) { promises.check(staff, followed.shifts, planned) returned _ }
  }

  policy_text = read(options.policy)
  forecast_text = read(options.forecast)
  rules = policy.parse(policy_text) catch e { fail Failure.bad_input("{options.policy}: {e}") }
  half_hours = forecast.parse(forecast_text, rules) catch e {
    fail Failure.bad_input("{options.forecast}: {e}")
  }

  team_file = options.team else return Plan(half_hours, rules)
  team_text = read(team_file)
  people = team.parse(team_text, rules.shifts) catch e {
    fail Failure.bad_input("{team_file}: {e}")
  }

  promises.check(people, rules.shifts, half_hours) catch e {
    fail Failure.bad_input("{team_file}: {e}")
  }

  Plan(half_hours, rules, people)
}

fn run(options: Options) -> u8 {
  claim before print(_) { make_plan returned _ }

  // A shortage always shows in the exit code, and with CSV, its list goes to standard error.
  claim if succeeds {
    any make_plan(_) returned made {
      if made.shortfalls().is_empty() {
        result == 0
      } else {
        result == 1
          and (options.csv is none or any io.print_error(text) returned _ {
            text == report.shortfalls_text(made).trim_end()
          })
      }
    }
  }

  plan = make_plan(options)
  is_short = not plan.shortfalls().is_empty()
  if options.csv is some(sheet) {
    if is_short { io.print_error(report.shortfalls_text(plan).trim_end()) }
    print(report.csv_text(plan, sheet))
  } else {
    print(report.full_text(plan))
  }

  if is_short { 1 } else { 0 }
}

fn print(text: Str) {
  io.write_stdout(text) catch e { fail Failure.write_failed("the output is incomplete: {e}") }
}

// Prints the message on standard error, with any control characters escaped, and returns the code.
fn report_error(exit_code: u8, message: Str) -> u8 {
  io.report(exit_code, "staffing: {system.unquoted_line(message)}")
}

fn main() -> u8 {
  options = cli.read<Options>("staffing", reject_repeats: true) catch e { return cli.report(e) }
  run(options) catch failure {
    match failure {
      :bad_input(message) => report_error(2, message)
      :write_failed(message) => report_error(3, message)
    }
  }
}
