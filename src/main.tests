// Samples and helpers for the tests in end_to_end/, which run the real main on a simulated machine.
import server/scenarios { CommandResult, run_command, write_file }
import ./samples { policy_json, shift_named, team_json }

// These need 15, 0 and 3 agents.
pub const sample_forecast = """
  date,time,calls
  2027-01-11,8:00,100
  2027-01-11,8:30,0
  2027-01-11,9:00,10
  """

// A shift for those three half hours, with one break.
pub fn early_with_break(
  name: Str = "Early",
  max_per_day: Int = 20,
  after: Str = "0:30-1:00",
) -> Text {
  """
    \{"name": "{name}", "length": "1:30", "starts": ["8:00"], "max_per_day": {max_per_day},
     "breaks": [\{"minutes": 15, "after": "{after}"}]}
    """
}

pub const sample_policy: Text = policy_json(early_with_break())

// Two shifts that last an hour. Early starts at 8:00, and Hour at any time from 8:00 to 9:00.
pub const early: Text = shift_named("Early")
pub const hour = `{"name": "Hour", "length": "1:00", "starts": ["8:00-9:00"]}`

// Gives both half hours from 8:00 these calls, on each of these days of January 2027.
pub fn mornings(days: [Int], each_calls: Int) -> Text {
  days.map(day => "2027-01-{day},08:00,{each_calls}\n2027-01-{day},08:30,{each_calls}").join("\n")
}

// Runs a scene, in which the file `calls` has the sample forecast, and `shifts` the sample policy.
pub fn with_tool(scene: fn()) {
  scenarios.run(
    main,
    autostart: false,
    files: [("calls", sample_forecast), ("shifts", sample_policy)],
    scene,
  )
}

// Replaces those two files, and runs the command on them.
pub fn run_on(forecast: Str, rules: Str, options: Str = "") -> CommandResult {
  write_file("calls", forecast)
  write_file("shifts", rules)
  run_command("calls shifts {options}".trim())
}

// Runs with the usual policy and team. `rows` are the forecast's, and `kinds` and `people` are in
// JSON.
pub fn run_team(
  rows: Str,
  kinds: Str,
  people: Str,
  options: Str = "",
  in_a_row: Int = 5,
) -> CommandResult {
  write_file("team", team_json(people, in_a_row: in_a_row))
  run_on("date,time,calls\n{rows}\n", policy_json(kinds), "--team team {options}")
}

pub fn refusal(message: Str) -> CommandResult {
  CommandResult { exit_code: 2, stderr: "staffing: {message}\n" }
}
