// These tests run the real main on a simulated machine.
import server/scenarios { CommandResult, run_command, start_command, write_file }
import ./clock
import ./samples { person_json, policy_json, shift_named, team_json }

// These need 15, 0 and 3 agents.
pub const sample_forecast = """
  date,time,calls
  2027-01-11,8:00,100
  2027-01-11,8:30,0
  2027-01-11,9:00,10
  """

// A shift for those three half hours, with one break.
pub fn early_with_break(
  name: Str = "Early",
  max_per_day: Int = 20,
  after: Str = "0:30-1:00",
) -> Text {
  """
    \{"name": "{name}", "length": "1:30", "starts": ["8:00"], "max_per_day": {max_per_day},
     "breaks": [\{"minutes": 15, "after": "{after}"}]}
    """
}

pub const sample_policy: Text = policy_json(early_with_break())

// Two shifts that last an hour. Early starts at 8:00, and Hour at any time from 8:00 to 9:00.
pub const early: Text = shift_named("Early")
pub const hour = `{"name": "Hour", "length": "1:00", "starts": ["8:00-9:00"]}`

// Gives both half hours from 8:00 these calls, on each of these days of January 2027.
pub fn mornings(days: [Int], each_calls: Int) -> Text {
  days.map(day => "2027-01-{day},08:00,{each_calls}\n2027-01-{day},08:30,{each_calls}").join("\n")
}

// Runs a scene, in which the file `calls` has the sample forecast, and `shifts` the sample policy.
pub fn with_tool(scene: fn()) {
  scenarios.run(
    main,
    autostart: false,
    files: [("calls", sample_forecast), ("shifts", sample_policy)],
    scene,
  )
}

// Replaces those two files, and runs the command on them.
pub fn run_on(forecast: Str, rules: Str, options: Str = "") -> CommandResult {
  write_file("calls", forecast)
  write_file("shifts", rules)
  run_command("calls shifts {options}".trim())
}

// Runs with the usual policy and team. `rows` are the forecast's, and `kinds` and `people` are in
// JSON.
pub fn run_team(
  rows: Str,
  kinds: Str,
  people: Str,
  options: Str = "",
  in_a_row: Int = 5,
) -> CommandResult {
  write_file("team", team_json(people, in_a_row: in_a_row))
  run_on("date,time,calls\n{rows}\n", policy_json(kinds), "--team team {options}")
}

pub fn refusal(message: Str) -> CommandResult {
  CommandResult { exit_code: 2, stderr: "staffing: {message}\n" }
}

test "it prints the roster and the predicted waits" with scenarios {
  expected = """
    Target: 80% of calls answered within 20 seconds

    Roster
    Date        Start  End    Shift  Agents  Breaks
    2027-01-11  08:00  09:30  Early      15  08:30-08:45

    Predicted waits
    Date        Time   Calls  Needed  Cover  In time %  Give up %  Wait s
    2027-01-11  08:00  100.0      15     15      81.56       7.97     5.9
    2027-01-11  08:30    0.0       0      0
    2027-01-11  09:00   10.0       3     15      99.99       0.00     0.0

    Short half hours: none

    Shifts: 15. Agent hours: 22.5 rostered, 9 needed, 0 short.

    """
  with_tool(() => {
    expect run_command("calls shifts") == CommandResult { stdout: expected }
  })
}

test "it lists every short half hour, and exits with 1" with scenarios {
  ending = """
    2027-01-11  08:00  100.0      15     14      75.05      11.01     8.2
    2027-01-11  08:30    0.0       0     14
    2027-01-11  09:00   10.0       3      0       0.00     100.00

    Short half hours
    Date        Time   Needed  Cover  Short
    2027-01-11  08:00      15     14      1
    2027-01-11  09:00       3      0      3

    Shifts: 14. Agent hours: 21 rostered, 9 needed, 2 short.

    """
  with_tool(() => {
    write_file("tight", policy_json(early_with_break(max_per_day: 14, after: "1:00")))
    outcome = run_command("calls tight")
    expect outcome.exit_code == 1 and outcome.stderr == "" and outcome.stdout.ends_with(ending)
  })
}

test "with CSV, short half hours are still listed, on standard error" with scenarios {
  stdout = """
    Date,Time,Calls,Needed,Cover,In time %,Give up %,Wait s
    2027-01-11,08:00,100.0,15,14,75.05,11.01,8.2
    2027-01-11,08:30,0.0,0,0,,,
    2027-01-11,09:00,10.0,3,14,99.99,0.00,0.0

    """
  stderr = """
    Short half hours
    Date        Time   Needed  Cover  Short
    2027-01-11  08:00      15     14      1

    """
  with_tool(() => {
    write_file("tight", policy_json(early_with_break(max_per_day: 14)))
    expect run_command("calls tight --csv waits") == CommandResult { exit_code: 1, stdout, stderr }
  })
}

const weekday_mornings =
  `{"days": ["mon", "tue", "wed", "thu", "fri"], "from": "8:00", "until": "9:00"}`

test "a forecast that doesn't match the opening hours is refused" with scenarios {
  (rows, message) = each(
    (
      "2027-01-12,08:00,22\n2027-01-12,08:30,38\n2027-01-14,08:00,22\n2027-01-14,08:30,38\n",
      "2027-01-13 08:00 is missing (write 0 if it has no calls)",
    ),
    (
      "2027-01-11,08:00,22\n2027-01-11,08:30,38\n2027-01-12,08:00,22\n",
      "2027-01-12 08:30 is missing (write 0 if it has no calls)",
    ),
    (
      "2027-01-11,08:00,22\n2027-01-11,08:30,38\n2027-01-11,09:00,4\n",
      "2027-01-11 09:00 has calls, but the line is closed",
    ),
  )

  rules = policy_json(early, open: weekday_mornings)
  with_tool(() => {
    expect run_on("date,time,calls\n{rows}", rules) == refusal("calls: {message}")
  })
}

test "a closed half hour needs no row, and is printed if it has one with no calls" with scenarios {
  forecast = """
    date,time,calls
    2027-01-15,08:00,22
    2027-01-15,08:30,38
    2027-01-15,23:30,22
    2027-01-18,08:00,38
    2027-01-18,08:30,61
    2027-01-18,09:00,0

    """
  rules = policy_json(
    early + `, {"name": "Late", "length": "0:30", "starts": ["23:30"]}`,
    open: weekday_mornings + `, {"days": ["fri"], "from": "23:30", "until": "24:00"}`,
  )
  expected = """
    Target: 80% of calls answered within 20 seconds

    Roster
    Date        Start  End    Shift  Agents  Breaks
    2027-01-15  08:00  09:00  Early       7
    2027-01-15  23:30  00:00  Late        5
    2027-01-18  08:00  09:00  Early      10

    Predicted waits
    Date        Time   Calls  Needed  Cover  In time %  Give up %  Wait s
    2027-01-15  08:00   22.0       5      7      98.12       0.90     0.6
    2027-01-15  08:30   38.0       7      7      84.62       7.67     4.9
    2027-01-15  23:30   22.0       5      5      88.32       6.27     3.6
    2027-01-18  08:00   38.0       7     10      98.11       0.84     0.6
    2027-01-18  08:30   61.0      10     10      82.90       7.93     5.5
    2027-01-18  09:00    0.0       0      0

    Short half hours: none

    Shifts: 22. Agent hours: 19.5 rostered, 17 needed, 0 short.

    """
  with_tool(() => {
    expect run_on(forecast, rules) == CommandResult { stdout: expected }
  })
}

test "an ordinary export is accepted" with scenarios {
  forecast = """
    date,time,calls,handle_seconds,patience_seconds
    2027-01-11,08:00:00,0,0,0
    2027-01-11,8:30:00,22,300,
    ,,,,
    2027-01-13,08:00:00,38,,60
    ,,,,

    """
  expected = """
    Target: 80% of calls answered within 20 seconds

    Roster
    Date        Start  End    Shift  Agents  Breaks
    2027-01-11  08:00  09:00  Early       6
    2027-01-13  08:00  09:00  Early       7

    Predicted waits
    Date        Time   Calls  Needed  Cover  In time %  Give up %  Wait s
    2027-01-11  08:00    0.0       0      6
    2027-01-11  08:30   22.0       6      6      89.22       5.86     3.3
    2027-01-13  08:00   38.0       7      7      85.98       8.57     3.3

    Short half hours: none

    Shifts: 13. Agent hours: 13 rostered, 6.5 needed, 0 short.

    """
  with_tool(() => {
    expect run_on(forecast, policy_json(early)) == CommandResult { stdout: expected }
  })
}

test "a mistake below a blank row has the file's own line number" with scenarios {
  forecast = "date,time,calls,handle_seconds\n2027-01-11,08:00,0,0\n,,,\n2027-01-11,08:30,22,0\n"
  with_tool(() => {
    expect run_on(forecast, policy_json(early))
      == refusal("calls: handle_seconds: must be from 1 to 86400, on line 4")
  })
}

test "output that's lost is reported" with scenarios {
  with_tool(() => {
    process = start_command("calls shifts")
    process.close_output()
    expect process.wait_for_exit(1m) == 3
  })
}

test "with no team, a small line isn't given long shifts where short ones would do" with scenarios {
  rows = List.filled_by(16, slot => "2027-01-11,{clock.time_of(30 * (16 + slot))},4\n").join("")
  kinds = `
    {"name": "Full", "length": "8:30", "starts": ["8:00"],
     "breaks": [{"minutes": 15, "after": "1:30-2:30"}, {"minutes": 30, "after": "4:00"},
                {"minutes": 15, "after": "6:00-7:00"}]},
    {"name": "Part", "length": "4:00", "starts": ["8:00-12:00"], "max_per_day": 3}
    `
  stdout = """
    Date,Start,End,Shift,Agents,Breaks
    2027-01-11,08:00,16:30,Full,1,10:30-10:45 12:00-12:30 14:00-14:15
    2027-01-11,08:00,12:00,Part,1,
    2027-01-11,10:30,14:30,Part,1,
    2027-01-11,12:00,16:00,Part,1,

    """
  with_tool(() => {
    expect run_on("date,time,calls\n{rows}", policy_json(kinds), "--csv roster")
      == CommandResult { stdout }
  })
}
