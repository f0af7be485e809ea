// What a run with no team prints, and its exit code.
import server/scenarios { CommandResult, run_command, start_command, write_file }
import /src/clock
import /src/main { early_with_break, run_on, with_tool }
import /src/samples { policy_json }

test "it prints the roster and the predicted waits" with scenarios {
  expected = """
    Target: 80% of calls answered within 20 seconds

    Roster
    Date        Start  End    Shift  Agents  Breaks
    2027-01-11  08:00  09:30  Early      15  08:30-08:45

    Predicted waits
    Date        Time   Calls  Needed  Cover  In time %  Give up %  Wait s
    2027-01-11  08:00  100.0      15     15      81.56       7.97     5.9
    2027-01-11  08:30    0.0       0      0
    2027-01-11  09:00   10.0       3     15      99.99       0.00     0.0

    Short half hours: none

    Shifts: 15. Agent hours: 22.5 rostered, 9 needed, 0 short.

    """
  with_tool(() => {
    expect run_command("calls shifts") == CommandResult { stdout: expected }
  })
}

test "it lists every short half hour, and exits with 1" with scenarios {
  ending = """
    2027-01-11  08:00  100.0      15     14      75.05      11.01     8.2
    2027-01-11  08:30    0.0       0     14
    2027-01-11  09:00   10.0       3      0       0.00     100.00

    Short half hours
    Date        Time   Needed  Cover  Short
    2027-01-11  08:00      15     14      1
    2027-01-11  09:00       3      0      3

    Shifts: 14. Agent hours: 21 rostered, 9 needed, 2 short.

    """
  with_tool(() => {
    write_file("tight", policy_json(early_with_break(max_per_day: 14, after: "1:00")))
    outcome = run_command("calls tight")
    expect outcome.exit_code == 1 and outcome.stderr == "" and outcome.stdout.ends_with(ending)
  })
}

test "with CSV, short half hours are still listed, on standard error" with scenarios {
  stdout = """
    Date,Time,Calls,Needed,Cover,In time %,Give up %,Wait s
    2027-01-11,08:00,100.0,15,14,75.05,11.01,8.2
    2027-01-11,08:30,0.0,0,0,,,
    2027-01-11,09:00,10.0,3,14,99.99,0.00,0.0

    """
  stderr = """
    Short half hours
    Date        Time   Needed  Cover  Short
    2027-01-11  08:00      15     14      1

    """
  with_tool(() => {
    write_file("tight", policy_json(early_with_break(max_per_day: 14)))
    expect run_command("calls tight --csv waits") == CommandResult { exit_code: 1, stdout, stderr }
  })
}

test "a break of 45 minutes leaves two half hours short" with scenarios {
  forecast = """
    date,time,calls
    2027-01-11,08:00,1
    2027-01-11,08:30,1
    2027-01-11,09:00,1
    2027-01-11,09:30,1
    """
  shift = `
    {"name": "Day", "length": "2:00", "starts": ["8:00"], "max_per_day": 1,
     "breaks": [{"minutes": 45, "after": "0:30"}]}
    `
  stdout = """
    Date,Time,Calls,Needed,Cover,In time %,Give up %,Wait s
    2027-01-11,08:00,1.0,1,1,88.69,8.89,2.4
    2027-01-11,08:30,1.0,1,0,0.00,100.00,
    2027-01-11,09:00,1.0,1,0,0.00,100.00,
    2027-01-11,09:30,1.0,1,1,88.69,8.89,2.4

    """
  stderr = """
    Short half hours
    Date        Time   Needed  Cover  Short
    2027-01-11  08:30       1      0      1
    2027-01-11  09:00       1      0      1

    """
  with_tool(() => {
    expect run_on(forecast, policy_json(shift), "--csv waits")
      == CommandResult { exit_code: 1, stdout, stderr }
  })
}

test "a night shift before the forecast is listed on the date that it starts" with scenarios {
  forecast = "date,time,calls\n2027-01-11,00:00,4\n2027-01-11,00:30,1\n"
  kinds = `
    {"name": "Night", "length": "2:00", "starts": ["23:00"], "days": ["sun"], "max_per_day": 1},
    {"name": "Early", "length": "0:30", "starts": ["0:00"]}
    `
  stdout = """
    Target: 80% of calls answered within 20 seconds

    Roster
    Date        Start  End    Shift  Agents  Breaks
    2027-01-10  23:00  01:00  Night       1
    2027-01-11  00:00  00:30  Early       1

    Predicted waits
    Date        Time   Calls  Needed  Cover  In time %  Give up %  Wait s
    2027-01-11  00:00    4.0       2      2      91.74       5.56     2.2
    2027-01-11  00:30    1.0       1      1      88.69       8.89     2.4

    Short half hours: none

    Shifts: 2. Agent hours: 2.5 rostered, 1.5 needed, 0 short.

    """
  with_tool(() => {
    expect run_on(forecast, policy_json(kinds)) == CommandResult { stdout }
  })
}

test "output that's lost is reported" with scenarios {
  with_tool(() => {
    process = start_command("calls shifts")
    process.close_output()
    expect process.wait_for_exit(1m) == 3
  })
}

test "with no team, a small line isn't given long shifts where short ones would do" with scenarios {
  rows = List.filled_by(16, slot => "2027-01-11,{clock.time_of(30 * (16 + slot))},4\n").join("")
  kinds = `
    {"name": "Full", "length": "8:30", "starts": ["8:00"],
     "breaks": [{"minutes": 15, "after": "1:30-2:30"}, {"minutes": 30, "after": "4:00"},
                {"minutes": 15, "after": "6:00-7:00"}]},
    {"name": "Part", "length": "4:00", "starts": ["8:00-12:00"], "max_per_day": 3}
    `
  stdout = """
    Date,Start,End,Shift,Agents,Breaks
    2027-01-11,08:00,16:30,Full,1,10:30-10:45 12:00-12:30 14:00-14:15
    2027-01-11,08:00,12:00,Part,1,
    2027-01-11,10:30,14:30,Part,1,
    2027-01-11,12:00,16:00,Part,1,

    """
  with_tool(() => {
    expect run_on("date,time,calls\n{rows}", policy_json(kinds), "--csv roster")
      == CommandResult { stdout }
  })
}
