// Rosters for a team: its tables, its limits, and how work is shared.
import server/scenarios { CommandResult }
import /src/main { early, mornings, run_team, with_tool }

test "with a team, the roster is followed by who works it, and their hours" with scenarios {
  rows = mornings([11, 12], 1) + "\n2027-01-11,09:00,1\n2027-01-12,09:00,1"
  kinds = `
    {"name": "Long", "length": "1:30", "starts": ["8:00"], "breaks": [{"minutes": 15, "after": "0:30"}]},
    {"name": "Short", "length": "0:30", "starts": ["8:30"]}
    `
  people = `
    {"name": "B", "max_hours": 37.5, "shifts": ["Long"]},
    {"name": "A", "max_hours": 20, "shifts": ["Short"], "away": ["2027-01-12"]},
    {"name": "C", "max_hours": 8, "days": ["sat"]}
    `
  stdout = """
    Target: 80% of calls answered within 20 seconds

    Roster
    Date        Start  End    Shift  Agents  Breaks
    2027-01-11  08:00  09:30  Long        1  08:30-08:45
    2027-01-11  08:30  09:00  Short       1
    2027-01-12  08:00  09:30  Long        1  08:30-08:45

    People
    Name  Date        Start  End    Shift  Breaks
    B     2027-01-11  08:00  09:30  Long   08:30-08:45
    B     2027-01-12  08:00  09:30  Long   08:30-08:45
    A     2027-01-11  08:30  09:00  Short

    Hours
    Name  Week        Shifts  Hours  Limit
    B     2027-01-11       2      3   37.5
    A     2027-01-11       1    0.5     20
    C     2027-01-11       0      0      8

    Predicted waits
    Date        Time   Calls  Needed  Cover  In time %  Give up %  Wait s
    2027-01-11  08:00    1.0       1      1      88.69       8.89     2.4
    2027-01-11  08:30    1.0       1      1      88.69       8.89     2.4
    2027-01-11  09:00    1.0       1      1      88.69       8.89     2.4
    2027-01-12  08:00    1.0       1      1      88.69       8.89     2.4
    2027-01-12  08:30    1.0       1      0       0.00     100.00
    2027-01-12  09:00    1.0       1      1      88.69       8.89     2.4

    Short half hours
    Date        Time   Needed  Cover  Short
    2027-01-12  08:30       1      0      1

    Shifts: 3. Agent hours: 3.5 rostered, 3 needed, 0.5 short.

    """
  with_tool(() => {
    expect run_team(rows, kinds, people) == CommandResult { exit_code: 1, stdout }
  })
}

test "a team's tables are there even when nobody works" with scenarios {
  person = `{"name": "A", "max_hours": 0.5}`
  rows = mornings([11], 1)
  with_tool(() => {
    expect run_team(rows, early, person).stdout
      .contains("\nRoster: none\n\nPeople: none\n\nHours: none\n\nPredicted")
    expect run_team(rows, early, person, "--csv people").stdout
      == "Name,Date,Start,End,Shift,Breaks\n"
    expect run_team(rows, early, person, "--csv hours").stdout == "Name,Week,Shifts,Hours,Limit\n"
  })
}

test "everyone has a row for each week in which anyone starts a shift" with scenarios {
  rows = "2027-01-25,08:00,1\n2027-01-11,00:00,1\n2027-01-18,08:00,0\n0000-01-01,08:00,1"
  kinds = early + `, {"name": "Night", "length": "2:30", "starts": ["23:00"]}`
  people = `{"name": "A", "max_hours": 3, "days": ["mon"]}, {"name": "B", "max_hours": 9.5, "days": ["sat", "sun"]}`
  with_tool(() => {
    expect run_team(rows, kinds, people, "--csv hours").stdout.replace(`"`, "").replace("'", "")
      == """
        Name,Week,Shifts,Hours,Limit
        A,-0001-12-27,0,0,3
        A,2027-01-04,0,0,3
        A,2027-01-25,1,1,3
        B,-0001-12-27,1,1,9.5
        B,2027-01-04,1,2.5,9.5
        B,2027-01-25,0,0,9.5

        """
  })
}

test "a start is moved so that its person can rest" with scenarios {
  rows = "2027-01-11,22:00,1\n2027-01-11,22:30,1\n2027-01-12,09:30,1\n2027-01-12,10:00,1"
  kinds = `
    {"name": "Late", "length": "1:00", "starts": ["22:00"]},
    {"name": "Early", "length": "1:00", "starts": ["9:30-10:00"]}
    `
  with_tool(() => {
    outcome = run_team(rows, kinds, `{"name": "A", "max_hours": 40}`, "--csv roster")
    expect outcome.exit_code == 1 and outcome.stdout == """
      Date,Start,End,Shift,Agents,Breaks
      2027-01-11,22:00,23:00,Late,1,
      2027-01-12,10:00,11:00,Early,1,

      """
  })
}

test "a shift may end at the midnight that begins a date away" with scenarios {
  rows = "2027-01-11,23:00,4\n2027-01-11,23:30,4\n2027-01-12,00:00,1\n2027-01-12,00:30,1"
  kinds = `
    {"name": "Night", "length": "2:00", "starts": ["23:00"]},
    {"name": "Evening", "length": "1:00", "starts": ["23:00"]}
    `
  people = `{"name": "A", "max_hours": 40, "away": ["2027-01-12"]}, {"name": "B", "max_hours": 40}`
  stdout = """
    Name,Date,Start,End,Shift,Breaks
    A,2027-01-11,23:00,00:00,Evening,
    B,2027-01-11,23:00,01:00,Night,

    """
  with_tool(() => {
    expect run_team(rows, kinds, people, "--csv people") == CommandResult { stdout }
  })
}

test "work is shared by people's limits" with scenarios {
  people = `{"name": "A", "max_hours": 20}, {"name": "B", "max_hours": 10}`
  stdout = "Name,Week,Shifts,Hours,Limit\nA,2027-01-11,2,2,20\nB,2027-01-11,1,1,10\n"
  with_tool(() => {
    expect run_team(mornings([11, 12, 13], 1), early, people, "--csv hours")
      == CommandResult { stdout }
  })
}

test "a week's hours go where they help most, and start again on Monday" with scenarios {
  rows = "2027-01-16,08:00,1\n2027-01-16,08:30,0\n" + mornings([17, 18], 1)
  with_tool(() => {
    outcome = run_team(rows, early, `{"name": "A", "max_hours": 1.5}`, "--csv people")
    expect outcome.exit_code == 1 and outcome.stdout == """
      Name,Date,Start,End,Shift,Breaks
      A,2027-01-17,08:00,09:00,Early,
      A,2027-01-18,08:00,09:00,Early,

      """
  })
}

test "the day off that ends a run of days is the quietest" with scenarios {
  rows = mornings([16, 17, 19], 1) + "\n2027-01-18,08:00,1\n2027-01-18,08:30,0"
  with_tool(() => {
    outcome = run_team(rows, early, `{"name": "A", "max_hours": 40}`, "--csv waits", in_a_row: 2)
    expect outcome.exit_code == 1 and outcome.stdout == """
      Date,Time,Calls,Needed,Cover,In time %,Give up %,Wait s
      2027-01-16,08:00,1.0,1,1,88.69,8.89,2.4
      2027-01-16,08:30,1.0,1,1,88.69,8.89,2.4
      2027-01-17,08:00,1.0,1,1,88.69,8.89,2.4
      2027-01-17,08:30,1.0,1,1,88.69,8.89,2.4
      2027-01-18,08:00,1.0,1,0,0.00,100.00,
      2027-01-18,08:30,0.0,0,0,,,
      2027-01-19,08:00,1.0,1,1,88.69,8.89,2.4
      2027-01-19,08:30,1.0,1,1,88.69,8.89,2.4

      """
  })
}

test "a team's shortage is spread over the days" with scenarios {
  people = `{"name": "A", "max_hours": 1}, {"name": "B", "max_hours": 1, "days": ["mon"]}`
  with_tool(() => {
    outcome = run_team(mornings([11, 12], 4), early, people, "--csv people")
    expect outcome.exit_code == 1 and outcome.stdout == """
      Name,Date,Start,End,Shift,Breaks
      A,2027-01-12,08:00,09:00,Early,
      B,2027-01-11,08:00,09:00,Early,

      """
  })
}
