// Shifts that are promised, in the forecast or before it.
import server/scenarios { CommandResult }
import /src/main { hour, mornings, refusal, run_team, with_tool }
import /src/samples { person_json }

test "a promised shift isn't handed over to share the work" with scenarios {
  people = `{"name": "A", "max_hours": 40}, ` + person_json("B", `"max_hours": 8`, ["11 Hour 8:00"])
  stdout = """
    Target: 80% of calls answered within 20 seconds

    Roster
    Date        Start  End    Shift  Agents  Breaks
    2027-01-11  08:00  09:00  Hour        1

    People
    Name  Date        Start  End    Shift  Breaks
    B     2027-01-11  08:00  09:00  Hour

    Hours
    Name  Week        Shifts  Hours  Limit
    A     2027-01-11       0      0     40
    B     2027-01-11       1      1      8

    Predicted waits
    Date        Time   Calls  Needed  Cover  In time %  Give up %  Wait s
    2027-01-11  08:00    1.0       1      1      88.69       8.89     2.4
    2027-01-11  08:30    1.0       1      1      88.69       8.89     2.4

    Short half hours: none

    Shifts: 1. Agent hours: 1 rostered, 1 needed, 0 short.

    """
  with_tool(() => {
    expect run_team(mornings([11], 1), hour, people) == CommandResult { stdout }
  })
}

test "the rest of the roster is fitted around a promised shift" with scenarios {
  rows = mornings([11], 1) + "\n2027-01-11,09:00,1\n2027-01-11,09:30,1"
  people = person_json("A", `"max_hours": 40`, ["11 Hour 9:00"])
    + `, {"name": "B", "max_hours": 40, "promised": []}`
  stdout = """
    Name,Date,Start,End,Shift,Breaks
    A,2027-01-11,09:00,10:00,Hour,
    B,2027-01-11,08:00,09:00,Hour,

    """
  with_tool(() => {
    expect run_team(rows, hour, people, "--csv people") == CommandResult { stdout }
  })
}

test "a promised start stays though another would cover more" with scenarios {
  rows = mornings([11], 1) + "\n2027-01-11,09:00,0"
  person = person_json("A", `"max_hours": 40`, ["11 Hour 8:30"])
  stdout = """
    Target: 80% of calls answered within 20 seconds

    Roster
    Date        Start  End    Shift  Agents  Breaks
    2027-01-11  08:30  09:30  Hour        1

    People
    Name  Date        Start  End    Shift  Breaks
    A     2027-01-11  08:30  09:30  Hour

    Hours
    Name  Week        Shifts  Hours  Limit
    A     2027-01-11       1      1     40

    Predicted waits
    Date        Time   Calls  Needed  Cover  In time %  Give up %  Wait s
    2027-01-11  08:00    1.0       1      0       0.00     100.00
    2027-01-11  08:30    1.0       1      1      88.69       8.89     2.4
    2027-01-11  09:00    0.0       0      1

    Short half hours
    Date        Time   Needed  Cover  Short
    2027-01-11  08:00       1      0      1

    Shifts: 1. Agent hours: 1 rostered, 1 needed, 0.5 short.

    """
  with_tool(() => {
    expect run_team(rows, hour, person) == CommandResult { exit_code: 1, stdout }
  })
}

test "a promised shift's breaks are placed for the need" with scenarios {
  rows = mornings([11], 1)
    + "\n2027-01-11,09:00,0\n2027-01-11,09:30,1"
    + "\n2027-01-12,08:00,1\n2027-01-12,08:30,0\n2027-01-12,09:00,1\n2027-01-12,09:30,1"
  long = `{"name": "Long", "length": "2:00", "starts": ["8:00"], "breaks": [{"minutes": 30, "after": "0:30-1:00"}]}`
  people = `{"name": "A", "max_hours": 40}, `
    + person_json("B", `"max_hours": 20`, ["12 Long 8:00", "11 Long 08:00"])
  stdout = """
    Name,Date,Start,End,Shift,Breaks
    B,2027-01-11,08:00,10:00,Long,09:00-09:30
    B,2027-01-12,08:00,10:00,Long,08:30-09:00

    """
  with_tool(() => {
    expect run_team(rows, long, people, "--csv people") == CommandResult { stdout }
  })
}

test "a promised shift stays on a date that has no calls, or no rows" with scenarios {
  rows = mornings([11], 1) + "\n" + mornings([13], 0)
  people = person_json("A", `"max_hours": 40`, ["10 Hour 9:00"])
    + ", "
    + person_json("B", `"max_hours": 20`, ["12 Hour 8:30", "13 Hour 8:00"])
  stdout = """
    Target: 80% of calls answered within 20 seconds

    Roster
    Date        Start  End    Shift  Agents  Breaks
    2027-01-10  09:00  10:00  Hour        1
    2027-01-11  08:00  09:00  Hour        1
    2027-01-12  08:30  09:30  Hour        1
    2027-01-13  08:00  09:00  Hour        1

    People
    Name  Date        Start  End    Shift  Breaks
    A     2027-01-10  09:00  10:00  Hour
    A     2027-01-11  08:00  09:00  Hour
    B     2027-01-12  08:30  09:30  Hour
    B     2027-01-13  08:00  09:00  Hour

    Hours
    Name  Week        Shifts  Hours  Limit
    A     2027-01-04       1      1     40
    A     2027-01-11       1      1     40
    B     2027-01-04       0      0     20
    B     2027-01-11       2      2     20

    Predicted waits
    Date        Time   Calls  Needed  Cover  In time %  Give up %  Wait s
    2027-01-11  08:00    1.0       1      1      88.69       8.89     2.4
    2027-01-11  08:30    1.0       1      1      88.69       8.89     2.4
    2027-01-13  08:00    0.0       0      1
    2027-01-13  08:30    0.0       0      1

    Short half hours: none

    Shifts: 4. Agent hours: 4 rostered, 1 needed, 0 short.

    """
  with_tool(() => {
    expect run_team(rows, hour, people) == CommandResult { stdout }
  })
}

test "a shift that's promised far from any row still counts toward its person's limits"
    with scenarios {
  (hours, in_a_row) = each((3, 5), (40, 3))
  person =
    person_json("A", "\"max_hours\": {hours}", ["13 Hour 8:00", "14 Hour 8:00", "15 Hour 8:00"])
  stdout = """
    Name,Date,Start,End,Shift,Breaks
    A,2027-01-13,08:00,09:00,Hour,
    A,2027-01-14,08:00,09:00,Hour,
    A,2027-01-15,08:00,09:00,Hour,
    A,2027-01-18,08:00,09:00,Hour,

    """
  with_tool(() => {
    outcome = run_team(mornings([12, 16, 18], 1), hour, person, "--csv people", in_a_row)
    expect outcome.exit_code == 1 and outcome.stdout == stdout
  })
}

test "a night that's promised before the forecast covers its first morning" with scenarios {
  rows = "2027-01-11,00:00,4\n2027-01-11,00:30,1"
  kinds = `
    {"name": "Night", "length": "2:00", "starts": ["23:00"]},
    {"name": "Early", "length": "0:30", "starts": ["0:00"]}
    `
  people =
    `{"name": "A", "max_hours": 40}, ` + person_json("B", `"max_hours": 8`, ["10 Night 23:00"])
  stdout = """
    Name,Date,Start,End,Shift,Breaks
    A,2027-01-11,00:00,00:30,Early,
    B,2027-01-10,23:00,01:00,Night,

    """
  with_tool(() => {
    expect run_team(rows, kinds, people, "--csv people") == CommandResult { stdout }
  })
}

test "shifts worked earlier in the week count toward the week's hours" with scenarios {
  rows = "2027-01-13,09:00,1\n2027-01-13,09:30,1\n2027-01-14,09:00,1\n2027-01-14,09:30,0"
  day = `{"name": "Day", "length": "8:00", "starts": ["9:00"]}`
  ann = person_json("Ann", `"max_hours": 24`, ["11 Day 9:00", "12 Day 9:00"])
  stdout = """
    Target: 80% of calls answered within 20 seconds

    Roster
    Date        Start  End    Shift  Agents  Breaks
    2027-01-11  09:00  17:00  Day         1
    2027-01-12  09:00  17:00  Day         1
    2027-01-13  09:00  17:00  Day         1

    People
    Name  Date        Start  End    Shift  Breaks
    Ann   2027-01-11  09:00  17:00  Day
    Ann   2027-01-12  09:00  17:00  Day
    Ann   2027-01-13  09:00  17:00  Day

    Hours
    Name  Week        Shifts  Hours  Limit
    Ann   2027-01-11       3     24     24

    Predicted waits
    Date        Time   Calls  Needed  Cover  In time %  Give up %  Wait s
    2027-01-13  09:00    1.0       1      1      88.69       8.89     2.4
    2027-01-13  09:30    1.0       1      1      88.69       8.89     2.4
    2027-01-14  09:00    1.0       1      0       0.00     100.00
    2027-01-14  09:30    0.0       0      0

    Short half hours
    Date        Time   Needed  Cover  Short
    2027-01-14  09:00       1      0      1

    Shifts: 3. Agent hours: 24 rostered, 1.5 needed, 0.5 short.

    """
  with_tool(() => {
    expect run_team(rows, day, ann) == CommandResult { exit_code: 1, stdout }
  })
}

test "rest after a shift before the forecast carries into it" with scenarios {
  rows = mornings([11], 1) + "\n2027-01-11,09:00,1\n2027-01-11,09:30,1"
  kinds = `
    {"name": "Late", "length": "1:00", "starts": ["21:00"]},
    {"name": "Day", "length": "1:00", "starts": ["8:00", "9:00"]}
    `
  people =
    person_json("Ann", `"max_hours": 40`, ["10 Late 21:00"]) + `, {"name": "Bo", "max_hours": 40}`
  stdout = """
    Name,Date,Start,End,Shift,Breaks
    Ann,2027-01-10,21:00,22:00,Late,
    Ann,2027-01-11,09:00,10:00,Day,
    Bo,2027-01-11,08:00,09:00,Day,

    """
  with_tool(() => {
    expect run_team(rows, kinds, people, "--csv people") == CommandResult { stdout }
  })
}

test "days in a row before the forecast carry into it" with scenarios {
  people = person_json("A", `"max_hours": 40`, ["08 Hour 8:00", "09 Hour 8:00", "10 Hour 8:00"])
    + `, {"name": "B", "max_hours": 1}`
  stdout = """
    Name,Date,Start,End,Shift,Breaks
    A,2027-01-08,08:00,09:00,Hour,
    A,2027-01-09,08:00,09:00,Hour,
    A,2027-01-10,08:00,09:00,Hour,
    B,2027-01-11,08:00,09:00,Hour,

    """
  with_tool(() => {
    expect run_team(mornings([11], 1), hour, people, "--csv people", in_a_row: 3)
      == CommandResult { stdout }
  })
}

test "a promise may be 28 days before the forecast, and no more" with scenarios {
  in_range = person_json("A", `"max_hours": 40`, ["2026-12-14 Hour 8:00"])
  too_early = person_json("A", `"max_hours": 40`, ["2026-12-14 Hour 8:00", "2026-12-13 Hour 8:00"])
  stdout = "Name,Week,Shifts,Hours,Limit\nA,2026-12-14,1,1,40\nA,2027-01-11,1,1,40\n"
  why = "its date must be from 28 days before 2027-01-11 to 2027-01-11"
  rows = mornings([11], 1)
  with_tool(() => {
    expect run_team(rows, hour, in_range, "--csv hours") == CommandResult { stdout }
    expect run_team(rows, hour, too_early) == refusal(`team: "people[0].promised[1]": ` + why)
  })
}

test "a mistake in a promise names its file and its entry" with scenarios {
  too_late = `{"name": "A", "max_hours": 40}, `
    + person_json("B", `"max_hours": 40`, ["11 Hour 8:00", "12 Hour 8:00"])
  unknown = person_json("A", `"max_hours": 40`, ["11 Late 8:00"])
  on_leave = person_json("A", `"max_hours": 40, "away": ["2027-01-11"]`, ["11 Hour 8:00"])
  (people, message) = each(
    (
      too_late,
      `"people[1].promised[1]": its date must be from 28 days before 2027-01-11 to 2027-01-11`,
    ),
    (unknown, `"people[0].promised[0]": the policy has no shift named "Late"`),
    (on_leave, `"people[0].promised[0]": some of it falls on a date that the person is away`),
  )

  with_tool(() => {
    expect run_team(mornings([11], 1), hour, people) == refusal("team: {message}")
  })
}

test "a promised night that ends on a date away is refused" with scenarios {
  kinds = hour + `, {"name": "Night", "length": "2:00", "starts": ["23:00"]}`
  ann = person_json("Ann", `"max_hours": 40, "away": ["2027-01-11"]`, ["10 Night 23:00"])
  with_tool(() => {
    expect run_team(mornings([11], 1), kinds, ann) == refusal(
      `team: "people[0].promised[0]": some of it falls on a date that the person is away`
    )
  })
}
