// Reading a forecast, and checking it against the opening hours.
import server/scenarios { CommandResult }
import /src/main { early, refusal, run_on, with_tool }
import /src/samples { policy_json }

test "an ordinary export is accepted" with scenarios {
  forecast = """
    date,time,calls,handle_seconds,patience_seconds
    2027-01-11,08:00:00,0,0,0
    2027-01-11,8:30:00,22,300,
    ,,,,
    2027-01-13,08:00:00,38,,60
    ,,,,

    """
  expected = """
    Target: 80% of calls answered within 20 seconds

    Roster
    Date        Start  End    Shift  Agents  Breaks
    2027-01-11  08:00  09:00  Early       6
    2027-01-13  08:00  09:00  Early       7

    Predicted waits
    Date        Time   Calls  Needed  Cover  In time %  Give up %  Wait s
    2027-01-11  08:00    0.0       0      6
    2027-01-11  08:30   22.0       6      6      89.22       5.86     3.3
    2027-01-13  08:00   38.0       7      7      85.98       8.57     3.3

    Short half hours: none

    Shifts: 13. Agent hours: 13 rostered, 6.5 needed, 0 short.

    """
  with_tool(() => {
    expect run_on(forecast, policy_json(early)) == CommandResult { stdout: expected }
  })
}

test "a mistake below a blank row has the file's own line number" with scenarios {
  forecast = "date,time,calls,handle_seconds\n2027-01-11,08:00,0,0\n,,,\n2027-01-11,08:30,22,0\n"
  with_tool(() => {
    expect run_on(forecast, policy_json(early))
      == refusal("calls: handle_seconds: must be from 1 to 86400, on line 4")
  })
}

const weekday_mornings =
  `{"days": ["mon", "tue", "wed", "thu", "fri"], "from": "8:00", "until": "9:00"}`

test "a forecast that doesn't match the opening hours is refused" with scenarios {
  (rows, message) = each(
    (
      "2027-01-12,08:00,22\n2027-01-12,08:30,38\n2027-01-14,08:00,22\n2027-01-14,08:30,38\n",
      "2027-01-13 08:00 is missing (write 0 if it has no calls)",
    ),
    (
      "2027-01-11,08:00,22\n2027-01-11,08:30,38\n2027-01-12,08:00,22\n",
      "2027-01-12 08:30 is missing (write 0 if it has no calls)",
    ),
    (
      "2027-01-11,08:00,22\n2027-01-11,08:30,38\n2027-01-11,09:00,4\n",
      "2027-01-11 09:00 has calls, but the line is closed",
    ),
  )

  rules = policy_json(early, open: weekday_mornings)
  with_tool(() => {
    expect run_on("date,time,calls\n{rows}", rules) == refusal("calls: {message}")
  })
}

test "a closed half hour needs no row, and is printed if it has one with no calls" with scenarios {
  forecast = """
    date,time,calls
    2027-01-15,08:00,22
    2027-01-15,08:30,38
    2027-01-15,23:30,22
    2027-01-18,08:00,38
    2027-01-18,08:30,61
    2027-01-18,09:00,0

    """
  rules = policy_json(
    early + `, {"name": "Late", "length": "0:30", "starts": ["23:30"]}`,
    open: weekday_mornings + `, {"days": ["fri"], "from": "23:30", "until": "24:00"}`,
  )
  expected = """
    Target: 80% of calls answered within 20 seconds

    Roster
    Date        Start  End    Shift  Agents  Breaks
    2027-01-15  08:00  09:00  Early       7
    2027-01-15  23:30  00:00  Late        5
    2027-01-18  08:00  09:00  Early      10

    Predicted waits
    Date        Time   Calls  Needed  Cover  In time %  Give up %  Wait s
    2027-01-15  08:00   22.0       5      7      98.12       0.90     0.6
    2027-01-15  08:30   38.0       7      7      84.62       7.67     4.9
    2027-01-15  23:30   22.0       5      5      88.32       6.27     3.6
    2027-01-18  08:00   38.0       7     10      98.11       0.84     0.6
    2027-01-18  08:30   61.0      10     10      82.90       7.93     5.5
    2027-01-18  09:00    0.0       0      0

    Short half hours: none

    Shifts: 22. Agent hours: 19.5 rostered, 17 needed, 0 short.

    """
  with_tool(() => {
    expect run_on(forecast, rules) == CommandResult { stdout: expected }
  })
}
