// These tests run the real main on a simulated machine.
import server/scenarios { CommandResult, run_command, start_command, write_file }

const calls = """
  date,time,calls
  2027-01-11,8:00,100
  2027-01-11,8:30,0
  2027-01-11,9:00,10
  """

const shifts = `
  {"target": {"percent": 80, "within_seconds": 20}, "handle_seconds": 240, "patience_seconds": 90,
   "shifts": [{"name": "Early", "length": "1:30", "starts": ["8:00"], "max_per_day": 20,
               "breaks": [{"minutes": 15, "after": "0:30-1:00"}]}]}
  `

fn with_tool(scene: fn()) {
  scenarios.run(main, autostart: false, files: [("calls", calls), ("shifts", shifts)], scene)
}

test "it prints the roster and the predicted waits" with scenarios {
  expected = """
    Target: 80% of calls answered within 20 seconds

    Roster
    Date        Start  End    Shift  Agents  Breaks
    2027-01-11  08:00  09:30  Early      15  08:30-08:45

    Predicted waits
    Date        Time   Calls  Needed  Cover  In time %  Give up %  Wait s
    2027-01-11  08:00  100.0      15     15      81.56       7.97     5.9
    2027-01-11  08:30    0.0       0      0
    2027-01-11  09:00   10.0       3     15      99.99       0.00     0.0

    Short half hours: none

    Shifts: 15. Agent hours: 22.5 rostered, 9 needed, 0 short.

    """
  with_tool(() => {
    expect run_command("calls shifts") == CommandResult { stdout: expected }
  })
}

test "it lists every short half hour, and exits with 1" with scenarios {
  ending = """
    2027-01-11  08:00  100.0      15     14      75.05      11.01     8.2
    2027-01-11  08:30    0.0       0     14
    2027-01-11  09:00   10.0       3      0       0.00     100.00

    Short half hours
    Date        Time   Needed  Cover  Short
    2027-01-11  08:00      15     14      1
    2027-01-11  09:00       3      0      3

    Shifts: 14. Agent hours: 21 rostered, 9 needed, 2 short.

    """
  with_tool(() => {
    write_file("tight", shifts.replace(`day": 20`, `day": 14`).replace("0:30-1:00", "1:00"))
    outcome = run_command("calls tight")
    expect outcome.exit_code == 1 and outcome.stderr == "" and outcome.stdout.ends_with(ending)
  })
}

test "the roster can be printed as CSV, in which a name can't be a formula" with scenarios {
  expected = `
    Date,Start,End,Shift,Agents,Breaks
    "2027-01-11","08:00","09:30","'=A1","15","08:30-08:45"

    `
  with_tool(() => {
    write_file("odd", shifts.replace("Early", "=A1"))
    expect run_command("calls odd --csv roster") == CommandResult { stdout: expected }
  })
}

test "with CSV, short half hours are still listed, on standard error" with scenarios {
  stdout = """
    Date,Time,Calls,Needed,Cover,In time %,Give up %,Wait s
    2027-01-11,08:00,100.0,15,14,75.05,11.01,8.2
    2027-01-11,08:30,0.0,0,0,,,
    2027-01-11,09:00,10.0,3,14,99.99,0.00,0.0

    """
  stderr = """
    Short half hours
    Date        Time   Needed  Cover  Short
    2027-01-11  08:00      15     14      1

    """
  with_tool(() => {
    write_file("tight", shifts.replace(`day": 20`, `day": 14`))
    expect run_command("calls tight --csv waits") == CommandResult { exit_code: 1, stdout, stderr }
  })
}

fn refusal(message: Str) -> CommandResult {
  CommandResult { exit_code: 2, stderr: "staffing: {message}\n" }
}

test "a mistake names its file, and nothing is planned" with scenarios {
  with_tool(() => {
    expect run_command("x shifts") == refusal("x: no such file or folder")
    write_file("bad", calls.replace("8:30", "8:00"))
    expect run_command("bad shifts") == refusal("bad: 2027-01-11 08:00 is listed twice")
    write_file("bad", shifts.replace("240", "0"))
    expect run_command("calls bad") == refusal(`bad: "handle_seconds": must be from 1 to 86400`)
    expect run_command("calls").exit_code == 2
  })
}

const weekday_mornings = `
  {"target": {"percent": 80, "within_seconds": 20}, "handle_seconds": 240, "patience_seconds": 90,
   "shifts": [{"name": "Early", "length": "1:00", "starts": ["8:00"]}],
   "open": [{"days": ["mon", "tue", "wed", "thu", "fri"], "from": "8:00", "until": "9:00"}]}
  `

fn run_on(forecast: Str, rules: Str, options: Str = "") -> CommandResult {
  write_file("calls", forecast)
  write_file("shifts", rules)
  run_command("calls shifts {options}".trim())
}

test "a forecast that doesn't match the opening hours is refused" with scenarios {
  (rows, message) = each(
    (
      "2027-01-12,08:00,22\n2027-01-12,08:30,38\n2027-01-14,08:00,22\n2027-01-14,08:30,38\n",
      "2027-01-13 08:00 is missing (write 0 if it has no calls)",
    ),
    (
      "2027-01-11,08:00,22\n2027-01-11,08:30,38\n2027-01-12,08:00,22\n",
      "2027-01-12 08:30 is missing (write 0 if it has no calls)",
    ),
    (
      "2027-01-11,08:00,22\n2027-01-11,08:30,38\n2027-01-11,09:00,4\n",
      "2027-01-11 09:00 has calls, but the line is closed",
    ),
  )

  with_tool(() => {
    expect run_on("date,time,calls\n{rows}", weekday_mornings) == refusal("calls: {message}")
  })
}

test "a closed half hour needs no row, and is printed if it has one with no calls" with scenarios {
  forecast = """
    date,time,calls
    2027-01-15,08:00,22
    2027-01-15,08:30,38
    2027-01-15,23:30,22
    2027-01-18,08:00,38
    2027-01-18,08:30,61
    2027-01-18,09:00,0

    """
  rules = weekday_mornings
    .replace(`["8:00"]}`, `["8:00"]}, {"name": "Late", "length": "0:30", "starts": ["23:30"]}`)
    .replace(`"9:00"}`, `"9:00"}, {"days": ["fri"], "from": "23:30", "until": "24:00"}`)
  expected = """
    Target: 80% of calls answered within 20 seconds

    Roster
    Date        Start  End    Shift  Agents  Breaks
    2027-01-15  08:00  09:00  Early       7
    2027-01-15  23:30  00:00  Late        5
    2027-01-18  08:00  09:00  Early      10

    Predicted waits
    Date        Time   Calls  Needed  Cover  In time %  Give up %  Wait s
    2027-01-15  08:00   22.0       5      7      98.12       0.90     0.6
    2027-01-15  08:30   38.0       7      7      84.62       7.67     4.9
    2027-01-15  23:30   22.0       5      5      88.32       6.27     3.6
    2027-01-18  08:00   38.0       7     10      98.11       0.84     0.6
    2027-01-18  08:30   61.0      10     10      82.90       7.93     5.5
    2027-01-18  09:00    0.0       0      0

    Short half hours: none

    Shifts: 22. Agent hours: 19.5 rostered, 17 needed, 0 short.

    """
  with_tool(() => {
    expect run_on(forecast, rules) == CommandResult { stdout: expected }
  })
}

const one_shift = `
  {"target": {"percent": 80, "within_seconds": 20}, "handle_seconds": 240, "patience_seconds": 90,
   "shifts": [{"name": "Early", "length": "1:00", "starts": ["8:00"]}]}
  `

const one_hour = "date,time,calls\n2027-01-11,08:00,22\n2027-01-11,08:30,38\n"

test "a target of 0.8 is refused, with how to write 80%" with scenarios {
  message = `shifts: "target.percent": must be at least 1 and below 100 (80% is written 80)`
  with_tool(() => {
    expect run_on(one_hour, one_shift.replace("80", "0.8")) == refusal(message)
  })
}

test "an ordinary export is accepted" with scenarios {
  forecast = """
    date,time,calls,handle_seconds,patience_seconds
    2027-01-11,08:00:00,0,0,0
    2027-01-11,8:30:00,22,300,
    ,,,,
    2027-01-13,08:00:00,38,,60
    ,,,,

    """
  expected = """
    Target: 80% of calls answered within 20 seconds

    Roster
    Date        Start  End    Shift  Agents  Breaks
    2027-01-11  08:00  09:00  Early       6
    2027-01-13  08:00  09:00  Early       7

    Predicted waits
    Date        Time   Calls  Needed  Cover  In time %  Give up %  Wait s
    2027-01-11  08:00    0.0       0      6
    2027-01-11  08:30   22.0       6      6      89.22       5.86     3.3
    2027-01-13  08:00   38.0       7      7      85.98       8.57     3.3

    Short half hours: none

    Shifts: 13. Agent hours: 13 rostered, 6.5 needed, 0 short.

    """
  with_tool(() => {
    expect run_on(forecast, one_shift) == CommandResult { stdout: expected }
  })
}

test "a mistake below a blank row has the file's own line number" with scenarios {
  forecast = "date,time,calls,handle_seconds\n2027-01-11,08:00,0,0\n,,,\n2027-01-11,08:30,22,0\n"
  with_tool(() => {
    expect run_on(forecast, one_shift)
      == refusal("calls: handle_seconds: must be from 1 to 86400, on line 4")
  })
}

test "a shift's name that would clear the terminal is refused" with scenarios {
  with_tool(() => {
    expect run_on(one_hour, one_shift.replace("Early", `Early\u001b[2J`), each("", "--csv roster"))
      == refusal(`shifts: "shifts[0].name": can't have a control character`)
  })
}

test "no character in a name can control the terminal or split a row" with scenarios {
  with_tool(() => {
    for code in List.filled_by(0xa2, code => code) + [0x200d, 0x200f, 0x2028] {
      name = "Ear\\u{code.hex(4)}ly"
      rules = one_shift
        .replace("Early", name)
        .replace(`[{"name`, `[{"name": "A", "length": "1:00", "starts": ["3:00"]}, {"name`)
      outcome = run_on(one_hour, rules, "--csv roster")
      if code < 0x20 or 0x7f <= code <= 0x9f {
        expect outcome == refusal(`shifts: "shifts[1].name": can't have a control character`)
      } else {
        expect outcome.exit_code == 0 and outcome.stdout.count("\n") == 2
        expect not outcome.stdout.replace("\n", "").has_controls()
      }

      // A name that isn't known can be repeated in the refusal, which escapes all but a tab.
      column = "Ear{Char.of(u32(code)) else panic("that's a character")}ly"
      for refused in [
        run_on("\"{column}\"", one_shift),
        run_on(one_hour, one_shift.replace("length", name)),
      ] {
        expect refused.exit_code == 2
        expect not refused.stderr.trim_suffix("\n").replace("\t", " ").has_controls()
      }
    }
  })
}

test "output that's lost is reported" with scenarios {
  with_tool(() => {
    process = start_command("calls shifts")
    process.close_output()
    expect process.wait_for_exit(1m) == 3
  })
}

fn damaged(text: Str, position: u16, new_byte: u8?) -> List<u8> {
  var bytes = copy text.bytes
  index = Int(position) % bytes.size
  if new_byte is some(byte) { bytes[index] = byte } else { bytes.truncate(index) }
  bytes
}

test "a damaged file gives a whole report or a refusal, and never a crash" (
  position: u16,
  new_byte: u8?,
  is_in_policy: Bool,
) with scenarios {
  with_tool(() => {
    write_file("bad", damaged(if is_in_policy { shifts } else { calls }, position, new_byte))
    outcome = run_command(if is_in_policy { "calls bad" } else { "bad shifts" })
    if outcome.exit_code == 2 {
      expect outcome.stdout == "" and outcome.stderr.starts_with("staffing: bad: ")
    } else {
      expect outcome.exit_code == if outcome.stdout.contains("hours: none") { 0 } else { 1 }
      expect outcome.stdout.ends_with(" short.\n") and outcome.stderr == ""
    }
  })
}
