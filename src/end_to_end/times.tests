// The limits on the times in the three files.
import server/scenarios { CommandResult, run_command, write_file }
import /src/main { hour, mornings, refusal, run_team, with_tool }
import /src/samples { person_json, policy_json, team_json }

test "a time that's too long or too late is refused with its limit" with scenarios {
  rows = mornings([11], 1)
  too_long = `{"name": "Hour", "length": "24:30", "starts": ["8:00-9:00"]}`
  too_late = `{"name": "Hour", "length": "1:00", "starts": ["8:00-100:00"]}`
  person = person_json("A", `"max_hours": 40`, ["11 Hour 32:30"])
  with_tool(() => {
    expect run_team(rows, too_long, person)
      == refusal(`shifts: "shifts[0].length": must be at most 24:00`)
    expect run_team(rows, too_late, person)
      == refusal(`shifts: "shifts[0].starts[0]": must be no later than 23:30`)
    expect run_team(rows, hour, person)
      == refusal(`team: "people[0].promised[0].start": must be no later than 23:30`)

    write_file("team", team_json(`{"name": "A", "max_hours": 40}`, rest: "24:30"))
    expect run_command("calls shifts --team team") == refusal(`team: "rest": must be at most 24:00`)
  })
}

// Each time in the three files has a name in capitals here, which `run_with_time` replaces.
fn timed_files() -> List<(Text, Text)> {
  kinds = `
    {"name": "A", "length": "LENGTH", "starts": ["START", "0:00-LAST"]},
    {"name": "B", "length": "24:00", "starts": ["0:00"],
     "breaks": [{"minutes": 30, "after": "0:00-AFTER"}]}
    `
  person = `
    {"name": "A", "max_hours": 40,
     "promised": [{"date": "2027-01-11", "shift": "A", "start": "PROMISED"}]}
    `
  [
    ("calls", "date,time,calls\n2027-01-11,ROW,0\n"),
    ("shifts", policy_json(kinds, open: `{"days": [], "from": "FROM", "until": "UNTIL"}`)),
    ("team", team_json(person, rest: "REST")),
  ]
}

table TimeField | entry: Str                        | limit: Str {
  row           | "calls: time: "                   | "23:30"
  from          | `"open[0].from": `                | "23:30"
  until         | `"open[0].until": `               | "24:00"
  length        | `"shifts[0].length": `            | "24:00"
  start         | `"shifts[0].starts[0]": `         | "23:30"
  last          | `"shifts[0].starts[1]": `         | "23:30"
  after         | `"shifts[1].breaks[0].after": `   | "24:00"
  rest          | `"rest": `                        | "24:00"
  promised      | `"people[0].promised[0].start": ` | "23:30"
}

// Runs with this time in one field, and 23:30 in the others, apart from an `until` of 24:00.
fn run_with_time(field: TimeField, time: Str) -> CommandResult {
  for (name, template) in timed_files() {
    var text = template.replace(field.name.upper_ascii(), time).replace("UNTIL", "24:00")
    for other in TimeField.all { text = text.replace(other.name.upper_ascii(), "23:30") }
    write_file(name, text)
  }

  run_command("calls shifts --team team")
}

test "every time in the files is refused for what's really wrong with it" with scenarios {
  field = each(TimeField.all)
  with_tool(() => {
    // A break needs some time after its start.
    expect run_with_time(field, if field == :after { "23:30" } else { field.limit }).exit_code == 0

    for time in ["24:00", "24:30", "25:00", "32:30", "99:30", "100:00", "{"9".repeat(30)}:30"] {
      if time == field.limit { continue }
      refused = run_with_time(field, time)
      expect refused.exit_code == 2 and refused.stdout == ""
      expect refused.stderr.contains(field.entry) and refused.stderr.contains(field.limit)
      expect not refused.stderr.contains("half hour")
    }

    for time in ["8:15", "24:15", "008:00", "1e2:00", ":30"] {
      refused = run_with_time(field, time)
      expect refused.exit_code == 2 and refused.stdout == ""
      expect refused.stderr.contains(field.entry) and refused.stderr.contains("or the half hour")
    }
  })
}
