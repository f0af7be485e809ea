// The names of shifts and people, which can't mislead a reader, a terminal or a spreadsheet.
import server/scenarios { CommandResult, run_command, write_file }
import /src/main { early, early_with_break, mornings, refusal, run_on, run_team, with_tool }
import /src/samples { policy_json, shift_named }

const one_hour = "date,time,calls\n2027-01-11,08:00,22\n2027-01-11,08:30,38\n"

test "a name with a space at its end isn't a second person" with scenarios {
  people = `{"name": "Ann", "max_hours": 40}, {"name": "Ann ", "max_hours": 40}`
  with_tool(() => {
    expect run_team(mornings([11], 4), early, people)
      == refusal(`team: "people[1].name": can't begin or end with white space`)
  })
}

test "a shift's name that would clear the terminal is refused" with scenarios {
  rules = policy_json(shift_named(`Early\u001b[2J`))
  with_tool(() => {
    expect run_on(one_hour, rules, each("", "--csv roster"))
      == refusal(`shifts: "shifts[0].name": can't have a control character`)
  })
}

test "no character in a name can control the terminal or split a row" with scenarios {
  with_tool(() => {
    for code in List.filled_by(0xa2, code => code) + [0x200d, 0x200f, 0x2028] {
      name = "Ear\\u{code.hex(4)}ly"
      rules =
        policy_json(`{"name": "A", "length": "1:00", "starts": ["3:00"]}, ` + shift_named(name))
      outcome = run_on(one_hour, rules, "--csv roster")
      if code < 0x20 or 0x7f <= code <= 0x9f {
        expect outcome == refusal(`shifts: "shifts[1].name": can't have a control character`)
      } else {
        expect outcome.exit_code == 0 and outcome.stdout.count("\n") == 2
        expect not outcome.stdout.replace("\n", "").has_controls()
      }

      // A name that isn't known can be repeated in the refusal, which escapes all but a tab.
      column = "Ear{Char.of(u32(code)) else panic("that's a character")}ly"
      for refused in [
        run_on("\"{column}\"", policy_json(early)),
        run_on(one_hour, policy_json(`{"name": "A", "` + name + `": "1:00", "starts": ["8:00"]}`)),
      ] {
        expect refused.exit_code == 2
        expect not refused.stderr.trim_suffix("\n").replace("\t", " ").has_controls()
      }
    }
  })
}

test "the roster can be printed as CSV, in which a name can't be a formula" with scenarios {
  expected = `
    Date,Start,End,Shift,Agents,Breaks
    "2027-01-11","08:00","09:30","'=A1","15","08:30-08:45"

    `
  with_tool(() => {
    write_file("odd", policy_json(early_with_break("=A1")))
    expect run_command("calls odd --csv roster") == CommandResult { stdout: expected }
  })
}

test "in CSV, a name that begins like a formula gets a ' before it" with scenarios {
  (person, shift) = each(("-Ann", "@home"), ("+Ann", "=home"), ("@Ann", "-home"), ("=Ann", "+home"))
  stdout = """
    Name,Date,Start,End,Shift,Breaks
    "'{person}","2027-01-11","08:00","09:00","'{shift}",""

    """
  people = `{"max_hours": 8, "name": "` + person + `"}`
  with_tool(() => {
    expect run_team(mornings([11], 1), shift_named(shift), people, "--csv people")
      == CommandResult { stdout }
  })
}

test "in CSV, a name that's just a number or a phone number gets no '" with scenarios {
  name = each("-5", "+44 20 7946 0000")
  with_tool(() => {
    expect run_on(one_hour, policy_json(shift_named(name)), "--csv roster").stdout
      .contains(",\"{name}\",")
  })
}

test "in CSV, a name with a comma or a quote is put in quotes" with scenarios {
  person = `{"name": "Ann \"Jo\" Lee", "max_hours": 8}`
  stdout = `
    Name,Date,Start,End,Shift,Breaks
    "Ann ""Jo"" Lee",2027-01-11,08:00,09:00,"Day, early",

    `
  with_tool(() => {
    expect run_team(mornings([11], 1), shift_named("Day, early"), person, "--csv people")
      == CommandResult { stdout }
  })
}
