// Mistakes in the arguments and the files, which are refused with no plan.
import server/scenarios { run_command, write_file }
import /src/main {
  early, early_with_break, mornings, refusal, run_on, run_team, sample_forecast, sample_policy,
  with_tool,
}
import /src/samples { policy_json, team_json }

test "a team's tables are refused without a team" with scenarios {
  with_tool(() => {
    outcome = run_command("calls shifts --csv {each("people", "hours")}")
    expect outcome.exit_code == 2
      and outcome.stdout == ""
      and outcome.stderr.contains("need --team")
  })
}

test "an option that's given twice is refused, however it's written" with scenarios {
  (option, first, second) = each(
    ("--team", "team", "other"),
    ("--team", "missing", "team"),
    ("--team", "team", "team"),
    ("--csv", "roster", "waits"),
    ("--csv", "roster", "roster"),
  )

  with_tool(() => {
    write_file("team", team_json(`{"name": "A", "max_hours": 40}`))
    write_file("other", team_json(`{"name": "B", "max_hours": 40}`))
    outcome =
      run_command("{option}{each(" ", "=")}{first} calls shifts {option}{each(" ", "=")}{second}")
    expect outcome.exit_code == 2 and outcome.stdout == ""
    expect outcome.stderr.contains("{option} was given twice")
  })
}

test "a mistake names its file, and nothing is planned" with scenarios {
  with_tool(() => {
    expect run_command("x shifts") == refusal("x: no such file or folder")
    write_file("bad", sample_forecast.replace("8:30", "8:00"))
    expect run_command("bad shifts") == refusal("bad: 2027-01-11 08:00 is listed twice")
    write_file("bad", policy_json(early_with_break(), handle_seconds: 0))
    expect run_command("calls bad") == refusal(`bad: "handle_seconds": must be from 1 to 86400`)
    expect run_command("calls").exit_code == 2
  })
}

test "a mistake in the team names its file and its entry" with scenarios {
  people = `{"name": "A", "max_hours": 40}, {"name": "B", "max_hours": 40, "shifts": ["Erly"]}`
  with_tool(() => {
    expect run_team(mornings([11], 1), early, people)
      == refusal(`team: "people[1].shifts": the policy has no shift named "Erly"`)
    expect run_command("calls shifts --team x") == refusal("x: no such file or folder")

    refused = run_team(mornings([11], 1), early, people.replace("Erly", `\u001b\u009b\n`))
    expect refused.exit_code == 2 and not refused.stderr.trim_suffix("\n").has_controls()
  })
}

test "a target of 0.8 is refused, with how to write 80%" with scenarios {
  message = `shifts: "target.percent": must be at least 1 and below 100 (80% is written 80)`
  with_tool(() => {
    expect run_on(sample_forecast, policy_json(early, percent: "0.8")) == refusal(message)
  })
}

fn damaged(text: Str, position: u16, new_byte: u8?) -> List<u8> {
  var bytes = copy text.bytes
  index = Int(position) % bytes.size
  if new_byte is some(byte) { bytes[index] = byte } else { bytes.truncate(index) }
  bytes
}

test "a damaged file gives a whole report or a refusal, and never a crash" (
  position: u16,
  new_byte: u8?,
  is_in_policy: Bool,
) with scenarios {
  with_tool(() => {
    write_file(
      "bad",
      damaged(if is_in_policy { sample_policy } else { sample_forecast }, position, new_byte),
    )
    outcome = run_command(if is_in_policy { "calls bad" } else { "bad shifts" })
    if outcome.exit_code == 2 {
      expect outcome.stdout == "" and outcome.stderr.starts_with("staffing: bad: ")
    } else {
      expect outcome.exit_code == if outcome.stdout.contains("hours: none") { 0 } else { 1 }
      expect outcome.stdout.ends_with(" short.\n") and outcome.stderr == ""
    }
  })
}

test "a damaged team gives a whole report or a refusal, and never a crash" (
  position: u16,
  new_byte: u8?,
) with scenarios {
  people = team_json(
    `{"name": "A", "max_hours": 37.5, "shifts": ["Early"], "days": ["mon"], "away": ["2027-01-12"]}`
  )
  with_tool(() => {
    write_file("bad", damaged(people, position, new_byte))
    outcome = run_command("calls shifts --team bad")
    if outcome.exit_code == 2 {
      expect outcome.stdout == "" and outcome.stderr.starts_with("staffing: bad: ")
    } else {
      expect outcome.exit_code == 1
        and outcome.stdout.ends_with(" short.\n")
        and outcome.stderr == ""
    }
  })
}
