import ./samples { policy_json, policy_with, shift_named, team_json }

const valid = `
  {"rest": "11:00", "max_days_in_a_row": 5,
   "people": [{"name": "Ann", "max_hours": 37.5, "shifts": ["Full"],
               "days": ["mon", "tue"], "away": ["2027-01-12"]},
              {"name": "Bo", "max_hours": 20}]}
  `

fn parsed(text: Str) -> Team {
  parse(text, policy_with(`{"name": "Full", "length": "8:00", "starts": ["8:00"]}`).shifts)
}

// Returns the error for the valid team with one piece of its text replaced.
fn complaint(before: Str, after: Str) -> Text {
  _ = parsed(valid.replace(before, after)) catch e { return "{e}" }
  "accepted"
}

test "a team is read, with no restriction where it leaves one out" {
  team = parsed(valid)
  expect team.rest.minutes == 660 and team.max_days_in_a_row == 5
  [ann, bo] = team.people else panic("there are two people")
  expect ann.max_hours.minutes == 2250 and ann.days == [:mon, :tue]
  expect ann.shifts is some(["Full"]) and ann.away.map(date => "{date}") == ["2027-01-12"]
  expect bo.max_hours.minutes == 1200
    and bo.shifts is none
    and bo.days.size == 7
    and bo.away.is_empty()
}

test "weekly hours are from 0.5 to 168, in halves" {
  for hundredths in 0..17_000 by 5 {
    hours = "{hundredths / 100}.{(hundredths % 100).zero_pad(2)}"
    if 50 <= hundredths <= 16_800 and hundredths % 50 == 0 {
      expect 100 * parsed(valid.replace("37.5", hours)).people[0].max_hours.minutes
        == 60 * hundredths
    } else {
      expect complaint("37.5", hours) == `"people[0].max_hours": must be from 0.5 to 168, in halves`
    }
  }
}

test "the ends of the other ranges are accepted" {
  expect complaint("11:00", each("0:00", "0:30", "24:00")) == "accepted"
  expect complaint(": 5,", each(": 1,", ": 9223372036854775807,")) == "accepted"
  expect complaint(each(`"Full"`, `"mon", "tue"`, `"2027-01-12"`), "") == "accepted"
  expect complaint("Bo", "ann") == "accepted"
}

test "a mistake is refused, and its entry is pointed out" {
  (before, after, message) = each(
    ("11:00", "24:30", `"rest": must be at most 24:00`),
    ("11:00", "11:15", `"rest": must be on the hour or the half hour`),
    (`"rest": "11:00",`, "", `"rest"`),
    (": 5,", ": 0,", `"max_days_in_a_row": must be at least 1`),
    (": 5,", ": 2.5,", `"max_days_in_a_row"`),
    (`"max_days_in_a_row": 5,`, "", `"max_days_in_a_row"`),
    (": 20}", ": -1}", `"people[1].max_hours": must be from 0.5 to 168, in halves`),
    (": 20}", `: "20"}`, `"people[1].max_hours": must be`),
    (": 20}", `: "NaN"}`, `"people[1].max_hours": must be`),
    (": 20}", `: 1e300}`, `"people[1].max_hours": must be`),
    (`, "max_hours": 20`, "", `"people[1].max_hours"`),
    (": 20}", `: 20, "max_hours": 30}`, `"people[1]`),
    (`"name": "Bo",`, "", `"people[1].name"`),
    ("Bo", "Ann", `"people[1].name": an earlier person has the same name`),
    ("Bo", " ", `"people[1].name": can't be blank`),
    ("Bo", `B\u001bo`, `"people[1].name": can't have a control character`),
    ("Full", "full", `"people[0].shifts": the policy has no shift named "full"`),
    ("tue", "tuesday", `"people[0].days[1]": must be mon, tue`),
    ("01-12", "02-30", `"people[0].away[0]"`),
    ("away", "leave", `"people[0]`),
    (`["Full"]`, "null", `"people[0].shifts"`),
    (`["mon", "tue"]`, "null", `"people[0].days"`),
    (`["2027-01-12"]`, "null", `"people[0].away"`),
  )

  expect complaint(before, after).starts_with(message)
}

const promise = `{"date": "2027-01-11", "shift": "Full", "start": "8:30"}`

test "promises are read, and may be empty or left out" {
  [ann, bo] = parsed(valid.replace(": 20}", `: 20, "promised": [` + promise + "]}")).people
    else panic("there are two people")
  expect ann.promised.is_empty()
  expect bo.promised.map(each => "{each.date} {each.shift} {each.start}")
    == ["2027-01-11 Full 08:30"]
  expect complaint(": 20}", `: 20, "promised": []}`) == "accepted"
  expect complaint(": 20}", `: 20, "promised": ` + each("null", promise) + "}")
    .starts_with(`"people[1].promised"`)
}

test "a promise needs its three names and no others, each with a proper value" {
  (before, after) = each(
    (`"date": "2027-01-11", `, ""),
    (`"shift": "Full", `, ""),
    (`, "start": "8:30"`, ""),
    ("}", `, "end": "16:30"}`),
    ("}", `, "start": "8:30"}`),
    ("01-11", "02-30"),
    ("8:30", "8:15"),
    ("8:30", "8:30:00"),
    ("8:30", "8:30-9:00"),
    (`"Full"`, "null"),
    (promise, "null"),
  )

  expect complaint(": 20}", `: 20, "promised": [` + "{promise}, {promise.replace(before, after)}]}")
    .starts_with(`"people[1].promised[1]`)
}

test "a team has to have somebody in it, and no name that the format lacks" {
  expect parsed(team_json("")) fails json.Error { path: "people", .. }

  expect complaint(": 5,", `: 5, "pay": 1,`).ends_with("isn't allowed here")
}

// Unicode's white space that isn't a control character, and its three spaces of no width.
fn spaces() -> List<Int> {
  [0x20, 0xa0, 0x1680, 0x2028, 0x2029, 0x202f, 0x205f, 0x3000]
    + List.filled_by(11, i => 0x2000 + i)
    + [0x200b, 0x2060, 0xfeff]
}

// Returns the errors for a person and for a shift with this name, which is in JSON.
fn name_complaints(name: Str) -> (Text, Text) {
  rules = policy_json(shift_named(name))
  _ = policy.parse(rules) catch e { return (complaint("Bo", name), "{e}") }
  (complaint("Bo", name), "accepted")
}

test "a person's or a shift's name may have any space inside it, and none at either end" {
  why = "can't begin or end with white space"
  for code in List.filled_by(0x3100, code => Int(code)) + [0xfeff, 0xfffd] {
    if code < 0x20 or 0x7f <= code <= 0x9f { continue }
    char = "\\u{code.hex(4)}"
    expect name_complaints("B{char}o") == ("accepted", "accepted")
    for name in ["{char}Bo", "Bo{char}"] {
      expect name_complaints(name)
        == if spaces().has(code) {
          (`"people[1].name": ` + why, `"shifts[0].name": ` + why)
        } else {
          ("accepted", "accepted")
        }
    }
  }
}
