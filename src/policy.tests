const valid = `
  {
    "target": {"percent": 80, "within_seconds": 20},
    "handle_seconds": 240, "patience_seconds": 90.5,
    "shifts": [
      {"name": "Full", "length": "8:30", "starts": ["8:00-9:00", "12:00"], "days": ["mon", "sun"],
       "max_per_day": 4,
       "breaks": [{"minutes": 15, "after": "2:00-2:30"}, {"minutes": 60, "after": "3:00-7:30"}]},
      {"name": "Part", "length": "4:00", "starts": ["23:30"]}
    ]
  }
  `

test "a policy is read, with defaults for what it leaves out" {
  policy = parse(valid)
  expect policy.target == Target { percent: 80, within_seconds: 20.0 }
  expect policy.handle_seconds == 240.0 and policy.patience_seconds == 90.5
  [full, part_time] = policy.shifts else panic("there are two shifts")
  expect full.length.minutes == 510 and full.max_per_day == 4 and full.breaks.size == 2
  expect full.may_start_at(540) and full.may_start_at(720) and not full.may_start_at(570)
  expect part_time.max_per_day is none and part_time.breaks.is_empty()

  monday = Date.read("2027-01-11") else panic("that's a date")
  week = monday.through(monday.plus_days(6) else panic("that's a date"))
  expect week.filter(date => full.runs_on(date)) == [week[0], week[6]]
  expect week.all(date => part_time.runs_on(date))
}

// Returns the error for the valid policy with one piece of its text replaced.
fn complaint(before: Str, after: Str) -> Text {
  _ = parse(valid.replace(before, after)) catch e { return "{e}" }
  "accepted"
}

test "a number outside its range is refused" {
  expect complaint("80", each("0", "100"))
    == `"target.percent": must be at least 1 and below 100 (80% is written 80)`
  expect complaint("20", "-1") == `"target.within_seconds": must be from 0 to 86400`
  expect complaint("240", "0") == `"handle_seconds": must be from 1 to 86400`
  expect complaint("90.5", `"NaN"`) == `"patience_seconds": must be a finite number`
  expect complaint(": 4,", ": -1,").starts_with(`"shifts[0].max_per_day": must be at least 0`)
  expect complaint("15", "0") == `"shifts[0].breaks[0].minutes": must be 1 to 1440`
}

test "any target that's written as a share is refused, with how to write it" {
  for units in 0..10_000 {
    expect complaint("80", "0.{units.zero_pad(4)}").ends_with("(80% is written 80)")
  }
}

test "every target from 1 to 99.99 is accepted" {
  for units in 100..10_000 {
    percent = "{units / 100}.{(units % 100).zero_pad(2)}"
    expect parse(valid.replace("80", percent)).target.percent.units == units
  }
}

test "a misspelled, blank or repeated name is refused" {
  expect complaint("breaks", "brakes").ends_with("line 7: the name at column 6 isn't allowed here")
  expect complaint("sun", "sunday").starts_with(`"shifts[0].days[1]": must be mon, tue`)
  expect complaint("Part", " ") == `"shifts[1].name": can't be blank`
  expect complaint("Part", "Full") == `"shifts": two shifts have the same name`
}

test "a shift that can't be worked is refused" {
  expect complaint("4:00", "0:00") == `"shifts[1].length": can't be 0:00`
  expect complaint("4:00", "4:15").starts_with(`"shifts[1].length": must be on the hour or`)
  expect complaint("8:00-9:00", "9:00-8:00").starts_with(`"shifts[0].starts[0]": must be a time`)
  expect complaint(`"23:30"`, "") == `"shifts[1].starts": must have at least one time`
  expect complaint("23:30", "24:00") == `"shifts[1].starts[0]": must be no later than 23:30`
}

test "breaks may touch each other and the end of the shift, but not pass them" {
  expect complaint("15", "30") == "accepted"
  expect complaint("15", "31").starts_with(`"shifts[0]": each break must end before`)
  expect complaint("60", "61").starts_with(`"shifts[0]": each break must end before`)
}

// The end of the valid policy's first line, with opening hours added.
fn opening(entries: Str) -> Text { `20}, "open": [` + entries + "]" }

test "a half hour is open if any entry holds it" {
  entries = `
    {"days": ["sat"], "from": "10:00", "until": "11:00"},
    {"days": ["sat", "tue"], "from": "10:30", "until": "11:30"},
    {"days": [], "from": "0:00", "until": "24:00"},
    {"from": "23:30", "until": "24:00"}
    `
  open = parse(valid.replace("20}", opening(entries))).open else panic("it has opening hours")
  (date, times) = each(
    ("2027-01-11", "23:30"),
    ("2027-01-12", "10:30 11:00 23:30"),
    ("2027-01-16", "10:00 10:30 11:00 23:30"),
    ("1969-12-27", "10:00 10:30 11:00 23:30"),
  )

  midnight = clock.midnight(Date.read(date) else panic("that's a date"))
  starts = List.filled_by(48, slot => midnight + 30 * slot).filter(start => is_open(open, start))
  expect starts.map(start => clock.time_of(start)).join(" ") == times
  expect parse(valid).open is none
}

test "opening hours that are empty, backward or off the half hour are refused" {
  (entries, message) = each(
    ("", `"open": can't be empty`),
    (`{"from": "8:00", "until": "8:00"}`, `"open[0]": from must be before until`),
    (`{"from": "22:00", "until": "6:00"}`, `"open[0]": from must be before until`),
    (`{"from": "24:00", "until": "24:00"}`, `"open[0].from": must be no later than 23:30`),
    (`{"from": "8:15", "until": "9:00"}`, `"open[0].from": must be on the hour or`),
    (`{"from": "8:00", "until": "24:30"}`, `"open[0].until": must be at most 24:00`),
    (`{"from": "8:00"}`, `"open[0].until"`),
    (`{"days": ["monday"], "from": "8:00", "until": "9:00"}`, `"open[0].days[0]": must be mon`),
    (`{"day": ["mon"], "from": "8:00", "until": "9:00"}`, `"open[0]`),
  )

  expect complaint("20}", opening(entries)).starts_with(message)
}
