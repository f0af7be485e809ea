import random
import ./samples { monday, one_call, person_json, policy_with, team_json }
import ./sketches { any_line }

const kinds = `
  {"name": "Day", "length": "8:00", "starts": ["8:00-9:30"], "max_per_day": 2},
  {"name": "Night", "length": "8:00", "starts": ["23:00-23:30"], "days": ["sun", "mon", "tue"]},
  {"name": "Never", "length": "1:00", "starts": ["0:00"], "max_per_day": 0}
  `

const any_hours = `"max_hours": 168`

// The forecast has rows on just Monday the 11th and Wednesday the 20th. The team has 11 hours of
// rest, and at most 3 days in a row.
fn complaint(people: [Text]) -> Text {
  shifts = policy_with(kinds).shifts
  rows = [0, 9].map(day => HalfHour { start: monday("12:00") + day * clock.day, traffic: one_call })
  staff = team.parse(team_json(people.join(", "), in_a_row: 3), shifts)
  check(staff, shifts, rows) catch e { return "{e}" }
  "accepted"
}

test "a promise may be from 28 days before the forecast to its last date, with or without rows" {
  day = each(-31..=11)
  date = clock.date_of(monday("0:00") + day * clock.day)
  expect complaint([person_json("A", any_hours, ["{date} Day 8:00"])])
    == if -28 <= day <= 9 {
      "accepted"
    } else {
      `"people[0].promised[0]": its date must be from 28 days before 2027-01-11 to 2027-01-20`
    }
}

test "a promise that the policy doesn't permit is refused" {
  (promise, why) = each(
    ("12 day 8:00", `the policy has no shift named "day"`),
    ("13 Night 23:00", "the policy doesn't let that shift start on that day of the week"),
    ("12 Day 7:30", "the policy doesn't let that shift start at 07:30"),
    ("12 Day 10:00", "the policy doesn't let that shift start at 10:00"),
    ("12 Never 23:30", "the policy doesn't let that shift start at 23:30"),
    ("12 Never 0:00", "that shift would be promised more than its max_per_day on that date"),
  )

  people = [person_json("A", any_hours, []), person_json("B", any_hours, ["20 Day 9:30", promise])]
  expect complaint(people) == `"people[1].promised[1]": ` + why
}

test "everyone's promises count toward a shift's limit for a date" {
  two = [person_json("A", any_hours, ["11 Day 8:00"]), person_json("B", any_hours, ["11 Day 9:00"])]
  others: List<Text> = [
    person_json("C", any_hours, ["12 Day 8:00"]),
    person_json("D", any_hours, ["11 Night 23:00"]),
  ]
  expect complaint(two + others) == "accepted"
  expect complaint(two + [person_json("C", any_hours, ["12 Day 8:00", "11 Day 8:30"])])
    == `"people[2].promised[1]": that shift would be promised more than its max_per_day on that date`
  expect complaint(["A", "B", "C"].map(name => person_json(name, any_hours, ["04 Day 8:00"])))
    == `"people[2].promised[0]": that shift would be promised more than its max_per_day on that date`
}

test "the first promise in the file that takes its person past a limit is pointed out" {
  cases: List<(Text, List<Str>, Limit)> = [
    (any_hours + `, "shifts": ["Day"]`, ["11 Night 23:00"], :shifts),
    (any_hours + `, "days": ["mon"]`, ["11 Night 23:00", "10 Day 8:00"], :days),
    (any_hours + `, "away": ["2027-01-12"]`, ["13 Day 8:00", "12 Day 8:00"], :away),
    (any_hours + `, "away": ["2027-01-12"]`, ["11 Night 23:00"], :away),
    (any_hours, ["11 Day 8:00", "11 Day 8:00"], :one_a_date),
    (`"max_hours": 16`, ["11 Day 8:00", "13 Day 8:00", "13 Day 8:00"], :one_a_date),
    (any_hours, ["11 Night 23:00", "14 Day 8:00", "11 Day 8:00"], :one_a_date),
    (any_hours, ["11 Day 9:30", "10 Night 23:00"], :rest),
    (`"max_hours": 7.5`, ["10 Day 8:00"], :max_hours),
    (`"max_hours": 16`, ["17 Day 8:00", "18 Day 8:00", "11 Day 8:00", "14 Day 8:00"], :max_hours),
    (any_hours, ["19 Day 8:00", "16 Day 8:00", "17 Day 8:00", "18 Day 8:00"], :max_days_in_a_row),

    // Before the forecast, the limits are just the same.
    (any_hours + `, "away": ["2027-01-02"]`, ["02 Day 8:00"], :away),
    (any_hours, ["05 Day 8:00", "04 Night 23:00"], :rest),
    (`"max_hours": 16`, ["04 Day 8:00", "06 Day 8:00", "10 Day 8:00"], :max_hours),
    (any_hours, ["08 Day 8:00", "09 Day 8:00", "10 Day 8:00", "11 Day 8:00"], :max_days_in_a_row),
  ]

  for (limits, promised, limit) in cases {
    last = promised.size - 1
    expect complaint([person_json("A", limits, promised[..last])]) == "accepted"
    for later in ["20 Day 8:00", "21 Day 8:00"] {
      expect complaint([person_json("A", limits, promised + [later])])
        == "\"people[0].promised[{last}]\": {limit.when_broken}"
    }
  }
}

test "promises are accepted exactly when a plan's checks would permit them" (seed: u32) {
  var line = any_line(seed), rng = random.new(~seed)
  rows = line.rows()
  for _ in 0..40 {
    more = line.with_any_promise(edit rng)
    if more.permits_promises() {
      check(more.team, more.shifts, rows)
      line = more
    } else {
      expect check(more.team, more.shifts, rows) fails Mistake { .. }
    }
  }
}
