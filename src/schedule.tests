import ./roster { Span }
import ./samples { monday, policy_with, team_with }

// A shift that starts this many days after Monday, 2027-01-11.
fn work(days: Int, time: Str, minutes: Int, shift: Text = "A") -> Work {
  start = monday(time) + days * clock.day
  Work { shift, hours: Span { start, end: start + minutes }, breaks: [] }
}

// The team has 11 hours of rest, and at most 5 days in a row.
fn allows(limits: Str, works: List<Work>) -> Bool {
  staff = team_with(`{"name": "Ann", ` + limits + "}")
  Schedule { person: staff.people[0], works }.is_within_limits(staff)
}

const any_hours = `"max_hours": 168`

test "a shift counts whole in the week of its date, before 1970 too" {
  limit = `"max_hours": 10`
  first = each(0, -3000) * 7
  sunday_night = work(first + 6, "23:00", 480)
  expect allows(limit, [work(first, "0:00", 120), sunday_night, work(first + 8, "8:00", 600)])
  expect not allows(limit, [work(first, "0:00", 150), sunday_night])
  expect allows(limit, [work(first - 1, "23:30", 600), sunday_night])
}

test "only a person's own shifts and days are allowed, going by the start" {
  limits = any_hours + `, "shifts": ["A"], "days": ["mon"]`
  expect allows(limits, [work(0, "23:00", 480)])
  expect not allows(limits, [each(work(0, "8:00", 60, "B"), work(-1, "23:00", 480))])
  expect not allows(any_hours + each(`, "shifts": []`, `, "days": []`), [work(0, "8:00", 60)])
}

test "no part of a shift falls on a date away, though it may end or start at its edge" {
  limits = any_hours + `, "away": ["9999-12-31", "2027-01-12"]`
  expect allows(limits, [work(0, "23:00", 60), work(2, "0:00", 60)])
  expect not allows(limits, [each(work(0, "23:00", 90), work(1, "0:00", 30), work(1, "23:30", 60))])
}

test "rest runs from one shift's end to the next one's start, across weeks and a free date" {
  expect allows(any_hours, [work(6, "22:00", 60), work(7, "10:00", 60)])
  expect not allows(any_hours, [work(6, "22:00", 60), work(7, "9:30", 60)])
  expect not allows(any_hours, [work(0, "23:30", 1440), work(2, "10:00", 60)])
}

test "nobody starts two shifts on one date, and shifts have to be in order" {
  expect not allows(any_hours, [work(0, "0:00", 60), work(0, "23:00", 60)])
  expect not allows(any_hours, [work(3, "8:00", 60), work(0, "8:00", 60)])
}

test "days in a row carry across weeks, and one day off ends them" {
  expect allows(any_hours, [3, 4, 5, 6, 7, 9, 10, 11, 12, 13].map(day => work(day, "8:00", 60)))
  expect not allows(any_hours, [3, 4, 5, 6, 7, 8].map(day => work(day, "8:00", 60)))
}

test "the limit that's broken is named" {
  staff = team_with(`
    {"name": "Ann", "max_hours": 8, "shifts": ["A"], "away": ["2027-01-20"],
     "days": ["mon", "tue", "wed", "thu", "fri", "sat"]}
    `)
  cases: List<(List<Work>, Limit)> = [
    ([work(0, "8:00", 60, "B")], :shifts),
    ([work(6, "8:00", 60)], :days),
    ([work(8, "23:30", 60)], :away),
    ([work(0, "0:00", 60), work(0, "23:00", 60)], :one_a_date),
    ([work(0, "22:00", 60), work(1, "9:30", 60)], :rest),
    ([work(0, "8:00", 480), work(5, "8:00", 30)], :max_hours),
    ([0, 1, 2, 3, 4, 5].map(day => work(day, "8:00", 60)), :max_days_in_a_row),
  ]

  for (works, limit) in cases {
    expect Schedule { person: staff.people[0], works }.broken_limit(staff) == limit
  }
}

test "a promise is kept only by its own shift, on its date and from its start" {
  person = team_with(`
    {"name": "Ann", "max_hours": 8, "promised": [{"date": "2027-01-13", "shift": "B", "start": "9:00"},
                                                 {"date": "2027-01-11", "shift": "A", "start": "8:00"}]}
    `).people[0]
  wednesday = work(2, "9:00", 60, "B")
  works = [work(0, "8:00", 60), work(1, "8:00", 60), wednesday]
  expect Schedule { person, works }.has_promised_shifts()

  near_miss = each(work(0, "8:00", 60, "B"), work(0, "8:30", 60), work(1, "8:00", 60))
  expect not Schedule { person, works: [near_miss, wednesday] }.has_promised_shifts()
}

test "people share a row of the roster only if their shift, times and breaks are the same" {
  shifts = policy_with(`
    {"name": "B", "length": "1:00", "starts": ["8:00"]}, {"name": "A", "length": "1:00", "starts": ["8:00"]}
    `).shifts
  plain = work(0, "8:00", 60)
  rested = Work { ..plain, breaks: [Span { start: monday("8:30"), end: monday("8:30") + 15 }] }
  other = work(0, "8:00", 60, "B")
  later = work(1, "8:00", 60)
  lists: List<List<Work>> = [[plain, later], [rested], [], [plain], [other, later], [plain]]
  person = team_with(`{"name": "Ann", "max_hours": 8}`).people[0]
  rows = duties(lists.map(works => Schedule { person, works }), shifts)
  expect rows.map(row => (row.work, Int(row.agents)))
    == [(other, 1), (plain, 3), (rested, 1), (later, 2)]
}
