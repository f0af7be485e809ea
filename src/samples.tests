// Samples and helpers for the tests of several modules.
import time { Date }
import ./clock { HoursAndMinutes, Window }
import ./policy { Policy }
import ./queue { Traffic }
import ./roster { Duty }
import ./team { Team }

// A half hour's traffic, for a test that doesn't depend on it.
pub const one_call = Traffic { calls: 1.0, handle_seconds: 240.0, patience_seconds: 90.0 }

// Writes a policy's file. Its usual target is 80% in 20 seconds. `shifts` and `open` are the items
// of those lists, in JSON.
pub fn policy_json(
  shifts: Str,
  open: Str? = none,
  percent: Str = "80",
  handle_seconds: Int = 240,
) -> Text {
  opening = if open is some(entries) { ", \"open\": [{entries}]" } else { "" }
  """
    \{"target": \{"percent": {percent}, "within_seconds": 20},
     "handle_seconds": {handle_seconds}, "patience_seconds": 90, "shifts": [{shifts}]{opening}}
    """
}

// Writes a shift for the hour from 8:00. Its name may have JSON's escapes.
pub fn shift_named(name: Str) -> Text {
  `{"name": "` + name + `", "length": "1:00", "starts": ["8:00"]}`
}

// Writes a team's file. `people` are the items of that list, in JSON.
pub fn team_json(people: Str, rest: Str = "11:00", in_a_row: Int = 5) -> Text {
  """
    \{"rest": "{rest}", "max_days_in_a_row": {in_a_row}, "people": [{people}]}
    """
}

// Writes a person, with their `limits` in JSON and these promises. A promise is given as in
// "2026-12-14 Day 8:00", or as in "11 Day 8:00" for a day of January 2027.
pub fn person_json(name: Str, limits: Str, promised: [Str]) -> Text {
  entries = promised.map(promise => {
    [day, shift, start] = promise.words().list() else panic("a promise has three words")
    date: Text = if day.contains("-") { day } else { "2027-01-{day}" }
    """
      \{"date": "{date}", "shift": "{shift}", "start": "{start}"}
      """
  })

  """
    \{"name": "{name}", {limits}, "promised": [{entries.join(", ")}]}
    """
}

// Returns the usual policy with these shifts, which are in JSON.
pub fn policy_with(shifts: Str) -> Policy {
  policy.parse(policy_json(shifts)) catch e { panic("a sample isn't valid: {e}") }
}

// Returns the usual team with these people, who are in JSON. Their `shifts` may name A and B.
pub fn team_with(people: Str) -> Team {
  shifts = policy_with(shift_named("A") + ", " + shift_named("B")).shifts
  team.parse(team_json(people), shifts) catch e { panic("a sample isn't valid: {e}") }
}

// Returns a moment on a Monday.
pub fn monday(time: Str) -> Int {
  date = Date.read("2027-01-11") else panic("that's a date")
  clock.midnight(date) + (HoursAndMinutes.read(time) else panic("a sample isn't a time")).minutes
}

pub fn half_hours(count: Int) -> HoursAndMinutes { HoursAndMinutes { minutes: 30 * count } }

pub fn window(first_slot: Int, last_slot: Int) -> Window {
  Window { first: half_hours(first_slot), last: half_hours(last_slot) }
}

// Counts the agent half hours by which a roster falls short of the needs.
pub fn missing(needs: Map<Int, Size>, duties: [Duty]) -> Int {
  needs.map((start, need) => max(need - roster.cover(duties, start), 0)).sum()
}
