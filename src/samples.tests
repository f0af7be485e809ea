// Helpers for the tests of several modules.
import time { Date }
import ./clock { Hours }
import ./policy { Policy }
import ./team { Team }

// Returns a policy of 80% in 20 seconds, with these shifts, which are in JSON.
pub fn policy_with(shifts: Str) -> Policy {
  start = `{"target": {"percent": 80, "within_seconds": 20}, "handle_seconds": 240,`
  policy.parse(start + ` "patience_seconds": 90, "shifts": [` + shifts + "]}") catch e {
    panic("a sample isn't valid: {e}")
  }
}

// Returns a team with 11 hours of rest and at most 5 days in a row. The people are in JSON, and
// their `shifts` may name A and B.
pub fn team_with(people: Str) -> Team {
  shift = `{"name": "A", "length": "1:00", "starts": ["8:00"]}`
  shifts = policy_with(shift + "," + shift.replace("A", "B")).shifts
  team.parse(
    `{"rest": "11:00", "max_days_in_a_row": 5, "people": [` + people + "]}",
    shifts,
  ) catch e {
    panic("a sample isn't valid: {e}")
  }
}

// Returns a moment on a Monday.
pub fn monday(time: Str) -> Int {
  date = Date.read("2027-01-11") else panic("that's a date")
  clock.midnight(date) + (Hours.read(time) else panic("a sample isn't a time")).minutes
}
