// Helpers for the tests of several modules.
import time { Date }
import ./clock { Hours }
import ./policy { Policy }

// Returns a policy of 80% in 20 seconds, with these shifts, which are in JSON.
pub fn policy_with(shifts: Str) -> Policy {
  start = `{"target": {"percent": 80, "within_seconds": 20}, "handle_seconds": 240,`
  policy.parse(start + ` "patience_seconds": 90, "shifts": [` + shifts + "]}") catch e {
    panic("a sample isn't valid: {e}")
  }
}

// Returns a moment on a Monday.
pub fn monday(time: Str) -> Int {
  date = Date.read("2027-01-11") else panic("that's a date")
  clock.midnight(date) + (Hours.read(time) else panic("a sample isn't a time")).minutes
}
