// The manager's policy: the target, what a call is like, and the shifts that are permitted.
import json { Json }
import time { Date }
import ./clock { Hours, Window }
import ./need { Target }
import ./queue { Seconds }

pub data Policy {
  target: Target,
  handle_seconds: Seconds,
  patience_seconds: Seconds,
  shifts: Shifts,
}

type Shifts = List<Shift> where has_distinct_names(it), "two shifts have the same name"

pub data Shift {
  name: Name,
  length: Length,  // This includes the breaks.
  starts: Starts,
  days: List<Weekday> = [:mon, :tue, :wed, :thu, :fri, :sat, :sun],
  max_per_day: Size? = none,
  breaks: List<Break> = [],
}
  where breaks_fit(breaks, length),
    "each break must end before the next can start, and before the shift ends"

// `after` is how long after the start of the shift the break may begin.
pub data Break { minutes: BreakMinutes, after: Window }

pub type Weekday = mon | tue | wed | thu | fri | sat | sun

type Name = Text where not it.is_blank(), "can't be blank"
type Length = Hours where it.minutes > 0, "can't be 0:00"
type BreakMinutes = Int where 1 <= it <= clock.day

type Starts = List<Window>
  where not it.is_empty() and it.all(w => w.last.minutes < clock.day),
    "must have at least one time, and none after 23:30"

Policy is Json

fn has_distinct_names(shifts: [Shift]) -> Bool {
  Set.of(shifts.map(shift => shift.name)).size == shifts.size
}

spec fn Break.latest_end(self) -> Int { @after.last.minutes + @minutes }

fn breaks_fit(breaks: [Break], length: Hours) -> Bool {
  claim result == every j, pause in breaks {
    pause.latest_end() <= length.minutes
      and every i in 0..j { breaks[i].latest_end() <= pause.after.first.minutes }
  }

  var latest_end = 0
  for pause in breaks {
    if pause.after.first.minutes < latest_end { return false }
    latest_end = pause.after.last.minutes + pause.minutes
  }

  latest_end <= length.minutes
}

pub fn Shift.runs_on(self, date: Date) -> Bool { @days.has(Weekday.all[date.weekday() - 1]) }

pub fn Shift.may_start_at(self, minutes: Int) -> Bool { @starts.any(window => window.has(minutes)) }

// A name that the format doesn't have is refused, since a misspelled "breaks" would drop them all.
pub fn parse(source: [u8]) -> Policy {
  json.decode_strict<Policy>(source, accepts_non_finite: false)
}
