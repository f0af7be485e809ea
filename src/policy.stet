// The manager's policy: the target, what a call is like, the shifts that are permitted, and when
// the line is open.
import json { Json }
import time { Date }
import ./clock { ClosingTime, Length, LengthWindow, TimeOfDay, TimeOfDayWindow }
import ./need { Target }
import ./queue { Seconds }

pub data Policy {
  target: Target,
  handle_seconds: Seconds,
  patience_seconds: Seconds,
  shifts: Shifts,
  open: OpeningHours? = none,
}

type Shifts = List<Shift> where has_distinct_names(it), "two shifts have the same name"

pub data Shift {
  name: Name,
  length: ShiftLength,  // This includes the breaks.
  starts: Starts,
  days: List<Weekday> = every_day,
  max_per_day: Size? = none,
  breaks: List<Break> = [],
}
  where breaks_fit(breaks, length),
    "each break must end before the next can start, and before the shift ends"

// `after` is how long after the start of the shift the break may begin.
pub data Break { minutes: BreakMinutes, after: LengthWindow }

pub type OpeningHours = List<Opening> where not it.is_empty(), "can't be empty"

// On each of these days, the line is open from one time up to, but not including, the other.
pub data Opening { days: List<Weekday> = every_day, from: TimeOfDay, until: ClosingTime }
  where from.minutes < until.minutes,
    "from must be before until (hours that pass midnight take two entries)"

pub type Weekday = mon | tue | wed | thu | fri | sat | sun

pub const every_day: List<Weekday> = [:mon, :tue, :wed, :thu, :fri, :sat, :sun]

// The tables print a name, where a space at either end couldn't be seen.
pub type Name = Text
  where not it.is_blank(), "can't be blank",
    not it.has_controls(), "can't have a control character",
    not has_space_at_an_end(it), "can't begin or end with white space"

type ShiftLength = Length where it.minutes > 0, "can't be 0:00"
type BreakMinutes = Int where 1 <= it <= clock.day
type Starts = List<TimeOfDayWindow> where not it.is_empty(), "must have at least one time"

Policy is Json

fn has_space_at_an_end(name: Str) -> Bool {
  chars = name.char_list()
  chars.first_items(1).any(is_space) or chars.last_items(1).any(is_space)
}

// Unicode doesn't count its three spaces of no width as white space.
fn is_space(char: Char) -> Bool { char.is_space() or Int(char) is 0x200b | 0x2060 | 0xfeff }

fn has_distinct_names(shifts: [Shift]) -> Bool {
  Set.of(shifts.map(shift => shift.name)).size == shifts.size
}

spec fn Break.latest_end(self) -> Int { @after.last.minutes + @minutes }

fn breaks_fit(breaks: [Break], length: ShiftLength) -> Bool {
  claim result == every j, pause in breaks {
    pause.latest_end() <= length.minutes
      and every i in 0..j { breaks[i].latest_end() <= pause.after.first.minutes }
  }

  var latest_end = 0
  for pause in breaks {
    if pause.after.first.minutes < latest_end { return false }
    latest_end = pause.after.last.minutes + pause.minutes
  }

  latest_end <= length.minutes
}

// Days are counted from 1970-01-01, which was a Thursday.
pub spec fn weekday(day: Int) -> Weekday {
  [Weekday.thu, :fri, :sat, :sun, :mon, :tue, :wed][day.floor_mod(7)]
}

pub fn weekday_of(date: Date) -> Weekday { Weekday.all[date.weekday() - 1] }

pub fn Shift.runs_on(self, date: Date) -> Bool { @days.has(weekday_of(date)) }

pub fn Shift.may_start_at(self, minutes: Int) -> Bool { @starts.any(window => window.has(minutes)) }

// Some entry holds all of the half hour that begins at `start`.
pub spec fn holds(open: [Opening], start: Int) -> Bool {
  any entry in open {
    entry.days.has(weekday(start.floor_div(1440)))
      and entry.from.minutes <= start.floor_mod(1440)
      and start.floor_mod(1440) + 30 <= entry.until.minutes
  }
}

pub fn is_open(open: [Opening], start: Int) -> Bool {
  claim if start % 30 == 0 { result == holds(open, start) }

  day = weekday_of(clock.date_of(start))
  minutes = start.floor_mod(clock.day)
  open.any(entry => entry.days.has(day) and entry.from.minutes <= minutes < entry.until.minutes)
}

// A share such as 0.925 is refused for its digits, before its range is tested. So every mistake in
// the target's percentage gets the same advice.
pub type BadPercent { error: json.Error }

pub BadPercent is Shown {
  fn text(self) -> Text { "{@error} (80% is written 80)" }
}

// A name that the format doesn't have is refused, since a misspelled "breaks" would drop them all.
pub fn parse(source: [u8]) -> Policy {
  json.decode_strict<Policy>(source, accepts_non_finite: false) catch error {
    if error.path == "target.percent" { fail BadPercent { error } }
    fail error
  }
}
