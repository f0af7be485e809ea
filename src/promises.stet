// Refuses a promised shift that no plan could keep: one that's long before the forecast or after
// it, or that breaks the policy or its person's limits.
import json
import time { Date }
import ./clock { TimeOfDay }
import ./forecast { HalfHour }
import ./policy { Shift }
import ./roster { Span, Work }
import ./schedule { Limit, Schedule }
import ./team { Person, Promise, Team }

// A promise may be this many days before the forecast, so that what's been worked already counts.
const max_days_before = 28

// `person` and `entry` are positions in the team's file.
pub data Mistake { person: Size, entry: Size, reason: Reason }

pub type Reason =
  | date_out_of_range(first: Date, last: Date)
  | unknown_shift(Text)
  | not_on_that_day
  | not_at_that_time(TimeOfDay)
  | over_max_per_day
  | against_a_limit(Limit)

pub Mistake is Shown {
  fn text(self) -> Text {
    why: Text = match @reason {
      :date_out_of_range(first, last) =>
        "its date must be from {max_days_before} days before {first} to {last}"
      :unknown_shift(name) => "the policy has no shift named {json.quote(name)}"
      :not_on_that_day => "the policy doesn't let that shift start on that day of the week"
      :not_at_that_time(start) => "the policy doesn't let that shift start at {start}"
      :over_max_per_day => "that shift would be promised more than its max_per_day on that date"
      :against_a_limit(limit) => limit.when_broken
    }

    "\"people[{@person}].promised[{@entry}]\": {why}"
  }
}

// What a person's promises have to fit.
data Constraints {
  team: read Team,
  shifts: [Shift],
  first: Date,  // These are the forecast's first and last dates.
  last: Date,
  promised_to_others: Map<(Text, Date), Int>,  // Earlier people's promises, by shift and date.
}

// It starts on a date from 28 days before `first` to `last`, which are counted from 1970-01-01.
spec fn is_in_range(promise: Promise, first: Int, last: Int) -> Bool {
  first - 28 <= promise.date.day_number() <= last
}

// Fails with the first promise in the file that can't be kept with those before it.
pub fn check(team: Team, shifts: [Shift], forecast: [HalfHour]) {
  require not forecast.is_empty()

  // No later check of a plan looks at this.
  claim if succeeds {
    every person in team.people {
      every promise in person.promised {
        is_in_range(
          promise,
          forecast[0].start.floor_div(1440),
          forecast[forecast.size - 1].start.floor_div(1440),
        )
      }
    }
  }

  first = clock.date_of(forecast[0].start)
  last = clock.date_of(forecast[forecast.size - 1].start)
  var constraints = Constraints { team, shifts, first, last, promised_to_others: Map() }
  for i, person in team.people {
    promised = person.promised
    if constraints.objection(person, promised) is not none {
      // One more promise never mends a mistake, so the first can be found by halving.
      entry = List
        .filled_by(promised.size, at => at)
        .partition_point(at => constraints.objection(person, promised[..at + 1]) is none)
      reason = constraints.objection(person, promised[..entry + 1]) else panic("it was just found")
      fail Mistake { person: i, entry, reason }
    }

    for promise in promised {
      constraints.promised_to_others.increment((promise.shift, promise.date))
    }
  }
}

// Returns a reason why the person can't be promised all of these, if there is one.
fn Constraints.objection(self, person: Person, promised: [Promise]) -> Reason? {
  claim if result is none {
    every promise in promised {
      is_in_range(promise, @first.day_number(), @last.day_number())
    }
  }

  for promise in promised {
    if not @allows_date(promise.date) { return :date_out_of_range(@first, @last) }
    if @policy_objection(promise) is some(reason) { return reason }
  }

  var works = promised.map(promise => work_without_breaks(promise, @shifts))
  works.sort_by_int(work => work.hours.start)
  :against_a_limit(try Schedule { person, works }.broken_limit(@team))
}

fn Constraints.allows_date(self, date: Date) -> Bool {
  @first.day_number() - max_days_before <= date.day_number() <= @last.day_number()
}

fn Constraints.policy_objection(self, promise: Promise) -> Reason? {
  shift = @shifts.first_where(shift => shift.name == promise.shift)
    else return :unknown_shift(promise.shift)
  if not shift.runs_on(promise.date) { return :not_on_that_day }
  if not shift.may_start_at(promise.start.minutes) { return :not_at_that_time(promise.start) }

  taken = @promised_to_others.get((promise.shift, promise.date)) else 0
  if shift.max_per_day is some(limit) and taken >= limit { :over_max_per_day } else { none }
}

// None of a person's limits depends on where the breaks are.
fn work_without_breaks(promise: Promise, shifts: [Shift]) -> Work {
  shift =
    shifts.first_where(shift => shift.name == promise.shift) else panic("the policy has the shift")
  start = promise.moment()
  Work { shift: shift.name, hours: Span { start, end: start + shift.length.minutes }, breaks: [] }
}
