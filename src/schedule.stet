// Who works which shifts, whether that keeps to their limits and promises, and the roster that it
// adds up to. None of this depends on how the shifts were found.
import ./clock
import ./policy { Shift, weekday, weekday_of }
import ./roster { Duty, Work }
import ./team { Person, Promise, Team }

// A person's shifts, in order of their dates.
pub data Schedule { person: Person, works: List<Work> }

// A shift belongs to the date that it starts on, which is counted from 1970-01-01.
pub spec fn day_of(work: Work) -> Int { work.hours.start.floor_div(1440) }

// The Monday on or before a day. Day 4 was a Monday.
pub spec fn monday_of(day: Int) -> Int { day - (day - 4).floor_mod(7) }

pub spec fn minutes_from_monday(works: [Work], monday: Int) -> Int {
  works.sum(work => if monday <= day_of(work) < monday + 7 {
    work.hours.end - work.hours.start
  } else {
    0
  })
}

// It's one of the person's shifts, starts on one of their days, and is clear of their leave.
spec fn suits(work: Work, person: Person) -> Bool {
  (if person.shifts is some(names) { names.has(work.shift) })
    and person.days.has(weekday(day_of(work)))
    and every date in person.away {
      work.hours.end <= date.day_number() * 1440
        or (date.day_number() + 1) * 1440 <= work.hours.start
    }
}

// The shifts that start on a day, or on one of so many days before it.
spec fn started_lately(works: [Work], day: Int, days_before: Int) -> Int {
  works.count(work => day - days_before <= day_of(work) <= day)
}

pub spec fn keeps_limits(schedule: Schedule, team: Team) -> Bool {
  works = schedule.works
  every j, work in works {
    suits(work, schedule.person)
      and (every i in 0..j {
        day_of(works[i]) < day_of(work)
          and works[i].hours.end + team.rest.minutes <= work.hours.start
      })
      and minutes_from_monday(works, monday_of(day_of(work))) <= schedule.person.max_hours.minutes
      and started_lately(works, day_of(work), team.max_days_in_a_row) <= team.max_days_in_a_row
  }
}

fn start_day(work: Work) -> Int { work.hours.start.floor_div(clock.day) }

// Returns the midnight that begins the week in which a shift counts.
pub fn week_of(work: Work) -> Int {
  claim result == monday_of(day_of(work)) * 1440 and result.floor_mod(10_080) == 4 * 1440

  clock.week_of(work.hours.start)
}

pub fn Schedule.minutes_in(self, week: Int) -> Int {
  claim if week.floor_mod(10_080) == 4 * 1440 {
    result == minutes_from_monday(@works, week.floor_div(1440))
  }

  @works.sum(work => if week_of(work) == week { work.hours.minutes() } else { 0 })
}

fn Schedule.starts_since(self, day: Int, days_before: Int) -> Size {
  claim result == started_lately(@works, day, days_before)

  @works.count(work => 0 <= day - start_day(work) <= days_before)
}

pub table Limit     | when_broken: Str {
  shifts            | "it isn't one of the person's shifts"
  days              | "it doesn't start on one of the person's days"
  away              | "some of it falls on a date that the person is away"
  one_a_date        | "the person would start two shifts on one date"
  rest              | "the person would have too little rest between two shifts"
  max_hours         | "the person would work more than their max_hours in a week"
  max_days_in_a_row | "the person would work more than max_days_in_a_row"
}

fn limit_broken_by(work: Work, person: Person) -> Limit? {
  claim (result is none) == suits(work, person)

  if person.shifts is some(names) and not names.has(work.shift) { return :shifts }
  if not person.days.has(weekday_of(clock.date_of(work.hours.start))) { return :days }
  is_away = person.away.any(date => {
    clock.midnight(date) < work.hours.end and work.hours.start < clock.midnight(date) + clock.day
  })

  if is_away { :away } else { none }
}

// Returns one of the limits that the shifts break, or none if they keep to them all.
pub fn Schedule.broken_limit(self, team: Team) -> Limit? {
  claim (result is none) == keeps_limits(self, team)

  // These come first, since a shift that's listed twice is likely to pass the week's hours too.
  for i in 1..@works.size {
    previous = @works[i - 1]
    if start_day(previous) >= start_day(@works[i]) { return :one_a_date }
    if @works[i].hours.start - previous.hours.end < team.rest.minutes { return :rest }
  }

  in_a_row = team.max_days_in_a_row
  for work in @works {
    if limit_broken_by(work, @person) is some(limit) { return limit }
    if @minutes_in(week_of(work)) > @person.max_hours.minutes { return :max_hours }
    if @starts_since(start_day(work), in_a_row) > in_a_row { return :max_days_in_a_row }
  }

  none
}

pub fn Schedule.is_within_limits(self, team: Team) -> Bool {
  claim result == keeps_limits(self, team)

  @broken_limit(team) is none
}

// The harm to rule out: at no minute is somebody at work on a date away, or on one shift while
// they're still on another or resting from it.
pub proof fn time_off_is_never_worked(schedule: Schedule, team: Team, minute: Int) {
  require keeps_limits(schedule, team)

  claim every j, work in schedule.works {
    if work.hours.start <= minute < work.hours.end {
      (every date in schedule.person.away { date.day_number() != minute.floor_div(1440) })
        and every i, other in schedule.works {
          i == j or not (other.hours.start <= minute < other.hours.end + team.rest.minutes)
        }
    }
  }
}

// It's the promised shift, on its date and from its start.
pub spec fn is_as_promised(work: Work, promise: Promise) -> Bool {
  work.shift == promise.shift
    and work.hours.start == promise.date.day_number() * 1440 + promise.start.minutes
}

pub spec fn keeps_promises(schedule: Schedule) -> Bool {
  every promise in schedule.person.promised {
    any work in schedule.works { is_as_promised(work, promise) }
  }
}

pub fn Schedule.has_promised_shifts(self) -> Bool {
  claim result == keeps_promises(self)

  @person.promised.all(promise => {
    @works.any(work => work.hours.start == promise.moment() and work.shift == promise.shift)
  })
}

// The harm to rule out: somebody is given a shift on a promised date that isn't the one that they
// were told.
pub proof fn promised_date_has_no_other_shift(schedule: Schedule, team: Team, promise: Promise) {
  require keeps_limits(schedule, team), keeps_promises(schedule)
  require schedule.person.promised.has(promise)

  claim every work in schedule.works {
    if day_of(work) == promise.date.day_number() { is_as_promised(work, promise) }
  }
}

// The agents on the roster who have this shift, with these times and breaks.
pub spec fn agents_on(duties: [Duty], work: Work) -> Int {
  duties.sum(duty => if duty.work == work { duty.agents } else { 0 })
}

pub spec fn people_on(schedules: [Schedule], work: Work) -> Int {
  schedules.sum(schedule => schedule.works.count(each => each == work))
}

// Counts the people who have the same shift, times and breaks. The order is a roster's: by start,
// then by the policy's order of shifts, and then by breaks.
pub fn duties(schedules: [Schedule], shifts: [Shift]) -> List<Duty> {
  claim every work: Work { agents_on(result, work) == people_on(schedules, work) }

  var works = List<Work>()
  for done, schedule in schedules {
    invariant every work: Work {
      works.count(each => each == work) == people_on(schedules[..done], work)
    }

    works.extend(schedule.works)
  }

  works.sort_by(
    work => (
      work.hours.start,
      shifts.find_where(shift => shift.name == work.shift) else panic("the policy has the shift"),
      work.breaks.map(pause => pause.start),
    )
  )

  var counted = List<Duty>()
  for done, work in works {
    invariant every any_work: Work {
      agents_on(counted, any_work) == works[..done].count(each => each == any_work)
    }

    if counted.last() is some(last) and last.work == work {
      counted[counted.size - 1].agents += 1
    } else {
      counted.push(Duty { work, agents: 1 })
    }
  }

  counted
}
