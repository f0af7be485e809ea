// Who works which shifts, whether that keeps to their limits, and the roster that it adds up to.
// None of this depends on how the shifts were found.
import time
import ./clock
import ./policy { Shift, weekday, weekday_of }
import ./roster { Duty, Span }
import ./team { Person, Team }

// One shift, as one person works it.
pub data Work { shift: Text, hours: Span, breaks: List<Span> }

// A person's shifts, in order of their dates.
pub data Schedule { person: Person, works: List<Work> }

// A shift belongs to the date that it starts on, which is counted from 1970-01-01.
pub spec fn day_of(work: Work) -> Int { work.hours.start.floor_div(1440) }

// The Monday on or before a day. Day 4 was a Monday.
pub spec fn monday_of(day: Int) -> Int { day - (day - 4).floor_mod(7) }

pub spec fn minutes_from_monday(works: [Work], monday: Int) -> Int {
  works.sum(work => if monday <= day_of(work) < monday + 7 {
    work.hours.end - work.hours.start
  } else {
    0
  })
}

// It's one of the person's shifts, starts on one of their days, and is clear of their leave.
spec fn suits(work: Work, person: Person) -> Bool {
  (if person.shifts is some(names) { names.has(work.shift) })
    and person.days.has(weekday(day_of(work)))
    and every date in person.away {
      work.hours.end <= date.day_number() * 1440
        or (date.day_number() + 1) * 1440 <= work.hours.start
    }
}

pub spec fn keeps_limits(schedule: Schedule, team: Team) -> Bool {
  works = schedule.works
  every j, work in works {
    suits(work, schedule.person)
      and (every i in 0..j {
        day_of(works[i]) < day_of(work)
          and works[i].hours.end + team.rest.minutes <= work.hours.start
      })
      and 10 * minutes_from_monday(works, monday_of(day_of(work)))
        <= 60 * schedule.person.max_hours.units
      and works.count(other => 0 <= day_of(work) - day_of(other) <= team.max_days_in_a_row)
        <= team.max_days_in_a_row
  }
}

fn Work.day(self) -> Int { @hours.start.floor_div(clock.day) }

pub fn Work.week(self) -> Int { clock.week_of(@hours.start) }

pub fn Schedule.minutes_in(self, week: Int) -> Int {
  @works.sum(work => if work.week() == week { work.hours.minutes() } else { 0 })
}

fn Work.is_open_to(self, person: Person) -> Bool {
  claim result == suits(self, person)

  proof time.date_round_trip_from_day(day_of(self))
  if person.shifts is some(names) and not names.has(@shift) { return false }
  person.days.has(weekday_of(clock.date_of(@hours.start))) and not person.away.any(date => {
    clock.midnight(date) < @hours.end and @hours.start < clock.midnight(date) + clock.day
  })
}

pub fn Schedule.is_within_limits(self, team: Team) -> Bool {
  claim result == keeps_limits(self, team)

  in_a_row = team.max_days_in_a_row
  for i, work in @works {
    if i > 0 {
      previous = @works[i - 1]
      if previous.day() >= work.day() { return false }
      if work.hours.start - previous.hours.end < team.rest.minutes { return false }
    }

    if not work.is_open_to(@person) { return false }
    if @minutes_in(work.week()) > @person.max_minutes() { return false }
    if @works.count(other => 0 <= work.day() - other.day() <= in_a_row) > in_a_row { return false }
  }

  true
}

fn Work.is_part_of(self, duty: Duty) -> Bool {
  @shift == duty.shift and @hours == duty.hours and @breaks == duty.breaks
}

// Counts the people who have the same shift, times and breaks. The order is a roster's: by start,
// then by the policy's order of shifts, and then by breaks.
pub fn duties(schedules: [Schedule], shifts: [Shift]) -> List<Duty> {
  var works = schedules.flat_map(schedule => schedule.works)
  works.sort_by(
    work => (
      work.hours.start,
      shifts.find_where(shift => shift.name == work.shift) else panic("the policy has the shift"),
      work.breaks.map(pause => pause.start),
    )
  )

  var counted = List<Duty>()
  for work in works {
    if counted.last() is some(last) and work.is_part_of(last) {
      counted[counted.size - 1].agents += 1
    } else {
      counted.push(Duty { shift: work.shift, hours: work.hours, breaks: work.breaks, agents: 1 })
    }
  }

  counted
}
