// Small generated lines and teams, for the tests of the search.
import random
import ./clock
import ./forecast { HalfHour }
import ./patterns { Pattern }
import ./policy { Break, Shift, Weekday }
import ./roster { Span, Work }
import ./samples { half_hours, monday, one_call, window }
import ./schedule { Schedule }
import ./team { Person, Promise, Team, WeeklyHours }

pub data Line { needs: Map<Int, Size>, shifts: List<Shift>, team: Team }

fn one_of(edit rng: random.Rng, choices: [Int]) -> Int { choices[rng.below(choices.size)] }

fn most_days(edit rng: random.Rng) -> List<Weekday> {
  var days = List<Weekday>()
  for day in Weekday.all {
    if rng.chance(0.85) { days.push(day) }
  }

  days
}

fn any_shift(edit rng: random.Rng, name: Text) -> Shift {
  length = one_of(edit rng, [1, 2, 6, 16, 24, 47, 48])
  first = one_of(edit rng, [0, 16, 24, 46])
  breaks: List<Break> = [
    Break { minutes: 15, after: window(0, 1) },
    Break { minutes: 40, after: window(2, 4) },
  ]

  Shift {
    name,
    length: half_hours(length),
    starts: [window(first, first + 1), window(32, 32)],
    days: most_days(edit rng),
    max_per_day: if rng.chance(0.4) { Size(rng.below(3)) } else { none },
    breaks: if length >= 6 { breaks.first_items(rng.below(3)) } else { [] },
  }
}

fn any_person(edit rng: random.Rng, name: Text, first: Int) -> Person {
  Person {
    name,
    max_hours: WeeklyHours { minutes: 30 * one_of(edit rng, [1, 3, 16, 32, 75, 96, 336]) },
    shifts: if rng.chance(0.3) { ["A"] } else { none },
    days: most_days(edit rng),
    away: List.filled_by(rng.below(3), _ => clock.date_of(first + rng.below(8) * clock.day)),
  }
}

// Up to four people, and some of the seven dates from a Thursday, so that two weeks meet.
pub fn any_line(seed: u32) -> Line {
  var rng = random.new(seed), needs = Map<Int, Size>()
  first = monday("0:00") + (3 + 7 * one_of(edit rng, [0, -3000])) * clock.day
  for day in 0..7 {
    if day > 0 and rng.chance(0.3) { continue }
    from = one_of(edit rng, [0, 14, 30, 44])
    for slot in from..min(from + one_of(edit rng, [4, 20, 48]), 48) {
      needs[first + day * clock.day + 30 * slot] = rng.below(3)
    }
  }

  Line {
    needs,
    shifts: [any_shift(edit rng, "A"), any_shift(edit rng, "B")],
    team: Team {
      rest: half_hours(one_of(edit rng, [0, 1, 22, 48])),
      max_days_in_a_row: one_of(edit rng, [1, 2, 5, Int.max_value()]),
      people: List.filled_by(1 + rng.below(4), i => any_person(edit rng, "P{i}", first)),
    },
  }
}

// Returns a forecast with the line's half hours, for a check that only looks at their dates.
pub fn Line.rows(self) -> List<HalfHour> {
  @needs.keys().map(start => HalfHour { start, traffic: one_call })
}

// Lists every start of every shift, with every placing of its breaks.
pub fn Line.patterns(self) -> List<Pattern> {
  var patterns = List<Pattern>()
  for shift, rule in @shifts {
    var offsets: List<List<Int>> = [[]]
    for pause in rule.breaks {
      offsets = offsets.flat_map(
        earlier => List
          .filled_by(48, slot => slot)
          .filter(slot => pause.after.has(30 * slot))
          .map(slot => earlier + [Int(slot)])
      )
    }

    for start in 0..48 {
      if not rule.may_start_at(30 * start) { continue }
      for breaks in offsets {
        patterns.push(Pattern { shift, start, breaks: breaks.map(offset => start + offset) })
      }
    }
  }

  patterns
}

// Asks the same checks that a plan has to pass.
pub fn Line.permits(self, schedules: [Schedule]) -> Bool {
  schedules.all(each => each.is_within_limits(@team) and each.has_promised_shifts())
    and roster.is_permitted(schedule.duties(schedules, @shifts), @shifts)
}

// Returns the line with one more promise, for any of its people. It's on a date that's in range,
// and usually at a permitted start, but it may break any limit.
pub fn Line.with_any_promise(self, edit rng: random.Rng) -> Line {
  starts = @needs.keys()
  first = clock.midnight_before(starts[0]) - clock.day
  dates = (starts[starts.size - 1] - first) / clock.day + 1

  // Of those before the forecast, the nearest are the likeliest to matter.
  day = if rng.chance(0.25) { -one_of(edit rng, [1, 1, 2, 2, 3, 4, 27]) } else { rng.below(dates) }
  shift = @shifts[rng.below(@shifts.size)]
  slot = shift.starts[rng.below(2)].first.minutes / 30 + one_of(edit rng, [0, 0, 0, 1, 2])
  promise = Promise {
    date: clock.date_of(first + day * clock.day),
    shift: shift.name,
    start: half_hours(slot % 48),
  }

  var line = copy self
  line.team.people[rng.below(@team.people.size)].promised.push(promise)
  line
}

// Asks those checks about a roster of just the promised shifts.
pub fn Line.permits_promises(self) -> Bool {
  @permits(@team.people.map(person => {
    works = person.promised.map(promise => {
      shift = @shifts.first_where(shift => shift.name == promise.shift) else panic("it's listed")
      start = promise.moment()
      breaks = shift.breaks.map(pause => {
        from = start + pause.after.last.minutes
        Span { start: from, end: from + pause.minutes }
      })

      Work { shift: shift.name, hours: Span { start, end: start + shift.length.minutes }, breaks }
    })

    Schedule { person, works: works.sorted_by(work => work.hours.start) }
  }))
}

// The same line as `any_line` gives, with anything from a few of its shifts promised to nearly all.
pub fn any_promised_line(seed: u32) -> Line {
  var line = any_line(seed), rng = random.new(~seed)
  for _ in 0..one_of(edit rng, [5, 20, 80]) {
    more = line.with_any_promise(edit rng)
    if more.permits_promises() { line = more }
  }

  line
}
