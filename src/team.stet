// The manager's own people, and the limits on what each of them may work.
import json { Json }
import time { Date }
import ./clock { Length, TimeOfDay }
import ./policy { Name, Shift, Weekday, every_day }

pub data Team { rest: Length, max_days_in_a_row: DayCount, people: People }

pub data Person {
  name: Name,
  max_hours: WeeklyHours,
  shifts: List<Text>? = none,  // None means any shift.
  days: List<Weekday> = every_day,
  away: List<Date> = [],
  promised: List<Promise> = [],
}

// A shift that the person has been told they'll work. promises.stet checks that they can.
pub data Promise { date: Date, shift: Text, start: TimeOfDay }

pub fn Promise.moment(self) -> Int { clock.midnight(@date) + @start.minutes }

type People = List<Person> where not it.is_empty(), "can't be empty"
type DayCount = Int where it >= 1

pub data WeeklyHours { minutes: Int } where 30 <= minutes <= 168 * 60 and minutes % 30 == 0

// It's read as a float, since a Decimal would accept text in quotes too.
pub WeeklyHours is StandIn {
  rejection = "must be from 0.5 to 168, in halves"

  fn stand_in(self) -> F64 { F64(@minutes) / 60.0 }

  fn from_stand_in(take hours: F64) -> WeeklyHours? {
    halves = try (2.0 * hours).to_int(1, 2 * 168)
    if F64(halves) == 2.0 * hours { WeeklyHours { minutes: 30 * halves } } else { none }
  }
}

Team is Json
Person is Json { null_is_none = false }

// Each case holds the person's position in the file.
pub type Mistake = repeated_name(Size) | unknown_shift(Size, Text)

pub Mistake is Shown {
  fn text(self) -> Text {
    match self {
      :repeated_name(person) => "\"people[{person}].name\": an earlier person has the same name"
      :unknown_shift(person, name) =>
        "\"people[{person}].shifts\": the policy has no shift named {json.quote(name)}"
    }
  }
}

// A name that the format doesn't have is refused, since a misspelled "away" would lose the leave.
pub fn parse(source: [u8], shifts: [Shift]) -> Team {
  team = json.decode_strict<Team>(source)
  var names = Set<Text>()
  for i, person in team.people {
    if not names.add(person.name) { fail Mistake.repeated_name(i) }
    for name in person.shifts else [] {
      if not shifts.any(shift => shift.name == name) { fail Mistake.unknown_shift(i, name) }
    }
  }

  team
}
