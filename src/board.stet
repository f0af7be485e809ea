// A team's roster while it's being searched for. People, days and shifts go by their positions, and
// slots are counted from the first day. Nothing here is trusted: schedule.stet checks the limits.
import time { Date }
import ./clock { half_hour }
import ./patterns { Pattern, horizon, slots, slots_per_day, slots_touched }
import ./policy { Shift, weekday_of }
import ./roster { Work }
import ./schedule { Schedule }
import ./team { Person, Promise, Team }

// A Pattern that's cheap to copy. Bit n of `on_phones` is set unless a break touches its nth slot.
pub data Stint { shift: Int, start: Int, length: Int, on_phones: u64 }

pub fn Stint.of(pattern: Pattern, shifts: [Shift]) -> Stint {
  var on_phones: u64 = 0
  for slot in pattern.slots_on_phones(shifts) { on_phones |= 1 << (slot - pattern.start) }
  Stint { shift: pattern.shift, start: pattern.start, length: pattern.cost(shifts), on_phones }
}

pub fn Stint.pattern(self, shifts: [Shift]) -> Pattern {
  var breaks = List<Int>(), offset = 0
  for pause in shifts[@shift].breaks {
    offset += (~(@on_phones >> offset)).trailing_zeros()
    breaks.push(@start + offset)
    offset += slots_touched(pause)
  }

  Pattern { shift: @shift, start: @start, breaks }
}

// Calls `visit` with each of the board's slots that the stint covers, if it starts on this day.
pub inline fn Stint.each_slot(self, day: Int, visit: fn(Int)) {
  var rest = @on_phones
  while rest != 0 {
    visit(day * slots_per_day + @start + rest.trailing_zeros())
    rest &= rest - 1
  }
}

// A date on which a shift could help, or is promised. Where dates are skipped, the next one isn't a
// date of the forecast, and needs nobody. So a shift that runs on into its slots changes nothing.
data Day { date: Date, first_slot: Int, week: Int, room: List<Int> }

data Member {
  max_slots: Int,
  shifts: List<Int>,
  latest_end: List<Int>,    // By day. It's 0 if they can't start on it.
  stints: List<Stint?>,     // By day.
  is_promised: List<Bool>,  // By day.
  slots_worked: List<Int>,  // By week.
}

pub type Board {
  rest: Int,
  max_days_in_a_row: Int,
  days: List<Day>,
  members: List<Member>,
  pub readonly useful_days: List<Int>,  // Those on which a shift could help.
  pub readonly need: List<Int>,
  pub readonly lack: List<Int>,  // The need less the cover.
}

// Returns a board with just the promised shifts, which have to have passed promises.check. `needs`
// has the agents for each half hour, by its start.
pub fn Board.new(needs: Map<Int, Size>, shifts: [Shift], team: Team) -> Board {
  useful_dates = patterns.start_dates(needs)
  promised_dates = team.people.flat_map(person => person.promised.map(promise => promise.date))
  dates = Set.of(useful_dates + promised_dates).keys().sorted()

  var days = List<Day>(), need = List<Int>(), weeks = Set<Int>(), day_of = Map<Date, Int>()
  for day, date in dates {
    day_of[date] = day
    midnight = clock.midnight(date)
    _ = weeks.add(clock.week_of(midnight))
    room = shifts.map(shift => if shift.runs_on(date) {
      Int(shift.max_per_day else team.people.size)
    } else {
      0
    })

    days.push(Day { date, first_slot: midnight / half_hour, week: weeks.size - 1, room })
    for slot in 0..slots_per_day { need.push(needs.get(midnight + slot * half_hour) else 0) }
  }

  need.grow_by(slots_per_day, 0)
  members = team.people.map(person => Member {
    max_slots: person.max_hours.minutes / half_hour,
    shifts: List
      .filled_by(shifts.size, i => Int(i))
      .filter(i => person.shifts.map(names => names.has(shifts[i].name)) else true),
    latest_end: days.map(day => latest_end(person, day.date)),
    stints: List.filled(days.size, none),
    is_promised: List.filled(days.size, false),
    slots_worked: List.filled(weeks.size, 0),
  })

  var board = Board {
    rest: slots(team.rest),
    max_days_in_a_row: team.max_days_in_a_row,
    days,
    members,
    useful_days: useful_dates.map(date => day_of[date]),
    need,
    lack: need,
  }

  for i, person in team.people {
    for promise in person.promised {
      board.give(i, day_of[promise.date], promised_stint(promise, shifts))
      board.members[i].is_promised[day_of[promise.date]] = true
    }
  }

  board
}

// Each break is as early as it may be, until the search moves it.
fn promised_stint(promise: Promise, shifts: [Shift]) -> Stint {
  shift =
    shifts.find_where(each => each.name == promise.shift) else panic("the policy has the shift")
  start = slots(promise.start)
  breaks = shifts[shift].breaks.map(pause => start + slots(pause.after.first))
  Stint.of(Pattern { shift, start, breaks }, shifts)
}

fn latest_end(person: Person, date: Date) -> Int {
  if not person.days.has(weekday_of(date)) or person.away.has(date) { return 0 }
  if date.plus_days(1) is some(next) and person.away.has(next) { slots_per_day } else { horizon }
}

pub fn Board.people(self) -> Size { @members.size }

pub fn Board.day_count(self) -> Size { @days.size }

pub fn Board.shifts_of(self, person: Int) -> [Int] { @members[person].shifts }

pub fn Board.slots_worked(self) -> Int { @members.sum(member => member.slots_worked.sum()) }

pub fn Board.stint(self, person: Int, day: Int) -> Stint? { @members[person].stints[day] }

// The person has to keep a promised stint, and only its breaks may move.
pub fn Board.is_promised(self, person: Int, day: Int) -> Bool { @members[person].is_promised[day] }

// Returns the share of their limit that the person would work in this day's week, with some more
// slots. These are ratios of small whole numbers, so as floats they still compare exactly.
pub fn Board.load(self, person: Int, day: Int, more_slots: Int) -> F64 {
  member = @members[person]
  F64(member.slots_worked[@days[day].week] + more_slots) / F64(member.max_slots)
}

// Returns true if the person could start a shift of this kind and length on this day, at some time.
pub fn Board.is_free_for(self, person: Int, day: Int, shift: Int, length: Int) -> Bool {
  member = @members[person]
  member.stints[day] is none
    and member.shifts.has(shift)
    and length <= member.latest_end[day]
    and @days[day].room[shift] > 0
    and member.slots_worked[@days[day].week] + length <= member.max_slots
    and @days_worked_from(person, day, -1) + @days_worked_from(person, day, 1) < @max_days_in_a_row
}

// Counts the dates in a row on which the person starts a shift, going back or forward from a day.
fn Board.days_worked_from(self, person: Int, day: Int, step: Int) -> Int {
  var count = 0, next = day + step
  while 0 <= next < @days.size
      and @members[person].stints[next] is not none
      and @days[next].first_slot - @days[day].first_slot == (next - day) * slots_per_day {
    count += 1
    next += step
  }

  count
}

// Returns the slots of a day between which rest and leave let the person work. A shift and the rest
// after it can each last a day, so shifts two days off can matter.
pub fn Board.free_slots(self, person: Int, day: Int) -> (Int, Int) {
  member = @members[person]
  var from = 0, until = member.latest_end[day]
  for other in max(day - 2, 0)..min(day + 3, @days.size) {
    stint = member.stints[other] else continue
    start = @days[other].first_slot - @days[day].first_slot + stint.start
    if other < day { from = max(from, start + stint.length + @rest) }
    if other > day { until = min(until, start - @rest) }
  }

  (from, until)
}

pub fn Board.can_take(self, person: Int, day: Int, stint: Stint) -> Bool {
  if not @is_free_for(person, day, stint.shift, stint.length) { return false }
  (from, until) = @free_slots(person, day)
  from <= stint.start and stint.start + stint.length <= until
}

// The person has to be able to take the stint.
pub fn Board.give(edit self, person: Int, day: Int, stint: Stint) {
  @members[person].stints[day] = stint
  @count(person, day, stint, 1)
}

// Takes a person's stint on this day away from them, and returns it.
pub fn Board.release(edit self, person: Int, day: Int) -> Stint? {
  stint = try @members[person].stints[day].take()
  @count(person, day, stint, -1)
  stint
}

fn Board.count(edit self, person: Int, day: Int, stint: Stint, agents: Int) {
  @members[person].slots_worked[@days[day].week] += agents * stint.length
  @days[day].room[stint.shift] -= agents
  stint.each_slot(day, slot => @lack[slot] -= agents)
}

pub fn Board.schedules(self, shifts: [Shift], team: Team) -> List<Schedule> {
  List.filled_by(team.people.size, i => {
    var works = List<Work>()
    for day, cell in @members[i].stints {
      stint = cell else continue
      works.push(stint.pattern(shifts).work(shifts, clock.midnight(@days[day].date)))
    }

    Schedule { person: team.people[i], works }
  })
}
