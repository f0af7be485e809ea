// The ways to work a shift. The search counts time in slots, which are half hours from the midnight
// that begins the shift's day.
import time { Date }
import ./clock { HoursAndMinutes, half_hour }
import ./policy { Break, Shift }
import ./roster { Span, Work }

pub const slots_per_day = 48

// No shift is longer than a day, so each ends within this many slots.
pub const horizon = 2 * slots_per_day

// Returns the dates on which a shift could start and help, in order. It can cover a half hour from
// that half hour's own date, or from the day before.
pub fn start_dates(needs: Map<Int, Size>) -> List<Date> {
  var dates = Set<Date>()
  for start, _ in needs {
    date = clock.date_of(start)
    dates.add(date)
    if date.plus_days(-1) is some(day_before) { dates.add(day_before) }
  }

  dates.keys().sorted()
}

// A shift, by its position in the policy, with the slots in which it and each of its breaks begin.
pub data Pattern { shift: Size, start: Int, breaks: List<Int> }

pub fn slots(time: HoursAndMinutes) -> Int { time.minutes / half_hour }

pub fn slots_touched(pause: Break) -> Int { pause.minutes.ceil_div(half_hour) }

// One agent costs the slots that they're rostered for, breaks and all.
pub fn Pattern.cost(self, shifts: [Shift]) -> Int { slots(shifts[@shift].length) }

pub fn Pattern.slots_on_phones(self, shifts: [Shift]) -> List<Int> {
  shift = shifts[@shift]
  var on_phones = List<Int>(), from = @start
  for i, break_start in @breaks {
    for slot in from..break_start { on_phones.push(slot) }
    from = break_start + slots_touched(shift.breaks[i])
  }

  for slot in from..@start + slots(shift.length) { on_phones.push(slot) }
  on_phones
}

pub fn Pattern.work(self, shifts: [Shift], midnight: Int) -> Work {
  shift = shifts[@shift]
  span = Span {
    start: midnight + @start * half_hour,
    end: midnight + @start * half_hour + shift.length.minutes,
  }

  var breaks = List<Span>()
  for i, slot in @breaks {
    start = midnight + slot * half_hour
    breaks.push(Span { start, end: start + shift.breaks[i].minutes })
  }

  Work { shift: shift.name, hours: span, breaks }
}

// What it's worth to cover each slot, kept as running totals so that any stretch is a subtraction.
pub type Worth { before: List<F64> }

pub fn Worth.new(of_slot: fn(Int) -> F64) -> Worth {
  var before: List<F64> = [0.0]
  before.reserve(horizon)
  for slot in 0..horizon { before.push(before[slot] + of_slot(slot)) }
  Worth { before }
}

fn Worth.of_stretch(self, start: Int, count: Int) -> F64 { @before[start + count] - @before[start] }

pub fn Worth.of_pattern(self, pattern: Pattern, shifts: [Shift]) -> F64 {
  shift = shifts[pattern.shift]
  var worth = @of_stretch(pattern.start, slots(shift.length))
  for i, slot in pattern.breaks { worth -= @of_stretch(slot, slots_touched(shift.breaks[i])) }
  worth
}

// Returns the way to work this shift that covers the most worth. A shift's breaks can't overlap,
// so each is placed by itself, and their combinations are never listed.
pub fn Worth.best_pattern(self, shifts: [Shift], index: Size) -> Pattern {
  @best_pattern_between(shifts, index, 0, horizon) else panic("a shift has a start")
}

// The same, of the ways that lie between two slots, if there are any.
pub fn Worth.best_pattern_between(
  self,
  shifts: [Shift],
  index: Size,
  from: Int,
  until: Int,
) -> Pattern? {
  shift = shifts[index]
  var best_start = 0, best_worth = -F64.infinity()
  for window in shift.starts {
    for start in max(slots(window.first), from)..=min(
      slots(window.last),
      until - slots(shift.length),
    ) {
      var worth = @of_stretch(start, slots(shift.length))
      for pause in shift.breaks {
        worth -= @of_stretch(@cheapest_break(start, pause), slots_touched(pause))
      }

      if worth > best_worth {
        best_start = start
        best_worth = worth
      }
    }
  }

  if best_worth == -F64.infinity() { return none }
  breaks = shift.breaks.map(pause => @cheapest_break(best_start, pause))
  Pattern { shift: index, start: best_start, breaks }
}

fn Worth.cheapest_break(self, shift_start: Int, pause: Break) -> Int {
  count = slots_touched(pause)
  var cheapest = shift_start + slots(pause.after.first)
  for slot in cheapest + 1..=shift_start + slots(pause.after.last) {
    if @of_stretch(slot, count) < @of_stretch(cheapest, count) { cheapest = slot }
  }

  cheapest
}
