// What a roster is, the cover that it gives, and whether the policy permits it. None of this
// depends on how the roster was found.
import time
import ./clock { Window, half_hour }
import ./policy { Shift, weekday }

// The minutes from one moment up to, but not including, another.
pub data Span { start: Int, end: Int } where start < end

// Some agents who work the same hours and take the same breaks.
pub data Duty { shift: Text, hours: Span, breaks: List<Span>, agents: Size }

pub spec fn is_on_phones(duty: Duty, minute: Int) -> Bool {
  duty.hours.start <= minute < duty.hours.end
    and every pause in duty.breaks { not (pause.start <= minute < pause.end) }
}

pub spec fn is_on_phones_throughout(duty: Duty, start: Int) -> Bool {
  every minute in start..start + 30 { is_on_phones(duty, minute) }
}

// The agents who are on the phones for every minute of the half hour that begins at `start`.
pub spec fn agents_throughout(duties: [Duty], start: Int) -> Int {
  duties.sum(duty => if is_on_phones_throughout(duty, start) { duty.agents } else { 0 })
}

fn Duty.covers(self, start: Int) -> Bool {
  claim result == is_on_phones_throughout(self, start)

  end = start + half_hour
  if start < @hours.start or @hours.end < end { return false }
  for pause in @breaks {
    if pause.start < end and start < pause.end {
      prove not is_on_phones(self, max(start, pause.start))
      return false
    }
  }

  true
}

pub fn cover(duties: [Duty], start: Int) -> Size {
  claim result == agents_throughout(duties, start)

  duties.sum(duty => if duty.covers(start) { duty.agents } else { 0 })
}

// The harm to rule out: at no minute are fewer agents really on the phones than were counted.
pub proof fn cover_is_never_overstated(duties: [Duty], start: Int, minute: Int) {
  require start <= minute < start + 30

  claim cover(duties, start)
    <= duties.sum(duty => if is_on_phones(duty, minute) { duty.agents } else { 0 })
}

spec fn is_within(minutes: Int, window: Window) -> Bool {
  minutes % 30 == 0 and window.first.minutes <= minutes <= window.last.minutes
}

// The duty has one of the shift's days and starts, its length, and each of its breaks.
spec fn is_worked_as(duty: Duty, shift: Shift) -> Bool {
  start = duty.hours.start
  shift.days.has(weekday(start.floor_div(1440)))
    and shift.starts.any(window => is_within(start.floor_mod(1440), window))
    and duty.hours.end == start + shift.length.minutes
    and duty.breaks.size == shift.breaks.size
    and every i, pause in duty.breaks {
      is_within(pause.start - start, shift.breaks[i].after)
        and pause.end == pause.start + shift.breaks[i].minutes
    }
}

spec fn agents_starting(duties: [Duty], name: Str, day: Int) -> Int {
  duties.sum(duty => if duty.shift == name and duty.hours.start.floor_div(1440) == day {
    duty.agents
  } else {
    0
  })
}

// Every duty is one of these shifts, and no more agents start that shift on its day than may.
pub spec fn keeps_to(duties: [Duty], shifts: [Shift]) -> Bool {
  every duty in duties {
    shifts.first_where(shift => shift.name == duty.shift) is some(shift)
      and is_worked_as(duty, shift)
      and if shift.max_per_day is some(limit) {
        agents_starting(duties, duty.shift, duty.hours.start.floor_div(1440)) <= limit
      }
  }
}

pub fn is_permitted(duties: [Duty], shifts: [Shift]) -> Bool {
  claim result == keeps_to(duties, shifts)

  var agents_so_far = Map<(Text, Int), Int>()
  for done, duty in duties {
    invariant keeps_to(duties[..done], shifts)
    invariant every key: (Text, Int) {
      (agents_so_far.get(key) else 0) == agents_starting(duties[..done], key.0, key.1)
    }

    shift = shifts.first_where(shift => shift.name == duty.shift) else return false
    if not duty.follows(shift) { return false }

    edit agents =
      agents_so_far.get_or_insert((duty.shift, duty.hours.start.floor_div(clock.day)), 0)
    agents += duty.agents
    if shift.max_per_day is some(limit) and agents > limit {
      spec day = duty.hours.start.floor_div(1440)
      prove agents == agents_starting(duties[..done + 1], duty.shift, day)
      prove agents <= agents_starting(duties, duty.shift, day)
      return false
    }
  }

  true
}

// The harm to rule out: no agent loses a break because it's outside their hours, or during another.
pub proof fn no_break_is_lost(duties: [Duty], shifts: [Shift], duty: Duty) {
  require keeps_to(duties, shifts), duties.has(duty)

  claim every j, pause in duty.breaks {
    duty.hours.start <= pause.start
      and pause.end <= duty.hours.end
      and every i in 0..j { duty.breaks[i].end <= pause.start }
  }
}

fn Duty.follows(self, shift: Shift) -> Bool {
  claim result == is_worked_as(self, shift)

  if @breaks.size != shift.breaks.size { return false }
  for i, pause in @breaks {
    rule = shift.breaks[i]
    if pause.minutes() != rule.minutes or not rule.after.has(pause.start - @hours.start) {
      return false
    }
  }

  proof time.date_round_trip_from_day(@hours.start.floor_div(1440))
  @hours.minutes() == shift.length.minutes
    and shift.runs_on(clock.date_of(@hours.start))
    and shift.may_start_at(@hours.start.floor_mod(clock.day))
}

pub fn Span.minutes(self) -> Int { @end - @start }
