// What a roster is, the cover that it gives, and whether the policy permits it. None of this
// depends on how the roster was found.
import time
import ./clock { Window, half_hour }
import ./policy { Shift, weekday }

// The minutes from one moment up to, but not including, another.
pub data Span { start: Int, end: Int } where start < end

// One shift, as one agent works it.
pub data Work { shift: Text, hours: Span, breaks: List<Span> }

// A row of the roster: some agents who all have the same work.
pub data Duty { work: Work, agents: Size }

pub spec fn is_on_phones(work: Work, minute: Int) -> Bool {
  work.hours.start <= minute < work.hours.end
    and every pause in work.breaks { not (pause.start <= minute < pause.end) }
}

pub spec fn is_on_phones_throughout(work: Work, start: Int) -> Bool {
  every minute in start..start + 30 { is_on_phones(work, minute) }
}

// The agents who are on the phones for every minute of the half hour that begins at `start`.
pub spec fn agents_throughout(duties: [Duty], start: Int) -> Int {
  duties.sum(duty => if is_on_phones_throughout(duty.work, start) { duty.agents } else { 0 })
}

fn Work.covers(self, start: Int) -> Bool {
  claim result == is_on_phones_throughout(self, start)

  end = start + half_hour
  if start < @hours.start or @hours.end < end { return false }
  for pause in @breaks {
    if pause.start < end and start < pause.end {
      prove not is_on_phones(self, max(start, pause.start))
      return false
    }
  }

  true
}

pub fn cover(duties: [Duty], start: Int) -> Size {
  claim result == agents_throughout(duties, start)

  duties.sum(duty => if duty.work.covers(start) { duty.agents } else { 0 })
}

// The harm to rule out: at no minute are fewer agents really on the phones than were counted.
pub proof fn cover_is_never_overstated(duties: [Duty], start: Int, minute: Int) {
  require start <= minute < start + 30

  claim cover(duties, start)
    <= duties.sum(duty => if is_on_phones(duty.work, minute) { duty.agents } else { 0 })
}

spec fn is_within(minutes: Int, window: Window) -> Bool {
  minutes % 30 == 0 and window.first.minutes <= minutes <= window.last.minutes
}

// The work has one of the shift's days and starts, its length, and each of its breaks.
spec fn is_worked_as(work: Work, shift: Shift) -> Bool {
  start = work.hours.start
  shift.days.has(weekday(start.floor_div(1440)))
    and shift.starts.any(window => is_within(start.floor_mod(1440), window))
    and work.hours.end == start + shift.length.minutes
    and work.breaks.size == shift.breaks.size
    and every i, pause in work.breaks {
      is_within(pause.start - start, shift.breaks[i].after)
        and pause.end == pause.start + shift.breaks[i].minutes
    }
}

spec fn agents_starting(duties: [Duty], name: Str, day: Int) -> Int {
  duties.sum(duty => if duty.work.shift == name and duty.work.hours.start.floor_div(1440) == day {
    duty.agents
  } else {
    0
  })
}

// Every duty is one of these shifts, and no more agents start that shift on its day than may.
pub spec fn keeps_to(duties: [Duty], shifts: [Shift]) -> Bool {
  every duty in duties {
    shifts.first_where(shift => shift.name == duty.work.shift) is some(shift)
      and is_worked_as(duty.work, shift)
      and if shift.max_per_day is some(limit) {
        agents_starting(duties, duty.work.shift, duty.work.hours.start.floor_div(1440)) <= limit
      }
  }
}

pub fn is_permitted(duties: [Duty], shifts: [Shift]) -> Bool {
  claim result == keeps_to(duties, shifts)

  var agents_so_far = Map<(Text, Int), Int>()
  for done, duty in duties {
    invariant keeps_to(duties[..done], shifts)
    invariant every key: (Text, Int) {
      (agents_so_far.get(key) else 0) == agents_starting(duties[..done], key.0, key.1)
    }

    work = duty.work
    shift = shifts.first_where(shift => shift.name == work.shift) else return false
    if not work.follows(shift) { return false }

    edit agents =
      agents_so_far.get_or_insert((work.shift, work.hours.start.floor_div(clock.day)), 0)
    agents += duty.agents
    if shift.max_per_day is some(limit) and agents > limit {
      spec day = work.hours.start.floor_div(1440)
      prove agents == agents_starting(duties[..done + 1], work.shift, day)
      prove agents <= agents_starting(duties, work.shift, day)
      return false
    }
  }

  true
}

// The harm to rule out: no agent loses a break because it's outside their hours, or during another.
pub proof fn no_break_is_lost(duties: [Duty], shifts: [Shift], duty: Duty) {
  require keeps_to(duties, shifts), duties.has(duty)

  claim every j, pause in duty.work.breaks {
    duty.work.hours.start <= pause.start
      and pause.end <= duty.work.hours.end
      and every i in 0..j { duty.work.breaks[i].end <= pause.start }
  }
}

fn Work.follows(self, shift: Shift) -> Bool {
  claim result == is_worked_as(self, shift)

  if @breaks.size != shift.breaks.size { return false }
  for i, pause in @breaks {
    rule = shift.breaks[i]
    if pause.minutes() != rule.minutes or not rule.after.has(pause.start - @hours.start) {
      return false
    }
  }

  proof time.date_round_trip_from_day(@hours.start.floor_div(1440))
  @hours.minutes() == shift.length.minutes
    and shift.runs_on(clock.date_of(@hours.start))
    and shift.may_start_at(@hours.start.floor_mod(clock.day))
}

pub fn Span.minutes(self) -> Int { @end - @start }
