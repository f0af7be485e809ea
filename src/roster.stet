// What a roster is, the cover that it gives, and whether the policy permits it. None of this
// depends on how the roster was found.
import ./clock { half_hour }
import ./policy { Shift }

// The minutes from one moment up to, but not including, another.
pub data Span { start: Int, end: Int } where start < end

// Some agents who work the same hours and take the same breaks.
pub data Duty { shift: Text, hours: Span, breaks: List<Span>, agents: Size }

pub spec fn is_on_phones(duty: Duty, minute: Int) -> Bool {
  duty.hours.start <= minute < duty.hours.end
    and every pause in duty.breaks { not (pause.start <= minute < pause.end) }
}

pub spec fn is_on_phones_throughout(duty: Duty, start: Int) -> Bool {
  every minute in start..start + 30 { is_on_phones(duty, minute) }
}

// The agents who are on the phones for every minute of the half hour that begins at `start`.
pub spec fn agents_throughout(duties: [Duty], start: Int) -> Int {
  duties.sum(duty => if is_on_phones_throughout(duty, start) { duty.agents } else { 0 })
}

fn Duty.covers(self, start: Int) -> Bool {
  claim result == is_on_phones_throughout(self, start)

  end = start + half_hour
  if start < @hours.start or @hours.end < end { return false }
  for pause in @breaks {
    if pause.start < end and start < pause.end {
      prove not is_on_phones(self, max(start, pause.start))
      return false
    }
  }

  true
}

pub fn cover(duties: [Duty], start: Int) -> Size {
  claim result == agents_throughout(duties, start)

  duties.sum(duty => if duty.covers(start) { duty.agents } else { 0 })
}

// The harm to rule out: at no minute are fewer agents really on the phones than were counted.
pub proof fn cover_is_never_overstated(duties: [Duty], start: Int, minute: Int) {
  require start <= minute < start + 30

  claim cover(duties, start)
    <= duties.sum(duty => if is_on_phones(duty, minute) { duty.agents } else { 0 })
}

pub fn is_permitted(duties: [Duty], shifts: [Shift]) -> Bool {
  var agents_so_far = Map<(Text, Int), Int>()
  for duty in duties {
    shift = shifts.first_where(shift => shift.name == duty.shift) else return false
    if not duty.follows(shift) { return false }

    edit agents =
      agents_so_far.get_or_insert((duty.shift, duty.hours.start.floor_div(clock.day)), 0)
    agents += duty.agents
    if shift.max_per_day is some(limit) and agents > limit { return false }
  }

  true
}

fn Duty.follows(self, shift: Shift) -> Bool {
  if @breaks.size != shift.breaks.size { return false }
  for i, pause in @breaks {
    rule = shift.breaks[i]
    if pause.minutes() != rule.minutes or not rule.after.has(pause.start - @hours.start) {
      return false
    }
  }

  @hours.minutes() == shift.length.minutes
    and shift.runs_on(clock.date_of(@hours.start))
    and shift.may_start_at(@hours.start.floor_mod(clock.day))
}

pub fn Span.minutes(self) -> Int { @end - @start }
