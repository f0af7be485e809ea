// Fits shifts around the need. Nothing here is trusted: roster.stet counts the cover, and checks
// that the shifts are permitted.
import time { Date }
import ./branching
import ./clock { half_hour }
import ./day_plan { DayPlan, Demand }
import ./patterns { Pattern, horizon, slots_per_day }
import ./policy { Shift }
import ./roster { Duty }
import ./rounding

// The roster so far. `demand` has each half hour by its start.
type Draft {
  demand: Map<Int, Demand>,
  handovers: Map<Date, List<Int>>,
  agents: Map<Date, Map<Pattern, Int>>,
}

// Returns duties in order of their starts. `needs` has the agents for each half hour, by its start.
pub fn propose(needs: Map<Int, Size>, shifts: [Shift]) -> List<Duty> {
  var draft = Draft { demand: Map(), handovers: Map(), agents: Map() }
  for start, need in needs { draft.demand[start] = Demand { need, lack: need } }
  dates = start_dates(needs)

  for date in reverse dates {
    yesterday = date.plus_days(-1) else continue
    next = draft.handover(date.plus_days(1))
    draft.handovers[date] = rounding.handover(draft.day(yesterday), draft.day(date), shifts, next)
  }

  for date in dates {
    var day = draft.day(date)
    tomorrow = date.plus_days(1).map(next => draft.day(next))
    rounding.fill(edit day, shifts, tomorrow, draft.handover(date.plus_days(2)))
    draft.keep(day)
  }

  draft.move_agents(dates, shifts)
  for date in dates {
    var day = draft.day(date)
    branching.improve(edit day, shifts)
    draft.keep(day)
  }

  draft.move_agents(dates, shifts)
  draft.duties(shifts)
}

// A change to one day's night shifts can make another day's worth changing.
fn Draft.move_agents(edit self, dates: [Date], shifts: [Shift]) {
  var is_changed = true
  while is_changed {
    is_changed = false
    for date in dates {
      var day = @day(date)
      if day.improve(shifts) { is_changed = true }
      @keep(day)
    }
  }
}

// A shift can cover a half hour from its own day or from the day before.
pub fn start_dates(needs: Map<Int, Size>) -> List<Date> {
  var dates = Set<Date>()
  for start, _ in needs {
    date = clock.date_of(start)
    dates.add(date)
    if date.plus_days(-1) is some(day_before) { dates.add(day_before) }
  }

  dates.keys().sorted()
}

fn Draft.day(self, date: Date) -> DayPlan {
  closed = Demand { need: 0, lack: 0 }
  DayPlan {
    date,
    agents: @agents.get(date) else Map(),
    demand: List.filled_by(horizon, slot => @demand.get(slot_start(date, slot)) else closed),
  }
}

// A day on which the line is closed hands nothing over.
fn Draft.handover(self, date: Date?) -> List<Int> {
  if date is some(day) and @handovers.get(day) is some(agents) { return agents }
  List.filled(slots_per_day, 0)
}

fn Draft.keep(edit self, day: DayPlan) {
  @agents[day.date] = day.agents
  for slot, demand in day.demand { @demand[slot_start(day.date, slot)] = demand }
}

fn slot_start(date: Date, slot: Int) -> Int { clock.midnight(date) + slot * half_hour }

fn Draft.duties(self, shifts: [Shift]) -> List<Duty> {
  var duties = List<Duty>()
  for date, agents in @agents {
    for pattern in agents.keys().sorted_by(each => (each.start, each.shift, each.breaks[..])) {
      duties.push(pattern.duty(shifts, clock.midnight(date), agents[pattern]))
    }
  }

  duties
}
