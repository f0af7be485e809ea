// Fits shifts around the need. Nothing here is trusted: roster.stet counts the cover, and checks
// that the shifts are permitted.
import time { Date }
import ./branching
import ./clock { half_hour }
import ./day_plan { DayPlan, Demand }
import ./patterns { Pattern, horizon, slots_per_day }
import ./policy { Shift }
import ./roster { Duty }
import ./rounding

// The roster so far. `demand` has each half hour by its start.
type Draft {
  demand: Map<Int, Demand>,
  handovers: Map<Date, List<Int>>,
  agents: Map<Date, Map<Pattern, Int>>,
}

// Returns duties in order of their starts. `needs` has the agents for each half hour, by its start.
pub fn propose(needs: Map<Int, Size>, shifts: [Shift]) -> List<Duty> {
  var draft = Draft { demand: Map(), handovers: Map(), agents: Map() }
  for start, need in needs { draft.demand[start] = Demand { need, lack: need } }
  dates = patterns.start_dates(needs)

  // Working backward, find what each day needs from the night shifts of the day before.
  draft.find_handovers(dates, shifts)

  // Working forward, give each day a first roster, which allows for what later days need.
  draft.fill_days(dates, shifts)

  // Mend what rounding lost, so that the next pass has a good roster to beat.
  draft.move_agents(dates, shifts)

  // On each small day, look for a better roster that no single move leads to.
  draft.search_small_days(dates, shifts)

  // A day whose roster was replaced may have left its neighbors with agents to move or drop.
  draft.move_agents(dates, shifts)

  draft.duties(shifts)
}

fn Draft.find_handovers(edit self, dates: [Date], shifts: [Shift]) {
  for date in reverse dates {
    yesterday = date.plus_days(-1) else continue
    next = @handover(date.plus_days(1))
    @handovers[date] = rounding.handover(@day(yesterday), @day(date), shifts, next)
  }
}

fn Draft.fill_days(edit self, dates: [Date], shifts: [Shift]) {
  for date in dates {
    var day = @day(date)
    tomorrow = date.plus_days(1).map(next => @day(next))
    rounding.fill(edit day, shifts, tomorrow, @handover(date.plus_days(2)))
    @keep(day)
  }
}

// A change to one day's night shifts can make another day's worth changing.
fn Draft.move_agents(edit self, dates: [Date], shifts: [Shift]) {
  var is_changed = true
  while is_changed {
    is_changed = false
    for date in dates {
      var day = @day(date)
      if day.improve(shifts) { is_changed = true }
      @keep(day)
    }
  }
}

fn Draft.search_small_days(edit self, dates: [Date], shifts: [Shift]) {
  for date in dates {
    var day = @day(date)
    branching.improve(edit day, shifts)
    @keep(day)
  }
}

fn Draft.day(self, date: Date) -> DayPlan {
  closed = Demand { need: 0, lack: 0 }
  DayPlan {
    date,
    agents: @agents.get(date) else Map(),
    demand: List.filled_by(horizon, slot => @demand.get(slot_start(date, slot)) else closed),
  }
}

// A day on which the line is closed hands nothing over.
fn Draft.handover(self, date: Date?) -> List<Int> {
  if date is some(day) and @handovers.get(day) is some(agents) { return agents }
  List.filled(slots_per_day, 0)
}

fn Draft.keep(edit self, day: DayPlan) {
  @agents[day.date] = day.agents
  for slot, demand in day.demand { @demand[slot_start(day.date, slot)] = demand }
}

fn slot_start(date: Date, slot: Int) -> Int { clock.midnight(date) + slot * half_hour }

fn Draft.duties(self, shifts: [Shift]) -> List<Duty> {
  var duties = List<Duty>()
  for date, agents in @agents {
    for pattern in agents.keys().sorted_by(each => (each.start, each.shift, each.breaks[..])) {
      duties.push(Duty {
        work: pattern.work(shifts, clock.midnight(date)),
        agents: agents[pattern],
      })
    }
  }

  duties
}
