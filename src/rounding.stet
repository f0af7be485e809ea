// Makes a first roster for a day, by solving the problem with fractions of agents allowed, and
// rounding that answer a little at a time.
import ./day_plan { DayPlan }
import ./patterns { Pattern, Worth, slots_per_day }
import ./policy { Shift }
import ./simplex { Column, Row, Solution }

// What a missing agent costs in one slot, where a rostered agent costs 1.
const missing_cost = 10_000.0

// A difference smaller than this is taken for a rounding error.
const slight = 1e-3

// How many ways of rounding up to compare.
const max_trials = 6

// The cheapest way to cover what's still lacking. Only today's columns are labeled.
type Fractions { problem: Problem, solution: Solution<Pattern?> }

data Share { pattern: Pattern, agents: F64, place: Int }

// Adds shifts to `today`. Tomorrow's are planned along with them, and then dropped, so that a night
// shift isn't used for what a morning shift would do better.
pub fn fill(edit today: DayPlan, shifts: [Shift], tomorrow: DayPlan?) {
  var problem = Problem {}
  problem.add_slots(today)
  problem.add_openings(today, shifts, is_today: true)
  if tomorrow is some(day) { problem.add_openings(day, shifts, is_today: false) }

  var fractions = Fractions(problem, shifts)
  loop {
    // The fractions keep to each limit, but only as nearly as floats can.
    shares = fractions.shares().filter(share => today.room(shifts, share.pattern.shift) != 0)
    largest = shares.first() else return
    var agents = largest.agents.floor().to_int() else panic("a share is finite")
    if today.room(shifts, largest.pattern.shift) is some(room) { agents = min(agents, room) }

    if agents > 0 {
      fractions.commit(shifts, largest, agents)
      today.add(shifts, largest.pattern, agents)
    } else {
      today.add(shifts, fractions.round_one_up(shifts, shares.first_items(max_trials)), 1)
    }
  }
}

fn Fractions.new(take problem: Problem, shifts: [Shift]) -> Fractions {
  solution = simplex.minimize(problem.rows, prices => problem.best_columns(shifts, prices))
  Fractions { problem, solution }
}

// Lists today's patterns, most used first.
fn Fractions.shares(self) -> List<Share> {
  var shares = List<Share>()
  for use in @solution.uses() {
    if use.label is some(pattern) and use.amount > slight {
      shares.push(Share { pattern, agents: use.amount, place: use.place })
    }
  }

  shares.sort_by(share => -share.agents)
  shares
}

fn Fractions.commit(
  edit self,
  shifts: [Shift],
  share: Share,
  agents: Int,
  too_costly: F64 = F64.infinity(),
) {
  @solution.commit(
    share.place,
    F64(agents),
    too_costly,
    prices => @problem.best_columns(shifts, prices),
  )
}

// Commits one agent to whichever share leaves the rest cheapest to cover, and returns its pattern.
fn Fractions.round_one_up(edit self, shifts: [Shift], shares: [Share]) -> Pattern {
  var best: (Pattern, Fractions)? = none, best_cost = F64.infinity()
  for share in shares {
    var trial = copy self
    trial.commit(shifts, share, 1, too_costly: best_cost)
    if trial.solution.cost < best_cost {
      best_cost = trial.solution.cost
      best = (share.pattern, trial)
    }

    if best_cost <= @solution.cost + slight { break }  // No other can do better.
  }

  (pattern, rest) = best else panic("there's a share to try")
  self = rest
  pattern
}

// There's a row for each slot of today and tomorrow that lacks agents, and one for each limit.
type Problem { rows: List<Row> = [], row_of_slot: List<Int?> = [], openings: List<Opening> = [] }

// A shift that has room for more agents.
data Opening { shift: Size, is_today: Bool, limit_row: Int? }

fn Problem.add_slots(edit self, today: DayPlan) {
  for demand in today.demand {
    row = Row { amount: demand.lack, cost_under: missing_cost, may_be_over: true }
    @row_of_slot.push(if demand.lack > 0 { @add_row(row) } else { none })
  }

  // Tomorrow's shifts may run into the day after, which is left for later.
  @row_of_slot.grow_by(slots_per_day, none)
}

fn Problem.add_openings(edit self, day: DayPlan, shifts: [Shift], is_today: Bool) {
  for shift in 0..shifts.size {
    room = day.room(shifts, shift)
    if room == 0 { continue }
    limit_row = room.map(amount => @add_row(Row { amount, cost_under: 0.0, may_be_over: false }))
    @openings.push(Opening { shift, is_today, limit_row })
  }
}

fn Problem.add_row(edit self, row: Row) -> Int {
  @rows.push(row)
  @rows.size - 1
}

fn Problem.best_columns(self, shifts: [Shift], prices: [F64]) -> List<Column<Pattern?>> {
  @openings.map(opening => @best_column(opening, shifts, prices))
}

fn Problem.best_column(self, opening: Opening, shifts: [Shift], prices: [F64]) -> Column<Pattern?> {
  first_slot = if opening.is_today { 0 } else { slots_per_day }
  row_of_slot = @row_of_slot[first_slot..]
  worth = Worth.new(slot => if row_of_slot[slot] is some(row) { prices[row] } else { 0.0 })
  pattern = worth.best_pattern(shifts, opening.shift)
  var rows = pattern.slots_on_phones(shifts).filter_map(slot => row_of_slot[slot])
  if opening.limit_row is some(row) { rows.push(row) }
  cost = F64(pattern.cost(shifts))
  Column { label: if opening.is_today { pattern } else { none }, cost, rows }
}
