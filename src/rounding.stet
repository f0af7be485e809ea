// Makes a first roster for a day, by solving the problem with fractions of agents allowed, and
// rounding that answer a little at a time.
import ./day_plan { DayPlan }
import ./patterns { Pattern, Worth, slots_per_day }
import ./policy { Shift }
import ./simplex { Column, Row }

// What a missing agent costs in one slot, where a rostered agent costs 1.
const missing_cost = 10_000.0

// A difference smaller than this is taken for a rounding error.
const slight = 1e-3

// How many ways of rounding up to compare.
const max_trials = 6

// The cheapest way to cover what's still lacking. It lists today's patterns, most used first.
data Fractions { cost: F64, shares: List<Share> }

data Share { pattern: Pattern, agents: F64 }

// Adds shifts to `today`. Tomorrow's are planned along with them, and then dropped, so that a night
// shift isn't used for what a morning shift would do better.
pub fn fill(edit today: DayPlan, shifts: [Shift], tomorrow: DayPlan?) {
  var fractions = solve(today, shifts, tomorrow)
  while not fractions.shares.is_empty() {
    if fractions.shares[0].whole_agents() == 0 {
      fractions = round_one_up(edit today, shifts, tomorrow, fractions)
    } else {
      round_all_down(edit today, shifts, fractions)
      fractions = solve(today, shifts, tomorrow)
    }
  }
}

fn Share.whole_agents(self) -> Int {
  (@agents + slight).floor().to_int() else panic("a share is finite")
}

fn round_all_down(edit today: DayPlan, shifts: [Shift], fractions: Fractions) {
  for share in fractions.shares {
    // The fractions keep to each limit, but only as nearly as floats can.
    var agents = share.whole_agents()
    if today.room(shifts, share.pattern.shift) is some(room) { agents = min(agents, room) }
    if agents > 0 { today.add(shifts, share.pattern, agents) }
  }
}

// Adds the one agent that leaves the rest cheapest to cover, and returns the fractions for the
// rest.
fn round_one_up(
  edit today: DayPlan,
  shifts: [Shift],
  tomorrow: DayPlan?,
  fractions: Fractions,
) -> Fractions {
  var trials = List<(F64, Pattern, Fractions)>()
  for share in fractions.shares.first_items(max_trials) {
    var trial = copy today
    trial.add(shifts, share.pattern, 1)
    rest = solve(trial, shifts, tomorrow)
    cost = rest.cost + F64(share.pattern.cost(shifts))
    trials.push((cost, share.pattern, rest))
    if cost <= fractions.cost + slight { break }  // No other can do better.
  }

  (_, pattern, rest) = trials.min_by(trial => trial.0) else panic("there's a share to try")
  today.add(shifts, pattern, 1)
  rest
}

// There's a row for each slot of today and tomorrow that lacks agents, and one for each limit.
type Problem { rows: List<Row> = [], row_of_slot: List<Int?> = [], openings: List<Opening> = [] }

// A shift that has room for more agents.
data Opening { shift: Size, is_today: Bool, limit_row: Int? }

fn solve(today: DayPlan, shifts: [Shift], tomorrow: DayPlan?) -> Fractions {
  var problem = Problem {}
  problem.add_slots(today)
  problem.add_openings(today, shifts, is_today: true)
  if tomorrow is some(day) { problem.add_openings(day, shifts, is_today: false) }

  solution = simplex.minimize(
    problem.rows,
    prices => problem.openings.map(opening => problem.best_column(opening, shifts, prices)),
  )

  var shares = List<Share>()
  for (label, agents) in solution.amounts {
    if label is some(pattern) and agents > slight { shares.push(Share { pattern, agents }) }
  }

  shares.sort_by(share => -share.agents)
  Fractions { cost: solution.cost, shares }
}

fn Problem.add_slots(edit self, today: DayPlan) {
  for demand in today.demand {
    row = Row { amount: demand.lack, cost_under: missing_cost, may_be_over: true }
    @row_of_slot.push(if demand.lack > 0 { @add_row(row) } else { none })
  }

  // Tomorrow's shifts may run into the day after, which is left for later.
  @row_of_slot.grow_by(slots_per_day, none)
}

fn Problem.add_openings(edit self, day: DayPlan, shifts: [Shift], is_today: Bool) {
  for shift in 0..shifts.size {
    room = day.room(shifts, shift)
    if room == 0 { continue }
    limit_row = room.map(amount => @add_row(Row { amount, cost_under: 0.0, may_be_over: false }))
    @openings.push(Opening { shift, is_today, limit_row })
  }
}

fn Problem.add_row(edit self, row: Row) -> Int {
  @rows.push(row)
  @rows.size - 1
}

// Only today's columns are labeled with their patterns.
fn Problem.best_column(self, opening: Opening, shifts: [Shift], prices: [F64]) -> Column<Pattern?> {
  first_slot = if opening.is_today { 0 } else { slots_per_day }
  row_of_slot = @row_of_slot[first_slot..]
  worth = Worth.new(slot => if row_of_slot[slot] is some(row) { prices[row] } else { 0.0 })
  pattern = worth.best_pattern(shifts, opening.shift)
  var rows = pattern.slots_on_phones(shifts).filter_map(slot => row_of_slot[slot])
  if opening.limit_row is some(row) { rows.push(row) }
  cost = F64(pattern.cost(shifts))
  Column { label: if opening.is_today { pattern } else { none }, cost, rows }
}
