// Makes a first roster for a day, by solving the problem with fractions of agents allowed, and
// rounding that answer a little at a time.
//
// A problem holds the shifts of just two days. But a busy day may need the night shifts of the day
// before, whose own morning then needs those of the day before that. So each day has a handover,
// which is the part of its need that it leaves to the day before. They're found working backward.
import ./day_plan { DayPlan }
import ./patterns { Pattern, Worth, slots_per_day }
import ./policy { Shift }
import ./simplex { Column, Row, Solution }

// What a missing agent costs in one slot, where a rostered agent costs 1.
const missing_cost = 10_000.0

// A handover is only one way to meet a later need, so it mustn't crowd out a need that's certain.
const missed_handover_cost = missing_cost / 5.0

// A difference smaller than this is taken for a rounding error.
const slight = 1e-3

// How many ways of rounding up to compare.
const max_trials = 6

// The cheapest way to cover what's still lacking. Only today's columns are labeled.
type Fractions { problem: Problem, solution: Solution<Pattern?> }

data Share { pattern: Pattern, agents: F64, place: Int }

// Returns the agents that today's own shifts leave lacking in each of its slots, if they do their
// best for today and for tomorrow's handover, with as little help from yesterday's as they can.
pub fn handover(
  yesterday: DayPlan,
  today: DayPlan,
  shifts: [Shift],
  next_handover: [Int],
) -> List<Int> {
  lacks = today.lacks()
  var problem = Problem {}
  problem.add_slots(lacks[..slots_per_day], missing_cost)
  problem.add_slots(next_handover, missing_cost)
  problem.add_openings(yesterday, shifts, :yesterday)
  problem.add_openings(today, shifts, :today)

  var left = lacks.map(lack => F64(lack))
  for share in Fractions(problem, shifts).shares() {
    for slot in share.pattern.slots_on_phones(shifts) { left[slot] -= share.agents }
  }

  left[..slots_per_day].map(agents => whole(max(agents - slight, 0.0).ceil()))
}

// Adds shifts to `today`. Tomorrow's are planned along with them, and then dropped, so that a night
// shift isn't used for what a morning shift would do better, and is used if that frees tomorrow's
// agents for the handover to the day after.
pub fn fill(edit today: DayPlan, shifts: [Shift], tomorrow: DayPlan?, next_handover: [Int]) {
  var problem = Problem {}
  problem.add_slots(today.lacks(), missing_cost)
  problem.add_slots(next_handover, missed_handover_cost)
  problem.add_openings(today, shifts, :today)
  if tomorrow is some(day) { problem.add_openings(day, shifts, :tomorrow) }

  var fractions = Fractions(problem, shifts)
  loop {
    // The fractions keep to each limit, but only as nearly as floats can.
    shares = fractions.shares().filter(share => today.room(shifts, share.pattern.shift) != 0)
    largest = shares.first() else return
    var agents = whole(largest.agents.floor())
    if today.room(shifts, largest.pattern.shift) is some(room) { agents = min(agents, room) }

    if agents > 0 {
      fractions.commit(shifts, largest, agents)
      today.add(shifts, largest.pattern, agents)
    } else {
      today.add(shifts, fractions.round_one_up(shifts, shares.first_items(max_trials)), 1)
    }
  }
}

fn whole(agents: F64) -> Int { agents.to_int() else panic("a share is finite") }

fn Fractions.new(take problem: Problem, shifts: [Shift]) -> Fractions {
  solution = simplex.minimize(problem.rows, prices => problem.best_columns(shifts, prices))
  Fractions { problem, solution }
}

// Lists today's patterns, most used first.
fn Fractions.shares(self) -> List<Share> {
  var shares = List<Share>()
  for use in @solution.uses() {
    if use.label is some(pattern) and use.amount > slight {
      shares.push(Share { pattern, agents: use.amount, place: use.place })
    }
  }

  shares.sort_by(share => -share.agents)
  shares
}

fn Fractions.commit(
  edit self,
  shifts: [Shift],
  share: Share,
  agents: Int,
  too_costly: F64 = F64.infinity(),
) {
  @solution.commit(
    share.place,
    F64(agents),
    too_costly,
    prices => @problem.best_columns(shifts, prices),
  )
}

// Commits one agent to whichever share leaves the rest cheapest to cover, and returns its pattern.
fn Fractions.round_one_up(edit self, shifts: [Shift], shares: [Share]) -> Pattern {
  var best: (Pattern, Fractions)? = none, best_cost = F64.infinity()
  for share in shares {
    var trial = copy self
    trial.commit(shifts, share, 1, too_costly: best_cost)
    if trial.solution.cost < best_cost {
      best_cost = trial.solution.cost
      best = (share.pattern, trial)
    }

    if best_cost <= @solution.cost + slight { break }  // No other can do better.
  }

  (pattern, rest) = best else panic("there's a share to try")
  self = rest
  pattern
}

// There's a row for each slot that lacks agents, and one for each limit. Slots are counted from the
// start of yesterday, whose own have no rows.
type Problem {
  rows: List<Row> = [],
  row_of_slot: List<Int?> = List.filled(slots_per_day, none),
  openings: List<Opening> = [],
}

// Yesterday's agents cost more, since they have their own day to cover.
table StartDay | first_slot: Int   | slot_cost: F64 {
  yesterday    | 0                 | 20.0
  today        | slots_per_day     | 1.0
  tomorrow     | 2 * slots_per_day | 1.0
}

// A shift that has room for more agents.
data Opening { shift: Size, start_day: StartDay, limit_row: Int? }

fn Problem.add_slots(edit self, lacks: [Int], cost_under: F64) {
  for lack in lacks {
    row = Row { amount: lack, cost_under, may_be_over: true }
    @row_of_slot.push(if lack > 0 { @add_row(row) } else { none })
  }
}

fn Problem.add_openings(edit self, day: DayPlan, shifts: [Shift], start_day: StartDay) {
  for shift in 0..shifts.size {
    room = day.room(shifts, shift)
    if room == 0 { continue }
    limit_row = room.map(amount => @add_row(Row { amount, cost_under: 0.0, may_be_over: false }))
    @openings.push(Opening { shift, start_day, limit_row })
  }
}

fn Problem.add_row(edit self, row: Row) -> Int {
  @rows.push(row)
  @rows.size - 1
}

fn Problem.best_columns(self, shifts: [Shift], prices: [F64]) -> List<Column<Pattern?>> {
  @openings.map(opening => @best_column(opening, shifts, prices))
}

fn Problem.best_column(self, opening: Opening, shifts: [Shift], prices: [F64]) -> Column<Pattern?> {
  row_of_slot = @row_of_slot[opening.start_day.first_slot..]
  worth = Worth.new(slot => if row_of_slot[slot] is some(row) { prices[row] } else { 0.0 })
  pattern = worth.best_pattern(shifts, opening.shift)
  var rows = pattern.slots_on_phones(shifts).filter_map(slot => row_of_slot[slot])
  if opening.limit_row is some(row) { rows.push(row) }
  cost = opening.start_day.slot_cost * F64(pattern.cost(shifts))
  Column { label: if opening.start_day == :today { pattern } else { none }, cost, rows }
}
