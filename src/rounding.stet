// Makes a first roster for a day, by solving the problem with fractions of agents allowed, and
// rounding that answer a little at a time.
//
// A problem holds the shifts of just two days. But a busy day may need the night shifts of the day
// before, whose own morning then needs those of the day before that. So each day has a handover,
// which is the part of its need that it leaves to the day before. They're found working backward.
import ./day_plan { DayPlan }
import ./patterns { Pattern, Worth, slots, slots_per_day }
import ./policy { Shift }
import ./simplex { Column, Row, Solution }

// What a missing agent costs in one slot, where a rostered agent costs 1.
const missing_cost = 10_000.0

// A handover is only one way to meet a later need, so it mustn't crowd out a need that's certain.
const missed_handover_cost = missing_cost / 5.0

// Keeping to a quota is worth more than all that one agent could cover.
const missed_quota_cost = missing_cost * F64(slots_per_day + 1)

// A difference smaller than this is taken for a rounding error.
const slight = 1e-3

// How many ways of rounding up to compare.
const max_trials = 6

// The cheapest way to cover what's still lacking. Only today's columns are labeled.
pub type Fractions { problem: Problem, solution: Solution<Pattern?> }

pub data Share { pattern: Pattern, agents: F64, place: Int }

// At least or at most this many agents start one of today's shifts in the slots up to `last_start`.
pub data Quota { shift: Size, last_start: Int, agents: Int, is_least: Bool }

// Returns the agents that today's own shifts leave lacking in each of its slots, if they do their
// best for today and for tomorrow's handover, with as little help from yesterday's as they can.
pub fn handover(
  yesterday: DayPlan,
  today: DayPlan,
  shifts: [Shift],
  next_handover: [Int],
) -> List<Int> {
  lacks = today.lacks()
  var problem = Problem {}
  problem.add_slots(lacks[..slots_per_day], missing_cost)
  problem.add_slots(next_handover, missing_cost)
  problem.add_openings(yesterday, shifts, :yesterday)
  problem.add_openings(today, shifts, :today)

  var left = lacks.map(lack => F64(lack))
  for share in Fractions(problem, shifts).shares() {
    for slot in share.pattern.slots_on_phones(shifts) { left[slot] -= share.agents }
  }

  left[..slots_per_day].map(agents => whole(max(agents - slight, 0.0).ceil()))
}

// Adds shifts to `today`. Tomorrow's are planned along with them, and then dropped, so that a night
// shift isn't used for what a morning shift would do better, and is used if that frees tomorrow's
// agents for the handover to the day after.
pub fn fill(edit today: DayPlan, shifts: [Shift], tomorrow: DayPlan?, next_handover: [Int]) {
  var problem = Problem {}
  problem.add_slots(today.lacks(), missing_cost)
  problem.add_slots(next_handover, missed_handover_cost)
  problem.add_openings(today, shifts, :today)
  if tomorrow is some(day) { problem.add_openings(day, shifts, :tomorrow) }

  var fractions = Fractions(problem, shifts)
  fractions.round(edit today, shifts)
}

// Covers what's lacking with just today's shifts, and keeps to the quotas.
pub fn Fractions.within(today: DayPlan, shifts: [Shift], quotas: [Quota]) -> Fractions {
  var problem = Problem {}
  problem.add_slots(today.lacks(), missing_cost)
  problem.add_openings(today, shifts, :today)
  for quota in quotas { problem.add_quota(quota) }
  Fractions(problem, shifts)
}

// Returns false if whole agents can't miss fewer than this roster does, or as few in fewer hours.
// Either would save at least 1, and the half is for rounding errors.
pub fn Fractions.could_beat(self, today: DayPlan, shifts: [Shift]) -> Bool {
  @solution.cost < missing_cost * F64(today.missing()) + F64(today.slots_rostered(shifts)) - 0.5
}

pub fn Fractions.row_count(self) -> Size { @problem.rows.size }

// Adds whole agents to `today`, until no share of its shifts is left.
pub fn Fractions.round(edit self, edit today: DayPlan, shifts: [Shift]) {
  loop {
    // The fractions keep to each limit, but only as nearly as floats can.
    shares = @shares().filter(share => today.room(shifts, share.pattern.shift) != 0)
    largest = shares.first() else return
    var agents = whole(largest.agents.floor())
    if today.room(shifts, largest.pattern.shift) is some(room) { agents = min(agents, room) }

    if agents > 0 {
      @commit(shifts, largest, agents)
      today.add(shifts, largest.pattern, agents)
    } else {
      today.add(shifts, @round_one_up(shifts, shares.first_items(max_trials)), 1)
    }
  }
}

pub fn whole(agents: F64) -> Int { agents.to_int() else panic("a share is finite") }

fn Fractions.new(take problem: Problem, shifts: [Shift]) -> Fractions {
  solution = simplex.minimize(problem.rows, prices => problem.best_columns(shifts, prices))
  Fractions { problem, solution }
}

// Lists today's patterns, most used first.
pub fn Fractions.shares(self) -> List<Share> {
  var shares = List<Share>()
  for use in @solution.uses() {
    if use.label is some(pattern) and use.amount > slight {
      shares.push(Share { pattern, agents: use.amount, place: use.place })
    }
  }

  shares.sort_by(share => -share.agents)
  shares
}

fn Fractions.commit(
  edit self,
  shifts: [Shift],
  share: Share,
  agents: Int,
  too_costly: F64 = F64.infinity(),
) {
  @solution.commit(
    share.place,
    F64(agents),
    too_costly,
    prices => @problem.best_columns(shifts, prices),
  )
}

// Commits one agent to whichever share leaves the rest cheapest to cover, and returns its pattern.
fn Fractions.round_one_up(edit self, shifts: [Shift], shares: [Share]) -> Pattern {
  var best: (Pattern, Fractions)? = none, best_cost = F64.infinity()
  for share in shares {
    var trial = copy self
    trial.commit(shifts, share, 1, too_costly: best_cost)
    if trial.solution.cost < best_cost {
      best_cost = trial.solution.cost
      best = (share.pattern, trial)
    }

    if best_cost <= @solution.cost + slight { break }  // No other can do better.
  }

  (pattern, rest) = best else panic("there's a share to try")
  self = rest
  pattern
}

// There's a row for each slot that lacks agents, and one for each limit or quota. Slots are counted
// from the start of yesterday, whose own have no rows.
type Problem {
  rows: List<Row> = [],
  row_of_slot: List<Int?> = List.filled(slots_per_day, none),
  openings: List<Opening> = [],
}

// Yesterday's agents cost more, since they have their own day to cover.
table StartDay | first_slot: Int   | slot_cost: F64 {
  yesterday    | 0                 | 20.0
  today        | slots_per_day     | 1.0
  tomorrow     | 2 * slots_per_day | 1.0
}

// A shift that has room for more agents, or some of its starts, with the limits that they count in.
data Opening {
  shift: Size,
  start_day: StartDay,
  first_start: Int = 0,
  last_start: Int = slots_per_day - 1,
  limit_rows: List<Int> = [],
}

fn Problem.add_slots(edit self, lacks: [Int], cost_under: F64) {
  for lack in lacks {
    row = Row { amount: lack, cost_under, may_be_over: true }
    @row_of_slot.push(if lack > 0 { @add_row(row) } else { none })
  }
}

fn Problem.add_openings(edit self, day: DayPlan, shifts: [Shift], start_day: StartDay) {
  for shift in 0..shifts.size {
    room = day.room(shifts, shift)
    if room == 0 { continue }
    var opening = Opening { shift, start_day }
    if room is some(amount) { opening.limit_rows.push(@add_row(at_most(amount))) }
    @openings.push(opening)
  }
}

fn at_most(amount: Int) -> Row { Row { amount, cost_under: 0.0, may_be_over: false } }

// An opening is cut in two if the quota counts only some of its starts.
fn Problem.add_quota(edit self, quota: Quota) {
  at_least = Row { amount: quota.agents, cost_under: missed_quota_cost, may_be_over: true }
  row = @add_row(if quota.is_least { at_least } else { at_most(quota.agents) })
  for i in 0..@openings.size {
    opening = @openings[i]
    if opening.shift != quota.shift or opening.first_start > quota.last_start { continue }
    if opening.last_start > quota.last_start {
      @openings.push(Opening { ..opening, first_start: quota.last_start + 1 })
      @openings[i].last_start = quota.last_start
    }

    @openings[i].limit_rows.push(row)
  }
}

fn Problem.add_row(edit self, row: Row) -> Int {
  @rows.push(row)
  @rows.size - 1
}

fn Problem.best_columns(self, shifts: [Shift], prices: [F64]) -> List<Column<Pattern?>> {
  @openings.filter_map(opening => @best_column(opening, shifts, prices))
}

fn Problem.best_column(
  self,
  opening: Opening,
  shifts: [Shift],
  prices: [F64],
) -> Column<Pattern?>? {
  row_of_slot = @row_of_slot[opening.start_day.first_slot..]
  worth = Worth.new(slot => if row_of_slot[slot] is some(row) { prices[row] } else { 0.0 })
  until = opening.last_start + slots(shifts[opening.shift].length)
  pattern = try worth.best_pattern_between(shifts, opening.shift, opening.first_start, until)
  var rows = pattern.slots_on_phones(shifts).filter_map(slot => row_of_slot[slot])
  rows.extend(opening.limit_rows)
  cost = opening.start_day.slot_cost * F64(pattern.cost(shifts))
  Column { label: if opening.start_day == :today { pattern } else { none }, cost, rows }
}
