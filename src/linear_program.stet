// The linear program for a day's roster, in which fractions of an agent are allowed. Its columns
// are the ways to work a shift. There are too many to list, so simplex.stet asks for the best each
// time.
import ./day_plan { DayPlan }
import ./patterns { Pattern, Worth, slots, slots_per_day }
import ./policy { Shift }
import ./simplex { Column, Row, Solution }

// What a missing agent costs in one slot, where a rostered agent costs 1.
pub const missing_cost = 10_000.0

// A difference smaller than this is taken for a rounding error.
pub const slight = 1e-3

// There's a row for each slot that lacks agents, and one for each limit on agents. Slots are
// counted from the start of yesterday, whose own have no rows.
pub type Problem {
  pub readonly rows: List<Row> = [],
  row_of_slot: List<Int?> = List.filled(slots_per_day, none),
  ranges: List<StartRange> = [],
}

// Yesterday's agents cost more, since they have their own day to cover.
pub table StartDay | first_slot: Int   | slot_cost: F64 {
  yesterday        | 0                 | 20.0
  today            | slots_per_day     | 1.0
  tomorrow         | 2 * slots_per_day | 1.0
}

// Some or all of the starts of a shift that has room for agents, and the limits that they count in.
data StartRange {
  shift: Size,
  start_day: StartDay,
  first_start: Int = 0,
  last_start: Int = slots_per_day - 1,
  limit_rows: List<Int> = [],
}

// Begins with the agents that are lacking in each slot, from today's first.
pub fn Problem.new(lacks: [Int]) -> Problem {
  var problem = Problem {}
  problem.add_slots(lacks, missing_cost)
  problem
}

// Adds the slots that come next, and what it costs to leave an agent missing in one of them.
pub fn Problem.add_slots(edit self, lacks: [Int], cost_under: F64) {
  for lack in lacks {
    row = Row { amount: lack, cost_under, may_be_over: true }
    @row_of_slot.push(if lack > 0 { @add_row(row) } else { none })
  }
}

// Lets agents start any of the day's shifts that have room.
pub fn Problem.add_shifts(edit self, day: DayPlan, shifts: [Shift], start_day: StartDay) {
  for shift in 0..shifts.size {
    room = day.room(shifts, shift)
    if room == 0 { continue }
    var range = StartRange { shift, start_day }
    if room is some(amount) { range.limit_rows.push(@add_row(at_most(amount))) }
    @ranges.push(range)
  }
}

pub fn at_most(amount: Int) -> Row { Row { amount, cost_under: 0.0, may_be_over: false } }

// Adds a row that counts the agents who start a shift in the slots up to `last_start`. A range is
// cut in two if only some of its starts count.
pub fn Problem.limit_starts(edit self, shift: Size, last_start: Int, limit: Row) {
  row = @add_row(limit)
  for i in 0..@ranges.size {
    range = @ranges[i]
    if range.shift != shift or range.first_start > last_start { continue }
    if range.last_start > last_start {
      @ranges.push(StartRange { ..range, first_start: last_start + 1 })
      @ranges[i].last_start = last_start
    }

    @ranges[i].limit_rows.push(row)
  }
}

fn Problem.add_row(edit self, row: Row) -> Int {
  @rows.push(row)
  @rows.size - 1
}

fn Problem.best_columns(self, shifts: [Shift], prices: [F64]) -> List<Column<Pattern?>> {
  @ranges.filter_map(range => @best_column(range, shifts, prices))
}

fn Problem.best_column(
  self,
  range: StartRange,
  shifts: [Shift],
  prices: [F64],
) -> Column<Pattern?>? {
  row_of_slot = @row_of_slot[range.start_day.first_slot..]
  worth = Worth.new(slot => if row_of_slot[slot] is some(row) { prices[row] } else { 0.0 })
  until = range.last_start + slots(shifts[range.shift].length)
  pattern = try worth.best_pattern_between(shifts, range.shift, range.first_start, until)
  var rows = pattern.slots_on_phones(shifts).filter_map(slot => row_of_slot[slot])
  rows.extend(range.limit_rows)
  cost = range.start_day.slot_cost * F64(pattern.cost(shifts))
  Column { label: if range.start_day == :today { pattern } else { none }, cost, rows }
}

// The cheapest way to cover what's still lacking. Only today's columns are labeled.
pub type Fractions { problem: Problem, solution: Solution<Pattern?> }

pub data Share { pattern: Pattern, agents: F64, place: Int }

pub fn Fractions.new(take problem: Problem, shifts: [Shift]) -> Fractions {
  solution = simplex.minimize(problem.rows, prices => problem.best_columns(shifts, prices))
  Fractions { problem, solution }
}

pub fn Fractions.cost(self) -> F64 { @solution.cost }

// Lists today's patterns, most used first.
pub fn Fractions.shares(self) -> List<Share> {
  var shares = List<Share>()
  for use in @solution.uses() {
    if use.label is some(pattern) and use.amount > slight {
      shares.push(Share { pattern, agents: use.amount, place: use.place })
    }
  }

  shares.sort_by(share => -share.agents)
  shares
}

// Puts whole agents on a share's pattern for good, and solves the rest again.
pub fn Fractions.commit(
  edit self,
  shifts: [Shift],
  share: Share,
  agents: Int,
  too_costly: F64 = F64.infinity(),
) {
  @solution.commit(
    share.place,
    F64(agents),
    too_costly,
    prices => @problem.best_columns(shifts, prices),
  )
}

pub fn whole(agents: F64) -> Int { agents.to_int() else panic("a share is finite") }
