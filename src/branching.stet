// Looks for a better roster for a small day, by branch and bound.
//
// Rounding never takes an agent back, and moving agents one at a time can't trade a long shift for
// two short ones. On a small line, that can cost a large share of the hours. So where the fractions
// have 1.4 agents on a shift, this tries both at most 1 and at least 2, and goes on like that until
// every start has whole agents. Only the breaks are then left to rounding.
import ./day_plan { DayPlan }
import ./linear_program { Fractions, Problem, Share, at_most, missing_cost, whole }
import ./patterns { slots_per_day }
import ./policy { Shift }
import ./rounding
import ./simplex { Row }

// With more agents than this in a day, what rounding loses is too small a share to search for.
const max_agents = 50

// The search stops after this much work, which isn't timed, so that every run is alike. With two
// kinds of shift, it's some 200 branches for a 12-hour day, and 20 for a line that never closes.
const max_work = 12_000_000

// Agents that are this near to a whole number count as whole.
const nearly_whole = 0.01

// Keeping to a quota is worth more than all that one agent could cover.
const missed_quota_cost = missing_cost * F64(slots_per_day + 1)

// At least or at most this many agents start a shift in the slots up to `last_start`.
data Quota { shift: Size, last_start: Int, agents: Int, is_least: Bool }

// Replaces the day's shifts if it finds some that cost less. The other days' stay as they are.
pub fn improve(edit day: DayPlan, shifts: [Shift]) {
  if day.agents.values().sum() > max_agents { return }
  var empty = copy day
  empty.clear(shifts)

  var branches: List<List<Quota>> = [[]], work = 0
  while work < max_work and branches.pop() is some(quotas) {
    problem = problem_within(quotas, empty, shifts)
    work += work_to_solve(problem, shifts)
    var fractions = Fractions(problem, shifts)
    if not could_beat(fractions, day, shifts) { continue }

    if tally_to_split(fractions.shares(), shifts) is some(tally) {
      for quota in tally.quotas() { branches.push(quotas + [quota]) }
    } else {
      var found = copy empty
      rounding.round(edit fractions, edit found, shifts)
      _ = found.improve(shifts)
      if found.cost(shifts) < day.cost(shifts) { day = found }
    }
  }
}

// Returns the problem of covering what's lacking with just this day's shifts, within the quotas.
fn problem_within(quotas: [Quota], day: DayPlan, shifts: [Shift]) -> Problem {
  var problem = Problem(day.lacks())
  problem.add_shifts(day, shifts, :today)
  for quota in quotas {
    problem.limit_starts(quota.shift, quota.last_start, quota.row())
  }

  problem
}

fn Quota.row(self) -> Row {
  if not @is_least { return at_most(@agents) }
  Row { amount: @agents, cost_under: missed_quota_cost, may_be_over: true }
}

// A rough measure of the time that a problem takes. The simplex method's steps grow in number with
// the rows, and each step updates a table of rows by rows, which makes the rows cubed. Each step
// also looks for the best pattern of every shift, so more kinds of shift are given fewer branches.
fn work_to_solve(problem: Problem, shifts: [Shift]) -> Int {
  problem.rows.size.pow(3) * shifts.size
}

// Returns false if whole agents can't miss fewer than the day's roster does, or as few in fewer
// hours. Either would save at least 1, and the half is for rounding errors.
fn could_beat(fractions: Fractions, day: DayPlan, shifts: [Shift]) -> Bool {
  fractions.cost() < missing_cost * F64(day.missing()) + F64(day.slots_rostered(shifts)) - 0.5
}

// The agents who start a shift in the slots up to `last_start`.
data Tally { shift: Size, last_start: Int, agents: F64 }

fn Tally.new(shares: [Share], shift: Size, last_start: Int) -> Tally {
  counted = shares.filter(each => each.pattern.shift == shift and each.pattern.start <= last_start)
  Tally { shift, last_start, agents: counted.sum(share => share.agents) }
}

fn Tally.distance_from_whole(self) -> F64 { (@agents - @agents.round()).abs() }

// Returns two quotas that rule out these agents, and one of which any whole number keeps to. The
// nearer is last, so that it's tried first.
fn Tally.quotas(self) -> [Quota; 2] {
  below = whole(@agents.floor())
  fewer = Quota { shift: @shift, last_start: @last_start, agents: below, is_least: false }
  more = Quota { ..fewer, agents: below + 1, is_least: true }
  if @agents - F64(below) < 0.5 { [more, fewer] } else { [fewer, more] }
}

// Returns none if every start has whole agents. The shifts' totals come first, since they decide
// the hours.
fn tally_to_split(shares: [Share], shifts: [Shift]) -> Tally? {
  totals = shares.map(share => Tally(shares, share.pattern.shift, slots_per_day - 1))
  by_start = shares.map(share => Tally(shares, share.pattern.shift, share.pattern.start))
  least_settled(totals, shifts) else least_settled(by_start, shifts)
}

// Returns the tally that rounding would change by the most hours, unless they're all whole.
fn least_settled(tallies: [Tally], shifts: [Shift]) -> Tally? {
  tallies
    .filter(tally => tally.distance_from_whole() > nearly_whole)
    .max_by(tally => tally.distance_from_whole() * F64(shifts[tally.shift].length.minutes))
}
