// Looks for a better roster for a small day, by branch and bound.
//
// Rounding never takes an agent back, and moving agents one at a time can't trade a long shift for
// two short ones. On a small line, that can cost a large share of the hours. So where the fractions
// have 1.4 agents on a shift, this tries both at most 1 and at least 2, and goes on like that until
// every start has whole agents. Only the breaks are then left to rounding.
import ./day_plan { DayPlan }
import ./patterns { slots_per_day }
import ./policy { Shift }
import ./rounding { Fractions, Quota, Share }

// With more agents than this in a day, what rounding loses is too small a share to search for.
const max_agents = 50

// The search stops after this much work, which isn't timed, so that every run is alike. With two
// kinds of shift, it's some 200 branches for a 12-hour day, and 20 for a line that never closes.
const max_work = 12_000_000

// Agents that are this near to a whole number count as whole.
const nearly_whole = 0.01

// Replaces the day's shifts if it finds some that cost less. The other days' stay as they are.
pub fn improve(edit day: DayPlan, shifts: [Shift]) {
  if day.agents.values().sum() > max_agents { return }
  var empty = copy day
  empty.clear(shifts)

  var branches: List<List<Quota>> = [[]], work = 0
  while work < max_work and branches.pop() is some(quotas) {
    var fractions = Fractions.within(empty, shifts, quotas)
    work += fractions.row_count().pow(3) * shifts.size
    if not fractions.could_beat(day, shifts) { continue }

    if tally_to_split(fractions.shares(), shifts) is some(tally) {
      for quota in tally.quotas() { branches.push(quotas + [quota]) }
    } else {
      var found = copy empty
      fractions.round(edit found, shifts)
      _ = found.improve(shifts)
      if found.cost(shifts) < day.cost(shifts) { day = found }
    }
  }
}

// The agents who start a shift in the slots up to `last_start`.
data Tally { shift: Size, last_start: Int, agents: F64 }

fn Tally.new(shares: [Share], shift: Size, last_start: Int) -> Tally {
  counted = shares.filter(each => each.pattern.shift == shift and each.pattern.start <= last_start)
  Tally { shift, last_start, agents: counted.sum(share => share.agents) }
}

fn Tally.distance_from_whole(self) -> F64 { (@agents - @agents.round()).abs() }

// Returns two quotas that rule out these agents, and one of which any whole number keeps to. The
// nearer is last, so that it's tried first.
fn Tally.quotas(self) -> [Quota; 2] {
  below = rounding.whole(@agents.floor())
  fewer = Quota { shift: @shift, last_start: @last_start, agents: below, is_least: false }
  more = Quota { ..fewer, agents: below + 1, is_least: true }
  if @agents - F64(below) < 0.5 { [more, fewer] } else { [fewer, more] }
}

// Returns none if every start has whole agents. The shifts' totals come first, since they decide
// the hours.
fn tally_to_split(shares: [Share], shifts: [Shift]) -> Tally? {
  totals = shares.map(share => Tally(shares, share.pattern.shift, slots_per_day - 1))
  by_start = shares.map(share => Tally(shares, share.pattern.shift, share.pattern.start))
  least_settled(totals, shifts) else least_settled(by_start, shifts)
}

// Returns the tally that rounding would change by the most hours, unless they're all whole.
fn least_settled(tallies: [Tally], shifts: [Shift]) -> Tally? {
  tallies
    .filter(tally => tally.distance_from_whole() > nearly_whole)
    .max_by(tally => tally.distance_from_whole() * F64(shifts[tally.shift].length.minutes))
}
