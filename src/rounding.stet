// Makes a first roster for a day, by solving its linear program, and rounding the fractions of
// agents in that answer a little at a time.
//
// A problem holds the shifts of just two days. But a busy day may need the night shifts of the day
// before, whose own morning then needs those of the day before that. So each day has a handover,
// which is the part of its need that it leaves to the day before. They're found working backward.
import ./day_plan { DayPlan }
import ./linear_program { Fractions, Problem, Share, missing_cost, slight, whole }
import ./patterns { Pattern, slots_per_day }
import ./policy { Shift }

// A handover is only one way to meet a later need, so it mustn't crowd out a need that's certain.
const missed_handover_cost = missing_cost / 5.0

// How many ways of rounding up to compare.
const max_trials = 6

// Returns the agents that today's own shifts leave lacking in each of its slots, if they do their
// best for today and for tomorrow's handover, with as little help from yesterday's as they can.
pub fn handover(
  yesterday: DayPlan,
  today: DayPlan,
  shifts: [Shift],
  next_handover: [Int],
) -> List<Int> {
  lacks = today.lacks()
  var problem = Problem(lacks[..slots_per_day])
  problem.add_slots(next_handover, missing_cost)
  problem.add_shifts(yesterday, shifts, :yesterday)
  problem.add_shifts(today, shifts, :today)

  var left = lacks.map(lack => F64(lack))
  for share in Fractions(problem, shifts).shares() {
    for slot in share.pattern.slots_on_phones(shifts) { left[slot] -= share.agents }
  }

  left[..slots_per_day].map(agents => whole(max(agents - slight, 0.0).ceil()))
}

// Adds shifts to `today`. Tomorrow's are planned along with them, and then dropped, so that a night
// shift isn't used for what a morning shift would do better, and is used if that frees tomorrow's
// agents for the handover to the day after.
pub fn fill(edit today: DayPlan, shifts: [Shift], tomorrow: DayPlan?, next_handover: [Int]) {
  var problem = Problem(today.lacks())
  problem.add_slots(next_handover, missed_handover_cost)
  problem.add_shifts(today, shifts, :today)
  if tomorrow is some(day) { problem.add_shifts(day, shifts, :tomorrow) }

  var fractions = Fractions(problem, shifts)
  round(edit fractions, edit today, shifts)
}

// Adds whole agents to `today`, until no share of its shifts is left.
pub fn round(edit fractions: Fractions, edit today: DayPlan, shifts: [Shift]) {
  loop {
    // The fractions keep to each limit, but only as nearly as floats can.
    shares = fractions.shares().filter(share => today.room(shifts, share.pattern.shift) != 0)
    largest = shares.first() else return
    var agents = whole(largest.agents.floor())
    if today.room(shifts, largest.pattern.shift) is some(room) { agents = min(agents, room) }

    if agents > 0 {
      fractions.commit(shifts, largest, agents)
      today.add(shifts, largest.pattern, agents)
    } else {
      today.add(shifts, round_one_up(edit fractions, shifts, shares.first_items(max_trials)), 1)
    }
  }
}

// Commits one agent to whichever share leaves the rest cheapest to cover, and returns its pattern.
fn round_one_up(edit fractions: Fractions, shifts: [Shift], shares: [Share]) -> Pattern {
  var best: (Pattern, Fractions)? = none, best_cost = F64.infinity()
  for share in shares {
    var trial = copy fractions
    trial.commit(shifts, share, 1, too_costly: best_cost)
    if trial.cost() < best_cost {
      best_cost = trial.cost()
      best = (share.pattern, trial)
    }

    if best_cost <= fractions.cost() + slight { break }  // No other can do better.
  }

  (pattern, rest) = best else panic("there's a share to try")
  fractions = rest
  pattern
}
