// Fits shifts to the need and to a team's people. Nothing here is trusted: schedule.stet checks
// their limits, and roster.stet checks the policy.
import ./annealing
import ./board { Board, Stint }
import ./patterns { Pattern, Worth, slots, slots_per_day }
import ./policy { Shift }
import ./schedule { Schedule }
import ./team { Team }

// Returns a schedule for each person, in the team's order. `needs` has the agents for each half
// hour, by its start. A test can set `steps`, for a shorter search.
pub fn propose(
  needs: Map<Int, Size>,
  shifts: [Shift],
  team: Team,
  steps: Int? = none,
) -> List<Schedule> {
  claim result.size == team.people.size
  claim every i, each in result { each.person == team.people[i] }

  promised = Board(needs, shifts, team)
  var board = annealing.improve(promised, shifts, steps else annealing.steps_per_round(promised))
  settle(edit board, shifts)
  board.schedules(shifts, team)
}

// Adds, drops and hands over shifts until there's none left to. It has to end, since adding lowers
// the shortage, dropping keeps that and lowers the hours, and handing over keeps both and lowers
// the higher of two loads.
fn settle(edit board: Board, shifts: [Shift]) {
  var is_changed = true
  while is_changed {
    is_changed = false
    for person in 0..board.people() {
      for day in 0..board.day_count() {
        if settle_day(edit board, shifts, person, day) { is_changed = true }
      }
    }
  }
}

// Returns true if it changed what the person does on this day.
fn settle_day(edit board: Board, shifts: [Shift], person: Int, day: Int) -> Bool {
  if board.is_promised(person, day) { return false }
  stint = board.stint(person, day) else {
    board.give(person, day, most_helpful(board, shifts, person, day) else return false)
    return true
  }

  var is_spare = true
  stint.each_slot(day, slot => if board.lack[slot] >= 0 { is_spare = false })
  if not is_spare { return hand_over(edit board, person, day, stint) }
  _ = board.release(person, day)
  true
}

// Returns the stint that this person could take that helps the most short slots, if any helps.
fn most_helpful(board: Board, shifts: [Shift], person: Int, day: Int) -> Stint? {
  worth = Worth.new(slot => if board.lack[day * slots_per_day + slot] > 0 { 1.0 } else { 0.0 })
  (from, until) = board.free_slots(person, day)
  var best: Pattern? = none, best_worth = 0.0
  for index, shift in shifts {
    if not board.is_free_for(person, day, index, slots(shift.length)) { continue }
    pattern = worth.best_pattern_between(shifts, index, from, until) else continue
    if worth.of_pattern(pattern, shifts) > best_worth {
      best_worth = worth.of_pattern(pattern, shifts)
      best = pattern
    }
  }

  Stint.of(try best, shifts)
}

// Gives the stint to whoever could take it and have the lowest load, if that's lower than its
// keeper has now. Returns false if it stays.
fn hand_over(edit board: Board, keeper: Int, day: Int, stint: Stint) -> Bool {
  keeper_load = board.load(keeper, day, 0)
  _ = board.release(keeper, day)
  var taker = keeper, taker_load = keeper_load
  for person in 0..board.people() {
    load = board.load(person, day, stint.length)
    if load < taker_load and board.can_take(person, day, stint) {
      taker = person
      taker_load = load
    }
  }

  board.give(taker, day, stint)
  taker != keeper
}
