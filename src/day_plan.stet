// The shifts that start on one day, and a search that improves them by moving agents.
import time { Date }
import ./patterns { Pattern, Worth, horizon }
import ./policy { Shift }

// A roster's cost is its rostered half hours, plus a penalty for each slot that's short. These
// weights put missing agents first, and an even spread of any shortage second.
const missing_weight = 100_000
const spread_weight = 100

// `lack` is the need less the cover, so it's negative if there are agents to spare.
pub data Demand { need: Int, lack: Int }

pub data DayPlan {
  date: Date,
  agents: Map<Pattern, Int>,
  demand: List<Demand>,  // This is by slot, and counts the cover from other days too.
}

// A whole number, so that costs compare exactly, and a search that always lowers them has to end.
fn Demand.penalty(self, more_agents: Int) -> Int {
  missing = @lack - more_agents
  if missing <= 0 { return 0 }
  missing_weight * missing + spread_weight * missing * missing / @need
}

pub fn DayPlan.lacks(self) -> List<Int> { @demand.map(demand => demand.lack) }

// Adds agents to a pattern, or takes them off it if the count is negative.
pub fn DayPlan.add(edit self, shifts: [Shift], pattern: Pattern, count: Int) {
  @agents.get_or_insert(pattern, 0) += count
  for slot in pattern.slots_on_phones(shifts) { @demand[slot].lack -= count }
}

// Takes everyone off the day's shifts.
pub fn DayPlan.clear(edit self, shifts: [Shift]) {
  for pattern in @agents.keys() { @add(shifts, pattern, -@agents[pattern]) }
  @agents.clear()
}

pub fn DayPlan.missing(self) -> Int { @demand.sum(demand => max(demand.lack, 0)) }

pub fn DayPlan.slots_rostered(self, shifts: [Shift]) -> Int {
  @agents.map((pattern, count) => count * pattern.cost(shifts)).sum()
}

pub fn DayPlan.cost(self, shifts: [Shift]) -> Int {
  @slots_rostered(shifts) + @demand.sum(demand => demand.penalty(0))
}

// Returns how many more agents may work this shift, or none if there's no limit.
pub fn DayPlan.room(self, shifts: [Shift], index: Size) -> Int? {
  if not shifts[index].runs_on(@date) { return 0 }
  var room: Int = try shifts[index].max_per_day
  for pattern, count in @agents {
    if pattern.shift == index { room -= count }
  }

  room
}

// Adds, moves and removes agents until no such change lowers the cost. It begins with large groups
// and halves them, so its time hardly depends on the size of the line. Returns true if it changed
// anything.
pub fn DayPlan.improve(edit self, shifts: [Shift]) -> Bool {
  var count = 1, is_changed = false
  while @demand.any(demand => demand.need >= 2 * count) { count *= 2 }
  while count >= 1 {
    if @improve_once(shifts, count) { is_changed = true } else { count /= 2 }
  }

  is_changed
}

fn DayPlan.improve_once(edit self, shifts: [Shift], count: Int) -> Bool {
  var is_changed = false
  while @best_addition(shifts, count, none) is some(pattern) {
    @add(shifts, pattern, count)
    is_changed = true
  }

  for pattern in @agents.keys() {
    if @agents[pattern] < count { continue }
    @add(shifts, pattern, -count)
    best = @best_addition(shifts, count, pattern)
    if best is some(other) { @add(shifts, other, count) }
    if best != pattern { is_changed = true }
  }

  @agents.retain((_, agents) => agents > 0)
  is_changed
}

// Returns the pattern on which this many more agents would lower the cost most, if any would.
// `current` is where they just came from, and it wins a tie.
fn DayPlan.best_addition(self, shifts: [Shift], count: Int, current: Pattern?) -> Pattern? {
  worth = Worth.new(slot => F64(@demand[slot].penalty(0) - @demand[slot].penalty(count)))
  var candidates = List<Pattern>()
  if current is some(pattern) { candidates.push(pattern) }
  for index in 0..shifts.size {
    if @room(shifts, index) is some(room) and room < count { continue }
    candidates.push(worth.best_pattern(shifts, index))
  }

  var best: Pattern? = none, best_saving = 0.0
  for pattern in take candidates {
    saving = worth.of_pattern(pattern, shifts) - F64(count * pattern.cost(shifts))
    if saving > best_saving {
      best = pattern
      best_saving = saving
    }
  }

  best
}
