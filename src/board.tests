import random
import ./sketches { any_line, any_promised_line }
import ./roster

test "a stint gives back the pattern that it was made from" (seed: u32) {
  line = any_line(seed)
  for pattern in line.patterns() {
    expect Stint.of(pattern, line.shifts).pattern(line.shifts) == pattern
  }
}

test "a person can take a stint exactly when the checks permit it, and cover is counted as theirs" (
  seed: u32,
) {
  line = if each(false, true) { any_promised_line(seed) } else { any_line(seed) }
  patterns = line.patterns()
  var board = Board(line.needs, line.shifts, line.team), rng = random.new(seed)
  for _ in 0..150 {
    person = rng.below(board.people())
    day = rng.below(board.day_count())
    if board.is_promised(person, day) { continue }
    stint = Stint.of(patterns[rng.below(patterns.size)], line.shifts)
    _ = board.release(person, day)
    can_take = board.can_take(person, day, stint)
    board.give(person, day, stint)
    expect can_take == line.permits(board.schedules(line.shifts, line.team))
    if not can_take { _ = board.release(person, day) }
  }

  duties = schedule.duties(board.schedules(line.shifts, line.team), line.shifts)
  for start, need in line.needs {
    day = board.days.find_where(day => day.date == clock.date_of(start)) else panic("it's listed")
    slot = day * slots_per_day + start.floor_mod(clock.day) / half_hour
    expect board.need[slot] == need and board.lack[slot] == need - roster.cover(duties, start)
  }

  expect board.need.sum() == line.needs.values().sum()
}
