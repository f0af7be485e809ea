import ./roster { Duty }
import ./samples { monday, policy_with }

fn night_shift() -> List<Shift> {
  shift = `
    {"name": "Night", "length": "4:00", "starts": ["21:00", "22:30-23:30"],
     "breaks": [{"minutes": 10, "after": "0:00-1:00"}, {"minutes": 45, "after": "1:30-3:00"}]}
    `
  policy_with(shift).shifts
}

fn every_night_pattern() -> List<Pattern> {
  var all = List<Pattern>()
  for start in [42, 45, 46, 47] {
    for first in 0..=2 {
      for second in 3..=6 {
        all.push(Pattern { shift: 0, start, breaks: [start + first, start + second] })
      }
    }
  }

  all
}

test "a pattern is a permitted duty, which covers just the pattern's slots" {
  shifts = night_shift()
  for pattern in every_night_pattern() {
    duties = [Duty { work: pattern.work(shifts, monday("0:00")), agents: 1 }]
    covered = List
      .filled_by(horizon, slot => Int(slot))
      .filter(slot => roster.cover(duties, monday("0:00") + 30 * slot) == 1)
    expect roster.is_permitted(duties, shifts) and pattern.slots_on_phones(shifts) == covered
  }
}

test "no pattern is worth more than the best" (values: [u8; 16]) {
  shifts = night_shift()
  worth = Worth.new(slot => F64(values[slot % 16]))
  best = worth.best_pattern(shifts, 0)
  expect every_night_pattern().has(best)
  for pattern in every_night_pattern() {
    total = F64(pattern.slots_on_phones(shifts).sum(slot => Int(values[slot % 16])))
    expect worth.of_pattern(pattern, shifts) == total and total <= worth.of_pattern(best, shifts)
  }
}
