import random
import ./policy { Break }
import ./roster { Work }
import ./samples { half_hours, missing, monday, policy_with, window }

fn needs_from(first: Int, agents: [Size]) -> Map<Int, Size> {
  var needs = Map<Int, Size>()
  for i, need in agents { needs[first + 30 * i] = need }
  needs
}

fn covers(needs: Map<Int, Size>, duties: [Duty]) -> List<Int> {
  needs.map((start, _) => Int(roster.cover(duties, start)))
}

test "breaks are staggered, so that somebody is always on the phones" {
  shift = `
    {"name": "A", "length": "2:00", "starts": ["8:00"],
     "breaks": [{"minutes": 30, "after": "0:30-1:00"}]}
    `
  needs = needs_from(monday("8:00"), [1, 1, 1, 1])
  expect covers(needs, propose(needs, policy_with(shift).shifts)) == [2, 1, 1, 2]
}

test "a night shift from the day before covers the first morning" {
  shifts = policy_with(`{"name": "Night", "length": "8:00", "starts": ["22:00"]}`).shifts
  [duty] = propose(needs_from(monday("0:00"), [2, 3]), shifts) else panic("one duty is enough")
  expect duty.work.hours.start == monday("0:00") - 120 and duty.agents == 3
}

test "a shortage is spread out, and doesn't fall on one half hour" {
  shift = `{"name": "A", "length": "0:30", "starts": ["8:00-9:00"], "max_per_day": 20}`
  needs = needs_from(monday("8:00"), [10, 20, 10])
  expect covers(needs, propose(needs, policy_with(shift).shifts)) == [5, 10, 5]
}

test "the first and last days of the calendar can be planned" {
  shifts = policy_with(`{"name": "A", "length": "24:00", "starts": ["23:30"]}`).shifts
  date = Date.read(each("0000-01-01", "9999-12-31")) else panic("that's a date")
  needs = needs_from(clock.midnight(date) + 1410, [4])
  expect covers(needs, propose(needs, shifts)) == [4]
}

// Generated lines are open from 22:00 on Monday to 02:00, so their shifts cross midnight.
type Few = Int where 0 <= it <= 3

data NightShift {
  first: Few,
  later: Few,
  extra_slots: Few,
  limit: Few?,
  has_break: Bool,
  is_monday_only: Bool,
}

fn NightShift.shift(self, name: Text) -> Shift {
  Shift {
    name,
    length: half_hours(3 + @extra_slots),
    starts: [window(44 + @first, min(44 + @first + @later, 47)), window(0, @later)],
    days: if @is_monday_only { [:mon] } else { [:mon, :tue] },
    max_per_day: @limit.map(limit => Size(limit)),
    breaks: if @has_break {
      [Break { minutes: 20, after: window(1, 1 + @extra_slots) }]
    } else {
      []
    },
  }
}

// Lists one agent on each start and break around that midnight, whether it's permitted or not.
fn conceivable_duties(shifts: [Shift]) -> List<Duty> {
  var duties = List<Duty>()
  for shift, rule in shifts {
    for start in 44..52 {
      for offset in 1..=(if rule.breaks.is_empty() { 1 } else { 4 }) {
        pattern = Pattern { shift, start, breaks: rule.breaks.map(_ => start + offset) }
        duties.push(Duty { work: pattern.work(shifts, monday("0:00")), agents: 1 })
      }
    }
  }

  duties
}

test "a roster is permitted, wastes nobody, and leaves no gap that one more agent could help" (
  drawn: [NightShift; 2],
  agents: [u8; 8],
) {
  shifts = [drawn[0].shift("A"), drawn[1].shift("B")]
  needs = needs_from(monday("22:00"), agents.map(need => Size(need)))
  duties = propose(needs, shifts)
  expect roster.is_permitted(duties, shifts)
  expect duties.map(duty => duty.work.hours.start).is_sorted()

  for i, duty in duties {
    var fewer = copy duties
    fewer[i].agents = duty.agents - 1
    expect missing(needs, fewer) > missing(needs, duties)
  }

  for extra in conceivable_duties(shifts) {
    more = duties + [extra]
    if roster.is_permitted(more, shifts) { expect missing(needs, more) == missing(needs, duties) }
  }
}

fn rostered_slots(duties: [Duty]) -> Int {
  duties.sum(duty => duty.agents * duty.work.hours.minutes() / 30)
}

test "it finds a roster that no single move leads to" {
  // Starting with the longest shift, at 8:30, would leave both ends to cover.
  shifts = `
    {"name": "Long", "length": "2:00", "starts": ["8:30"]},
    {"name": "Short", "length": "1:30", "starts": ["8:00", "9:30"]}
    `
  size = each(1, 7, 1_000_000)
  needs = needs_from(monday("8:00"), List.filled(6, Size(size)))
  expect covers(needs, propose(needs, policy_with(shifts).shifts)) == List.filled(6, size)
}

test "a night shift isn't used for what tomorrow's shift does for less" {
  shifts = `
    {"name": "Night", "length": "10:00", "starts": ["22:00"]},
    {"name": "Morning", "length": "2:00", "starts": ["6:00"]}
    `
  needs = needs_from(monday("6:00"), [5, 5, 5, 5])
  expect propose(needs, policy_with(shifts).shifts).map(duty => duty.work.shift) == ["Morning"]
}

// Tries every roster that has up to two agents on each of these choices, and returns the least
// (missing, rostered) of those that are permitted.
fn best_possible(needs: Map<Int, Size>, choices: [Work], shifts: [Shift]) -> (Int, Int) {
  var best = (missing(needs, []), 0)
  for code in 0..Int(3).pow(choices.size) {
    duties =
      List.filled_by(choices.size, i => Duty { work: choices[i], agents: code / Int(3).pow(i) % 3 })
    if roster.is_permitted(duties, shifts) {
      best = min(best, (missing(needs, duties), rostered_slots(duties)))
    }
  }

  best
}

test "on 243 tiny lines it misses the fewest agents, and takes the fewest hours" {
  limited = `
    {"name": "A", "length": "1:30", "starts": ["8:00-9:00"], "max_per_day": 2,
     "breaks": [{"minutes": 30, "after": "0:30"}]},
    {"name": "B", "length": "1:00", "starts": ["8:00", "9:00-9:30"], "max_per_day": 2}
    `
  shifts = policy_with(limited).shifts
  choices = List.filled_by(3, i => Pattern { shift: 0, start: 16 + i, breaks: [17 + i] })
    + [16, 18, 19].map(start => Pattern { shift: 1, start, breaks: [] })
  possible = choices.map(pattern => pattern.work(shifts, monday("0:00")))
  for code in 0..243 {
    needs = needs_from(monday("8:00"), List.filled_by(5, i => Size(code / Int(3).pow(i) % 3)))
    duties = propose(needs, shifts)
    (fewest_missing, fewest_slots) = best_possible(needs, possible, shifts)
    expect missing(needs, duties) == fewest_missing
    expect rostered_slots(duties) == fewest_slots
  }
}

test "Monday's spare agents free Tuesday's for a busy Wednesday" {
  // Ten who start at 22:00 on Monday move Tuesday's three waves on to 6:00, 14:00 and 22:00. The
  // last of those covers Wednesday until 6:00, and 29 of its own agents can do the rest.
  shift = `{"name": "A", "length": "8:00", "starts": ["0:00-23:30"], "max_per_day": 30}`
  agents = List.filled(48, Size(5)) + List.filled(48, Size(10)) + List.filled(44, Size(13))
  needs = needs_from(monday("0:00"), agents)
  expect missing(needs, propose(needs, policy_with(shift).shifts)) == 0
}

fn any_time_shift(slots: Int, limit: Size) -> Shift {
  Shift { name: "A", length: half_hours(slots), starts: [window(0, 47)], max_per_day: limit }
}

// Returns the need that a permitted roster just covers, so that nobody has to be missing. The
// roster has a group of agents on each of these starts, which are slots from Monday's midnight.
fn needs_met_by(shift: Shift, starts: [Int], group_size: Size) -> Map<Int, Size> {
  duties = starts.map(start => Duty {
    work: Pattern { shift: 0, start, breaks: [] }.work([shift], monday("0:00")),
    agents: group_size,
  })

  expect roster.is_permitted(duties, [shift])

  covered = List.filled_by(8 * 48, slot => roster.cover(duties, monday("0:00") + 30 * slot))
  needs_from(monday("0:00"), covered)
}

type Waves = Int where 2 <= it <= 6
type Weekdays = Int where 1 <= it <= 6
type GroupSize = Int where 1 <= it <= 1000

test "a peak is covered from a day with spare agents, however many full days lie between" (
  waves: Waves,
  days_before_peak: Weekdays,
  group_size: GroupSize,
  lead: u8,
  peak: u8,
) {
  set_time_limit(120s)

  // Each day's groups work back to back, and the first is Sunday's. That leaves one for the peak.
  slots = 48 / waves
  shift = any_time_shift(slots, waves * group_size)
  var starts = List.filled_by(
    (days_before_peak + 1) * waves,
    i => i / waves * 48 + i % waves * slots - 1 - Int(lead) % slots,
  )

  starts.push(days_before_peak * 48 + Int(peak) % 48)
  needs = needs_met_by(shift, starts, group_size)
  expect missing(needs, propose(needs, [shift])) == 0
}

test "on 100 weeks that could be covered with nobody to spare, it misses at most 1 in 200" {
  set_time_limit(120s)
  var rng = random.new(u64(each(0..100)))
  groups = 1 + rng.below(6)
  group_size = 1 + rng.below(10)
  shift = any_time_shift(8 + rng.below(17), groups * group_size)
  starts = List.filled_by(7 * groups, i => i / groups * 48 + rng.below(48))
  needs = needs_met_by(shift, starts, group_size)
  expect 200 * missing(needs, propose(needs, [shift])) <= missing(needs, [])
}
