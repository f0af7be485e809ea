import random
import time { Date }
import ./promises
import ./roster { Work }
import ./samples { half_hours, monday, policy_with, team_with }
import ./schedule { week_of }
import ./sketches { Line, any_line, any_promised_line }
import ./clock { HoursAndMinutes }
import ./team { Promise }

fn Line.missing(self, schedules: [Schedule]) -> Int {
  samples.missing(@needs, schedule.duties(schedules, @shifts))
}

fn with_work(schedules: [Schedule], person: Int, work: Work) -> List<Schedule> {
  var more = copy schedules
  more[person].works.push(work)
  more[person].works.sort_by(each => each.hours.start)
  more
}

fn promise_of(work: Work) -> Promise {
  start = HoursAndMinutes { minutes: work.hours.start.floor_mod(clock.day) }
  Promise { date: clock.date_of(work.hours.start), shift: work.shift, start }
}

// Lists every way to work a shift on each date that could matter, whether it's permitted or not.
fn Line.conceivable_works(self) -> List<Work> {
  var midnights = Set<Int>(), works = List<Work>()
  for start, _ in @needs {
    midnights.extend([clock.midnight_before(start), clock.midnight_before(start) - clock.day])
  }

  for pattern in @patterns() {
    for midnight in midnights { works.push(pattern.work(@shifts, midnight)) }
  }

  works
}

fn Line.expect_settled(self, schedules: [Schedule]) {
  expect schedules.map(each => each.person) == @team.people and @permits(schedules)
  missing = @missing(schedules)

  // Nobody could work one more shift that helps.
  for work in @conceivable_works() {
    for person in 0..schedules.size {
      more = with_work(schedules, person, work)
      if @permits(more) { expect @missing(more) == missing }
    }
  }

  for keeper, kept in schedules {
    for i, work in kept.works {
      if kept.person.promised.any(promise => promise.moment() == work.hours.start) { continue }

      // No shift could be dropped, unless it's promised.
      var fewer = copy schedules
      _ = fewer[keeper].works.remove(i)
      expect @missing(fewer) > missing

      // Nobody could take it and still have a lower load.
      for taker in 0..schedules.size {
        moved = with_work(fewer, taker, work)
        if @permits(moved) {
          expect moved[taker].minutes_in(week_of(work)) * kept.person.max_hours.minutes
            >= kept.minutes_in(week_of(work)) * moved[taker].person.max_hours.minutes
        }
      }
    }
  }
}

test "it keeps every limit, and no shift could be added, dropped or better shared" (seed: u32) {
  set_time_limit(120s)
  line = any_line(seed)

  // That doesn't depend on how far the search got.
  line.expect_settled(propose(line.needs, line.shifts, line.team, steps: each(0, 3)))
}

test "it keeps every promise, and the other shifts are settled around them" (seed: u32) {
  set_time_limit(120s)
  line = any_promised_line(seed)
  line.expect_settled(propose(line.needs, line.shifts, line.team, steps: each(0, 3)))
}

test "a line can be planned again from any date, and what was worked before it still counts" (
  seed: u32,
) {
  line = any_line(seed)
  starts = line.needs.keys()
  var rng = random.new(~seed)
  today = clock.midnight_before(starts[rng.below(starts.size)])
  worked = propose(line.needs, line.shifts, line.team, steps: 0)
    .map(each => each.works.filter(work => work.hours.start < today))

  var again = copy line
  again.needs.retain((start, _) => start >= today)
  for i, works in worked {
    again.team.people[i].promised = works.map(work => promise_of(work))
  }

  promises.check(again.team, again.shifts, again.rows())

  // Each person's limits hold for all that they work, and nothing is added to the past.
  schedules = propose(again.needs, again.shifts, again.team, steps: 3)
  expect again.permits(schedules)
  for i, each in schedules {
    expect each.works.count(work => work.hours.start < today - clock.day)
      == worked[i].count(work => work.hours.start < today - clock.day)
  }
}

test "the first and last days of the calendar can be planned in one run" {
  shifts = policy_with(`{"name": "A", "length": "24:00", "starts": ["23:30"]}`).shifts
  starts = ["0000-01-01", "9999-12-31"].map(text => {
    clock.midnight(Date.read(text) else panic("that's a date")) + 1410
  })

  needs = Map.of(starts, start => (start, Size(1)))
  schedules = propose(needs, shifts, team_with(`{"name": "Ann", "max_hours": 24}`))
  expect schedules[0].works.map(work => work.hours.start) == starts
}

test "with no shifts, or no calls, nobody works" {
  (shift, need) = each(("", 1), (`{"name": "A", "length": "1:00", "starts": ["8:00"]}`, 0))
  needs = Map.of_pairs([(monday("8:00"), Size(need))])
  schedules =
    propose(needs, policy_with(shift).shifts, team_with(`{"name": "Ann", "max_hours": 8}`))
  expect schedules.size == 1 and schedules[0].works.is_empty()
}

// Gives the half hours from 8:00 these needs on each day from Monday.
fn daily_needs(days: [List<Int>]) -> Map<Int, Size> {
  var needs = Map<Int, Size>()
  for day, agents in days {
    for slot, need in agents { needs[monday("8:00") + day * clock.day + 30 * slot] = need }
  }

  needs
}

test "two short shifts replace a long one that would leave some hours unused" {
  shifts = `{"name": "A", "length": "8:00", "starts": ["8:00"]}, {"name": "B", "length": "5:00", "starts": ["8:00"]}`
  needs = daily_needs(List.filled(7, List.filled(16, 9)))
  people = List.filled_by(8, i => `{"max_hours": 36, "name": "P` + "{i}\"}").join(",")
  for each in propose(needs, policy_with(shifts).shifts, team_with(people)) {
    expect each.works.map(work => work.shift).sorted().join("") == "AABBBB"
  }
}

test "a small team spreads its hours over the whole week, in proportion to the need" {
  shifts = policy_with(`{"name": "A", "length": "8:00", "starts": ["8:00"]}`).shifts
  needs = daily_needs(List.filled(7, List.filled(16, each(4, 16, 400))))
  people = List.filled_by(7, i => `{"max_hours": 16, "name": "P` + "{i}\"}").join(",")
  expect schedule.duties(propose(needs, shifts, team_with(people)), shifts).map(duty => duty.agents)
    == List.filled(7, Size(2))

  uneven = daily_needs([8, 4, 4, 4, 4, 2, 2].map(need => List.filled(16, need)))
  expect schedule.duties(propose(uneven, shifts, team_with(people)), shifts)
      .map(duty => Int(duty.agents))
    == [4, 2, 2, 2, 2, 1, 1]
}

test "a whole day's shift is worked for the sake of one half hour" {
  shifts = policy_with(`{"name": "A", "length": "24:00", "starts": ["8:00"]}`).shifts
  schedules = propose(daily_needs([[1]]), shifts, team_with(`{"name": "Ann", "max_hours": 24}`))
  expect schedules[0].works.size == 1
}

// The aims in order. No need here is above 3, so sixths keep the spread exact.
fn Line.cost(self, schedules: [Schedule]) -> (Int, Int, Int) {
  duties = schedule.duties(schedules, @shifts)
  spreads = @needs.map((start, need) => {
    lack = need - roster.cover(duties, start)
    if lack > 0 { 6 * lack * lack / need } else { 0 }
  })

  (@missing(schedules), spreads.sum(), duties.sum(duty => duty.agents * duty.work.hours.minutes()))
}

// Tries every permitted way of adding these (person, work) choices.
fn Line.least_cost(self, schedules: [Schedule], choices: [(Int, Work)]) -> (Int, Int, Int) {
  var least = @cost(schedules)
  for i, choice in choices {
    more = with_work(schedules, choice.0, choice.1)
    if @permits(more) { least = min(least, @least_cost(more, choices[i + 1..])) }
  }

  least
}

fn tiny_line(edit rng: random.Rng) -> Line {
  kinds = `
    {"name": "A", "length": "1:30", "starts": ["8:00-8:30"], "max_per_day": 1,
     "breaks": [{"minutes": 30, "after": "0:30-1:00"}]},
    {"name": "B", "length": "0:30", "starts": ["8:00", "9:30"]},
    {"name": "C", "length": "2:00", "starts": ["8:00"], "days": ["mon", "wed"]}
    `
  limits = ["", `, "shifts": ["A"]`, `, "days": ["mon", "tue"]`, `, "away": ["2027-01-12"]`]
  people = List.filled_by(2, i => {
    `{"name": "P` + "{i}\", \"max_hours\": {F64(1 + rng.below(8)) / 2.0}{limits[rng.below(4)]}}"
  })

  Line {
    needs: daily_needs(List.filled_by(3, _ => List.filled_by(4, _ => rng.below(4)))),
    shifts: policy_with(kinds).shifts,
    team: Team {
      ..team_with(people.join(",")),
      rest: half_hours(43 + rng.below(4)),
      max_days_in_a_row: 1 + rng.below(3),
    },
  }
}

test "on 200 tiny lines, no roster is better by the aims" {
  set_time_limit(120s)
  var rng = random.new(each(0..200))
  line = tiny_line(edit rng)
  works = line.conceivable_works().filter(work => work.hours.start > monday("0:00"))
  choices = works.flat_map(work => [(0, work), (1, work)])
  nobody = line.team.people.map(person => Schedule { person, works: [] })
  expect line.cost(propose(line.needs, line.shifts, line.team)) == line.least_cost(nobody, choices)
}

test "on 200 tiny lines with promises, no roster that keeps them is better by the aims" {
  set_time_limit(120s)
  var rng = random.new(each(0..200))
  var line = tiny_line(edit rng)
  works = line.conceivable_works()
  for _ in 0..6 {
    work = works[rng.below(works.size)]
    var more = copy line
    more.team.people[rng.below(2)].promised.push(promise_of(work))
    if more.permits_promises() { line = more }
  }

  // The best roster is sought from every placing of the promised shifts' breaks.
  var beginnings: List<List<Schedule>> = [
    line.team.people.map(person => Schedule { person, works: [] }),
  ]
  for i, person in line.team.people {
    for promise in person.promised {
      ways =
        works.filter(work => work.hours.start == promise.moment() and work.shift == promise.shift)
      beginnings = beginnings.flat_map(schedules => ways.map(work => with_work(schedules, i, work)))
    }
  }

  choices =
    works.filter(work => work.hours.start > monday("0:00")).flat_map(work => [(0, work), (1, work)])
  proposed = propose(line.needs, line.shifts, line.team)
  expect line.permits(proposed)
  expect line.cost(proposed)
    == beginnings.map(schedules => line.least_cost(schedules, choices)).min()
}

test "the same line always gives the same roster" {
  line = any_line(u32(each(0..5)))
  expect propose(line.needs, line.shifts, line.team) == propose(line.needs, line.shifts, line.team)
}
