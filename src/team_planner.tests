import time { Date }
import ./roster
import ./samples { monday, policy_with, team_with }
import ./schedule { Work }
import ./sketches { Line, any_line }
import ./clock

fn Line.missing(self, schedules: [Schedule]) -> Int {
  duties = schedule.duties(schedules, @shifts)
  @needs.map((start, need) => max(need - roster.cover(duties, start), 0)).sum()
}

fn with_work(schedules: [Schedule], person: Int, work: Work) -> List<Schedule> {
  var more = copy schedules
  more[person].works.push(work)
  more[person].works.sort_by(each => each.hours.start)
  more
}

// Lists every way to work a shift on each date that could matter, whether it's permitted or not.
fn Line.conceivable_works(self) -> List<Work> {
  var midnights = Set<Int>(), works = List<Work>()
  for start, _ in @needs {
    midnights.extend([clock.midnight_before(start), clock.midnight_before(start) - clock.day])
  }

  for pattern in @patterns() {
    for midnight in midnights {
      duty = pattern.duty(@shifts, midnight, 1)
      works.push(Work { shift: duty.shift, hours: duty.hours, breaks: duty.breaks })
    }
  }

  works
}

fn Line.expect_settled(self, schedules: [Schedule]) {
  expect schedules.map(each => each.person) == @team.people and @permits(schedules)
  missing = @missing(schedules)

  // Nobody could work one more shift that helps.
  for work in @conceivable_works() {
    for person in 0..schedules.size {
      more = with_work(schedules, person, work)
      if @permits(more) { expect @missing(more) == missing }
    }
  }

  for keeper, kept in schedules {
    for i, work in kept.works {
      // No shift could be dropped.
      var fewer = copy schedules
      _ = fewer[keeper].works.remove(i)
      expect @missing(fewer) > missing

      // Nobody could take it and still have a lower load.
      for taker in 0..schedules.size {
        moved = with_work(fewer, taker, work)
        if @permits(moved) {
          expect moved[taker].minutes_in(work.week()) * kept.person.max_minutes()
            >= kept.minutes_in(work.week()) * moved[taker].person.max_minutes()
        }
      }
    }
  }
}

test "it keeps every limit, and no shift could be added, dropped or better shared" (seed: u32) {
  set_time_limit(120s)
  line = any_line(seed)

  // That doesn't depend on how far the search got.
  line.expect_settled(propose(line.needs, line.shifts, line.team, steps: each(0, 3)))
}

test "the first and last days of the calendar can be planned in one run" {
  shifts = policy_with(`{"name": "A", "length": "24:00", "starts": ["23:30"]}`).shifts
  starts = ["0000-01-01", "9999-12-31"].map(text => {
    clock.midnight(Date.read(text) else panic("that's a date")) + 1410
  })

  needs = Map.of(starts, start => (start, Size(1)))
  schedules = propose(needs, shifts, team_with(`{"name": "Ann", "max_hours": 24}`))
  expect schedules[0].works.map(work => work.hours.start) == starts
}

test "with no shifts, or no calls, nobody works" {
  (shift, need) = each(("", 1), (`{"name": "A", "length": "1:00", "starts": ["8:00"]}`, 0))
  needs = Map.of_pairs([(monday("8:00"), Size(need))])
  schedules =
    propose(needs, policy_with(shift).shifts, team_with(`{"name": "Ann", "max_hours": 8}`))
  expect schedules.size == 1 and schedules[0].works.is_empty()
}
