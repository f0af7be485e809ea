import ./samples { monday, policy_with }

fn span(time: Str, minutes: Int) -> Span {
  Span { start: monday(time), end: monday(time) + minutes }
}

fn early() -> Work {
  Work { shift: "Early", hours: span("8:00", 180), breaks: [span("9:00", 40)] }
}

fn Work.moved(self, minutes: Int) -> Work {
  Work {
    ..self,
    hours: Span { start: @hours.start + minutes, end: @hours.end + minutes },
    breaks: @breaks.map(pause => Span { start: pause.start + minutes, end: pause.end + minutes }),
  }
}

fn Work.staffed(self, agents: Size) -> Duty { Duty { work: self, agents } }

test "a break takes its agents out of every half hour that it touches" {
  duties = [early().staffed(2), early().moved(30).staffed(5)]
  expect List.filled_by(9, i => Int(cover(duties, monday("7:30") + 30 * i)))
    == [0, 2, 7, 5, 0, 2, 7, 5, 0]
  expect cover([], monday("8:00")) == 0
}

fn permits(duties: [Duty]) -> Bool {
  shifts = `
    {"name": "Early", "length": "3:00", "starts": ["8:00-8:30"], "days": ["mon", "tue"],
     "max_per_day": 4, "breaks": [{"minutes": 40, "after": "1:00-1:30"}]}
    `
  is_permitted(duties, policy_with(shifts).shifts)
}

test "the limit on a shift is for each day, over all its starts" {
  expect permits([
    early().staffed(3),
    early().moved(30).staffed(1),
    early().moved(clock.day).staffed(4),
  ])
  expect not permits([early().staffed(3), early().moved(30).staffed(2)])
}

test "a duty that differs from its shift in any way isn't permitted" {
  expect permits([Work { ..early(), breaks: [span("9:30", 40)] }.staffed(1)])
  work = each(
    Work { ..early(), shift: "Late" },
    Work { ..early(), hours: span("8:00", 210) },
    Work { ..early(), breaks: [] },
    Work { ..early(), breaks: [span("9:00", 30)] },
    Work { ..early(), breaks: [span("8:30", 40)] },
    Work { ..early(), breaks: [span("10:00", 40)] },
    early().moved(-30),
    early().moved(15),
    early().moved(60),
    early().moved(2 * clock.day),
  )

  expect not permits([work.staffed(1)])
}

fn permits_on_busy_line(duties: [Duty]) -> Bool {
  shifts = `
    {"name": "Early", "length": "3:00", "starts": ["8:00"], "max_per_day": 4,
     "breaks": [{"minutes": 40, "after": "1:00"}]},
    {"name": "Night", "length": "8:00", "starts": ["20:00", "23:00-23:30"], "days": ["mon"],
     "max_per_day": 2,
     "breaks": [{"minutes": 15, "after": "1:00-2:00"}, {"minutes": 45, "after": "4:00-5:00"}]},
    {"name": "Extra", "length": "3:00", "starts": ["8:00"]}
    `
  is_permitted(duties, policy_with(shifts).shifts)
}

// Each break is given as how long after the start it begins, and its length.
fn night(breaks: [(Int, Int)] = [(60, 15), (240, 45)]) -> Work {
  hours = span("23:00", 480)
  spans = breaks.map(((after, minutes)) => Span {
    start: hours.start + after,
    end: hours.start + after + minutes,
  })

  Work { shift: "Night", hours, breaks: spans }
}

test "each shift has its own limit, whatever order the duties are in" {
  extra = Work { ..early(), shift: "Extra", breaks: [] }.staffed(1000)
  duties: List<Duty> = [
    night().staffed(1),
    early().staffed(4),
    extra,
    early().moved(clock.day).staffed(4),
    night().moved(30).staffed(1),
  ]
  expect permits_on_busy_line(duties)
  expect not permits_on_busy_line(
    duties + [each(early(), night(), Work { ..early(), shift: "Extra" }).staffed(1)]
  )
}

test "a night shift goes by the day and time of its start, before 1970 too" {
  week = each(0, -3000) * 7 * clock.day
  slots = List.filled_by(7 * 48, slot => slot)
  expect slots.filter(slot => permits_on_busy_line([
    night().moved(week + 30 * (slot - 46)).staffed(1),
  ])) == [40, 46, 47]
}

test "each of several breaks has its own window and length" {
  expect permits_on_busy_line([
    night([(each(60, 90, 120), 15), (each(240, 270, 300), 45)]).staffed(1),
  ])

  wrong: List<List<(Int, Int)>> = [
    [(60, 15)],
    [(60, 15), (240, 45), (360, 15)],
    [(240, 45), (60, 15)],
    [(60, 45), (240, 15)],
    [(60, 15), (120, 15)],
    [(60, 15), (210, 45)],
    [(60, 15), (255, 45)],
    [(60, 15), (330, 45)],
    [(60, 15), (240, 46)],
  ]
  for breaks in wrong {
    expect not permits_on_busy_line([early().staffed(1), night(breaks).staffed(1)])
  }
}
