import ./samples { monday, policy_with }

fn span(time: Str, minutes: Int) -> Span {
  Span { start: monday(time), end: monday(time) + minutes }
}

fn early(agents: Size) -> Duty {
  Duty { shift: "Early", hours: span("8:00", 180), breaks: [span("9:00", 40)], agents }
}

fn Duty.moved(self, minutes: Int) -> Duty {
  Duty {
    ..self,
    hours: Span { start: @hours.start + minutes, end: @hours.end + minutes },
    breaks: @breaks.map(pause => Span { start: pause.start + minutes, end: pause.end + minutes }),
  }
}

test "a break takes its agents out of every half hour that it touches" {
  duties = [early(2), early(5).moved(30)]
  expect List.filled_by(9, i => Int(cover(duties, monday("7:30") + 30 * i)))
    == [0, 2, 7, 5, 0, 2, 7, 5, 0]
  expect cover([], monday("8:00")) == 0
}

fn permits(duties: [Duty]) -> Bool {
  shifts = `
    {"name": "Early", "length": "3:00", "starts": ["8:00-8:30"], "days": ["mon", "tue"],
     "max_per_day": 4, "breaks": [{"minutes": 40, "after": "1:00-1:30"}]}
    `
  is_permitted(duties, policy_with(shifts).shifts)
}

test "the limit on a shift is for each day, over all its starts" {
  expect permits([early(3), early(1).moved(30), early(4).moved(clock.day)])
  expect not permits([early(3), early(2).moved(30)])
}

test "a duty that differs from its shift in any way isn't permitted" {
  expect permits([Duty { ..early(1), breaks: [span("9:30", 40)] }])
  expect not permits([
    each(
      Duty { ..early(1), shift: "Late" },
      Duty { ..early(1), hours: span("8:00", 210) },
      Duty { ..early(1), breaks: [] },
      Duty { ..early(1), breaks: [span("9:00", 30)] },
      Duty { ..early(1), breaks: [span("8:30", 40)] },
      Duty { ..early(1), breaks: [span("10:00", 40)] },
      early(1).moved(-30),
      early(1).moved(15),
      early(1).moved(60),
      early(1).moved(2 * clock.day),
    ),
  ])
}

fn permits_on_busy_line(duties: [Duty]) -> Bool {
  shifts = `
    {"name": "Early", "length": "3:00", "starts": ["8:00"], "max_per_day": 4,
     "breaks": [{"minutes": 40, "after": "1:00"}]},
    {"name": "Night", "length": "8:00", "starts": ["20:00", "23:00-23:30"], "days": ["mon"],
     "max_per_day": 2,
     "breaks": [{"minutes": 15, "after": "1:00-2:00"}, {"minutes": 45, "after": "4:00-5:00"}]},
    {"name": "Extra", "length": "3:00", "starts": ["8:00"]}
    `
  is_permitted(duties, policy_with(shifts).shifts)
}

// Each break is given as how long after the start it begins, and its length.
fn night(agents: Size, breaks: [(Int, Int)] = [(60, 15), (240, 45)]) -> Duty {
  hours = span("23:00", 480)
  spans = breaks.map(((after, minutes)) => Span {
    start: hours.start + after,
    end: hours.start + after + minutes,
  })

  Duty { shift: "Night", hours, breaks: spans, agents }
}

test "each shift has its own limit, whatever order the duties are in" {
  extra = Duty { ..early(1000), shift: "Extra", breaks: [] }
  duties: List<Duty> = [night(1), early(4), extra, early(4).moved(clock.day), night(1).moved(30)]
  expect permits_on_busy_line(duties)
  expect not permits_on_busy_line(
    duties + [each(early(1), night(1), Duty { ..early(1), shift: "Extra" })]
  )
}

test "a night shift goes by the day and time of its start, before 1970 too" {
  week = each(0, -3000) * 7 * clock.day
  slots = List.filled_by(7 * 48, slot => slot)
  expect slots.filter(slot => permits_on_busy_line([night(1).moved(week + 30 * (slot - 46))]))
    == [40, 46, 47]
}

test "each of several breaks has its own window and length" {
  expect permits_on_busy_line([night(1, [(each(60, 90, 120), 15), (each(240, 270, 300), 45)])])

  wrong: List<List<(Int, Int)>> = [
    [(60, 15)],
    [(60, 15), (240, 45), (360, 15)],
    [(240, 45), (60, 15)],
    [(60, 45), (240, 15)],
    [(60, 15), (120, 15)],
    [(60, 15), (210, 45)],
    [(60, 15), (255, 45)],
    [(60, 15), (330, 45)],
    [(60, 15), (240, 46)],
  ]
  for breaks in wrong {
    expect not permits_on_busy_line([early(1), night(1, breaks)])
  }
}
