import ./samples { monday, policy_with }

fn span(time: Str, minutes: Int) -> Span {
  Span { start: monday(time), end: monday(time) + minutes }
}

fn early(agents: Size) -> Duty {
  Duty { shift: "Early", hours: span("8:00", 180), breaks: [span("9:00", 40)], agents }
}

fn Duty.moved(self, minutes: Int) -> Duty {
  Duty {
    ..self,
    hours: Span { start: @hours.start + minutes, end: @hours.end + minutes },
    breaks: @breaks.map(pause => Span { start: pause.start + minutes, end: pause.end + minutes }),
  }
}

test "a break takes its agents out of every half hour that it touches" {
  duties = [early(2), early(5).moved(30)]
  expect List.filled_by(9, i => Int(cover(duties, monday("7:30") + 30 * i)))
    == [0, 2, 7, 5, 0, 2, 7, 5, 0]
  expect cover([], monday("8:00")) == 0
}

fn permits(duties: [Duty]) -> Bool {
  shifts = `
    {"name": "Early", "length": "3:00", "starts": ["8:00-8:30"], "days": ["mon", "tue"],
     "max_per_day": 4, "breaks": [{"minutes": 40, "after": "1:00-1:30"}]}
    `
  is_permitted(duties, policy_with(shifts).shifts)
}

test "the limit on a shift is for each day, over all its starts" {
  expect permits([early(3), early(1).moved(30), early(4).moved(clock.day)])
  expect not permits([early(3), early(2).moved(30)])
}

test "a duty that differs from its shift in any way isn't permitted" {
  expect permits([Duty { ..early(1), breaks: [span("9:30", 40)] }])
  expect not permits([
    each(
      Duty { ..early(1), shift: "Late" },
      Duty { ..early(1), hours: span("8:00", 210) },
      Duty { ..early(1), breaks: [] },
      Duty { ..early(1), breaks: [span("9:00", 30)] },
      Duty { ..early(1), breaks: [span("8:30", 40)] },
      Duty { ..early(1), breaks: [span("10:00", 40)] },
      early(1).moved(-30),
      early(1).moved(15),
      early(1).moved(60),
      early(1).moved(2 * clock.day),
    ),
  ])
}
