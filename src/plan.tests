import ./samples { monday, policy_with }

// These need 15, 0 and 3 agents.
fn morning() -> List<HalfHour> {
  traffic = Traffic { calls: 100.0, handle_seconds: 240.0, patience_seconds: 90.0 }
  [
    HalfHour { start: monday("8:00"), traffic },
    HalfHour { start: monday("8:30"), traffic: Traffic { ..traffic, calls: 0.0 } },
    HalfHour { start: monday("9:00"), traffic: Traffic { ..traffic, calls: 10.0 } },
  ]
}

fn Staffing.counts(self) -> (Int, Int, Int) { (@start, @needed, @cover) }

test "a limit on a shift leaves the peak short, and its waits are for the agents who are there" {
  shift = `{"name": "A", "length": "1:30", "starts": ["8:00"], "max_per_day": 14}`
  plan = Plan(morning(), policy_with(shift))
  expect plan.shortfalls().map(short => short.counts()) == [(monday("8:00"), 15, 14)]
  expect plan.predictions()[0] is some(prediction)
    and prediction.answered_in_time.is_near(0.7505663745323, 1e-10)
}

test "a break that everybody has to take at once leaves that half hour short" {
  shift = `{"name": "A", "length": "1:30", "starts": ["8:00"], "breaks": [{"minutes": 1, "after": "1:00"}]}`
  plan = Plan(morning(), policy_with(shift))
  expect plan.shortfalls().map(short => short.counts()) == [(monday("9:00"), 3, 0)]
}

test "with no shifts, every half hour that has calls is short" {
  expect Plan(morning(), policy_with("")).shortfalls().map(short => short.counts())
    == [(monday("8:00"), 15, 0), (monday("9:00"), 3, 0)]
}

test "a half hour is listed exactly when its predicted waits miss the target" {
  shift = `{"name": "A", "length": "1:30", "starts": ["8:00"], "max_per_day": LIMIT}`
  plan = Plan(morning(), policy_with(shift.replace("LIMIT", "{each(0..=16)}")))
  for i, half_hour in plan.half_hours {
    misses = plan.predictions()[i] is some(prediction) and prediction.answered_in_time < 0.8
    expect plan.shortfalls().has(half_hour) == misses
  }
}

test "each half hour needs what its own traffic takes to meet the policy's target" {
  traffic = morning()[0].traffic
  forecast = [
    HalfHour { start: monday("8:00"), traffic },
    HalfHour { start: monday("8:30"), traffic: Traffic { ..traffic, handle_seconds: 480.0 } },
    HalfHour { start: monday("9:00"), traffic: Traffic { ..traffic, patience_seconds: 9000.0 } },
  ]

  target = Target { percent: 70, within_seconds: 120.0 }
  plan = Plan(forecast, Policy { ..policy_with(""), target })
  expect Set.of(plan.half_hours.map(half_hour => half_hour.needed)).size == 3
  for i, row in forecast {
    needed = plan.half_hours[i].needed
    expect queue.answered_in_time(row.traffic, needed - 1, 120.0) < 0.7
    expect queue.answered_in_time(row.traffic, needed, 120.0) >= 0.7
  }
}

test "a prediction counts spare agents, and leaves out those on a break" {
  shift = `{"name": "A", "length": "1:30", "starts": ["8:00"], "breaks": [{"minutes": 1, "after": "AFTER"}]}`
  (after, agents) = each(("0:30", 15), ("1:00", 0))
  plan = Plan(morning(), policy_with(shift.replace("AFTER", after)))
  expect plan.predictions()[1] is none
  expect plan.predictions()[2] == queue.predict(morning()[2].traffic, agents, 20.0)
}
