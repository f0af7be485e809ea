const eighty_in_twenty = Target { percent: 80, within_seconds: 20.0 }

test "the need is the first number of agents to reach the target" {
  // queue.tests has this half hour: 14 agents answer 75.05% in time, and 15 answer 81.56%.
  traffic = Traffic { calls: 100.0, handle_seconds: 240.0, patience_seconds: 90.0 }
  expect agents_needed(traffic, eighty_in_twenty) == 15
  expect agents_needed(traffic, Target { percent: 75.05, within_seconds: 20.0 }) == 14
  expect agents_needed(traffic, Target { percent: 75.06, within_seconds: 20.0 }) == 15
}

test "no calls need no agents, and any calls at all need one" {
  quiet = Traffic { calls: 0.0, handle_seconds: 240.0, patience_seconds: 90.0 }
  expect agents_needed(quiet, eighty_in_twenty) == 0
  expect agents_needed(Traffic { ..quiet, calls: 1e-300 }, eighty_in_twenty) == 1
}

test "every smaller number misses the target, and every larger one meets it" {
  traffic = Traffic {
    calls: each(0.4, 12.0, 150.0),
    handle_seconds: each(20.0, 400.0),
    patience_seconds: each(2.0, 90.0, 5000.0),
  }

  target = each(
    eighty_in_twenty,
    Target { percent: 0.01, within_seconds: 600.0 },
    Target { percent: 99.99, within_seconds: 0.0 },
  )

  needed = agents_needed(traffic, target)
  for agents in 0..needed + 10 {
    expect meets_target(traffic, target, agents) == (agents >= needed)
  }
}

test "the need is never less than it takes to talk to the target's share of callers" (
  traffic: Traffic,
  target: Target,
) {
  share = F64(target.percent) / 100.0
  expect F64(agents_needed(traffic, target)) >= share * traffic.load() * (1.0 - 1e-7)
}

expect percent_reached(0.799999) == 79.99 and percent_reached(1.0) == 100
