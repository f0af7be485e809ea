const eighty_in_twenty = Target { percent: 80, within_seconds: 20.0 }

test "the need is the first number of agents to reach the target" {
  // queue.tests has this half hour: 14 agents answer 75.05% in time, and 15 answer 81.56%.
  traffic = Traffic { calls: 100.0, handle_seconds: 240.0, patience_seconds: 90.0 }
  expect agents_needed(traffic, eighty_in_twenty) == 15
  expect agents_needed(traffic, Target { percent: 75.05, within_seconds: 20.0 }) == 14
  expect agents_needed(traffic, Target { percent: 75.06, within_seconds: 20.0 }) == 15
}

test "no calls need no agents, and any calls at all need one" {
  quiet = Traffic { calls: 0.0, handle_seconds: 240.0, patience_seconds: 90.0 }
  expect agents_needed(quiet, eighty_in_twenty) == 0
  expect agents_needed(Traffic { ..quiet, calls: 1e-300 }, eighty_in_twenty) == 1
}

test "every smaller number misses the target, and every larger one meets it" {
  traffic = Traffic {
    calls: each(0.4, 12.0, 150.0),
    handle_seconds: each(20.0, 400.0),
    patience_seconds: each(2.0, 90.0, 5000.0),
  }

  target = each(
    eighty_in_twenty,
    Target { percent: 1, within_seconds: 600.0 },
    Target { percent: 99.99, within_seconds: 0.0 },
  )

  needed = agents_needed(traffic, target)
  for agents in 0..needed + 10 {
    expect meets_target(traffic, target, agents) == (agents >= needed)
  }
}

// Adds one agent at a time until the highest target is met. If the percentage never falls, then at
// every target, the numbers that miss it are all below those that meet it.
fn expect_steady_rise(traffic: Traffic, seconds: queue.Wait) {
  var agents: Size = 0, reached: Hundredths = 0
  while reached < 99.99 {
    agents += 1
    next = percent_reached(queue.answered_in_time(traffic, agents, seconds))
    expect next >= reached
    reached = next
  }
}

test "on any line with a load of up to 200, another agent never does worse" (
  traffic: Traffic,
  seconds: queue.Wait,
) {
  set_time_limit(120s)

  // With no calls there's no share to compare, and the program never asks the model for one.
  if traffic.calls == 0.0 {
    expect agents_needed(traffic, Target { percent: 99.99, within_seconds: seconds }) == 0
    return
  }

  calls = min(traffic.calls, 200.0 * 1800.0 / traffic.handle_seconds)
  expect_steady_rise(Traffic { ..traffic, calls }, seconds)
}

test "on lines with thousands of calls, another agent never does worse" {
  set_time_limit(120s)
  (calls, handle_seconds, patience_seconds, seconds) = each(
    (2000.0, 600.0, 1.0, 20.0),
    (2000.0, 600.0, 3000.0, 60.0),
    (10_000.0, 180.0, 90.0, 20.0),
    (100_000.0, 9.0, 30.0, 0.0),
  )

  expect_steady_rise(Traffic { calls, handle_seconds, patience_seconds }, seconds)
}

test "at any size, numbers near and far below the need miss the target, and those above meet it" (
  traffic: Traffic,
  target: Target,
) {
  set_time_limit(120s)
  needed = agents_needed(traffic, target)
  var distance = 1
  while distance <= needed {
    expect not meets_target(traffic, target, needed - distance)
    expect meets_target(traffic, target, needed + distance)
    distance += 1 + distance / 2
  }
}

// Unlike a target, this percentage may be below 1, where the search for a need also looks.
fn agents_to_reach(traffic: Traffic, seconds: queue.Wait, percent: Hundredths) -> Size {
  var too_few: Size = 0, enough: Size = 5_000_000
  while too_few + 1 < enough {
    middle = (too_few + enough) / 2
    reached = percent_reached(queue.answered_in_time(traffic, middle, seconds))
    if reached >= percent { enough = middle } else { too_few = middle }
  }

  enough
}

// In a sweep of the ends of the ranges, these came nearest to a fall. An agent adds about 1e-9 to
// the share, and rounding moves it by a third of that.
test "where an agent matters least, rounding doesn't undo their help" {
  set_time_limit(120s)
  traffic = Traffic { calls: 100_000.0, handle_seconds: 86_400.0, patience_seconds: each(1.0, 3.0) }
  within_seconds = each(0.0, 0.1)
  needed = agents_to_reach(traffic, within_seconds, each(0.01, 1))
  shares =
    List.filled_by(100, i => queue.answered_in_time(traffic, needed - 50 + i, within_seconds))
  for i in 1..shares.size { expect shares[i - 1] < shares[i] }
}

test "the need is never less than it takes to talk to the target's share of callers" (
  traffic: Traffic,
  target: Target,
) {
  share = F64(target.percent) / 100.0
  expect F64(agents_needed(traffic, target)) >= share * traffic.load() * (1.0 - 1e-7)
}

expect percent_reached(0.799999) == 79.99 and percent_reached(1.0) == 100

// With a long wait allowed, nearly all who are answered are in time. Then 1,600 agents on a load of
// 2,000 fall short of 80% by less than a float can show.
test "agents who could only reach the target by never being idle aren't enough" {
  load = each(500, 1000, 2000, 2500, 20_000)
  percent = each(20, 50, 80)
  traffic = Traffic { calls: F64(3 * load), handle_seconds: 600.0, patience_seconds: 600.0 }
  target = Target { percent: Hundredths.units(100 * percent), within_seconds: 3600.0 }
  expect agents_needed(traffic, target) == load * percent / 100 + 1
}
