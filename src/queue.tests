import random

fn traffic_of(calls: F64, handle_seconds: F64, patience_seconds: F64) -> Traffic {
  Traffic { calls, handle_seconds, patience_seconds }
}

fn predicted(traffic: Traffic, agents: Size, seconds: Wait) -> (F64, F64, F64) {
  prediction = predict(traffic, agents, seconds) else panic("there are calls")
  wait = prediction.wait_seconds else panic("there are agents")
  (prediction.answered_in_time, prediction.give_up, wait)
}

// The answers come from integrating the distribution of the wait to 40 digits, with Python's
// mpmath. That uses no series and no gamma function.
table Reference | calls: F64 | handle: F64 | patience: F64 | agents: Size | seconds: F64
    | answers: (F64, F64, F64) {
  swamped   | 300.0  | 120.0 | 120.0 | 10  | 30.0 | (0.04611269672517, 0.500410447105, 77.44692735987)
  one_short | 100.0  | 240.0 | 90.0  | 14  | 20.0 | (0.7505663745323, 0.1101166021221, 8.218778152617)
  enough    | 100.0  | 240.0 | 90.0  | 15  | 20.0 | (0.8156698595965, 0.07969684777224, 5.883684562949)
  quiet     | 0.5    | 600.0 | 30.0  | 1   | 0.0  | (0.8561681881231, 0.1370091287389, 0.2263521955872)
  patient   | 2000.0 | 300.0 | 600.0 | 300 | 60.0 | (0.412399039898, 0.1000835597869, 62.77708979024)
  hasty     | 5000.0 | 180.0 | 45.0  | 520 | 10.0 | (0.99155878395, 0.007712690340114, 0.3330080082341)
}

test "it agrees with a reference to 10 places" {
  row = each(Reference.all)
  (in_time, give_up, wait) =
    predicted(traffic_of(row.calls, row.handle, row.patience), row.agents, row.seconds)
  expect in_time.is_near(row.answers.0, 1e-10) and give_up.is_near(row.answers.1, 1e-10)
  expect wait.is_near(row.answers.2, 1e-9)
}

test "at the ends of the ranges, it agrees with the same reference to 7 places" {
  (handle, patience, agents, seconds, answers) = each(
    (86_400.0, 86_400.0, 3_840_000, 19_300.0, (0.5426368068016, 0.2, 19_279.59158355)),
    (86_400.0, 86_400.0, 4_801_000, 20.0, (0.8323135815098, 9.657571903189e-5, 8.342900570044)),
    (86_400.0, 1.0, 4_800_000, 0.0, (0.9964832189061, 3.629461122538e-4, 3.326015268064e-4)),
    (1.0, 86_400.0, 56, 20.0, (0.999866402324, 2.405075480528e-5, 2.07798159614)),
    (1.0, 86_400.0, 55, 870.0, (0.5115676234169, 0.01, 868.3399268338)),
  )

  (in_time, give_up, wait) = predicted(traffic_of(100_000.0, handle, patience), agents, seconds)
  expect in_time.is_near(answers.0, 1e-7) and give_up.is_near(answers.1, 1e-7)
  expect wait.is_near(answers.2, 1e-7 * answers.2)
}

fn random_seconds(edit rng: random.Rng, average: F64) -> F64 { -average * (1.0 - rng.float()).ln() }

// Plays out the calls one at a time, with no formula, and measures what `predicted` returns.
fn simulated(traffic: Traffic, agents: Size, seconds: Wait) -> (F64, F64, F64) {
  calls = 400_000
  var rng = random.new(1), free_at = List.filled(agents, 0.0)
  var now = 0.0, answered = 0, in_time = 0, waited = 0.0
  for _ in 0..calls {
    now += random_seconds(edit rng, 1800.0 / traffic.calls)
    agent = free_at.find_min_by(time => time) else panic("there are agents")
    wait = max(free_at[agent] - now, 0.0)
    if wait > random_seconds(edit rng, traffic.patience_seconds) { continue }

    free_at[agent] = now + wait + random_seconds(edit rng, traffic.handle_seconds)
    answered += 1
    waited += wait
    if wait <= seconds { in_time += 1 }
  }

  (F64(in_time) / F64(calls), 1.0 - F64(answered) / F64(calls), waited / F64(answered))
}

test "it agrees with a simulation of the calls" {
  traffic = each(traffic_of(100.0, 240.0, 90.0), traffic_of(60.0, 180.0, 400.0))
  agents = each(3, 7, 14)
  model = predicted(traffic, agents, 20.0)
  played = simulated(traffic, agents, 20.0)
  expect model.0.is_near(played.0, 0.01) and model.1.is_near(played.1, 0.005)
  expect model.2.is_near(played.2, 0.03 * played.2 + 0.1)
}

test "any traffic gives shares that make sense" (traffic: Traffic, agents: u16, seconds: Wait) {
  prediction = predict(traffic, agents, seconds) else {
    expect traffic.calls == 0.0
    return
  }

  expect 0.0 <= prediction.answered_in_time <= 1.0 and 0.0 <= prediction.give_up <= 1.0
  expect prediction.answered_in_time + prediction.give_up <= 1.0 + 1e-12
  expect (prediction.wait_seconds is none) == (agents == 0)
  if prediction.wait_seconds is some(wait) { expect wait.is_finite() and wait >= 0.0 }

  // The agents can't answer more calls than they have time for.
  expect (1.0 - prediction.give_up) * traffic.load() <= F64(agents) * (1.0 + 1e-7)
}

test "with no agents everybody gives up, and with no calls there's nothing to predict" {
  expect predict(traffic_of(5.0, 60.0, 60.0), 0, 20.0)
    == Prediction { answered_in_time: 0.0, give_up: 1.0, wait_seconds: none }
  expect predict(traffic_of(0.0, 60.0, 60.0), 3, 20.0) is none
}

test "the fewest calls that a float can hold are all answered" {
  expect predicted(traffic_of(5e-324, 1.0, 1.0), each(1, 5_000_000), 86_400.0) == (1.0, 0.0, 0.0)
}
