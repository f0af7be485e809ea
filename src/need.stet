// Finds how many agents a half hour needs.
import ./queue { Traffic }

pub type Hundredths = Decimal(2)

// No number of agents can answer every call in time, so 100 isn't a target. One below 1 is a share
// that was written by mistake, such as 0.8 for 80%.
pub type Percent = Hundredths where 1 <= it < 100, "must be at least 1 and below 100"

// The share of all calls to answer within some time.
pub data Target { percent: Percent, within_seconds: queue.Wait }

// Rounds a share down to a percentage. The target is tested on this, and the report prints it, so
// a half hour never looks as if it met a target that it missed.
pub fn percent_reached(share: F64) -> Hundredths {
  // It drops at most a hundredth of a percent, and adds nothing but a float's rounding.
  claim if 0.0 <= share <= 1.0 {
    -1e-12 <= share - F64(result.units) / 10_000.0 <= 0.0001 + 1e-12
  }

  Hundredths.units((share * 10_000.0).floor().to_int() else panic("a share is from 0 to 1"))
}

pub fn meets_target(traffic: Traffic, target: Target, agents: Size) -> Bool {
  // The verdict is the model's, for this traffic, these agents and the target's own wait.
  claim if traffic.calls == 0.0 {
    result
  } else {
    any queue.answered_in_time(asked, staff, seconds) returned share {
      identical(asked, traffic)
        and staff == agents
        and identical(seconds, target.within_seconds)
        and result == (percent_reached(share) >= target.percent)
    }
  }

  traffic.calls == 0.0
    or percent_reached(queue.answered_in_time(traffic, agents, target.within_seconds))
      >= target.percent
}

// The model was asked about this traffic and target, and passed these agents, but not one fewer.
pub spec fn is_requirement(traffic: Traffic, target: Target, agents: Size) -> Bool {
  meets_target(traffic, target, agents) returned true
    and (agents == 0 or meets_target(traffic, target, agents - 1) returned false)
}

// Returns the fewest agents that meet the target. Another agent never makes the service worse, so
// it's enough that one fewer misses it.
pub fn agents_needed(traffic: Traffic, target: Target) -> Size {
  claim is_requirement(traffic, target, result)

  if meets_target(traffic, target, 0) { return 0 }

  var too_few: Size = 0
  var enough: Size = 1 + (traffic.load().to_int(0, 1 << 32) else panic("the load has a range"))
  while not meets_target(traffic, target, enough) {
    invariant too_few < enough and meets_target(traffic, target, too_few) returned false

    too_few = enough
    enough *= 2
  }

  while too_few + 1 < enough {
    invariant too_few < enough and meets_target(traffic, target, too_few) returned false

    // The answer stays between a number that was seen to miss and one that was seen to meet it.
    invariant meets_target(traffic, target, enough) returned true

    middle = (too_few + enough) / 2
    if meets_target(traffic, target, middle) { enough = middle } else { too_few = middle }
  }

  enough
}
