// Puts the parts together: each half hour's need, a roster, and what that roster achieves.
import ./forecast { HalfHour, is_in_order }
import ./need { Target }
import ./planner
import ./policy { Policy }
import ./queue { Prediction, Traffic }
import ./roster { Duty, Work, agents_throughout }
import ./schedule { Schedule, agents_on, people_on }
import ./team { Team }
import ./team_planner

pub data Staffing { start: Int, traffic: Traffic, needed: Size, cover: Size }

pub type Plan {
  pub readonly target: Target,
  pub readonly duties: List<Duty>,
  pub readonly schedules: List<Schedule>?,  // This is none if there's no team.
  pub readonly half_hours: List<Staffing>,
}
  // Only agents who are on the phones for all of a half hour count as its cover.
  claim every half_hour in @half_hours {
    half_hour.cover == agents_throughout(@duties, half_hour.start)
  }

  // With a team, each agent on the roster is one person's shift, and each person's shift is one
  // agent.
  claim if @schedules is some(schedules) {
    every work: Work { agents_on(@duties, work) == people_on(schedules, work) }
  }

// Each of the team's people has a schedule, in their order. It keeps to their limits, and has every
// shift that they were promised.
spec fn are_schedules_of(schedules: [Schedule], team: Team) -> Bool {
  schedules.size == team.people.size and every i, each in schedules {
    each.person == team.people[i]
      and schedule.keeps_limits(each, team)
      and schedule.keeps_promises(each)
  }
}

pub fn Plan.new(forecast: [HalfHour], policy: Policy, team: Team? = none) -> Plan {
  // Needs are looked up by their starts, so a repeated start would get another row's.
  proved require is_in_order(forecast)

  claim roster.keeps_to(result.duties, policy.shifts)
  claim result.half_hours.size == forecast.size
  claim identical(result.target, policy.target)
  claim if team is some(staff) {
    result.schedules is some(named) and are_schedules_of(named, staff)
  } else {
    result.schedules is none
  }

  // Each half hour has its own row's time and traffic, and the requirement for that traffic.
  claim every i, row in forecast {
    result.half_hours[i].start == row.start
      and identical(result.half_hours[i].traffic, row.traffic)
      and need.is_requirement(row.traffic, policy.target, result.half_hours[i].needed)
  }

  var needs = Map<Int, Size>()
  for done, half_hour in forecast {
    invariant every row in forecast[..done] {
      needs.get(row.start) is some(agents)
        and need.is_requirement(row.traffic, policy.target, agents)
    }

    needs[half_hour.start] = need.agents_needed(half_hour.traffic, policy.target)
  }

  schedules = team.map(people => checked_schedules(needs, policy, people))
  duties = if schedules is some(named) {
    schedule.duties(named, policy.shifts)
  } else {
    planner.propose(needs, policy.shifts)
  }

  if not roster.is_permitted(duties, policy.shifts) { panic("the roster breaks the policy") }

  half_hours = forecast.map(half_hour => Staffing {
    start: half_hour.start,
    traffic: half_hour.traffic,
    needed: needs[half_hour.start],
    cover: roster.cover(duties, half_hour.start),
  })

  Plan { target: policy.target, duties, schedules, half_hours }
}

fn checked_schedules(needs: Map<Int, Size>, policy: Policy, team: Team) -> List<Schedule> {
  claim are_schedules_of(result, team)

  schedules = team_planner.propose(needs, policy.shifts, team)
  if not schedules.all(each => each.is_within_limits(team)) {
    panic("a shift breaks a person's limits")
  }

  if not schedules.all(each => each.has_promised_shifts()) { panic("a promised shift was lost") }

  schedules
}

// Returns every half hour that the roster leaves short, in order, and no other.
pub fn Plan.shortfalls(self) -> List<Staffing> {
  claim identical(
    result,
    @half_hours.filter(half_hour => agents_throughout(@duties, half_hour.start) < half_hour.needed),
  )

  @half_hours.filter(half_hour => half_hour.cover < half_hour.needed)
}

// The model gave this prediction for the half hour's traffic, the agents who are on the phones for
// all of it, and the target's wait.
pub spec fn is_prediction(plan: Plan, half_hour: Staffing, prediction: Prediction?) -> Bool {
  any queue.predict(traffic, agents, seconds) returned answer {
    identical(traffic, half_hour.traffic)
      and agents == agents_throughout(plan.duties, half_hour.start)
      and identical(seconds, plan.target.within_seconds)
      and identical(answer, prediction)
  }
}

// Predicts each half hour's waits with the agents who are on the phones, and not those who were
// needed.
pub fn Plan.predictions(self) -> List<Prediction?> {
  claim result.size == @half_hours.size
  claim every i, half_hour in @half_hours { is_prediction(self, half_hour, result[i]) }

  var predictions = List<Prediction?>()
  for half_hour in @half_hours {
    predictions.push(queue.predict(half_hour.traffic, half_hour.cover, @target.within_seconds))
  }

  predictions
}
