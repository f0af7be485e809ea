// The Erlang A model of one half hour: calls come at random, wait in one line for the agents, and
// give up if they wait too long. README.md has its assumptions.
//
// With n agents, the chance that a caller finds k others on the line is in proportion to
//
//     load^k / k!                                           if an agent is free, so that k < n
//     load^n / n!  ×  y^j / ((x + 1) (x + 2) … (x + j))     if j = k - n callers are waiting
//
// where x is the calls that the agents can finish in one average patience, and y is the calls that
// come in that time. A caller with j ahead of them is answered with chance x / (x + j + 1).
import ./libm { Libm }
import ./series { Terms }

// These ranges are far beyond any real line's. Past them, lgamma's rounding could change an answer.
pub type Calls = F64 where 0.0 <= it <= 100_000.0, "must be from 0 to 100000"
pub type Seconds = F64 where 1.0 <= it <= 86_400.0, "must be from 1 to 86400"
pub type Wait = F64 where 0.0 <= it <= 86_400.0, "must be from 0 to 86400"

const half_hour_seconds = 1800.0

// The calls of one half hour. Both times are averages.
pub data Traffic { calls: Calls, handle_seconds: Seconds, patience_seconds: Seconds }

// The number of agents that the calls would keep busy if nobody gave up.
pub fn Traffic.load(self) -> F64 { @calls * @handle_seconds / half_hour_seconds }

// What callers can expect. The first two are shares of all calls, from 0 to 1.
pub data Prediction {
  answered_in_time: F64,
  give_up: F64,
  wait_seconds: F64?,  // The average wait of those who are answered, if any are.
}

// The chances of what a caller finds, as weights that have yet to be divided by their total.
type Line {
  traffic: Traffic,
  x: F64,
  log_y: F64,
  free: F64,               // The weight of finding an agent free.
  log_first_to_wait: F64,  // The logarithm of the weight of finding all busy, and nobody waiting.
  waiting: Terms,
  waiting_scale: F64,  // This turns a sum of `waiting` into a weight.
}

fn Line.new(traffic: Traffic, agents: Size) -> Line {
  require traffic.calls > 0.0 and agents > 0

  log_arrivals = traffic.calls.ln() - half_hour_seconds.ln()
  log_load = log_arrivals + traffic.handle_seconds.ln()
  log_y = log_arrivals + traffic.patience_seconds.ln()
  x = F64(agents) * traffic.patience_seconds / traffic.handle_seconds

  free = series.terms(log_load, 0.0, last: agents - 1)
  waiting = series.terms(log_y, x)
  log_all_busy = F64(agents) * log_load - Libm.lgamma([F64(agents) + 1.0])[0]

  // Weights are measured against the larger of the two peaks, so that neither overflows.
  log_waiting = log_all_busy + waiting.log_scale
  log_unit = max(free.log_scale, log_waiting)
  scales = Libm.exp([free.log_scale - log_unit, log_waiting - log_unit])
  Line {
    traffic,
    x,
    log_y,
    free: scales[0] * free.total(),
    log_first_to_wait: log_all_busy - log_unit,
    waiting,
    waiting_scale: scales[1],
  }
}

fn Line.chance_of_answer(self, ahead: Int) -> F64 { @x / (@x + F64(ahead) + 1.0) }

fn Line.total(self) -> F64 { @free + @waiting_scale * @waiting.total() }

fn Line.answered(self) -> F64 {
  @free + @waiting_scale * @waiting.weighted_total(ahead => @chance_of_answer(ahead))
}

// The weight of being answered after waiting longer than this. It's the same sum as for all who
// wait and are answered, with y shrunk to the callers who would have held on for that long.
fn Line.answered_after(self, seconds: Wait) -> F64 {
  patiences = seconds / @traffic.patience_seconds
  late = series.terms(@log_y - patiences, @x)
  ys = Libm.exp([@log_y, @log_y - patiences])
  log_scale = @log_first_to_wait + late.log_scale + ys[0] - ys[1] - (@x + 1.0) * patiences
  Libm.exp([log_scale])[0] * late.weighted_total(ahead => @chance_of_answer(ahead))
}

// A caller who is answered spent an average of patience / (x + place) at each place in the line.
fn Line.wait_seconds(self) -> F64 {
  var patiences = 0.0, weighted = 0.0
  for ahead in 0..@waiting.first + @waiting.values.size {
    patiences += 1.0 / (@x + F64(ahead) + 1.0)
    if ahead >= @waiting.first {
      weighted += @waiting.values[ahead - @waiting.first] * @chance_of_answer(ahead) * patiences
    }
  }

  @traffic.patience_seconds * @waiting_scale * weighted / @answered()
}

// Returns the share of all calls that are answered within this time.
pub fn answered_in_time(traffic: Traffic, agents: Size, within_seconds: Wait) -> F64 {
  require traffic.calls > 0.0

  if agents == 0 { return 0.0 }
  line = Line(traffic, agents)

  // If almost nobody is answered in time, rounding can take this difference just below 0.
  share = max(line.answered() - line.answered_after(within_seconds), 0.0) / line.total()

  // Agents are sometimes idle, so they answer less than they have time for. On a swamped line the
  // gap is lost in rounding, and a round target can equal that limit, so keep the share below it.
  limit = F64(agents) / traffic.load() * (1.0 - 1e-14)
  if share > limit { limit } else { share }
}

// Returns none if there are no calls to predict.
pub fn predict(traffic: Traffic, agents: Size, within_seconds: Wait) -> Prediction? {
  claim (result is none) == (traffic.calls == 0.0)

  // Every part of it is for this traffic and these agents.
  claim before Line.new(asked, staff) { identical(asked, traffic) and staff == agents }

  // The share in time is the one that the target is tested on.
  claim if agents > 0 and result is some(prediction) {
    any answered_in_time(asked, staff, seconds) returned share {
      identical((asked, staff, seconds), (traffic, agents, within_seconds))
        and identical(share, prediction.answered_in_time)
    }
  }

  if traffic.calls == 0.0 { return none }
  if agents == 0 {
    return Prediction { answered_in_time: 0.0, give_up: 1.0, wait_seconds: none }
  }

  line = Line(traffic, agents)
  Prediction {
    answered_in_time: answered_in_time(traffic, agents, within_seconds),
    give_up: 1.0 - line.answered() / line.total(),
    wait_seconds: line.wait_seconds(),
  }
}
