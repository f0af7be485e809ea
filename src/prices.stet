// What it's worth to cover each slot, as the search for a team's roster sees it. A rostered slot
// costs 1.
//
// By the aims, a slot that lacks an agent outweighs any hours, and one that doesn't is worth
// nothing. A search that went by that would soon be stuck. So each slot has a price, which rises
// while it's short and falls while it has agents to spare, and the weights only harden into the
// aims as the search goes on. This is the augmented Lagrangian method.

pub data Weights {
  stiffness: F64,  // How much each agent that a slot lacks adds to its price.
  missing: F64,    // The most that an agent is worth, apart from the spread.
  spread: F64,     // The weight of the shortage squared, over the need, as in day_plan.stet.
}

// With these, a slot's price no longer matters, and each aim outweighs the next.
pub const aims = Weights { stiffness: 1e8, missing: 1e7, spread: 1e5 }

// How far a price moves in one round, for each of the first two agents lacking or to spare.
const price_step = 0.08

pub type Prices { weights: Weights, by_slot: List<F64>, one_over_need: List<F64> }

pub fn Prices.new(need: [Int], weights: Weights) -> Prices {
  Prices {
    weights,
    by_slot: List.filled(need.size, 1.0),
    one_over_need: need.map(agents => 1.0 / F64(max(agents, 1))),
  }
}

pub fn Prices.adjust(edit self, lack: [Int], weights: Weights) {
  @weights = weights
  highest = weights.missing + 2.0 * weights.spread
  for slot, edit price in @by_slot {
    price = (price + price_step * F64(lack[slot].clamp(-2, 2))).clamp(0.0, highest)
  }
}

// Returns the worth of one more agent in a slot that lacks this many.
pub inline fn Prices.worth(self, slot: Int, lack: Int) -> F64 {
  by_aims = @weights.missing + @weights.spread * F64(2 * lack - 1) * @one_over_need[slot]
  max(min(@by_slot[slot] + @weights.stiffness * (F64(lack) - 0.5), by_aims), 0.0)
}
