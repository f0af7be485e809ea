// Searches for a team's roster by simulated annealing: many random changes, of which fewer and
// fewer are kept if they lose. The best board that any round ends with is the answer.
import ./board { Board }
import ./moves { Search }
import ./policy { Shift }
import ./prices { Prices, Weights }

// The temperature and the weights move geometrically from each point to the next.
data Point { round: Int, temperature: F64, weights: Weights }

// These were tuned on generated weeks, for teams that are too small, just enough and ample.
const points: List<Point> = [
  Point {
    round: 0,
    temperature: 0.8,
    weights: Weights { stiffness: 0.4, missing: 10.0, spread: 4.0 },
  },
  Point {
    round: 1400,
    temperature: 0.2,
    weights: Weights { stiffness: 1.5, missing: 10.0, spread: 4.0 },
  },
  Point {
    round: 1840,
    temperature: 0.2,
    weights: Weights { stiffness: 10.0, missing: 30.0, spread: 10.0 },
  },
  Point { round: 2000, temperature: 0.1, weights: prices.aims },
]

// Returns how many changes to try in each round. It goes by the size of the board, and not by the
// clock, so that every run is alike. A small board can afford more for each person and day.
pub fn steps_per_round(board: Board) -> Int {
  cells = board.people() * board.useful_days.size
  4 * cells + 16 * min(cells, 100)
}

pub fn improve(board: Board, shifts: [Shift], steps: Int) -> Board {
  var search = Search(board, shifts, Prices(board.need, points[0].weights))
  var best = copy board, best_cost = cost(board)
  for i in 1..points.size {
    // The last stage is too cold to go far, so it's spent on the best board.
    if i == points.size - 1 { search.board = best }

    for round in points[i - 1].round..points[i].round {
      now = between(points[i - 1], points[i], round + 1)
      search.temperature = now.temperature
      search.prices.adjust(search.board.lack, now.weights)
      for _ in 0..steps { search.step() }

      reached = cost(search.board)
      if reached < best_cost {
        best = search.board
        best_cost = reached
      }
    }
  }

  best
}

fn between(from: Point, to: Point, round: Int) -> Point {
  share = F64(round - from.round) / F64(to.round - from.round)
  Point {
    round,
    temperature: blend(from.temperature, to.temperature, share),
    weights: Weights {
      stiffness: blend(from.weights.stiffness, to.weights.stiffness, share),
      missing: blend(from.weights.missing, to.weights.missing, share),
      spread: blend(from.weights.spread, to.weights.spread, share),
    },
  }
}

fn blend(from: F64, to: F64, share: F64) -> F64 { from * (to / from).pow(share) }

// Every number up to 16 divides this, so equal spreads of small needs tie, and the hours decide.
const spread_scale = 720_720

// Returns the aims in order: the missing agents, how unevenly they're spread, and the hours.
fn cost(board: Board) -> (Int, Int, Int) {
  var missing = 0, spread = 0
  for slot, lack in board.lack {
    if lack <= 0 { continue }
    missing += lack
    spread += (lack * lack).mul_div(spread_scale, board.need[slot], :half_even)
      else panic("a need has a range")
  }

  (missing, spread, board.slots_worked())
}
