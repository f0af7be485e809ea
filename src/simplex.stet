// The revised simplex method, for covering problems with too many columns to list. Each column
// adds 1 to some rows, and may be used any amount, including a fraction.

// A row should add up to `amount`. Each unit that it's under costs `cost_under`.
pub data Row { amount: Int, cost_under: F64, may_be_over: Bool }

pub data Column<T> { label: T, cost: F64, rows: List<Int> }

pub data Solution<T> { cost: F64, amounts: List<(T, F64)> }

// Anything smaller than this is taken for a rounding error.
const tolerance = 1e-6

// Rounding could make the method go in circles. It's stopped after this many steps, far more than
// it usually takes, and its answer then keeps to the rows but may not be the cheapest.
const max_steps_per_row = 200

type Basis<T> {
  labels: List<T?>,  // This is none for a variable that holds what a row is under or over.
  values: List<F64>,
  inverse: List<List<F64>>,
  prices: List<F64>,
  cost: F64,
}

// `candidates` is given the price of each row. It returns columns, which have to include the one
// whose rows are worth the most above its cost.
pub fn minimize<T: Copy + Owned>(
  rows: [Row],
  candidates: fn([F64]) -> List<Column<T>>,
) -> Solution<T> {
  var basis = first_basis<T>(rows)
  for _ in 0..max_steps_per_row * rows.size {
    if basis.enter_slack(rows) { continue }
    columns = candidates(basis.prices)
    column = columns.max_by(each => basis.saving(each)) else break
    saving = basis.saving(column)
    if saving <= tolerance or not basis.enter(column.label, column.rows, 1.0, saving) { break }
  }

  var amounts = List<(T, F64)>()
  for i, label in basis.labels {
    if label is some(used) { amounts.push((used, basis.values[i])) }
  }

  Solution { cost: basis.cost, amounts }
}

// Begins with no columns. Each amount gets its own tiny addition, since ties stall the method.
fn first_basis<T: Copy + Owned>(rows: [Row]) -> Basis<T> {
  values = List.filled_by(rows.size, i => F64(rows[i].amount) + 1e-8 * F64(i + 2).sqrt())
  var cost = 0.0
  for i, row in rows { cost += row.cost_under * values[i] }
  Basis {
    labels: List.filled(rows.size, none),
    values,
    inverse: List.filled_by(rows.size, i => List.filled_by(rows.size, j => if i == j {
      1.0
    } else {
      0.0
    })),
    prices: rows.map(row => row.cost_under),
    cost,
  }
}

fn Basis.saving(self, column: Column<T>) -> F64 { sum_at(@prices, column.rows) - column.cost }

fn sum_at(numbers: [F64], places: [Int]) -> F64 {
  var sum = 0.0
  for place in places { sum += numbers[place] }
  sum
}

// Lets a row go under or over its amount, if that would save anything.
fn Basis.enter_slack(edit self, rows: [Row]) -> Bool {
  var best = (0, 0.0), best_saving = tolerance
  for i, row in rows {
    (sign, saving) = if row.may_be_over and @prices[i] < 0.0 {
      (-1.0, -@prices[i])
    } else {
      (1.0, @prices[i] - row.cost_under)
    }

    if saving > best_saving {
      best = (Int(i), sign)
      best_saving = saving
    }
  }

  best_saving > tolerance and @enter(none, [best.0], best.1, best_saving)
}

// Raises a variable that adds `sign` to each of these rows, until another falls to 0 and leaves.
fn Basis.enter(edit self, take label: T?, rows: [Int], sign: F64, saving: F64) -> Bool {
  falls = @inverse.map(line => sign * sum_at(line, rows))
  limits = List.filled_by(falls.size, i => if falls[i] > tolerance {
    @values[i] / falls[i]
  } else {
    F64.infinity()
  })

  leaving = limits.find_min_by(limit => limit) else return false
  amount = limits[leaving]
  if not amount.is_finite() { return false }

  pivot_line = @inverse[leaving].map(entry => entry / falls[leaving])
  for i, fall in falls {
    if fall == 0.0 { continue }
    @values[i] -= fall * amount
    subtract(edit @inverse[i], fall, pivot_line)
  }

  subtract(edit @prices, saving, pivot_line)
  @cost -= saving * amount
  @labels[leaving] = label
  @values[leaving] = amount
  @inverse[leaving] = pivot_line
  true
}

fn subtract(edit numbers: [F64], times: F64, others: [F64]) {
  require numbers.size == others.size

  for i in 0..numbers.size { numbers[i] -= times * others[i] }
}
