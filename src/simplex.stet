// The revised simplex method, for covering problems with too many columns to list. Each column
// adds 1 to some rows, and may be used any amount, including a fraction.

// A row should add up to `amount`. Each unit that it's under costs `cost_under`.
pub data Row { amount: Int, cost_under: F64, may_be_over: Bool }

pub data Column<T> { label: T, cost: F64, rows: List<Int> }

// How much of a column is used. `place` is where it is in the solution, until that next changes.
pub data Use<T> { label: T, amount: F64, place: Int }

// Anything smaller than this is taken for a rounding error.
const tolerance = 1e-6

// Rounding could make the method go in circles. It's stopped after this many steps, far more than
// it usually takes, and its answer then keeps to the rows but may not be the cheapest.
const max_steps_per_row = 200

// The fine on a debt begins below the cost of any column, and ends far above that of any row.
const first_fine = 0.1
const max_doublings = 30

// A way to meet the rows, which uses as many variables as there are rows.
pub type Solution<T: Copy + Owned> {
  rows: List<Row>,
  labels: List<T?>,  // This is none for a debt, and for what a row is under or over.
  values: List<F64>,
  inverse: List<List<F64>>,
  prices: List<F64>,
  debt: Int? = none,  // The place of the debt that `commit` is paying off.
  pub readonly cost: F64,
}

// `candidates` is given the price of each row. It returns columns, which have to include the one
// whose rows are worth the most above its cost.
pub fn minimize<T: Copy + Owned>(
  rows: [Row],
  candidates: fn([F64]) -> List<Column<T>>,
) -> Solution<T> {
  var solution = first_solution<T>(rows)
  solution.improve(candidates)
  solution
}

// Lists the columns in use, apart from what's been committed.
pub fn Solution.uses(self) -> List<Use<T>> {
  var uses = List<Use<T>>()
  for place, label in @labels {
    if label is some(used) {
      uses.push(Use { label: used, amount: @values[place], place })
    }
  }

  uses
}

// Uses this much of the column at `place` for good, and finds the cheapest way to meet the rest,
// which takes far fewer steps than starting again. The cost includes all that's been committed.
// Once it's sure to reach `too_costly`, this stops, and leaves a solution that's only fit to drop.
pub fn Solution.commit(
  edit self,
  place: Int,
  amount: F64,
  too_costly: F64,
  candidates: fn([F64]) -> List<Column<T>>,
) {
  @values[place] -= amount
  if @values[place] >= 0.0 { return }

  // The rest now uses less than none of the column. That's a debt, which is fined until it's gone.
  // One large fine would upset the whole solution, so it's raised a little at a time.
  @debt = place
  @labels[place] = none
  @values[place] = -@values[place]
  for edit entry in @inverse[place] { entry = -entry }

  var fine = first_fine
  for _ in 0..max_doublings {
    if @debt is none or @cost >= too_costly { break }
    subtract(edit @prices, -fine, @inverse[place])
    @cost += fine * @values[place]
    @improve(candidates)
    fine *= 2.0
  }
}

fn Solution.improve(edit self, candidates: fn([F64]) -> List<Column<T>>) {
  for _ in 0..max_steps_per_row * @rows.size {
    if @enter_slack() { continue }
    columns = candidates(@prices)
    column = columns.max_by(each => @saving(each)) else break
    saving = @saving(column)
    if saving <= tolerance or not @enter(column.label, column.rows, 1.0, saving) { break }
  }
}

// Begins with no columns. Each amount gets its own tiny addition, since ties stall the method.
fn first_solution<T: Copy + Owned>(rows: [Row]) -> Solution<T> {
  values = List.filled_by(rows.size, i => F64(rows[i].amount) + 1e-8 * F64(i + 2).sqrt())
  var cost = 0.0
  for i, row in rows { cost += row.cost_under * values[i] }
  Solution {
    rows: copy rows,
    labels: List.filled(rows.size, none),
    values,
    inverse: List.filled_by(rows.size, i => List.filled_by(rows.size, j => if i == j {
      1.0
    } else {
      0.0
    })),
    prices: rows.map(row => row.cost_under),
    cost,
  }
}

fn Solution.saving(self, column: Column<T>) -> F64 { sum_at(@prices, column.rows) - column.cost }

fn sum_at(numbers: [F64], places: [Int]) -> F64 {
  var sum = 0.0
  for place in places { sum += numbers[place] }
  sum
}

// Lets a row go under or over its amount, if that would save anything.
fn Solution.enter_slack(edit self) -> Bool {
  var best = (0, 0.0), best_saving = tolerance
  for i, row in @rows {
    (sign, saving) = if row.may_be_over and @prices[i] < 0.0 {
      (-1.0, -@prices[i])
    } else {
      (1.0, @prices[i] - row.cost_under)
    }

    if saving > best_saving {
      best = (Int(i), sign)
      best_saving = saving
    }
  }

  best_saving > tolerance and @enter(none, [best.0], best.1, best_saving)
}

// Raises a variable that adds `sign` to each of these rows, until another falls to 0 and leaves.
fn Solution.enter(edit self, take label: T?, rows: [Int], sign: F64, saving: F64) -> Bool {
  falls = @inverse.map(line => sign * sum_at(line, rows))
  limits = List.filled_by(falls.size, i => if falls[i] > tolerance {
    @values[i] / falls[i]
  } else {
    F64.infinity()
  })

  leaving = limits.find_min_by(limit => limit) else return false
  amount = limits[leaving]
  if not amount.is_finite() { return false }

  pivot_line = @inverse[leaving].map(entry => entry / falls[leaving])
  for i, fall in falls {
    if fall == 0.0 { continue }
    @values[i] -= fall * amount
    subtract(edit @inverse[i], fall, pivot_line)
  }

  subtract(edit @prices, saving, pivot_line)
  @cost -= saving * amount
  if @debt == leaving { @debt = none }
  @labels[leaving] = label
  @values[leaving] = amount
  @inverse[leaving] = pivot_line
  true
}

fn subtract(edit numbers: [F64], times: F64, others: [F64]) {
  require numbers.size == others.size

  for i in 0..numbers.size { numbers[i] -= times * others[i] }
}
