fn to_cover(amount: Int) -> Row { Row { amount, cost_under: 100.0, may_be_over: true } }

fn column(label: Int, cost: F64, rows: [Int]) -> Column<Int> {
  Column { label, cost, rows: copy rows }
}

fn amount_of(solution: Solution<Int>, label: Int) -> F64 {
  solution.uses().first_where(use => use.label == label)?.amount else 0.0
}

test "three rows are covered by half of each pair" {
  pairs = [column(0, 2.0, [0, 1]), column(1, 2.0, [1, 2]), column(2, 2.0, [0, 2])]
  solution = minimize([to_cover(1), to_cover(1), to_cover(1)], _ => copy pairs[..])
  expect solution.cost.is_near(3.0, 1e-5)
  expect amount_of(solution, each(0..3)).is_near(0.5, 1e-5)
}

test "a limit is kept, even if another row is left under" {
  limit = Row { amount: 2, cost_under: 0.0, may_be_over: false }
  solution = minimize([to_cover(5), to_cover(1), limit], _ => [column(0, 1.0, [0, 1, 2])])
  expect amount_of(solution, 0).is_near(2.0, 1e-5) and solution.cost.is_near(302.0, 1e-4)
}

test "with no rows or no columns, nothing is used" {
  expect minimize([], _ => List<Column<Int>>()).uses().is_empty()
  expect minimize([to_cover(2)], _ => List<Column<Int>>()).cost.is_near(200.0, 1e-4)
}

// Each choice is a column's rows, as bits, and its cost.
fn columns_of(choices: [(u8, u8)]) -> List<Column<Int>> {
  var columns = List<Column<Int>>()
  for label, (bits, cost) in choices {
    covered = List.filled_by(8, row => Int(row)).filter(row => ((bits >> row) & 1) == 1)
    columns.push(column(label, F64(cost) + 1.0, covered))
  }

  columns
}

// No answer can cost less than the rows are worth, at prices at which no column would save
// anything. So an answer that costs just that is the cheapest.
test "the last prices show that the answer is the cheapest" (
  amounts: [u8; 8],
  choices: List<(u8, u8)>,
) {
  rows = amounts.map(amount => to_cover(amount))
  columns = columns_of(choices)
  var prices = List<F64>()
  solution = minimize(rows, latest => {
    prices = copy latest
    copy columns
  })

  var cost = 0.0, worth = 0.0, under = amounts.map(amount => F64(amount))
  for Use { label, amount, .. } in solution.uses() {
    expect amount >= -1e-6
    cost += amount * columns[label].cost
    for row in columns[label].rows { under[row] -= amount }
  }

  for row in 0..8 {
    expect -1e-5 <= prices[row] <= 100.0 + 1e-5
    cost += 100.0 * max(under[row], 0.0)
    worth += prices[row] * F64(amounts[row])
  }

  expect columns.all(each => sum_at(prices, each.rows) <= each.cost + 1e-5)
  expect cost.is_near(worth, 1e-3) and solution.cost.is_near(worth, 1e-3)
}

test "committing columns costs the same as solving what's left from the start" (
  amounts: [u8; 8],
  choices: List<(u8, u8)>,
  commitments: [(u8, u8); 4],
) {
  // Every column counts toward a limit, as a shift's do.
  limit = Row { amount: 300, cost_under: 0.0, may_be_over: false }
  var rows = amounts[..].map(amount => to_cover(amount)) + [limit], committed = 0.0
  columns = columns_of(choices).map(each => Column { ..each, rows: each.rows + [8] })
  var solution = minimize(rows, _ => copy columns)

  for (pick, wanted) in commitments {
    uses = solution.uses()
    if uses.is_empty() { break }
    use = uses[Int(pick) % uses.size]
    amount = min(Int(wanted), rows[8].amount)
    solution.commit(use.place, F64(amount), F64.infinity(), _ => copy columns)

    committed += F64(amount) * columns[use.label].cost
    for row in columns[use.label].rows { rows[row].amount = max(rows[row].amount - amount, 0) }
    expect solution.cost.is_near(committed + minimize(rows, _ => copy columns).cost, 1e-3)
  }
}
