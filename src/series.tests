fn Terms.log_sum(self) -> F64 { @log_scale + @total().ln() }

test "with no offset, the series adds up to e to the power of the rate" {
  rate = each(1e-9, 0.5, 1.0, 31.0, 32.0, 33.0, 700.5, 5e6)
  expect terms(rate.ln(), 0.0).log_sum().is_near(rate, 1e-14 * (1.0 + rate))
}

test "it agrees with multiplying the terms out" {
  rate = each(0.3, 7.0, 95.5)
  offset = each(0.0, 0.25, 40.0, 200.0)
  last = each(0, 1, 32, 33, 90, 500)
  var term = 1.0, sum = 1.0
  for number in 1..=last {
    term *= rate / (offset + F64(number))
    sum += term
  }

  expect terms(rate.ln(), offset, last).log_sum().is_near(sum.ln(), 1e-12)
}

test "weights go with the terms' own numbers, when the first ones are left out" {
  poisson = terms(F64(10_000).ln(), 0.0)
  expect poisson.first > 9000 and poisson.values.size < 2000
  expect (poisson.weighted_total(number => F64(number)) / poisson.total()).is_near(10_000.0, 1e-6)
}

test "a rate too small for a float leaves the first term alone" {
  expect terms(-5000.0, 3.0).log_sum() == 0.0
}
