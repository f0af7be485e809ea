// Every part of the queue model is a sum of the same kind of series, whose term number j is
//
//     rate^j / ((offset + 1) (offset + 2) … (offset + j))
//
// The terms rise to a peak and then fall. On a busy line the peak is far too large for a float,
// and millions of terms from the start. So this works in logarithms, begins at the peak, and goes
// each way until the remainder is negligible.
import ./libm { Libm }

// The share of the largest term that may be left out on each side. It's less than a float can hold.
const negligible = 1e-17

// A call to the C library costs far more than a term, so terms are asked for in growing batches.
const first_batch_size = 32

// The terms that matter. Term number `first + i` is `values[i] * exp(log_scale)`.
pub data Terms { first: Int, values: List<F64>, log_scale: F64 }

type Series { rate: F64, log_rate: F64, offset: F64, peak: Int, log_gamma_at_peak: F64 }

// Returns the terms from number 0 to number `last`. The rate is given as its logarithm, since it
// may be too small for a float.
pub fn terms(log_rate: F64, offset: F64, last: Size = 1 << 53) -> Terms {
  rate = Libm.exp([log_rate])[0]
  peak = (rate - offset).floor().to_int_clamped(0, last)
  log_gammas = Libm.lgamma([offset + 1.0, offset + F64(peak) + 1.0])
  series = Series { rate, log_rate, offset, peak, log_gamma_at_peak: log_gammas[1] }

  below = series.side(-1, peak)
  above = series.side(1, last - peak)
  Terms {
    first: peak - below.size,
    values: below.reversed() + [1.0] + above,
    log_scale: F64(peak) * log_rate - (log_gammas[1] - log_gammas[0]),
  }
}

// Returns up to `count` terms on one side of the peak, nearest first, as shares of the peak.
fn Series.side(self, direction: Int, count: Int) -> List<F64> {
  var values = List<F64>()
  while values.size < count {
    numbers = List.filled_by(
      min(first_batch_size + values.size / 2, count - values.size),
      i => @peak + direction * (values.size + i + 1),
    )

    for i, value in @shares_of_peak(numbers) {
      values.push(value)

      // The ratio only falls from here on, so a geometric series bounds the remainder.
      ratio = @ratio_to_next(numbers[i], direction)
      if value * ratio <= negligible * (1.0 - ratio) { return values }
    }
  }

  values
}

fn Series.shares_of_peak(self, numbers: [Int]) -> List<F64> {
  log_gammas = Libm.lgamma(numbers.map(number => @offset + F64(number) + 1.0))
  Libm.exp(
    List.filled_by(
      numbers.size,
      i => F64(numbers[i] - @peak) * @log_rate - (log_gammas[i] - @log_gamma_at_peak),
    )
  )
}

fn Series.ratio_to_next(self, number: Int, direction: Int) -> F64 {
  place = @offset + F64(number)
  if direction > 0 { @rate / (place + 1.0) } else { place / @rate }
}

// Returns the sum of the terms, divided by `exp(log_scale)`.
pub fn Terms.total(self) -> F64 { @weighted_total(_ => 1.0) }

// Like `total`, with each term multiplied by the weight of its number.
pub fn Terms.weighted_total(self, weight: fn(Int) -> F64) -> F64 {
  var total = 0.0
  for i, value in @values { total += value * weight(@first + i) }
  total
}
