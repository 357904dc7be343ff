// Sums up many guesses or futures, for the estimate, the forecasts and the width with sonar.

// The 5th percentile, the median and the 95th.
pub data Percentiles { low: Int, median: Int, high: Int }

pub fn percentiles(take values: List<Int>) -> Percentiles {
  values.sort_by_int(value => value)
  tail = values.size / 20
  Percentiles {
    low: values[tail],
    median: values[values.size / 2],
    high: values[values.size - 1 - tail],
  }
}

// A fit is the logarithm of a guess's likelihood. Its weight is that likelihood, as a fraction of
// the best one's.
pub fn weights_of(fits: [F64]) -> List<F64> {
  best_fit = fits.max_by(fit => fit) else panic("there are guesses")
  if not best_fit.is_finite() { panic("no reading rules out every guess") }
  fits.map(fit => (fit - best_fit).exp())
}

// For each guess, its weight and that of all those before it.
pub fn running_weights(fits: [F64]) -> List<F64> {
  var total = 0.0, totals = List<F64>()
  for weight in weights_of(fits) {
    total += weight
    totals.push(total)
  }

  totals
}

expect percentiles(List.filled_by(100, at => 99 - at))
  == Percentiles { low: 5, median: 50, high: 94 }

expect running_weights([-3.0, -3.0, -3.0]) == [1.0, 2.0, 3.0]
