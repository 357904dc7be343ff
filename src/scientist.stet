// The staff scientist, who estimates the stock from the logbook. The advice is in advice.stet.
//
// The method is a particle filter. The scientist keeps many guesses at the stock, and each spring
// copies those that explain the evidence and drops those that don't. The spread of the survivors is
// the uncertainty.
import random { Rng }
import ./biology { Tonnes }
import ./guess { Guess, fit_to_landings }
import ./logbook { Logbook, Spring, Year }
import ./statistics { percentiles, running_weights, weights_of }

pub const guess_count = 2000

// A range that rests on fewer guesses than this is too narrow.
const min_survivors = 100.0

// The most times that each guess is tried against one spring.
const max_tries = 20

// This is no sea's number, so the made-up luck has nothing to do with the real luck.
pub const imagination_seed = 0

// The true adult stock should be from `low` to `high` 9 times in 10.
pub data Estimate { low: Tonnes, best: Tonnes, high: Tonnes }

pub data Assessment {
  // One for each of the logbook's springs, from what was known in that spring.
  estimates: List<Estimate>,
  // What may be in the sea this spring. Each is as likely as any other.
  guesses: List<Guess>,
}

pub fn estimates(logbook: Logbook) -> List<Estimate> uses nothing { assess(logbook).estimates }

pub fn assess(logbook: Logbook) -> Assessment uses nothing {
  var rng = random.new(imagination_seed), found = List<Estimate>()
  var guesses = List.filled_by(guess_count, _ => Guess.new(edit rng))
  for at, spring in logbook.springs() {
    guesses = revised(guesses, logbook.past[..at].last(), spring, edit rng)
    found.push(Estimate.of(guesses.map(guess => Int(guess.adults()))))
  }

  Assessment { estimates: found, guesses }
}

// Takes the guesses through the last year, if there was one, and keeps those that explain it and
// this spring. If too few do, they're all tried again, with new luck and blurred further.
fn revised(
  take guesses: List<Guess>,
  last_year: Year?,
  spring: Spring,
  edit rng: Rng,
) -> List<Guess> {
  var tried = List<Guess>(), fits = List<F64>()
  for _ in 0..max_tries {
    for edit guess in guesses {
      guess.blur(edit rng)
      var next = copy guess, fit = 0.0
      if last_year is some(year) {
        // This has to come before live_through, which takes the catch and ages the fish. The
        // landings tell of the fish that were there before the season.
        if next.scale_for_landings(year) is some(scale) {
          fit = fit_to_landings(scale, year)
          next.scale_by(scale)
        }

        next.live_through(year, edit rng)
      }

      fits.push(fit + next.fit_to_spring(spring))
      tried.push(next)
    }

    if would_enough_survive(fits) { return survivors(tried, fits) }
  }

  // Evidence that still fits hardly any guess is given less weight.
  while not would_enough_survive(fits) {
    for edit fit in fits { fit /= 2.0 }
  }

  survivors(tried, fits)
}

// This counts by the effective sample size, in which a guess with little weight counts for little.
fn would_enough_survive(fits: [F64]) -> Bool {
  var total = 0.0, squares = 0.0
  for weight in weights_of(fits) {
    total += weight
    squares += weight * weight
  }

  total * total / squares >= min_survivors
}

// Returns a full set of guesses, with each of these copied in proportion to its likelihood.
fn survivors(tried: [Guess], fits: [F64]) -> List<Guess> {
  totals = running_weights(fits)
  List.filled_by(guess_count, at => {
    mark = totals[totals.size - 1] * (F64(at) + 0.5) / F64(guess_count)
    tried[totals.partition_point(sum => sum < mark)]
  })
}

// Sums up these equally likely stocks.
pub fn Estimate.of(take stocks: List<Int>) -> Estimate {
  found = percentiles(stocks)
  Estimate { low: found.low, best: found.median, high: found.high }
}
