// The staff scientist, who estimates the stock from the logbook and recommends a quota.
//
// The method is a particle filter. The scientist keeps many guesses at the stock, and each spring
// copies those that explain the evidence and drops those that don't. The spread of the survivors is
// the uncertainty.
import random { Rng }
import ./biology { Tonnes }
import ./guess { Guess }
import ./logbook { Logbook }

const guess_count = 2000

// This is no sea's number, so the made-up luck has nothing to do with the real luck.
const imagination_seed = 0

// The true adult stock should be from `low` to `high` 9 times in 10.
pub data Estimate { low: Tonnes, best: Tonnes, high: Tonnes }

// An estimate for each of the logbook's springs, from what was known in that spring.
pub fn estimates(logbook: Logbook) -> List<Estimate> uses nothing {
  var rng = random.new(imagination_seed), found = List<Estimate>()
  var guesses = List.filled_by(guess_count, _ => Guess.new(edit rng))
  for at, spring in logbook.springs() {
    var fits = List.filled(guess_count, 0.0)
    for index, edit guess in guesses {
      if at > 0 {
        year = logbook.past[at - 1]
        guess.blur(edit rng)
        guess.live_through(year, edit rng)
        fits[index] = guess.fit_to_landings(year.season.landed)
      }

      fits[index] += guess.fit_to_spring(spring)
    }

    guesses = survivors(guesses, fits)
    found.push(summary(guesses))
  }

  found
}

// Returns as many guesses again, with each copied in proportion to its likelihood.
fn survivors(guesses: [Guess], fits: [F64]) -> List<Guess> {
  best_fit = fits.max_by(fit => fit) else panic("there are guesses")
  var total = 0.0, running_totals = List<F64>()
  for fit in fits {
    total += (fit - best_fit).exp()
    running_totals.push(total)
  }

  List.filled_by(guesses.size, at => {
    mark = total * (F64(at) + 0.5) / F64(guesses.size)
    guesses[running_totals.partition_point(sum => sum < mark)]
  })
}

fn summary(guesses: [Guess]) -> Estimate {
  var stocks = guesses.map(guess => guess.adult_tonnes().to_int() else panic("a guess is finite"))
  stocks.sort()
  tail = stocks.size / 20
  Estimate {
    low: stocks[tail],
    best: stocks[stocks.size / 2],
    high: stocks[stocks.size - 1 - tail],
  }
}
