// What a sonar survey is worth before it's bought. The scientist imagines what it might read, and
// works out the range that each reading would leave.
import random
import ./amounts
import ./guess { Guess, fit_to_reading }
import ./logbook { false_echo_tonnes }
import ./scientist { Estimate, imagination_seed }
import ./statistics { running_weights }
import ./weather { Weather }

// A reading is imagined for every guess, and this many are tried, evenly spaced in their order.
const reading_count = 25

// The width of the 90% range as it's written, and about what a survey would leave of it.
pub data Widths { now: Size, with_sonar: Size }

pub fn widths(estimate: Estimate, guesses: [Guess], weather: Weather) -> Widths uses nothing {
  claim result.now == amounts.rounded(estimate.high) - amounts.rounded(estimate.low)
  claim result.with_sonar <= result.now and result.with_sonar == amounts.rounded(result.with_sonar)

  now = amounts.width(estimate.low, estimate.high)
  Widths { now, with_sonar: amounts.rounded_within(expected_width(guesses, weather), now) }
}

// The width of the 90% range after a survey in this weather, on average. A high reading leaves a
// much wider range than a middling one, so the median would be a few percent too hopeful.
fn expected_width(guesses: [Guess], weather: Weather) -> Size uses nothing {
  var rng = random.new(imagination_seed), total = 0
  var stocks = guesses.map(guess => Int(guess.adults()))
  stocks.sort_by_int(stock => stock)

  // What a survey with no error would read.
  echoes = stocks.map(stock => F64(stock + false_echo_tonnes))
  var readings = echoes.map(echo => echo * (weather.sonar_error * rng.normal()).exp())
  readings.sort_by(reading => reading)
  for at in 0..reading_count {
    reading = readings[(2 * at + 1) * readings.size / (2 * reading_count)]
    fits = echoes.map(echo => fit_to_reading(reading, echo, weather.sonar_error))
    total += width_of(stocks, fits)
  }

  total / reading_count
}

// From the 5th percentile to the 95th, when each stock counts for as much as it's likely.
fn width_of(sorted_stocks: [Int], fits: [F64]) -> Size {
  totals = running_weights(fits)
  whole = totals[totals.size - 1]
  low = sorted_stocks[totals.partition_point(sum => sum < 0.05 * whole)]
  high = sorted_stocks[totals.partition_point(sum => sum < 0.95 * whole)]
  high - low
}
