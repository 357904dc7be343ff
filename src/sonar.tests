import ./advice { danger_tonnes }
import ./fishery { Fishery }
import ./honesty { buy_available, mix_for }
import ./sea { Sea }
import ./world { Quota }

test "a stock that doesn't fit the reading is left out of the range" {
  stocks = List.filled_by(202, at => 10 * at)
  expect width_of(stocks, stocks.map(_ => 0.0)) == 1910 - 100
  expect width_of(stocks, stocks.map(stock => if stock <= 1000 { 0.0 } else { -99.0 })) == 950 - 50
}

test "a scientist who's sure has no range for sonar to leave" {
  var rng = random.new(1)
  guess = Guess.new(edit rng)
  expect expected_width(List.filled(2000, guess), each(Weather.all)) == 0
}

test "the rougher the weather, the wider sonar leaves the range" (sea: Sea) {
  guesses = scientist.assess(Fishery.new(sea).logbook).guesses
  by_weather = Weather.all.map(weather => expected_width(guesses, weather))
  expect 0 < by_weather[0] < by_weather[1] < by_weather[2]
}

// One spring's estimate, the width that was expected of a survey, and the width that it really
// left. The last two are those widths as the desk writes them.
data Trial { best: Int, expected: Int, left: Int, written_expected: Int, written_left: Int }

fn Trial.of(take fishery: Fishery) -> Trial {
  before = scientist.assess(fishery.logbook)
  estimate = before.estimates[before.estimates.size - 1]
  weather = fishery.logbook.spring.weather
  fishery.buy(:sonar_survey)
  after = scientist.estimates(fishery.logbook).last() else panic("there's a spring")
  Trial {
    best: estimate.best,
    expected: expected_width(before.guesses, weather),
    left: after.high - after.low,
    written_expected: widths(estimate, before.guesses, weather).with_sonar,
    written_left: amounts.width(after.low, after.high),
  }
}

// Tries a survey in each spring that has this weather and can pay for one. The terms themselves
// buy their sea's mix of research sparingly: ages every second year, and sonar every third.
fn trials_in(weather: Weather, last_sea: Sea, quota: Quota) -> List<Trial> {
  var trials = List<Trial>()
  for sea in 1..=last_sea {
    var fishery = Fishery.new(sea)
    mix = mix_for(sea)
    while not fishery.is_over() {
      if mix.has(:age_reading) and fishery.year() % 2 == 0 {
        buy_available(edit fishery, [:age_reading])
      }

      if fishery.refusal(:sonar_survey) is none {
        if fishery.logbook.spring.weather == weather { trials.push(Trial.of(fishery)) }
        if mix.has(:sonar_survey) and fishery.year() % 3 == 0 { fishery.buy(:sonar_survey) }
      }

      fishery.advance(quota)
    }
  }

  trials
}

// Surveys leave what was expected on average, and are wider about as often as narrower. Most come
// near it too, which one figure for all springs wouldn't manage.
fn expect_fair_guide(trials: [Trial]) {
  expect trials.size >= 100
  mean_percent = trials.sum(trial => 100 * trial.left / trial.expected) / trials.size
  wider = trials.count(trial => trial.left > trial.expected)
  near = trials.count(trial => 2 * trial.expected <= 3 * trial.left <= 4 * trial.expected)
  expect 93 <= mean_percent <= 107
  expect 35 * trials.size <= 100 * wider <= 65 * trials.size
  expect 100 * near >= 70 * trials.size
  written_left = trials.sum(trial => trial.written_left)
  expect 93 <= 100 * written_left / trials.sum(trial => trial.written_expected) <= 107
}

test "the width with sonar is a fair guide in each kind of weather, in good times" {
  set_time_limit(300s)
  expect_fair_guide(trials_in(each(Weather.all), 40, 35_000))
}

// Under 10,000 t, the sprat in a reading start to hide the herring.
test "the width with sonar is a fair guide in each kind of weather, all through a decline" {
  set_time_limit(600s)
  trials = trials_in(each(Weather.all), 240, 100_000)
  expect_fair_guide(trials.filter(trial => trial.best >= danger_tonnes))
  expect_fair_guide(trials.filter(trial => 10_000 <= trial.best < danger_tonnes))
  expect_fair_guide(trials.filter(trial => trial.best < 10_000))
}
