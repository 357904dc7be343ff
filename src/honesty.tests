// What the tests of the scientist's honesty share: the research that they buy, how they judge a
// range or a chance against the truth, and a way to see that truth in the middle of a term. None of
// the judging shares code with the game's ending.
import ./biology { Percent }
import ./fishery { Fishery, Research }
import ./forecast { Forecast, Seasons }
import ./guess { Guess }
import ./scientist
import ./sea { luck_of }
import ./town { Town }
import ./world { Quota, World }

// Each mix is bought in this order.
pub const research_mixes: List<List<Research>> = [
  [],
  [:sonar_survey],
  [:age_reading],
  [:sonar_survey, :age_reading],
]

// A run of seas takes the mixes in turn.
pub fn mix_for(sea: Size) -> List<Research> { research_mixes[sea % research_mixes.size] }

// Buys each of these that's to be had.
pub fn buy_available(edit fishery: Fishery, wanted: [Research]) {
  for research in wanted {
    if fishery.refusal(research) is none { fishery.buy(research) }
  }
}

// Where the truth lay, compared with a range.
pub type Place = under | inside | over

pub fn place_of(truth: Int, low: Int, high: Int) -> Place {
  if truth < low { :under } else if truth > high { :over } else { :inside }
}

// These 90% ranges miss 5% to 15% of the time, and 1% to 10% of the time on each side.
pub fn expect_honest(places: [Place], least_sample: Size) {
  (under, over) = (places.count(place => place is :under), places.count(place => place is :over))
  expect places.size >= least_sample
  expect 5 * places.size <= 100 * (under + over) <= 15 * places.size
  expect min(under, over) * 100 >= places.size and max(under, over) * 100 <= 10 * places.size
}

pub data Bet { percent: Percent, came_true: Bool }

// Unlikely, even and likely bets are judged apart. In each group, the number that came true has to
// be within 3.5 standard deviations of what their chances add up to. Some 80 groups are judged, so
// perfect odds would fail a limit of 3 about one time in five.
pub fn expect_fair_odds(bets: [Bet]) {
  for (least, most) in [(0, 0), (1, 33), (34, 66), (67, 99), (100, 100)] {
    var surplus = 0.0, variance = 0.0
    for bet in bets.filter(bet => least <= bet.percent <= most) {
      probability = F64(bet.percent) / 100.0
      surplus += (if bet.came_true { 1.0 } else { 0.0 }) - probability
      variance += probability * (1.0 - probability)
    }

    expect surplus.abs() <= 3.5 * variance.sqrt()
  }
}

// A spring of some term: what can be seen then, and what's really there.
pub data Scene { fishery: Fishery, guesses: List<Guess>, world: World }

pub fn Scene.of(take fishery: Fishery) -> Scene {
  var world = World.new(fishery.sea)
  for entry in fishery.logbook.past {
    year = entry.spring.year
    world = world.after_year(year, luck_of(fishery.sea, year), entry.season.quota).world
  }

  Scene { fishery, guesses: scientist.assess(fishery.logbook).guesses, world }
}

pub fn Scene.forecast(self, quota: Quota, seasons: Seasons) -> Forecast {
  forecast.of_quota(@guesses, @fishery.logbook.spring, @fishery.town(), quota, seasons)
}

// What really comes of holding a quota for five seasons, on the scene's own sea.
pub data Sequel { stocks: List<Int>, town: Town }

pub fn Scene.sequel(self, quota: Quota) -> Sequel {
  var world = copy @world, stocks = List<Int>()
  for year in @fishery.year()..@fishery.year() + 5 {
    allowed = if world.town.is_alive() { quota } else { 0 }
    world = world.after_year(year, luck_of(@fishery.sea, year), allowed).world
    stocks.push(world.stock.adult_tonnes())
  }

  Sequel { stocks, town: world.town }
}
