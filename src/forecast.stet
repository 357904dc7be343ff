// Where a quota leads. The scientist plays each guess forward by the game's rules, with imagined
// luck, and sums up the futures that come of that.
import random
import ./advice { danger_tonnes }
import ./biology { Percent, Tonnes, adult_age }
import ./guess { Guess }
import ./logbook { Spring }
import ./scientist { Estimate }
import ./sea { Luck }
import ./statistics { percentiles }
import ./town { Boats, Town }
import ./world { Quota, catch_rate }

pub const max_seasons = 5

pub type Seasons = Int where 1 <= it <= max_seasons

// The landings and the boats are medians.
pub data Forecast {
  // In the first season.
  landings: Tonnes,
  // The adult stock in each coming spring.
  stocks: List<Estimate>,
  // The chance that any of those springs is under the danger line.
  danger: Percent,
  // In the last spring. A dead town has none.
  boats: Boats,
  town_dies: Percent,
}

// One way that things may go.
type Future { guess: Guess, town: Town, has_met_danger: Bool = false }

fn Future.boats(self) -> Boats {
  if @town.is_alive() { @town.boats } else { 0 }
}

// This follows World.after_year. Once the town has died, the fish live on unfished.
fn Future.live_through(edit self, year: Int, luck: Luck, quota: Quota) {
  capacity = @boats() * luck.weather.fishing_days * catch_rate(@guess.adults(), year, luck)
  @guess.pass_year(min(quota, capacity), luck.spawning, luck.severity)
  if @town.is_alive() { @town = @town.after_season(@guess.landed(), luck.price) }
  if @guess.adults() < danger_tonnes { @has_met_danger = true }
}

// The luck is drawn a season at a time, and whatever happens in a future. So every quota meets the
// same luck, and a short forecast is the start of a long one.
pub fn of_quota(
  guesses: [Guess],
  spring: Spring,
  town: Town,
  quota: Quota,
  seasons: Seasons,
) -> Forecast uses nothing {
  // No sea has a negative number, so the imagined luck has nothing to do with the real luck.
  var rng = random.new(-spring.year), landings = 0, stocks = List<Estimate>()
  var futures = guesses.map(guess => Future { guess, town })
  for year in spring.year..spring.year + seasons {
    for edit future in futures {
      var luck = sea.draw_luck(edit rng, year)
      if year == spring.year { (luck.weather, luck.price) = (spring.weather, spring.price) }
      future.live_through(year, luck, quota)
    }

    if year == spring.year {
      landings = percentiles(futures.map(future => Int(future.guess.landed()))).median
    }

    stocks.push(Estimate.of(futures.map(future => Int(future.guess.adults()))))
  }

  Forecast {
    landings,
    stocks,
    danger: chance(futures.count(future => future.has_met_danger), futures.size),
    boats: percentiles(futures.map(future => Int(future.boats()))).median,
    town_dies: chance(futures.count(future => not future.town.is_alive()), futures.size),
  }
}

// The fish that hatched in `year` and are alive now should be from `low` to `high` 9 times in 10.
pub data YoungClass { year: Int, low: Size, best: Size, high: Size }

// The classes that are too young to spawn in this year, oldest first.
pub fn young_classes(guesses: [Guess], year: Int) -> List<YoungClass> uses nothing {
  var classes = List<YoungClass>()
  for age in reverse 1..adult_age {
    fish = percentiles(guesses.map(guess => guess.fish_aged(age)))
    classes.push(YoungClass { year: year - age, low: fish.low, best: fish.median, high: fish.high })
  }

  classes
}

// To the nearest percent, except that 0 and 100 are kept for none and all.
fn chance(count: Size, total: Size) -> Percent {
  require count <= total and total > 0

  claim (result == 0) == (count == 0) and (result == 100) == (count == total)
  claim (result * total - 100 * count).abs() < total

  if count == 0 { return 0 }
  if count == total { return 100 }
  ((200 * count + total) / (2 * total)).clamp(1, 99)
}
