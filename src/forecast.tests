import ./fishery { Fishery }
import ./game { Game }
import ./honesty {
  Bet, Place, Scene, buy_available, expect_fair_odds, expect_honest, mix_for, place_of,
}
import ./sea { Sea }
import ./stock { Stock }
import ./world { World }

test chance {
  0, 2000    => 0
  1, 2000    => 1
  29, 2000   => 1
  30, 2000   => 2
  1000, 2000 => 50
  1999, 2000 => 99
  2000, 2000 => 100
}

// A stock as the logbook opens, and the guess that has it right.
fn known_stock(seed: u64) -> (Stock, Guess) {
  var rng = random.new(seed), stock = Stock.new(), same_rng = random.new(seed)
  for year in 1947..1957 {
    young = biology.draw_spawning(edit rng, year).young.to_int() else panic("it's finite")
    stock.pass_winter(biology.draw_severity(edit rng), year, young)
  }

  (stock, Guess.new(edit same_rng))
}

// The sea rounds to whole fish and whole tonnes, and a guess doesn't.
fn is_close(imagined: Int, real: Int) -> Bool { (imagined - real).abs() <= 2 + real / 10_000 }

// A closure kills the town at once. The largest quota meets the limits of the boats, and then of
// the fish.
test "a future goes as the real world does, if it has the same fish and luck" {
  (seed, quota) = (u64(each(1..=20)), each(0, 30_000, 70_000, 150_000))
  (stock, guess) = known_stock(seed)
  var world = World { stock, town: Town.new() }, future = Future { guess, town: Town.new() }
  var rng = random.new(seed + 100), has_met_danger = false
  for year in 1957..1977 {
    luck = sea.draw_luck(edit rng, year)
    outcome = world.after_year(year, luck, if world.town.is_alive() { quota } else { 0 })
    future.live_through(year, luck, quota)
    world = outcome.world
    has_met_danger = has_met_danger or world.stock.adult_tonnes() < 100_000
    expect is_close(future.guess.landed(), outcome.landed.tonnes)
    expect is_close(future.guess.adults(), world.stock.adult_tonnes())
    expect future.boats() == if world.town.boats < 12 { 0 } else { world.town.boats }
    expect future.has_met_danger == has_met_danger
  }
}

test "this season has the weather and the price that everyone knows" {
  guesses = List.filled(200, known_stock(1).1)
  spring = Spring { year: 1961, weather: :calm, price: 230, trawl_survey: 1 }
  expect of_quota(guesses, spring, Town.new(), 150_000, 1).landings == 150_000
  stormy = of_quota(guesses, Spring { ..spring, weather: :stormy }, Town.new(), 150_000, 1)
  expect 120_000 < stormy.landings < 130_000

  // With 5.0M kr saved, 10.0M kr of upkeep takes 22,000 t at the best price.
  expect of_quota(guesses, spring, Town.new(), 22_000, 1).boats == 40
  expect of_quota(guesses, Spring { ..spring, price: 170 }, Town.new(), 22_000, 1).boats == 38
}

test "a closure spends the savings, then the boats, and then the town" {
  game = Game.new(77)
  forecasts = List.filled_by(5, at => game.forecast(0, at + 1))
  expect forecasts.map(found => Int(found.landings)) == [0, 0, 0, 0, 0]
  expect forecasts.map(found => Int(found.boats)) == [40, 26, 17, 0, 0]
  expect forecasts.map(found => Int(found.town_dies)) == [0, 0, 0, 100, 100]
}

test "a short forecast is the start of a long one" (sea: Sea, quota: Quota, seasons: Seasons) {
  game = Game.new(sea)
  (short, long) = (game.forecast(quota, seasons), game.forecast(quota, 5))
  expect short.stocks == long.stocks[..seasons] and short.landings == long.landings
  expect short.landings <= quota and short.danger <= long.danger
}

// With other luck, the medians would differ by thousands of tonnes.
test "every quota meets the same luck, so one more tonne makes next to no difference" {
  game = Game.new(each(1..=3))
  (less, more) = (game.forecast(60_000, 5).stocks[4], game.forecast(60_001, 5).stocks[4])
  expect 0 <= less.best - more.best <= 10 and 0 <= less.high - more.high <= 10
}

// The sea's number picks the mix of research, and how many seasons are fished at this quota first.
// The scene is earlier if the town would die by then.
fn Scene.new(sea: Sea, quota: Quota) -> Scene {
  var fishery = Fishery.new(sea)
  for season in 0..=sea % 15 {
    if season > 0 {
      var next = copy fishery
      next.advance(quota)
      if next.is_over() { break }
      fishery = next
    }

    buy_available(edit fishery, mix_for(sea))
  }

  Scene.of(fishery)
}

// Most seas thrive under the first of these, and collapse under the second.
const past_quotas: List<Quota> = [35_000, 90_000]

test "each young class is in its 90% range about 9 times in 10, in good times and in a decline" {
  set_time_limit(300s)
  past_quota = each(past_quotas)
  var by_age = List.filled(3, List<Place>())
  for sea in 1..=400 {
    scene = Scene.new(sea, past_quota)
    year = scene.fishery.year()
    classes = young_classes(scene.guesses, year)
    expect classes.map(class => class.year) == [year - 3, year - 2, year - 1]
    for at, class in classes {
      real = scene.world.stock.classes.first_where(other => other.year == class.year)
      by_age[at].push(place_of(real?.alive else panic("it hatched"), class.low, class.high))
      expect class.low <= class.best <= class.high
    }
  }

  for places in by_age { expect_honest(places, least_sample: 400) }
}

test "a held quota's ranges and chances are honest, in good times and in a decline" {
  set_time_limit(600s)
  past_quota = each(past_quotas)
  scenes = List.filled_by(400, at => Scene.new(at + 1, past_quota))
  var doubtful_dangers = 0, doubtful_deaths = 0
  for quota in [0, 5000, 45_000, 90_000, 110_000, 130_000, 150_000] {
    var by_spring = List.filled(5, List<Place>()), dangers = List<Bet>(), deaths = List<Bet>()
    for scene in scenes {
      found = scene.forecast(quota, 5)
      real = scene.sequel(quota)
      for at, stock in found.stocks {
        by_spring[at].push(place_of(real.stocks[at], stock.low, stock.high))
      }

      met_danger = real.stocks.any(tonnes => tonnes < 100_000)
      dangers.push(Bet { percent: found.danger, came_true: met_danger })
      deaths.push(Bet { percent: found.town_dies, came_true: real.town.boats < 12 })
    }

    for places in by_spring { expect_honest(places, least_sample: 400) }
    expect_fair_odds(dangers)
    expect_fair_odds(deaths)
    doubtful_dangers += dangers.count(bet => 0 < bet.percent < 100)
    doubtful_deaths += deaths.count(bet => 0 < bet.percent < 100)
  }

  expect doubtful_dangers >= 400 and doubtful_deaths >= 40
}

// The desk rounds the savings, and a forecast starts from the exact sum.
test "the town's boats and savings can be worked out from the logbook" (
  sea: Sea,
  quotas: [Quota; 8],
) {
  var fishery = Fishery.new(sea), town = Town.new()
  for quota in quotas {
    if not fishery.is_over() { fishery.advance(quota) }
  }

  for year in fishery.logbook.past {
    town = town.after_season(year.season.landed, year.spring.price)
  }

  expect town == fishery.town()
}
