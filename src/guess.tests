import random
import ./logbook { Season }
import ./sea { Luck }
import ./stock { Stock }
import ./town { Town }
import ./world { Quota, World }

fn counts_by_age(stock: Stock) -> ByAge {
  var fish: ByAge = [0.0; max_age]
  for class in stock.classes {
    if class.age <= max_age { fish[class.age - 1] = F64(class.alive) }
  }

  fish
}

// The luck that a guess would make up next from this generator.
fn next_luck(edit rng: Rng, year: Int) -> Luck {
  spawning = biology.draw_spawning(edit rng, year)
  Luck {
    weather: :stormy,
    price: 200,
    trawl_survey: 0.0,
    sonar_survey: 0.0,
    catch_rate: 0.0,
    sample_seed: 0,
    spawning,
    severity: biology.draw_severity(edit rng),
  }
}

// The tests of the range's honesty only notice once the two biologies are far apart.
test "a guess that's right stays right, if it has the sea's luck" (seed: u64, quotas: [Quota; 25]) {
  is_all_out = each(false, true)
  var rng = random.new(seed), stock = Stock.new(), imagination = random.new(seed)
  for year in 1947..1957 {
    luck = next_luck(edit rng, year)
    stock.pass_winter(luck.severity, year, luck.spawning.young.to_int() else panic("it's finite"))
  }

  // The sea rounds to whole fish each year, and a guess doesn't.
  first = Guess.new(edit imagination)
  for at, count in counts_by_age(stock) { expect (first.fish[at] - count).abs() <= F64(at + 1) }

  for elapsed, drawn in quotas {
    (year, quota) = (1957 + elapsed, if is_all_out { 150_000 } else { drawn })
    luck = next_luck(edit rng, year)
    outcome = World { stock, town: Town.new() }.after_year(year, luck, quota)
    spring = Spring { year, weather: luck.weather, price: luck.price, trawl_survey: 1 }
    season = Season {
      quota,
      landed: outcome.landed.tonnes,
      tonnes_a_day: outcome.tonnes_a_day,
      boats: 40,
      boats_lost: 0,
    }

    var guess = Guess { fish: counts_by_age(stock) }
    expect (guess.adult_tonnes() - F64(stock.adult_tonnes())).abs() <= 1.0
    guess.live_through(Year { spring, season }, edit imagination)
    stock = outcome.world.stock

    // The sea also rounds its spawners down to a tonne, which costs under a 100,000th of the young
    // that a large stock would have.
    for at, count in counts_by_age(stock) {
      rounding = if at == 0 { luck.spawning.young / 100_000.0 } else { 2.0 }
      expect (guess.fish[at] - count).abs() <= rounding + 1.0
      expect (guess.last_catch[at] - F64(outcome.landed.by_age[at])).abs() <= 2.0
    }
  }
}
