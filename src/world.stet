// What really happens in a year, to the fish and to the town. It depends on the quota and the
// year's luck, and not on what anyone has measured or believes.
import ./biology { Tonnes, spawning_strength }
import ./calendar
import ./sea { Luck, Sea, luck_of }
import ./stock { Catch, Fish, Stock, died_naturally, grams_caught, has_only_shrunk }
import ./town { Town }

pub const max_quota = 150_000

pub type Quota = Int where 0 <= it <= max_quota

// What a boat lands in a day when herring are everywhere, with the gear of the logbook's first
// year.
pub const best_tonnes_a_day = 36.0

// Herring keep to tight schools, so a boat's catch only halves once the stock is as small as this.
pub const half_rate_tonnes = 20_000.0

// Each year's nets and echo sounders are this much better than the last's.
pub const gear_gain = 1.03

pub const catch_rate_spread = 0.02

pub data World { stock: Stock, town: Town }

// The world as the logbook opens, with a stock that has hardly been fished.
pub fn World.new(sea: Sea) -> World {
  var stock = Stock.new()
  for year in calendar.first_hatch..calendar.first_logged {
    luck = luck_of(sea, year)
    stock.pass_winter(luck.severity, year, whole_fish(luck.spawning.young))
  }

  World { stock, town: Town.new() }
}

pub data Outcome { world: World, landed: Catch, tonnes_a_day: Int }

// The fleet fishes, the adults that escape it spawn, and winter follows.
pub fn World.after_year(self, year: Int, luck: Luck, quota: Quota) -> Outcome {
  claim result.landed.tonnes <= quota
  claim result.landed.tonnes
    == grams_caught(@stock.classes, result.world.stock.classes).ceil_div(biology.grams_per_tonne)
  claim result.world.town == @town.after_season(result.landed.tonnes, luck.price)
  claim result.world.stock.classes.size == @stock.classes.size + 1
  claim every at in 0..@stock.classes.size {
    has_only_shrunk(@stock.classes[at], result.world.stock.classes[at])
      and died_naturally(@stock.classes[at], result.world.stock.classes[at], luck.severity)
      and result.world.stock.classes[at].age == @stock.classes[at].age + 1
  }

  claim result.world.stock.classes.last() is some(young)
    and young.year == year
    and young.age == 1
    and young.alive == young.hatched

  var stock = @stock
  tonnes_a_day = if quota == 0 { 0 } else { catch_rate(stock.adult_tonnes(), year, luck) }
  landed = stock.fish(min(quota, @town.boats * luck.weather.fishing_days * tonnes_a_day))
  young = luck.spawning.young * spawning_strength(F64(stock.adult_tonnes()))
  stock.pass_winter(luck.severity, year, whole_fish(young))
  town = @town.after_season(landed.tonnes, luck.price)
  Outcome { world: World { stock, town }, landed, tonnes_a_day }
}

// The tonnes that one boat can land in a day.
pub fn catch_rate(adults: Tonnes, year: Int, luck: Luck) -> Int {
  schooling = F64(adults) / (F64(adults) + half_rate_tonnes)
  gear = gear_gain.powi(year - calendar.first_logged)
  rate = best_tonnes_a_day * schooling * gear * (catch_rate_spread * luck.catch_rate).exp()
  rate.round().to_int() else panic("a catch rate is a small number")
}

fn whole_fish(young: F64) -> Fish { young.to_int() else panic("a year class is a finite number") }
