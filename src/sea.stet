// A sea is all the weather and luck of a game, and is known by its number.
//
// Each year's luck is drawn whole from a generator of its own, including the luck of research that
// the player may never buy. So no choice can shift what a later draw gives.
import random { Rng }
import ./biology { Severity, Spawning }
import ./weather { Weather }

const max_sea = 999_999

pub type Sea = Int where 1 <= it <= max_sea

pub fn any_sea() -> Sea uses Random { 1 + Random.below(max_sea) }

pub const lowest_price = 170
pub const highest_price = 230

// Crowns for a tonne of herring.
pub type Price = Int where lowest_price <= it <= highest_price

// Each year's weather is one of these, picked at random.
pub const weather_odds: [Weather; 4] = [:calm, :stormy, :windy, :windy]

pub data Luck {
  weather: Weather,
  price: Price,
  // How far each of these strays from what's expected, in standard deviations.
  trawl_survey: F64,
  sonar_survey: F64,
  catch_rate: F64,
  // Picks which of the year's landed fish are put aside to have their ages read.
  sample_seed: u64,
  spawning: Spawning,
  // For the winter that ends the year.
  severity: Severity,
}

pub fn luck_of(sea: Sea, year: Int) -> Luck uses nothing {
  var rng = random.stream(sea, year)
  draw_luck(edit rng, year)
}

// The odds are in the handbook, so the scientist may draw imagined years by them too.
pub fn draw_luck(edit rng: Rng, year: Int) -> Luck {
  Luck {
    weather: weather_odds[rng.below(weather_odds.size)],
    price: rng.between(lowest_price, highest_price),
    trawl_survey: rng.normal(),
    sonar_survey: rng.normal(),
    catch_rate: rng.normal(),
    sample_seed: rng.next(),
    spawning: biology.draw_spawning(edit rng, year),
    severity: biology.draw_severity(edit rng),
  }
}
