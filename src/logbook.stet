// The evidence: everything that has been measured or reported, and nothing else. The player can
// read all of it, and it's all that the scientist is given.
import ./biology { Tonnes, max_age }
import ./sea { Price }
import ./town { Boats }
import ./weather { Weather }

pub const sample_size = 60

// An echo can't tell a herring from a sprat, so a survey expects to find this much in an empty sea.
pub const false_echo_tonnes = 1000

// How many fish of each age were in a sample, starting with the one-year-olds.
pub type Ages = [Size; max_age]

// What's known before a year's quota is set. Both surveys are of the adult stock.
pub data Spring {
  year: Int,
  weather: Weather,
  price: Price,
  trawl_survey: Tonnes,
  sonar_survey: Tonnes? = none,
  // These are of fish that were landed the year before.
  ages: Ages? = none,
}

// `boats` fished the season, and `boats_lost` of them left after it.
pub data Season {
  quota: Tonnes,
  landed: Tonnes,
  tonnes_a_day: Int,
  boats: Boats,
  boats_lost: Boats,
}

pub data Year { spring: Spring, season: Season }

// What the fleet had the right and the time to land. It lands less only if the fish run out.
pub fn Year.attempted(self) -> Int {
  min(@season.quota, @season.boats * @spring.weather.fishing_days * @season.tonnes_a_day)
}

pub fn Year.ran_out_of_fish(self) -> Bool { @season.landed < @attempted() }

pub data Logbook { past: List<Year>, spring: Spring }

// Every spring so far, including this one.
pub fn Logbook.springs(self) -> List<Spring> { @past.map(year => year.spring) + [@spring] }

pub fn Logbook.last_season(self) -> Season? { @past.last()?.season }
