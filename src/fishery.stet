// One attempt at a sea. This module holds the hidden world, and lets only glimpses of it into the
// logbook until the player's term is over.
import ./biology { Tonnes }
import ./calendar
import ./logbook { Ages, Logbook, Season, Spring, Year }
import ./sampling
import ./sea { Sea, luck_of }
import ./stock { YearClass }
import ./town { Town }
import ./world { Quota, World }

// What the player's predecessor allowed, in each year from the logbook's first.
const inherited_quotas = [70_000, 75_000, 80_000, 85_000]

pub type Fishery {
  pub readonly sea: Sea,
  pub readonly logbook: Logbook,
  world: World,
  // The true adult stock in each spring that's in the logbook's past.
  past_adults: List<Tonnes> = [],
}
  // No season has landed more than its quota.
  claim every year in @logbook.past { year.season.landed <= year.season.quota }
  // Each year's weather and price are the sea's, whatever the player has done.
  claim is_of_sea(@logbook.spring, @sea)
  claim every year in @logbook.past { is_of_sea(year.spring, @sea) }
  // The boats that have left never come back.
  claim every method { @world.town.boats <= old @world.town.boats }

spec fn is_of_sea(spring: Spring, sea: Sea) -> Bool {
  spring.weather == luck_of(sea, spring.year).weather
    and spring.price == luck_of(sea, spring.year).price
}

// The fishery as the player inherits it.
pub fn Fishery.new(sea: Sea) -> Fishery {
  world = World.new(sea)
  logbook = Logbook { past: [], spring: open_spring(world, sea, calendar.first_logged) }
  var fishery = Fishery { sea, logbook, world }
  for quota in inherited_quotas { fishery.advance(quota) }
  fishery
}

fn open_spring(world: World, sea: Sea, year: Int) -> Spring {
  luck = luck_of(sea, year)
  adults = world.stock.adult_tonnes()
  trawl_survey = sampling.survey(adults, luck.weather.trawl_error, luck.trawl_survey)
  Spring { year, weather: luck.weather, price: luck.price, trawl_survey }
}

pub fn Fishery.year(self) -> Int { @logbook.spring.year }

pub fn Fishery.town(self) -> Town { @world.town }

// A collapse of the stock doesn't end the term, since that would give the truth away. The town
// finds out soon enough.
pub fn Fishery.is_over(self) -> Bool { @year() > calendar.last_managed or not @town().is_alive() }

// Fishes a season under this quota, and moves on to the next spring.
pub fn Fishery.advance(edit self, quota: Quota) {
  require not @is_over()

  claim @sea == old @sea and @year() == old @year() + 1

  // The next world comes from this one, the quota and the sea's luck, and from nothing else.
  spec expected = (old @world).after_year(old @year(), luck_of(old @sea, old @year()), quota)
  claim identical(@world, expected.world)
  claim @logbook.last_season() is some(season)
    and season.quota == quota
    and season.landed == expected.landed.tonnes
    and season.boats == @world.town.boats

  year = @year()
  outcome = @world.after_year(year, luck_of(@sea, year), quota)
  season = Season {
    quota,
    landed: outcome.landed.tonnes,
    tonnes_a_day: outcome.tonnes_a_day,
    boats: outcome.world.town.boats,
  }

  @past_adults.push(@world.stock.adult_tonnes())
  @world = outcome.world
  @logbook.past.push(Year { spring: @logbook.spring, season })
  @logbook.spring = open_spring(@world, @sea, year + 1)
}

// What was really in the sea. `adults` has a figure for each of the logbook's springs.
pub data Truth { adults: List<Tonnes>, classes: List<YearClass> }

pub fn Fishery.truth(self) -> Truth? {
  claim (result is not none) == @is_over()

  if not @is_over() { return none }
  Truth { adults: @past_adults + [@world.stock.adult_tonnes()], classes: @world.stock.classes }
}
