// One attempt at a sea. This module holds the hidden world, and lets only glimpses of it into the
// logbook until the player's term is over.
import ./biology { Tonnes }
import ./calendar
import ./logbook { Ages, Logbook, Season, Spring, Year }
import ./sampling
import ./sea { Sea, luck_of }
import ./stock { YearClass, has_only_shrunk }
import ./town { Town }
import ./world { Quota, World, catch_rate }

// What the player's predecessor allowed, in each year from the logbook's first.
const inherited_quotas = [70_000, 75_000, 80_000, 85_000]

// Crowns that the ministry adds to the research budget each spring. What isn't spent is kept.
pub const yearly_grant = 50_000

const first_budget = 150_000

pub table Research | cost: Size {
  sonar_survey     | 80_000
  age_reading      | 30_000
}

pub type Refusal = term_is_over | already_done | nothing_was_landed | too_costly

pub type Fishery {
  pub readonly sea: Sea,
  pub readonly logbook: Logbook,
  pub readonly budget: Size = 0,
  world: World,
  // Fish from last season's landings, which wait in the freezer until someone pays to read them.
  unread_ages: Ages? = none,
  // The true adult stock in each spring that's in the logbook's past.
  past_adults: List<Tonnes> = [],
}
  // No season has landed more than its quota.
  claim every year in @logbook.past { year.season.landed <= year.season.quota }
  // Each year's weather and price are the sea's, whatever the player has done.
  claim is_of_sea(@logbook.spring, @sea)
  claim every year in @logbook.past { is_of_sea(year.spring, @sea) }
  // The logbook has every year in turn, so no year can be given another's luck.
  claim @logbook.spring.year == calendar.first_logged + @logbook.past.size
  claim every at, year in @logbook.past { year.spring.year == calendar.first_logged + at }
  // Each survey and catch rate is of that spring's true stock, and strays by that year's luck.
  claim @past_adults.size == @logbook.past.size
  claim has_fair_surveys(@logbook.spring, @sea, @world.stock.adult_tonnes())
  claim every at, year in @logbook.past {
    has_fair_surveys(year.spring, @sea, @past_adults[at])
      and has_fair_catch_rate(year, @sea, @past_adults[at])
  }
  // The ages that are read are those of the sample that was put aside.
  claim @logbook.spring.ages is none or @logbook.spring.ages == @unread_ages
  // Nothing that's done to a fishery adds fish to a class, or loses its ledger.
  claim every method {
    keeps_ledgers(old @world.stock.classes, @world.stock.classes)
  }
  // The boats that have left never come back.
  claim every method { @world.town.boats <= old @world.town.boats }

spec fn keeps_ledgers(before: [YearClass], after: [YearClass]) -> Bool {
  before.size <= after.size
    and every at in 0..before.size { has_only_shrunk(before[at], after[at]) }
}

spec fn is_of_sea(spring: Spring, sea: Sea) -> Bool {
  spring.weather == luck_of(sea, spring.year).weather
    and spring.price == luck_of(sea, spring.year).price
}

spec fn has_fair_surveys(spring: Spring, sea: Sea, adults: Tonnes) -> Bool {
  luck = luck_of(sea, spring.year)
  spring.trawl_survey == sampling.survey(adults, luck.weather.trawl_error, luck.trawl_survey)
    and if spring.sonar_survey is some(reading) {
      reading == sampling.survey(adults, luck.weather.sonar_error, luck.sonar_survey)
    } else {
      true
    }
}

spec fn has_fair_catch_rate(year: Year, sea: Sea, adults: Tonnes) -> Bool {
  if year.season.quota == 0 { return year.season.tonnes_a_day == 0 }
  year.season.tonnes_a_day == catch_rate(adults, year.spring.year, luck_of(sea, year.spring.year))
}

// The fishery as the player inherits it.
pub fn Fishery.new(sea: Sea) -> Fishery {
  claim result.sea == sea

  world = World.new(sea)
  logbook = Logbook { past: [], spring: open_spring(world, sea, calendar.first_logged) }
  var fishery = Fishery { sea, logbook, world }
  for quota in inherited_quotas { fishery.advance(quota) }
  fishery.budget = first_budget
  fishery
}

fn open_spring(world: World, sea: Sea, year: Int) -> Spring {
  luck = luck_of(sea, year)
  adults = world.stock.adult_tonnes()
  trawl_survey = sampling.survey(adults, luck.weather.trawl_error, luck.trawl_survey)
  Spring { year, weather: luck.weather, price: luck.price, trawl_survey }
}

pub fn Fishery.year(self) -> Int { @logbook.spring.year }

pub fn Fishery.town(self) -> Town { @world.town }

// A collapse of the stock doesn't end the term, since that would give the truth away. The town
// finds out soon enough.
pub fn Fishery.is_over(self) -> Bool {
  // Four seasons are inherited, and 25 are the player's.
  claim result == (@logbook.past.size >= 4 + 25 or @world.town.boats < town.smallest_fleet)

  @year() > calendar.last_managed or not @town().is_alive()
}

// Fishes a season under this quota, and moves on to the next spring.
pub fn Fishery.advance(edit self, quota: Quota) {
  require not @is_over()

  claim @sea == old @sea and @year() == old @year() + 1

  // Each spring brings the grant, and no research that hasn't been paid for.
  claim @budget == old @budget + yearly_grant
  claim @logbook.spring.sonar_survey is none and @logbook.spring.ages is none

  // The next world comes from this one, the quota and the sea's luck, and from nothing else.
  spec expected = (old @world).after_year(old @year(), luck_of(old @sea, old @year()), quota)
  claim identical(@world, expected.world)
  claim @logbook.last_season() is some(season)
    and season.quota == quota
    and season.landed == expected.landed.tonnes
    and season.boats == old @world.town.boats
    and season.boats_lost == old @world.town.boats - @world.town.boats

  // This spring goes into the past as it was, and no earlier year is rewritten.
  claim @past_adults == old @past_adults + [(old @world).stock.adult_tonnes()]
  claim @logbook.past.last() is some(entry)
    and @logbook.past == old @logbook.past + [entry]
    and entry.spring == old @logbook.spring

  // The sample is of the fish that were landed, and the year's luck picks it.
  claim @unread_ages == sampling.ages(expected.landed, luck_of(@sea, old @year()).sample_seed)

  year = @year()
  luck = luck_of(@sea, year)
  outcome = @world.after_year(year, luck, quota)
  season = Season {
    quota,
    landed: outcome.landed.tonnes,
    tonnes_a_day: outcome.tonnes_a_day,
    boats: @world.town.boats,
    boats_lost: @world.town.boats - outcome.world.town.boats,
  }

  @past_adults.push(@world.stock.adult_tonnes())
  @world = outcome.world
  @unread_ages = sampling.ages(outcome.landed, luck.sample_seed)
  @budget += yearly_grant
  @logbook.past.push(Year { spring: @logbook.spring, season })
  @logbook.spring = open_spring(@world, @sea, year + 1)
}

pub fn Fishery.has_done(self, research: Research) -> Bool {
  match research {
    :sonar_survey => @logbook.spring.sonar_survey is not none
    :age_reading => @logbook.spring.ages is not none
  }
}

// Why this research can't be bought now, or none if it can.
pub fn Fishery.refusal(self, research: Research) -> Refusal? {
  claim (result is none)
    == (not @is_over() and @budget >= research.cost and match research {
      :sonar_survey => @logbook.spring.sonar_survey is none
      :age_reading => @logbook.spring.ages is none and @unread_ages is not none
    })

  if @is_over() { return :term_is_over }
  if @has_done(research) { return :already_done }
  if research is :age_reading and @unread_ages is none { return :nothing_was_landed }
  if research.cost > @budget { :too_costly } else { none }
}

// Pays for the research, and enters what it finds in this spring's page of the logbook.
pub fn Fishery.buy(edit self, research: Research) {
  claim succeeds == ((old self).refusal(research) is none)
  claim if fails { identical(self, old self) }

  // The player gets something new for each payment, and the money was there.
  claim if succeeds {
    not (old self).has_done(research)
      and @has_done(research)
      and 0 <= @budget == old @budget - research.cost
  }

  // Nothing that was paid for is forgotten, so it can't be sold again this year.
  claim every other: Research {
    if (old self).has_done(other) { @has_done(other) }
  }

  // What goes in the logbook is what was asked for, and the rest of the page stays as it was.
  spec page = old @logbook.spring
  claim if succeeds {
    match research {
      :sonar_survey => @logbook.spring.sonar_survey is some(reading)
        and @logbook.spring == Spring { ..page, sonar_survey: reading }
      :age_reading => @unread_ages is some(ages) and @logbook.spring == Spring { ..page, ages }
    }
  }

  // Looking at the sea doesn't change it, or what's to come.
  claim identical(@world, old @world) and @sea == old @sea and @year() == old @year()
  claim @logbook.past == old @logbook.past and @unread_ages == old @unread_ages
  claim @past_adults == old @past_adults

  if @refusal(research) is some(reason) { fail reason }
  @budget -= research.cost
  match research {
    :sonar_survey => {
      luck = luck_of(@sea, @year())
      adults = @world.stock.adult_tonnes()
      @logbook.spring.sonar_survey =
        sampling.survey(adults, luck.weather.sonar_error, luck.sonar_survey)
    }
    :age_reading => @logbook.spring.ages = @unread_ages
  }
}

// What was really in the sea. `adults` has a figure for each of the logbook's springs.
pub data Truth { adults: List<Tonnes>, classes: List<YearClass> }

pub fn Fishery.truth(self) -> Truth? {
  claim (result is not none) == @is_over()
  claim if result is some(truth) {
    truth.classes == @world.stock.classes
      and truth.adults.size == @logbook.past.size + 1
      and truth.adults[..@logbook.past.size] == @past_adults
      and truth.adults.last() == @world.stock.adult_tonnes()
  }

  if not @is_over() { return none }
  Truth { adults: @past_adults + [@world.stock.adult_tonnes()], classes: @world.stock.classes }
}
