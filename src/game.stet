// The manager's desk: a fishery, what the scientist makes of it, and the quota that's being
// weighed.
import ./advice
import ./amounts
import ./calendar
import ./fishery { Fishery, Research }
import ./forecast { Forecast, Seasons, YoungClass, max_seasons }
import ./guess { Guess }
import ./logbook { Season }
import ./scientist { Assessment, Estimate }
import ./sea { Sea }
import ./sonar { Widths }
import ./world { Quota, max_quota }

pub type Game {
  pub readonly fishery: Fishery,
  // One for each of the logbook's springs.
  pub readonly estimates: List<Estimate>,
  // What the scientist thinks may be in the sea this spring. Forecasts start from these.
  guesses: List<Guess>,
  // For each of the player's seasons, the next spring's stock as forecast when the quota was set.
  pub readonly forecasts: List<Estimate>,
  pub quota: Quota,
}
  // The estimates and guesses come from the logbook alone, and are never behind it.
  claim @estimates == scientist.estimates(@fishery.logbook)
  claim identical(@guesses, scientist.assess(@fishery.logbook).guesses)

// The quota starts where the player's predecessor left it.
pub fn Game.new(sea: Sea) -> Game {
  claim identical(result.fishery, Fishery.new(sea))

  fishery = Fishery.new(sea)
  quota = last_season_of(fishery).quota
  Game.assessed(fishery, quota, forecasts: [])
}

// The scientist goes through the whole logbook afresh, whenever anything is added to it.
fn Game.assessed(take fishery: Fishery, quota: Quota, take forecasts: List<Estimate>) -> Game {
  Assessment { estimates, guesses } = scientist.assess(fishery.logbook)
  Game { fishery, estimates, guesses, forecasts, quota }
}

fn last_season_of(fishery: Fishery) -> Season {
  fishery.logbook.last_season() else panic("the player inherits some seasons")
}

pub fn Game.last_season(self) -> Season { last_season_of(@fishery) }

pub fn Game.estimate(self) -> Estimate {
  claim scientist.estimates(@fishery.logbook).last() == result

  @estimates[@estimates.size - 1]
}

pub fn Game.scientists_quota(self) -> Quota {
  claim advice.is_largest_safe(@estimate(), result)

  advice.scientists_quota(@estimate())
}

pub fn Game.skippers_quota(self) -> Quota { advice.skippers_quota(@last_season()) }

pub fn Game.break_even_quota(self) -> Quota {
  advice.break_even_quota(@fishery.town().boats, @fishery.logbook.spring.price)
}

// How far the Outlook looks.
pub fn Game.seasons_ahead(self) -> Seasons {
  require not @fishery.is_over()

  min(max_seasons, calendar.last_managed + 1 - @fishery.year())
}

// Where this quota leads, if it's held for this many seasons.
pub fn Game.forecast(self, quota: Quota, seasons: Seasons) -> Forecast {
  forecast.of_quota(@guesses, @fishery.logbook.spring, @fishery.town(), quota, seasons)
}

pub fn Game.young_classes(self) -> List<YoungClass> {
  forecast.young_classes(@guesses, @fishery.year())
}

// What this spring's sonar survey is worth, or none once it has been bought.
pub fn Game.range_widths(self) -> Widths? {
  claim (result is none) == (@fishery.logbook.spring.sonar_survey is not none)
  claim if result is some(widths) {
    widths.now == amounts.rounded(@estimate().high) - amounts.rounded(@estimate().low)
      and widths.with_sonar <= widths.now
      and widths.with_sonar == amounts.rounded(widths.with_sonar)
  }

  if @fishery.has_done(:sonar_survey) { return none }
  sonar.widths(@estimate(), @guesses, @fishery.logbook.spring.weather)
}

// The same evidence brings the same advice, whichever sea it's from and whatever is really in it.
pub proof fn advice_gives_nothing_away(one: Game, other: Game) {
  require one.fishery.logbook == other.fishery.logbook

  claim one.estimates == other.estimates and one.estimate() == other.estimate()
  claim one.scientists_quota() == other.scientists_quota()
  claim one.skippers_quota() == other.skippers_quota()
}

// Nor does the outlook know of the hidden fish, or of the luck to come. The town is on the desk.
pub proof fn outlook_gives_nothing_away(one: Game, other: Game, quota: Quota, seasons: Seasons) {
  require one.fishery.logbook == other.fishery.logbook
  require one.fishery.town() == other.fishery.town()

  claim one.forecast(quota, seasons) == other.forecast(quota, seasons)
  claim one.young_classes() == other.young_classes()
  claim one.break_even_quota() == other.break_even_quota()
}

// Nor do the widths know what the survey would read. The quota and the budget don't move them.
pub proof fn widths_give_nothing_away(one: Game, other: Game) {
  require one.fishery.logbook == other.fishery.logbook

  claim one.range_widths() == other.range_widths()
}

pub spec fn differ_only_in_quota(before: Game, after: Game) -> Bool {
  identical(after, Game { ..before, quota: after.quota })
}

// The quota stops at either end of its range.
pub fn Game.adjust_quota(edit self, tonnes: i32) { @quota = (@quota + tonnes).clamp(0, max_quota) }

pub fn Game.buy(edit self, research: Research) {
  claim succeeds == ((old @fishery).refusal(research) is none)
  claim if fails { identical(self, old self) }
  claim @forecasts == old @forecasts
  claim if succeeds {
    @fishery.has_done(research) and @fishery.budget == old @fishery.budget - research.cost
  }

  @fishery.buy(research)
  self = Game.assessed(@fishery, @quota, @forecasts)
}

pub fn Game.advance(edit self) {
  claim @fishery.logbook.last_season() is some(season)
    and season.landed <= season.quota == old @quota

  // The forecast that's kept is for the quota that was fished, from before the season.
  claim @forecasts == old @forecasts + [(old self).forecast(old @quota, 1).stocks[0]]

  @forecasts.push(@forecast(@quota, 1).stocks[0])
  @fishery.advance(@quota)
  self = Game.assessed(@fishery, @quota, @forecasts)
}
