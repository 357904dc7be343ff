// What came of a finished term, and the terms that the scientist and the skippers would have had.
import ./biology { Tonnes }
import ./calendar
import ./fishery { Fishery, Research }
import ./game { Game }
import ./score { Score }
import ./sea { Sea }
import ./town { Town }

pub data Attempt {
  // The true adult stock in each spring since the logbook opened.
  adults: List<Tonnes>,
  seasons: Size,
  landed: Size,
  town: Town,
  score: Score,
}

// Returns none until the term is over. The predecessor's seasons don't count.
pub fn Attempt.of(fishery: Fishery) -> Attempt? {
  truth = try fishery.truth()
  inherited = calendar.first_managed - calendar.first_logged
  years = fishery.logbook.past[inherited..]
  landed = years.sum(year => year.season.landed)
  town = fishery.town()
  marks = Score {
    sea: score.sea_mark(truth.adults[inherited + 1..]),
    town: score.town_mark(town, landed),
  }

  Attempt { adults: truth.adults, seasons: years.size, landed, town, score: marks }
}

pub fn Attempt.final_adults(self) -> Tonnes { @adults[@adults.size - 1] }

pub type Adviser = scientist | skippers

// The term that each adviser would have had at one sea.
pub data AdvisedTerms { scientist: Attempt, skippers: Attempt }

// Plays a sea as this adviser would, knowing no more than a player does.
pub fn as_advised(sea: Sea, adviser: Adviser) -> Attempt {
  var game = Game.new(sea)
  loop {
    if Attempt.of(game.fishery) is some(attempt) { return attempt }
    if adviser is :scientist { buy_routine_research(edit game) }
    game.quota = match adviser {
      :scientist => game.scientists_quota()
      :skippers => game.skippers_quota()
    }

    game.advance()
  }
}

// A sonar survey every second year and an age reading every third is what the grant pays for.
fn buy_routine_research(edit game: Game) {
  for (research, every_years) in [(Research.sonar_survey, 2), (Research.age_reading, 3)] {
    if game.fishery.year() % every_years == 0 and game.fishery.refusal(research) is none {
      game.buy(research) catch _ { panic("nothing stood in the way of that research") }
    }
  }
}
