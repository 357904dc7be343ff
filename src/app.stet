// The state of the interface, and what the player can do to it.
import ./attempt { AdvisedTerms, Attempt }
import ./fishery { Refusal, Research }
import ./game { Game, differ_only_in_quota }
import ./sea { Sea }

pub table Page | title: Str {
  desk         | "Desk"
  logbook      | "Logbook"
  ages         | "Ages"
  handbook     | "Handbook"
  outlook      | "Outlook"
  truth        | "Truth"
  ledger       | "Ledger"
  compare      | "Compare"
}

pub type Dialog = briefing | quit | new_sea

pub data App {
  game: Game,
  page: Page = :desk,
  // Why the last key did nothing, until the next one that does something.
  notice: Text = "",
  dialog: Dialog? = :briefing,
  // How far the cursor on the ending's chart is from the last spring.
  years_back: Size = 0,
  // The player's finished terms at this sea, in the order that they were played.
  attempts: List<Attempt> = [],
  // None until the first of those has ended.
  advised: AdvisedTerms? = none,
  // The row of Compare's table that's drawn beside the player's latest attempt.
  compared: Size = 0,
}

pub fn App.new(sea: Sea) -> App { App { game: Game.new(sea) } }

pub fn App.pages(self) -> List<Page> {
  if @game.fishery.is_over() {
    [:truth, :logbook, :ages, :handbook, :ledger, :compare]
  } else {
    [:desk, :logbook, :ages, :handbook, :outlook]
  }
}

pub fn App.turn_to(edit self, page: Page) {
  claim identical(@game, old @game)

  @notice.clear()
  @page = page
}

// Moves this many pages along, and goes round at either end.
pub fn App.leaf(edit self, steps: i8) {
  pages = @pages()
  at = pages.find(@page) else panic("the open page is one of the pages")
  @turn_to(pages[(at + steps).floor_mod(pages.size)])
}

pub fn App.adjust_quota(edit self, tonnes: i32) {
  claim differ_only_in_quota(old @game, @game)

  @notice.clear()
  @game.adjust_quota(tonnes)
}

pub fn App.match_advice(edit self) {
  claim @game.quota == (old @game).scientists_quota()
  claim differ_only_in_quota(old @game, @game)

  @notice.clear()
  @game.quota = @game.scientists_quota()
}

pub fn App.break_even(edit self) {
  claim @game.quota == (old @game).break_even_quota()
  claim differ_only_in_quota(old @game, @game)

  @notice.clear()
  @game.quota = @game.break_even_quota()
}

pub fn App.buy(edit self, research: Research) {
  @notice.clear()
  @game.buy(research) catch refusal { @notice = explanation(refusal) }
}

// Shows this year's sample, and pays for it first if that hasn't been done.
pub fn App.examine_ages(edit self) {
  claim if (old @game).fishery.refusal(:age_reading) is none {
    @page is :ages and @game.fishery.budget == old @game.fishery.budget - Research.age_reading.cost
  } else {
    identical(@game, old @game)
  }

  if not @game.fishery.has_done(:age_reading) { @buy(:age_reading) }
  if @game.fishery.has_done(:age_reading) { @turn_to(:ages) }
}

table explanation(refusal: Refusal) -> Str {
  :term_is_over       => "Your term is over."
  :already_done       => "That has already been done this year."
  :nothing_was_landed => "No fish were landed last season, so there are no ages to read."
  :too_costly         => "The research budget can't cover that. It grows each spring."
}

pub fn App.advance(edit self) {
  // One year is fished, at the quota on the desk.
  claim @game.fishery.year() == (old @game).fishery.year() + 1
  claim @game.fishery.logbook.last_season() is some(season)
    and season.landed <= season.quota == old @game.quota

  // The advisers' terms show what's in this sea, so they wait for the end of the player's.
  claim @game.fishery.is_over() or (@advised == old @advised and @attempts == old @attempts)

  @notice.clear()
  @game.advance()
  if Attempt.of(@game.fishery) is some(finished) { @end_term(finished) }
}

fn App.end_term(edit self, take finished: Attempt) {
  if @advised is none {
    @advised = AdvisedTerms {
      scientist: attempt.as_advised(@game.fishery.sea, :scientist),
      skippers: attempt.as_advised(@game.fishery.sea, :skippers),
    }
  }

  @attempts.push(finished)
  @page = :truth
}

pub fn App.latest_attempt(self) -> read Attempt { @attempts.last() else panic("a term has ended") }

pub fn App.advised_terms(self) -> read AdvisedTerms { @advised else panic("a term has ended") }

// Starts the same sea again, and keeps the earlier attempts to compare with.
pub fn App.replay(edit self) {
  claim identical(@game, Game.new(old @game.fishery.sea))

  self = App {
    game: Game.new(@game.fishery.sea),
    dialog: none,
    attempts: @attempts,
    advised: @advised,
  }
}

pub fn App.start_sea(edit self, sea: Sea) { self = App { game: Game.new(sea), dialog: none } }

// The cursor stops at either end of the chart.
pub fn App.look_back(edit self, years: i8) {
  @years_back = (@years_back + years).clamp(0, @game.estimates.size - 1)
}
