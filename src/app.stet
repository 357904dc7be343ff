// The state of the interface, and what the player can do to it.
import ./fishery { Refusal, Research }
import ./game { Game }
import ./sea { Sea }

pub table Page | title: Str {
  desk         | "Desk"
  logbook      | "Logbook"
  ages         | "Ages"
  handbook     | "Handbook"
  truth        | "Truth"
  ledger       | "Ledger"
}

pub type Dialog = briefing | quit

pub data App {
  game: Game,
  page: Page = :desk,
  // Why the last key did nothing, until the next one that does something.
  notice: Text = "",
  dialog: Dialog? = :briefing,
  // How far the cursor on the ending's chart is from the last spring.
  years_back: Size = 0,
}

pub fn App.new(sea: Sea) -> App { App { game: Game.new(sea) } }

pub fn App.pages(self) -> List<Page> {
  if @game.fishery.is_over() {
    [:truth, :logbook, :ages, :handbook, :ledger]
  } else {
    [:desk, :logbook, :ages, :handbook]
  }
}

pub fn App.turn_to(edit self, page: Page) {
  @notice.clear()
  @page = page
}

// Moves this many pages along, and goes round at either end.
pub fn App.leaf(edit self, steps: i8) {
  pages = @pages()
  at = pages.find(@page) else panic("the open page is one of the pages")
  @turn_to(pages[(at + steps).floor_mod(pages.size)])
}

pub fn App.adjust_quota(edit self, tonnes: i32) {
  @notice.clear()
  @game.adjust_quota(tonnes)
}

pub fn App.match_advice(edit self) {
  @notice.clear()
  @game.quota = @game.scientists_quota()
}

pub fn App.buy(edit self, research: Research) {
  @notice.clear()
  @game.buy(research) catch refusal { @notice = explanation(refusal) }
}

// Shows this year's sample, and pays for it first if that hasn't been done.
pub fn App.examine_ages(edit self) {
  if not @game.fishery.has_done(:age_reading) { @buy(:age_reading) }
  if @game.fishery.has_done(:age_reading) { @turn_to(:ages) }
}

table explanation(refusal: Refusal) -> Str {
  :term_is_over       => "Your term is over."
  :already_done       => "That has already been done this year."
  :nothing_was_landed => "No fish were landed last season, so there are no ages to read."
  :too_costly         => "The research budget can't cover that. It grows each spring."
}

pub fn App.advance(edit self) {
  @notice.clear()
  @game.advance()
  if @game.fishery.is_over() { @page = :truth }
}

// The cursor stops at either end of the chart.
pub fn App.look_back(edit self, years: i8) {
  @years_back = (@years_back + years).clamp(0, @game.estimates.size - 1)
}
