// Plays the game by its keys, for the tests of every page. A Session runs it with no terminal.
import extra/term_ui as ui
import ./app { App, Page }
import ./sea { Sea }
import ./view
import ./world { Quota }

pub const up = "\x1b[A"
pub const down = "\x1b[B"
pub const right = "\x1b[C"
pub const left = "\x1b[D"
pub const enter = "\r"
pub const escape = "\x1b"
pub const tab = "\t"
pub const shift_tab = "\x1b[Z"

// This kills the town in four seasons.
pub const closure: Quota = 0

// Sea 1 can bear this for a whole term.
pub const modest_quota: Quota = 35_000

// Every term opens with this on the desk.
pub const opening_quota: Quota = 85_000

pub const largest_quota: Quota = 150_000

pub data Player { app: App, session: ui.Session }

// Someone who has just started the program, at 80 by 24.
pub fn Player.at_briefing(sea: Sea) -> Player {
  Player { app: App.new(sea), session: ui.Session.new((80, 24)) }
}

// Someone at a terminal who has read the briefing.
pub fn Player.new(size: (Int, Int) = (80, 24), sea: Sea = 1) -> Player {
  var player = Player { app: App { ..App.new(sea), dialog: none }, session: ui.Session.new(size) }
  _ = player.screen()
  player
}

pub fn Player.screen(edit self) -> Text {
  @session.render((edit provider) => with ui.View = edit provider { view.show(edit @app) }).text()
}

// Returns the screen after these keys.
pub fn Player.press(edit self, keys: Str) -> Text {
  @session.send_keys(keys)
  @screen()
}

// The line under the desk's quota, at 80 by 24.
pub fn Player.money_line(edit self) -> Text { @screen().lines()[22].trim() }

table digit_for(page: Page) -> Str {
  :desk or :truth     => "1"
  :logbook            => "2"
  :ages               => "3"
  :handbook           => "4"
  :outlook or :ledger => "5"
  :compare            => "6"
}

// Turns to a page by its digit, and returns the screen.
pub fn Player.open(edit self, page: Page) -> Text {
  screen = @press(digit_for(page))
  expect @app.page == page
  screen
}

// Moves the quota there with the arrows.
pub fn Player.set_quota(edit self, tonnes: Quota) {
  thousands = (tonnes - @app.game.quota).abs() / 1000
  (by_ten, by_one) = if tonnes > @app.game.quota { (up, right) } else { (down, left) }
  _ = @press(by_ten.repeat(thousands / 10) + by_one.repeat(thousands % 10))
  expect @app.game.quota == tonnes
}

// Sets the quota, and presses Enter for each season.
pub fn Player.fish(edit self, quota: Quota, seasons: Size) {
  @set_quota(quota)
  _ = @press(enter.repeat(seasons))
}

// Holds this quota until the term is over.
pub fn Player.finish_at(edit self, quota: Quota) { @fish(quota, seasons: 25) }

// Takes the advice every year, with no research.
pub fn Player.finish_as_advised(edit self) { _ = @press("m{enter}".repeat(25)) }

// Has the ages read, and comes back to the desk.
pub fn Player.buy_ages(edit self) { _ = @press("a{escape}") }

// Takes the advice in most years, with research of both kinds, a closure and a raid on the stock.
fn Player.make_varied_choices(edit self, turn: Size) {
  match turn % 6 {
    0 => _ = @press("sm")
    1 | 4 => {
      @buy_ages()
      _ = @press("m")
    }
    2 => @set_quota(closure)
    3 => _ = @press("sm" + up.repeat(4))  // That's 40,000 t over the advice.
    else => _ = @press("m")
  }
}

// Plays the term to its end, and calls `look` at the desk in each spring, before its choices and
// after them.
pub fn Player.play_varied_term(edit self, look: fn(edit Player)) {
  var turn = 0
  while not @app.game.fishery.is_over() {
    look(edit self)
    @make_varied_choices(turn)
    look(edit self)
    _ = @press(enter)
    turn += 1
  }
}
