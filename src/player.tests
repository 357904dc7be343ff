// Plays the game by its keys, for the tests of every page. A Session runs it with no terminal.
import extra/term_ui as ui
import ./app { App }
import ./sea { Sea }
import ./view

pub const up = "\x1b[A"
pub const down = "\x1b[B"
pub const right = "\x1b[C"
pub const left = "\x1b[D"

pub data Player { app: App, session: ui.Session }

// Someone at a terminal who has read the briefing.
pub fn Player.new(size: (Int, Int) = (80, 24), sea: Sea = 1) -> Player {
  var player = Player { app: App { ..App.new(sea), dialog: none }, session: ui.Session.new(size) }
  _ = player.screen()
  player
}

pub fn Player.screen(edit self) -> Text {
  @session.render((edit provider) => with ui.View = edit provider { view.show(edit @app) }).text()
}

// Returns the screen after these keys.
pub fn Player.press(edit self, keys: Str) -> Text {
  @session.send_keys(keys)
  @screen()
}

// Takes the advice in most years, with research of both kinds, a closure and a raid on the stock.
// Each of these ends at the desk, before the year is fished.
const varied_turns: List<Text> = ["sm", "a1m", down.repeat(15), "sm" + up.repeat(4), "a1m", "m"]

// Plays the term to its end, and calls `look` in each spring, before its choices and after them.
pub fn Player.play_varied_term(edit self, look: fn(edit Player)) {
  var turn = 0
  while not @app.game.fishery.is_over() {
    look(edit self)
    _ = @press(varied_turns[turn % varied_turns.size])
    look(edit self)
    _ = @press("\r")
    turn += 1
  }
}
