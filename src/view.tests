// A Session runs the view with no terminal.

const up = "\x1b[A"
const down = "\x1b[B"
const right = "\x1b[C"
const left = "\x1b[D"

// Someone at a terminal, playing sea 1.
type Player { app: App, session: ui.Session }

fn Player.new(size: (Int, Int) = (80, 24)) -> Player {
  var player = Player { app: App.new(1), session: ui.Session.new(size) }
  _ = player.screen()
  player
}

fn Player.screen(edit self) -> Text {
  @session.render((edit provider) => with ui.View = edit provider { show(edit @app) }).text()
}

// Returns the screen after these keys.
fn Player.press(edit self, keys: Str) -> Text {
  @session.send_keys(keys)
  @screen()
}

fn screen_after(keys: Str) -> Text {
  var player = Player.new()
  player.press(keys)
}

test "the desk shows the year, the advice and the reports" {
  screen = screen_after("")
  expect screen.contains("Sea 1 · 1961, year 1 of 25") and screen.contains("Quota  85,000 t")
  expect screen.contains("Advised quota") and screen.contains("never seen so many herring")
}

test "arrows, + and - move the quota, and m matches the advice" {
  expect screen_after("{down}{down}{up}{left}{left}{right}").contains("Quota  74,000 t")
  expect screen_after("++-").contains("Quota  86,000 t")
  var player = Player.new()
  _ = player.press("m")
  expect player.app.game.quota == player.app.game.scientists_quota()
}

test "the desk warns of what a cut would cost the town, and is right" {
  expect screen_after("").contains("the fleet clears")
  expect screen_after(down.repeat(6)).contains("out of its savings")
  var player = Player.new()
  expect player.press("{down.repeat(9)}\r").contains("and 14 boats, for good")
  expect player.press("\r").contains("26 of 40")
  expect player.press("\r").contains("and the town dies")
}

test "s buys a sonar survey once, and says why not twice" {
  var player = Player.new()
  expect player.press("s").contains("Sonar: ")
  expect player.press("s").contains("already been done")
    and player.app.game.fishery.budget == 70_000
  expect not player.press("+").contains("already been done")
}

test "the chart marks each sonar survey" {
  // The legend has one too.
  expect screen_after("").count("◆") == 1 and screen_after("s\rs").count("◆") == 3
}

test "Enter fishes the year" { expect screen_after("\r\r").contains("1963, year 3 of 25") }

test "quitting in the middle of a term asks first" {
  var player = Player.new()
  expect player.press("q").contains("Resign?") and not player.session.has_quit()
  expect player.press("\rn").contains("1961, year 1") and not player.session.has_quit()
  _ = player.press("qy")
  expect player.session.has_quit()
}

test "a terminal that's too small says so, and no year passes unseen" {
  var player = Player.new(each((79, 24), (80, 23)))
  expect player.press("\r").contains("at least 80 by 24") and player.app.game.fishery.year() == 1961
}
