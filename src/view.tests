// What belongs to no one page: turning the pages, replays, the dialogs and the screen's size.
import random
import ./player {
  Player, closure, down, enter, escape, largest_quota, left, modest_quota, opening_quota, right,
  shift_tab, tab, up,
}
import ./screen_reader { has_line }

// Every key that types something, and every key or click that the screen listens for.
fn Player.inputs(self) -> List<tui.Event> {
  typed = List.filled_by(95, at => tui.Event.key(:char(Char(u8(32 + at))), :plain))
  typed + @session.active_events()
}

// Someone who has played a sea once, and has turned to this digit's page of the ending or a replay.
fn returning_player(is_replaying: Bool, digit: Str) -> Player {
  var player = Player.new()
  player.finish_at(closure)
  _ = player.press(if is_replaying { "r{digit}" } else { digit })
  player
}

// Turning the pages

test "digits, Tab and Esc turn the pages" {
  var player = Player.new()
  for (keys, page) in [("2", "logbook"), (tab, "ages"), (shift_tab, "logbook"), (escape, "desk")] {
    _ = player.press(keys)
    expect player.app.page.name == page
  }
}

test "keys on other pages don't touch the quota or the year" {
  var player = Player.new()
  _ = player.open(:logbook)
  _ = player.press("{up}{right}s{enter}")
  _ = player.open(:ages)
  _ = player.press("{down}m{enter}")
  expect player.app.game.quota == 85_000
    and player.app.game.fishery.logbook == App.new(1).game.fishery.logbook
}

test "the truth and the ledger can't be reached during the term" {
  var player = Player.new()
  player.fish(modest_quota, seasons: 24)
  for keys in ["5", "6", tab, tab, tab, tab, shift_tab] {
    screen = player.press(keys)
    expect not screen.contains("truly") and not screen.contains("Swimming")
  }
}

test "holding Enter stops at the ending, and q then quits at once" {
  var player = Player.new()
  player.set_quota(closure)
  expect player.press(enter.repeat(9)).contains("The cannery has closed")
  _ = player.press("q")
  expect player.session.has_quit()
}

test "r and n do nothing on the ending's other pages, and Esc goes back to the Truth" {
  var player = Player.new(sea: 7)
  player.finish_at(opening_quota)
  truth = player.screen()
  for page in [Page.logbook, :ages, :handbook, :ledger] {
    screen = player.open(page)
    expect player.press("r") == screen and player.press("n") == screen
    expect player.press(escape) == truth
  }

  _ = player.open(:compare)
  expect player.press(tab) == truth
}

test "Esc closes the briefing and the question about quitting, and Tab goes round either way" {
  var player = Player.at_briefing(sea: 77)
  expect player.screen().contains("the fishery is yours")
  desk = player.press(escape)
  expect desk.contains("1961 (1 of 25)") and desk.contains("Advised quota")
  expect not desk.contains("the fishery is yours")
  expect has_line(
    player.press(shift_tab),
    "Your quota 85,000 85,000 206,000 32,000–742,000 31% 40 0%",
  )
  expect player.press(tab) == desk
  expect player.press("q").contains("Resign?") and player.press(escape) == desk
}

// Replays

test "r replays the same sea, and the same keys then bring the same ending" {
  var player = Player.new()
  opening = player.screen()
  _ = player.press("s")
  player.finish_at(modest_quota)
  ending = player.screen()
  expect ending.contains("The scientist would have scored")
  expect player.press("r") == opening
  _ = player.press("s")
  player.finish_at(modest_quota)
  expect player.screen() == ending
}

test "a replay hides the earlier endings until it's over" {
  var player = Player.new()
  player.fish(closure, seasons: 4)
  _ = player.press("r")
  expect not player.press("6").contains("Compare") and player.app.page is :desk
}

// The dialogs

test "a game opens with a briefing, and the Enter that closes it doesn't fish a year" {
  var player = Player.at_briefing(sea: 1)
  expect player.screen().contains("the fishery is yours")
  expect not player.press(enter).contains("the fishery is yours")
    and player.app.game.fishery.year() == 1961
}

test "quitting in the middle of a term asks first" {
  var player = Player.new()
  expect player.press("q").contains("Resign?") and not player.session.has_quit()
  expect player.press("{enter}n").contains("1961 (1 of 25)") and not player.session.has_quit()
  _ = player.press("qy")
  expect player.session.has_quit()
}

test "n and y start another sea with nothing to compare, but only after an ending" {
  var player = Player.new()
  expect player.press("{enter}nr").contains("Sea 1 · 1962")
  Random.below.answer_next(41)
  player.finish_at(closure)
  expect player.press("n").contains("Your 1 attempt at sea 1 ")
  expect player.press("y").contains("Sea 42 · 1961")
  expect player.app.attempts.is_empty() and player.app.advised is none
}

test "n asks before it forgets my attempts at a sea" {
  set_time_limit(120s)
  var player = Player.new(sea: 5)
  player.finish_at(largest_quota)
  _ = player.press("r")
  player.finish_at(140_000)
  ending = player.screen()
  question = player.press("n")
  expect question.contains("Your 2 attempts at sea 5 will be forgotten.")
  expect player.press("r") == question
  expect player.press("n") == ending

  compare = player.open(:compare)
  expect compare.contains("│ Your attempt 1 ") and compare.contains("│ Your attempt 2 ")
  expect player.press("n").contains("will be forgotten") and player.press(escape) == compare

  Random.below.answer_next(41)
  expect player.press("ny").contains("Sea 42 · 1961 (1 of 25)")
}

test "no one key or click, on any page, leaves the sea or forgets an attempt" {
  set_time_limit(120s)
  before = returning_player(each(false, true), each("1", "2", "3", "4", "5", "6"))
  for input in before.inputs() {
    var player = copy before
    player.session.send_event(input)
    _ = player.screen()
    expect player.app.game.fishery.sea == 1
    expect player.app.attempts == before.app.attempts and player.app.advised == before.app.advised
  }
}

test "under the question about a new sea, only y, n and Esc do anything" {
  set_time_limit(120s)
  var asked = returning_player(false, each("1", "6"))
  beneath = asked.inputs()
  question = asked.press("n")
  for input in beneath + asked.inputs() {
    if input is :key(:char('y' | 'n') | :escape, _) { continue }
    var player = copy asked
    player.session.send_event(input)
    expect player.screen() == question and not player.session.has_quit()
    expect player.app.page == asked.app.page and player.app.compared == asked.app.compared
    expect player.app.years_back == asked.app.years_back
  }
}

// The screen's size

test "a terminal that's too small says so, and no year passes unseen" {
  var player = Player.new(each((79, 24), (80, 23)))
  expect player.press(enter).contains("at least 80 by 24")
    and player.app.game.fishery.year() == 1961
}

test "the question about quitting waits while the terminal is too small" {
  var player = Player.new(sea: 77)
  question = player.press("q")
  player.session.resize((79, 24))
  too_small = player.screen()
  expect player.press("n") == too_small and player.press("y") == too_small
  expect not player.session.has_quit()
  player.session.resize((80, 24))
  expect player.screen() == question and question.contains("Resign?")
  _ = player.press("y")
  expect player.session.has_quit()
}

test "the heading has room for five pages, the largest sea and the year" {
  var player = Player.new(sea: 999_999)
  _ = player.press("m{enter}".repeat(9))
  for key in ["1", "2", "3", "4", "5"] {
    screen = player.press(key)
    expect has_line(
      screen,
      "1 Desk 2 Logbook 3 Ages 4 Handbook 5 Outlook Sea 999999 · 1970 (10 of 25)",
    )
    expect not screen.contains("…")
  }
}

// A widget that has no room ends in an ellipsis.
test "whatever is pressed, every page can be drawn and nothing is cut off" {
  set_time_limit(480s)
  (sea, size) = each((2, (80, 24)), (3, (80, 24)), (4, (81, 25)), (5, (132, 43)), (6, (250, 70)))
  var player = Player { app: App.new(sea), session: ui.Session.new(size) }, rng = random.new(sea)
  keys = "{up} {down} {down} {left} {right} {enter} {enter} {enter} {tab} {escape} "
    + "1 1 1 1 2 3 4 5 6 m m b s a r"
  var endings = 0
  for _ in 0..600 {
    screen = player.press(rng.choice(keys.split(' ').list()) else panic("there are keys"))
    expect not screen.contains("…")
    if player.app.page is :truth { endings += 1 }
  }

  expect endings > 0
}

test "no key or click that a page listens for shows the truth early, as the terminal is resized" {
  set_time_limit(480s)
  sea = each(11..=13)
  var player = Player.new(sea: sea), rng = random.new(sea), endings = 0
  for step in 0..1000 {
    if step % 20 == 0 {
      player.session.resize((rng.between(80, 140), rng.between(24, 50)))
    }

    events = player.session.active_events().filter(event => event is not :key(:char('q' | 'n'), _))
    player.session.send_event(rng.choice(events) else panic("a page listens for something"))
    var screen = player.screen()
    if step % 15 == 0 { screen = player.press("1{enter}") }
    expect not screen.contains("…")
    if player.app.game.fishery.is_over() {
      endings += 1
    } else {
      expect ["truly", "Swimming", "Final stock"].all(words => not screen.contains(words))
    }
  }

  expect endings > 0
}
