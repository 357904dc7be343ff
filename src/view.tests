import random
import ./chart_reader { Chart, bar_height, expect_in_proportion, large_screen }
import ./logbook { Ages, Logbook, Season, Spring, Year }
import ./player { Player, closure, down, left, right, up }
import ./screen_reader { figure, has_line, side_panel_lines }
import ./weather { Weather }

test "quitting in the middle of a term asks first" {
  var player = Player.new()
  expect player.press("q").contains("Resign?") and not player.session.has_quit()
  expect player.press("\rn").contains("1961 (1 of 25)") and not player.session.has_quit()
  _ = player.press("qy")
  expect player.session.has_quit()
}

test "a terminal that's too small says so, and no year passes unseen" {
  var player = Player.new(each((79, 24), (80, 23)))
  expect player.press("\r").contains("at least 80 by 24") and player.app.game.fishery.year() == 1961
}

test "digits, Tab and Esc turn the pages" {
  var player = Player.new()
  for (keys, page) in [("2", "logbook"), ("\t", "ages"), ("\x1b[Z", "logbook"), ("\x1b", "desk")] {
    _ = player.press(keys)
    expect player.app.page.name == page
  }
}

test "keys on other pages don't touch the quota or the year" {
  var player = Player.new()
  _ = player.press("2{up}{right}s\r3{down}m\r")
  expect player.app.game.quota == 85_000
    and player.app.game.fishery.logbook == App.new(1).game.fishery.logbook
}

test "a has the ages read and shows them, and a second look is free" {
  var player = Player.new()
  expect player.press("3").contains("No ages have been read")
  expect player.press("1a").contains("Ages of 60 fish landed in 1960")
  expect player.press("1a").contains("Ages of 60") and player.app.game.fishery.budget == 120_000
}

test "every figure that the scientist is given is on a page" {
  var player = Player.new((80, 60))
  _ = player.press("{down.repeat(4)}sa1\r\ra1\rs\r")
  logbook = copy player.app.game.fishery.logbook
  (figures, samples) = (player.press("2"), player.press("3"))
  for at, spring in logbook.springs() {
    sonar = spring.sonar_survey.map(reading => reading.with_commas()) else "-"
    var words =
      "{spring.year} {spring.weather} {spring.price} {spring.trawl_survey.with_commas()} {sonar}"
    if logbook.past.get(at)?.season is some(season) {
      words.add(" {season.quota.with_commas()} {season.landed.with_commas()}")
      words.add(" {season.tonnes_a_day} {season.boats}")
    }

    expect has_line(figures, words)
    if spring.ages is some(ages) {
      expect has_line(samples, "{spring.year - 1} {ages.map(count => "{count}").join(" ")}")
    }
  }
}

test "a game opens with a briefing, and the Enter that closes it doesn't fish a year" {
  var player = Player { app: App.new(1), session: ui.Session.new((80, 24)) }
  expect player.screen().contains("the fishery is yours")
  expect not player.press("\r").contains("the fishery is yours")
    and player.app.game.fishery.year() == 1961
}

test "? opens the handbook, which has the biology that the scientist relies on" {
  var player = Player.new((80, 120))
  screen = player.press("?")
  expect has_line(screen, "Weight in grams 30 80 140 200 240 270 295 315 330 340")
  expect has_line(screen, "stormy 80 60% 18%")
  expect screen.contains("1951 and 1954") and screen.contains("Score")
}

// Sets a quota of 35,000 tonnes, which sea 1 can bear for a whole term.
const modest_quota = down.repeat(5)

test "the truth and the ledger can't be reached during the term" {
  var player = Player.new()
  _ = player.press(modest_quota + "\r".repeat(24))
  for keys in ["5", "6", "\t", "\t", "\t", "\t", "\x1b[Z"] {
    screen = player.press(keys)
    expect not screen.contains("truly") and not screen.contains("Swimming")
  }
}

test "holding Enter stops at the ending, and q then quits at once" {
  var player = Player.new()
  expect player.press(down.repeat(9) + "\r".repeat(9)).contains("The cannery has closed")
  _ = player.press("q")
  expect player.session.has_quit()
}

test "r replays the same sea, and the same keys then bring the same ending" {
  var player = Player.new()
  opening = player.screen()
  keys = "s{modest_quota}" + "\r".repeat(25)
  ending = player.press(keys)
  expect ending.contains("The scientist would have scored")
  expect player.press("r") == opening
  expect player.press(keys) == ending
}

test "a replay hides the earlier endings until it's over" {
  var player = Player.new()
  _ = player.press(down.repeat(9) + "\r".repeat(4) + "r")
  expect not player.press("6").contains("Compare") and player.app.page is :desk
}

test "n and y start another sea with nothing to compare, but only after an ending" {
  var player = Player.new()
  expect player.press("\rnr").contains("Sea 1 · 1962")
  Random.below.answer_next(41)
  expect player.press(down.repeat(9) + "\r".repeat(6) + "n").contains("Your 1 attempt at sea 1 ")
  expect player.press("y").contains("Sea 42 · 1961")
  expect player.app.entries.is_empty()
}

// A widget that has no room ends in an ellipsis.
test "whatever is pressed, every page can be drawn and nothing is cut off" {
  set_time_limit(480s)
  (sea, size) = each((2, (80, 24)), (3, (80, 24)), (4, (81, 25)), (5, (132, 43)), (6, (250, 70)))
  var player = Player { app: App.new(sea), session: ui.Session.new(size) }, rng = random.new(sea)
  keys = "{up} {down} {down} {left} {right} \r \r \r \t \x1b 1 1 1 1 2 3 4 5 6 m m b s a r"
  var endings = 0
  for _ in 0..600 {
    screen = player.press(rng.choice(keys.split(' ').list()) else panic("there are keys"))
    expect not screen.contains("…")
    if player.app.page is :truth { endings += 1 }
  }

  expect endings > 0
}

test "no key or click that a page listens for shows the truth early, as the terminal is resized" {
  set_time_limit(480s)
  sea = each(11..=13)
  var player = Player.new(sea: sea), rng = random.new(sea), endings = 0
  for step in 0..1000 {
    if step % 20 == 0 {
      player.session.resize((rng.between(80, 140), rng.between(24, 50)))
    }

    events = player.session.active_events().filter(event => event is not :key(:char('q' | 'n'), _))
    player.session.send_event(rng.choice(events) else panic("a page listens for something"))
    var screen = player.screen()
    if step % 15 == 0 { screen = player.press("1\r") }
    expect not screen.contains("…")
    if player.app.game.fishery.is_over() {
      endings += 1
    } else {
      expect ["truly", "Swimming", "Final stock"].all(words => not screen.contains(words))
    }
  }

  expect endings > 0
}

test "the bars for ages are the latest sample's, over the years in which its fish hatched" {
  var player = Player.new(each((80, 24), (132, 43)))
  _ = player.press(modest_quota)
  for year in 1961..1967 {
    screen = player.press("a")
    ages = player.app.game.fishery.logbook.spring.ages else panic("the ages were read")
    lines = screen.lines()
    foot = lines.find_where(line => line.starts_with("│ Age ")) else panic("there's no chart")
    columns = List.filled_by(10, at => 15 + 6 * at)
    expect columns.map(column => lines[foot].char_list()[column]) == "1234567890".char_list()
    expect_in_proportion(
      columns.map(column => bar_height(lines[2..foot], column)),
      ages.map(count => Int(count)),
    )
    expect has_line(screen, "Hatched {List.filled_by(10, at => "{year - 2 - at}").join(" ")}")
    _ = player.press("1\r")
  }
}

// Scrolls up through a page, and returns the words of each row that starts with a year.
fn Player.read_rows(edit self, page_key: Str) -> Map<Int, List<Text>> {
  var rows = Map<Int, List<Text>>()
  for step in 0..30 {
    for line in @press(if step == 0 { page_key } else { up }).lines() {
      words = line.replace("│", " ").replace("┃", " ").words().map(word => "{word}")
      if words.first()?.to_int() is some(year) and year >= 1900 { rows[year] = words }
    }
  }

  rows
}

// Copies the logbook out by hand, from its page and from the ages'.
fn Player.read_logbook(edit self) -> Logbook {
  rows = @read_rows("2")
  samples = @read_rows("3")
  var past = List<Year>()
  loop {
    year = 1957 + past.size
    row = rows.get(year) else panic("{year} isn't on the page")
    spring = Spring {
      year,
      weather: Weather.from_name(row[1]) else panic("{row[1]} isn't weather"),
      price: figure(row[2]),
      trawl_survey: figure(row[3]),
      sonar_survey: if row[4] == "-" { none } else { figure(row[4]) },
      ages: samples.get(year - 1).map(sample => read_ages(sample[1..])),
    }

    if row.size == 5 { return Logbook { past, spring } }
    season = Season {
      quota: figure(row[5]),
      landed: figure(row[6]),
      tonnes_a_day: figure(row[7]),
      boats: figure(row[8]),
      boats_lost: if row.size > 9 { figure(row[9]) } else { 0 },
    }

    past.push(Year { spring, season })
  }
}

fn read_ages(words: [Text]) -> Ages {
  var ages: Ages = [0; 10]
  for at, word in words { ages[at] = figure(word) }
  ages
}

// This fails if the logbook gains a field that no page shows, since the scientist could read that.
test "the whole logbook can be copied from the smallest screen, in the term's last spring" {
  var player = Player.new(sea: each(1, 4321))
  _ = player.press("{down.repeat(9)}\r\r{up.repeat(3)}" + "a1s\r".repeat(22) + "a1")
  book = copy player.app.game.fishery.logbook
  expect book.spring.year == 1985 and book.past.any(year => year.season.boats_lost > 0)
  expect player.read_logbook() == book
}

test "a huge survey can still be read in the logbook" {
  var player = Player.new(sea: 31_157)
  _ = player.press(down.repeat(7) + "++" + "\r".repeat(5))
  expect has_line(player.press("2"), "1966 stormy 172 19,211,506 -")
}

test "the heading has room for five pages, the largest sea and the year" {
  var player = Player.new(sea: 999_999)
  _ = player.press("m\r".repeat(9))
  for key in ["1", "2", "3", "4", "5"] {
    screen = player.press(key)
    expect has_line(
      screen,
      "1 Desk 2 Logbook 3 Ages 4 Handbook 5 Outlook Sea 999999 · 1970 (10 of 25)",
    )
    expect not screen.contains("…")
  }
}

test "n asks before it forgets my attempts at a sea" {
  set_time_limit(120s)
  var player = Player.new(sea: 5)
  _ = player.press(up.repeat(7) + "\r".repeat(25))
  ending = player.press("r" + up.repeat(7) + down + "\r".repeat(25))
  question = player.press("n")
  expect question.contains("Your 2 attempts at sea 5 will be forgotten.")
  expect player.press("r") == question
  expect player.press("n") == ending

  compare = player.press("6")
  expect compare.contains("│ Your attempt 1 ") and compare.contains("│ Your attempt 2 ")
  expect player.press("n").contains("will be forgotten") and player.press("\x1b") == compare

  Random.below.answer_next(41)
  expect player.press("ny").contains("Sea 42 · 1961 (1 of 25)")
}

// Every key that types something, and every key or click that the screen listens for.
fn Player.inputs(self) -> List<tui.Event> {
  typed = List.filled_by(95, at => tui.Event.key(:char(Char(u8(32 + at))), :plain))
  typed + @session.active_events()
}

// Someone who has played a sea once, and is on a page of the ending or of a replay.
fn returning_player(is_replaying: Bool, page_key: Str) -> Player {
  var player = Player.new()
  player.finish_at(closure)
  _ = player.press(if is_replaying { "r{page_key}" } else { page_key })
  player
}

test "no one key or click, on any page, leaves the sea or forgets an attempt" {
  set_time_limit(120s)
  before = returning_player(each(false, true), each("1", "2", "3", "4", "5", "6"))
  for input in before.inputs() {
    var player = copy before
    player.session.send_event(input)
    _ = player.screen()
    expect player.app.game.fishery.sea == 1 and player.app.entries == before.app.entries
  }
}

test "under the question about a new sea, only y, n and Esc do anything" {
  set_time_limit(120s)
  var asked = returning_player(false, each("1", "6"))
  beneath = asked.inputs()
  question = asked.press("n")
  for input in beneath + asked.inputs() {
    if input is :key(:char('y' | 'n') | :escape, _) { continue }
    var player = copy asked
    player.session.send_event(input)
    expect player.screen() == question and not player.session.has_quit()
    expect player.app.page == asked.app.page and player.app.compared == asked.app.compared
    expect player.app.years_back == asked.app.years_back
  }
}
