import ./biology { Tonnes }
import ./app { Page }
import ./logbook { Ages, Year }
import ./player { Player, closure, enter, up }
import ./screen_reader { figure, has_line }
import ./sea { Price }
import ./weather { Weather }

// Scrolls up through a page, and returns the words of each row that starts with a year.
fn Player.read_rows(edit self, page: Page) -> Map<Int, List<Text>> {
  var rows = Map<Int, List<Text>>()
  for step in 0..30 {
    screen = if step == 0 { @open(page) } else { @press(up) }
    for line in screen.lines() {
      words = line.replace("│", " ").replace("┃", " ").words().map(word => "{word}")
      if words.first()?.to_int() is some(year) and year >= 1900 { rows[year] = words }
    }
  }

  rows
}

// Copies the logbook out by hand, from its page and from the ages'.
fn Player.read_logbook(edit self) -> Logbook {
  rows = @read_rows(:logbook)
  samples = @read_rows(:ages)
  var past = List<Year>()
  loop {
    year = 1957 + past.size
    row = rows.get(year) else panic("{year} isn't on the page")
    spring = Spring {
      year,
      weather: Weather.from_name(row[1]) else panic("{row[1]} isn't weather"),
      price: figure(row[2]),
      trawl_survey: figure(row[3]),
      sonar_survey: if row[4] == "-" { none } else { figure(row[4]) },
      ages: samples.get(year - 1).map(sample => read_ages(sample[1..])),
    }

    if row.size == 5 { return Logbook { past, spring } }
    season = Season {
      quota: figure(row[5]),
      landed: figure(row[6]),
      tonnes_a_day: figure(row[7]),
      boats: figure(row[8]),
      boats_lost: if row.size > 9 { figure(row[9]) } else { 0 },
    }

    past.push(Year { spring, season })
  }
}

fn read_ages(words: [Text]) -> Ages {
  var ages: Ages = [0; 10]
  for at, word in words { ages[at] = figure(word) }
  ages
}

// The logbook is long enough to have a scroll bar, and the season's figures are at their widest.
test "any readings stand apart and whole on the narrowest screen" (
  weather: Weather,
  price: Price,
  trawl_survey: Tonnes,
  sonar_survey: Tonnes,
) {
  spring = Spring { year: 1985, weather, price, trawl_survey, sonar_survey }
  season = Season { quota: 150_000, landed: 149_999, tonnes_a_day: 100, boats: 40, boats_lost: 14 }
  logbook = Logbook { past: List.filled(29, Year { spring, season }), spring }
  var session = ui.Session.new((80, 22))
  screen = session.render((edit provider) => with ui.View = edit provider { show(logbook) }).text()
  expect screen.lines()[2].replace("│", " ").words().list().join(" ")
    == "1985 {weather} {price} {trawl_survey.with_commas()} {sonar_survey.with_commas()} "
      + "150,000 149,999 100 40 14"
}

test "a huge survey can still be read in the logbook" {
  var player = Player.new(sea: 31_157)
  player.fish(17_000, seasons: 5)
  expect has_line(player.open(:logbook), "1966 stormy 172 19,211,506 -")
}

test "every figure that the scientist is given is on a page" {
  var player = Player.new((80, 60))
  player.set_quota(45_000)

  // Two springs have a sonar survey, and two have ages. 1961 has both.
  for (has_sonar, has_ages) in [(true, true), (false, false), (false, true), (true, false)] {
    if has_sonar { _ = player.press("s") }
    if has_ages { player.buy_ages() }
    _ = player.press(enter)
  }

  logbook = copy player.app.game.fishery.logbook
  (figures, samples) = (player.open(:logbook), player.open(:ages))
  for at, spring in logbook.springs() {
    sonar = spring.sonar_survey.map(reading => reading.with_commas()) else "-"
    var words =
      "{spring.year} {spring.weather} {spring.price} {spring.trawl_survey.with_commas()} {sonar}"
    if logbook.past.get(at)?.season is some(season) {
      words.add(" {season.quota.with_commas()} {season.landed.with_commas()}")
      words.add(" {season.tonnes_a_day} {season.boats}")
    }

    expect has_line(figures, words)
    if spring.ages is some(ages) {
      expect has_line(samples, "{spring.year - 1} {ages.map(count => "{count}").join(" ")}")
    }
  }
}

// This fails if the logbook gains a field that no page shows, since the scientist could read that.
test "the whole logbook can be copied from the smallest screen, in the term's last spring" {
  var player = Player.new(sea: each(1, 4321))
  player.fish(closure, seasons: 2)
  player.set_quota(30_000)
  for _ in 1963..1985 {
    player.buy_ages()
    _ = player.press("s{enter}")
  }

  player.buy_ages()
  book = copy player.app.game.fishery.logbook
  expect book.spring.year == 1985 and book.past.any(year => year.season.boats_lost > 0)
  expect player.read_logbook() == book
}
