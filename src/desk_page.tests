// The desk's keys, its figures and chart, the money line and the two widths, in that order.
import ./chart_reader { Chart, large_screen }
import ./logbook { Logbook }
import ./player {
  Player, closure, down, enter, escape, largest_quota, left, opening_quota, right, up,
}
import ./scientist
import ./screen_reader { figure, has_line, side_panel_lines }
import ./sonar

fn screen_after(keys: Str) -> Text {
  var player = Player.new()
  player.press(keys)
}

// What the desk should say that a survey is worth, from the logbook alone.
fn sonar_lines(book: Logbook) -> List<Text> {
  if book.spring.sonar_survey is not none { return [] }
  known = scientist.assess(book)
  found = sonar.widths(known.estimates[book.past.size], known.guesses, book.spring.weather)
  ["Range {found.now.with_commas()} t wide", "With sonar ~{amounts.tonnes(found.with_sonar)}"]
}

// The handbook's rules for the town's money, in the desk's words.
fn handbook_fate(fishery: Fishery, landed: Int) -> Text {
  (town, price) = (fishery.town(), fishery.logbook.spring.price)
  profit = landed * price - max(landed - 60_000, 0) * price / 2 - town.boats * 250_000
  if profit >= 0 { return "clears {amounts.millions(profit)} kr" }
  loses = "loses {amounts.millions(-profit)} kr"
  lost = (-profit - town.savings).ceil_div(750_000)
  if lost <= 0 { return "{loses}, out of its savings" }
  if town.boats - lost < 12 { return "{loses}, and the town dies" }
  "{loses} and {lost.with_noun("boat", "boats")}, for good"
}

// The range's width and the width with sonar, if the desk shows them.
fn shown_widths(screen: Str) -> (Int, Int)? {
  panels = side_panel_lines(screen)
  now = panels.filter(line => line.starts_with("Range "))
  after = panels.filter(line => line.starts_with("With sonar "))
  expect now.size == after.size
  if now.is_empty() { return none }
  (
    figure(now[0].trim_prefix("Range ").trim_suffix(" t wide")),
    figure(after[0].trim_prefix("With sonar ~").trim_suffix(" t")),
  )
}

// The player's own sum: the top of the desk's range less its bottom.
fn width_by_hand(screen: Str) -> Int {
  ends = side_panel_lines(screen)[1].words().list()[1].split_text("–").map(end => figure(end))
  ends[1] - ends[0]
}

// The keys

test "arrows, + and - move the quota, and m matches the advice" {
  expect screen_after("{down}{down}{up}{left}{left}{right}").contains("Quota  74,000 t")
  expect screen_after("++-").contains("Quota  86,000 t")
  var player = Player.new()
  _ = player.press("m")
  expect player.app.game.quota == player.app.game.scientists_quota()
}

test "the arrows stop at a closure and at the largest quota" {
  expect screen_after(down.repeat(15)).contains("Quota       0 t")
  expect screen_after(up.repeat(15)).contains("Quota 150,000 t")
}

test "b sets the quota to break-even" {
  var player = Player.new(sea: 77)
  screen = player.press("b")
  expect screen.contains("Quota  56,000 t")
  expect screen.contains("If it's all landed, the fleet clears 24,000 kr.")
  expect has_line(
    screen,
    "←→↑↓ quota m advice b break-even s sonar a ages Enter fish ? help q quit",
  )
  expect player.press("-").contains("the fleet loses")
}

test "s buys a sonar survey once, and says why not twice" {
  var player = Player.new()
  expect player.press("s").contains("Sonar: ")
  expect player.press("s").contains("already been done")
    and player.app.game.fishery.budget == 70_000
  expect not player.press("+").contains("already been done")
}

test "a says so at the desk if there are no fish to read" {
  var player = Player.new()
  player.fish(closure, seasons: 1)
  expect player.press("a").contains("there are no ages to read")
}

test "Enter fishes the year" {
  expect screen_after(enter + enter).contains("1963 (3 of 25)")
}

// The figures and the chart

test "the desk shows the year, the advice and the reports" {
  screen = screen_after("")
  expect screen.contains("Sea 1 · 1961 (1 of 25)") and screen.contains("Quota  85,000 t")
  expect screen.contains("Advised quota") and screen.contains("never seen so many herring")
}

test "the figures beside the chart come under three headings" {
  lines = screen_after("").lines()
  for (heading, first) in [
    ("Scientist", "Adult stock"),
    ("Research", "Budget"),
    ("Harbor", "Boats"),
  ] {
    at = lines.find_where(line => line.contains(" {heading} ──")) else panic("it's missing")
    expect lines[at + 1].contains("│ {first} ")
  }
}

test "a tall terminal shows the quay emptying" {
  var player = Player.new((80, 30))
  expect player.screen().count("◢") == 40
  player.fish(closure, seasons: 2)
  expect player.screen().count("◢") == 26
}

test "in every spring, the desk gives the figures that follow from the logbook" {
  set_time_limit(120s)
  var player = Player.new(sea: each(1, 4321, 999_999))
  player.play_varied_term((edit at_desk) => {
    screen = at_desk.screen()
    fishery = at_desk.app.game.fishery
    book = fishery.logbook
    estimate = scientist.estimates(book).last() else panic("there's a spring")
    panels = side_panel_lines(screen)
    expect panels[..4] == [
      "Adult stock {amounts.tonnes(estimate.best)}",
      "90% {amounts.range(estimate.low, estimate.high)}",
      "Advised quota {advice.scientists_quota(estimate).with_commas()} t",
      "Budget {fishery.budget.with_commas()} kr",
    ]

    last = book.last_season() else panic("there's a season")
    ages_offer = if last.landed == 0 { "no fish" } else { "30,000 kr" }
    expect panels[4..6] == [
      "Sonar survey {if book.spring.sonar_survey is none { "80,000 kr" } else { "done" }}",
      "Age reading {if book.spring.ages is none { ages_offer } else { "done" }}",
    ]

    expect panels[6..panels.size - 3] == sonar_lines(book)
    expect panels[panels.size - 3..] == [
      "Boats {last.boats - last.boats_lost} of 40",
      "Savings {amounts.millions(fishery.town().savings)} kr",
      "Price {book.spring.price} kr/t",
    ]

    expect has_line(screen, "Skippers “{reports.from_skippers(book)}”")
    expect has_line(screen, "Survey {reports.from_survey_boat(book)}")
    expect has_line(screen, "Lab {reports.from_laboratory(book.spring)}")
    expect has_line(screen, "Town {reports.from_harbor(last)}")
    wanted = advice.skippers_quota(last).with_commas()
    expect screen.contains("Landed {amounts.tonnes(last.landed)}; skippers want {wanted} t")
  })
}

test "the survey boat says how the trawl compares with the year before" {
  var player = Player.new(sea: 7)
  for (year, words) in [
    (1961, "379,000 t, far less than before"),
    (1962, "193,000 t, less than before"),
    (1963, "194,000 t, much as before"),
    (1964, "270,000 t, more than before"),
    (1967, "250,000 t, far more than before"),
  ] {
    player.fish(opening_quota, seasons: year - player.app.game.fishery.year())
    expect player.screen().contains("the trawl says {words}.")
  }
}

test "the town names the boat that it has lost, and then tells of its streets" {
  var player = Player.new(sea: 5)
  player.fish(30_000, seasons: 7)
  in_1968 = player.screen()
  expect has_line(in_1968, "Town The Venture has been sold south, and won't be back.")
  in_1969 = player.press(enter)
  expect has_line(in_1969, "Town The chandler has shut. Young people take the bus to the city.")
  for screen in [in_1968, in_1969] { expect side_panel_lines(screen).has("Boats 25 of 40") }
}

test "the chart marks each sonar survey" {
  // The legend has one too.
  expect screen_after("").count("◆") == 1 and screen_after("s{enter}s").count("◆") == 3
}

test "in every spring, the desk's chart draws the estimates, ranges, surveys and catches" {
  set_time_limit(120s)
  var player = Player.new(large_screen, each(1, 4321))
  player.play_varied_term((edit at_desk) => {
    book = copy at_desk.app.game.fishery.logbook
    estimates = scientist.estimates(book)
    chart = Chart.new(at_desk.screen(), max(estimates.size + 1, 12))
    chart.expect_line(estimates.map(estimate => Int(estimate.best)))
    chart.expect_band(
      estimates.map(estimate => Int(estimate.low)),
      estimates.map(estimate => Int(estimate.high)),
    )
    chart.expect_marks('×', book.springs().map(spring => some(Int(spring.trawl_survey))))
    chart.expect_marks(
      '◆',
      book.springs().map(spring => spring.sonar_survey.map(reading => Int(reading))),
    )
    screen = at_desk.screen()
    chart.expect_bars(screen, "catch", book.past.map(year => Int(year.season.landed)))
    chart.expect_bars(screen, "t/day", book.past.map(year => year.season.tonnes_a_day))
  })
}

// The money line

test "the desk warns of what a cut would cost the town, and is right" {
  var player = Player.new()
  expect player.screen().contains("the fleet clears")
  player.set_quota(25_000)
  expect player.screen().contains("out of its savings")
  player.fish(closure, seasons: 1)
  expect player.screen().contains("and 14 boats, for good")
  expect player.press(enter).contains("26 of 40")
  expect player.press(enter).contains("and the town dies")
}

test "a small loss that costs a boat isn't shown as no loss" {
  var player = Player.new(sea: 20)
  player.fish(closure, seasons: 1)
  player.set_quota(46_000)
  expect player.money_line()
    == "If it's all landed, the fleet loses 18,000 kr and 1 boat, for good."
}

test "the desk doesn't promise money from fish that aren't there" {
  var player = Player.new(sea: 5)
  player.fish(largest_quota, seasons: 10)
  screen = player.screen()
  expect side_panel_lines(screen).has("Adult stock 740 t") and screen.contains("13 of 40")
  likely = figure(player.money_line().words().list()[3])
  expect likely < 5000 and not screen.contains("clears 16.5M kr")
  expect player.money_line()
    .starts_with("Likely landings are {likely.with_commas()} t: the fleet loses")
  expect player.money_line().ends_with(", and the town dies.")
}

test "the money line goes by the likely landings just when they're written as under the quota" {
  set_time_limit(120s)
  var player = Player.new(sea: each(5, 77, 4321)), short = 0, whole = 0
  while not player.app.game.fishery.is_over() {
    // About here, the fleet or the fish stop being enough.
    most = min(player.app.game.forecast(150_000, 1).landings, 149_000) / 1000 * 1000
    for quota in [0, 50_000, most, most + 1000, 150_000] {
      player.app.game.quota = quota
      written = amounts.tonnes(player.app.game.forecast(quota, 5).landings)
      likely = figure(written.trim_suffix(" t"))
      fate = handbook_fate(player.app.game.fishery, likely)
      if likely < quota {
        expect player.money_line() == "Likely landings are {written}: the fleet {fate}."
        short += 1
      } else {
        expect player.money_line() == "If it's all landed, the fleet {fate}."
        whole += 1
      }
    }

    _ = player.press(enter)
  }

  expect short >= 10 and whole >= 10
}

// The two widths

test "the desk says how wide the range is, and how wide sonar would leave it in that weather" {
  (sea, weather, width, least, most) = each(
    (7, "calm", 354_000, 120_000, 160_000),
    (17, "windy", 436_000, 185_000, 245_000),
    (18, "stormy", 268_000, 130_000, 175_000),
  )
  var player = Player.new(sea: sea)
  screen = player.screen()
  expect screen.contains("In {weather} weather") and width_by_hand(screen) == width
  expect shown_widths(screen) is some((now, after)) and now == width and least <= after <= most
}

test "the widths go with the survey, and are back next spring even if it can't be paid for" {
  var player = Player.new(sea: 7)
  opening = player.screen()
  expect side_panel_lines(opening).has("90% 312,000–666,000 t")
  _ = player.press("{up}b")
  _ = player.open(:outlook)
  looked = player.press(escape)
  expect shown_widths(looked) is not none and shown_widths(looked) == shown_widths(opening)
  expect side_panel_lines(looked).has("Budget 150,000 kr")

  surveyed = player.press("s")
  expect side_panel_lines(surveyed).has("90% 375,000–511,000 t")
  expect side_panel_lines(surveyed).has("Budget 70,000 kr") and shown_widths(surveyed) is none
  expect surveyed.lines()[12].contains("Boats") and opening.lines()[12].contains("Boats")

  player.buy_ages()
  expect shown_widths(player.screen()) is none
  next_spring = player.press(enter)
  expect next_spring.contains("1962 (2 of 25)")
  before = shown_widths(next_spring) else panic("the widths are back")

  // The ages raise both ends of this range by 9,000 t, so it stays as wide.
  player.buy_ages()
  revised = player.screen()
  expect side_panel_lines(next_spring).has("90% 251,000–392,000 t")
  expect side_panel_lines(revised).has("90% 260,000–401,000 t")
  after = shown_widths(revised) else panic("the widths don't depend on the budget")
  expect after.0 == width_by_hand(revised) and after.1 != before.1
  expect side_panel_lines(revised).has("Budget 60,000 kr")

  refused = player.press("s")
  expect refused.contains("The research budget can't cover that. It grows each spring.")
  expect side_panel_lines(refused) == side_panel_lines(revised)
}

test "an age reading revises both widths at once" {
  var player = Player.new(sea: 7)
  before = shown_widths(player.screen()) else panic("no survey was bought")
  player.buy_ages()
  screen = player.screen()
  expect shown_widths(screen) is some((now, after))
    and now == width_by_hand(screen)
    and now != before.0
    and after != before.1
}

test "the widths can be checked by hand all through a collapse, and nothing is cut short" {
  set_time_limit(120s)
  var player = Player.new(sea: 5)
  player.set_quota(largest_quota)
  for year in 1961..=1971 {
    screen = player.screen()
    (now, after) = shown_widths(screen) else panic("no survey was bought")
    expect now == width_by_hand(screen) and after <= now and after == amounts.rounded(after)
    expect not screen.contains("…")
    if year == 1971 {
      expect side_panel_lines(screen).has("90% 660–890 t") and now == 230
    }

    _ = player.press(enter)
  }

  expect player.app.game.fishery.is_over()
}

test "the widths of a huge range fit the desk" {
  var player = Player.new(sea: 680)
  player.fish(30_000, seasons: 21)
  screen = player.screen()
  expect shown_widths(screen) is some((now, _)) and now == width_by_hand(screen) and now > 1_000_000
  expect not screen.contains("…")
}

test "with a few hundred tonnes left, the desk still shows the scientist's doubt" {
  set_time_limit(120s)
  var player = Player.new(sea: 666)
  player.fish(closure, seasons: 3)
  player.fish(6000, seasons: 1)
  _ = player.press("b{enter}")
  player.fish(largest_quota, seasons: 13)
  screen = player.screen()
  expect screen.contains("1979 (19 of 25)") and player.app.game.estimate().high < 1000
  expect shown_widths(screen) is some((now, after)) and now == width_by_hand(screen) and after > 0
  surveyed = player.press("s")
  expect surveyed.contains("Sonar: ") and width_by_hand(surveyed) > 0
}
