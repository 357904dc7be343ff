import ./chart_reader { Chart, large_screen }
import ./player { Player, down, enter, escape, largest_quota, left, right, up }
import ./screen_reader { figure, side_panel_lines }

const row_names = ["Closure", "Break-even", "The advice", "Skippers", "Your quota"]

// The figures in each of the Outlook's rows: the quota, the landings, the stock, its range, the
// danger, the boats and the town's death.
fn outlook_rows(screen: Str) -> List<List<Text>> {
  lines = screen.lines()
  first = lines.find_where(line => line.starts_with("│ Closure")) else panic("there's no table")
  List.filled_by(5, at => {
    line = lines[first + at].strip_prefix("│ {row_names[at]} ") else panic("a row is missing")
    line.replace("│", " ").words().map(word => "{word}")
  })
}

test "the Outlook has five quotas, and a closure kills the town" {
  var player = Player.new(sea: 77)
  screen = player.open(:outlook)
  rows = outlook_rows(screen)
  expect rows.map(row => figure(row[0])) == [0, 56_000, 89_000, 94_000, 85_000]
  expect screen.contains("If each quota is held for 5 seasons, to the spring of 1966")
  expect rows[0][1] == "0" and rows[0][5..] == ["0", "100%"]
  expect side_panel_lines(screen)[3..6].map(line => figure(line[..4])) == [1958, 1959, 1960]
}

test "the Outlook shares the desk's quota and its keys, but doesn't research or fish" {
  var player = Player.new(sea: 77)
  _ = player.open(:outlook)
  for (keys, quota) in [("{up}", 95_000), ("{down}{down}{left}", 74_000), ("{right}++-", 76_000)] {
    expect figure(outlook_rows(player.press(keys))[4][0]) == quota
  }

  advised = outlook_rows(player.press("m"))
  expect advised[4] == advised[2]
  screen = player.press("b")
  expect outlook_rows(screen)[4] == outlook_rows(screen)[1]
  for key in [enter, "s", "a"] { expect player.press(key) == screen }
  desk = player.press(escape)
  expect desk.contains("Quota  56,000 t") and side_panel_lines(desk).has("Budget 150,000 kr")
  expect player.money_line() == "If it's all landed, the fleet clears 24,000 kr."
}

test "research revises the outlook at once, and looking again doesn't" {
  var player = Player.new(sea: 77)
  _ = player.open(:outlook)
  before = outlook_rows(player.press("b"))
  _ = player.open(:desk)
  _ = player.press(each("s", "a"))
  desk = player.open(:desk)
  screen = player.open(:outlook)
  after = outlook_rows(screen)
  expect after[0][2..4] != before[0][2..4] and after[4][2..4] != before[4][2..4]
  expect side_panel_lines(desk).has("Advised quota {after[2][0]} t")
  _ = player.open(:logbook)
  expect player.press(escape) == desk and player.open(:outlook) == screen
}

test "the Outlook gives no hope to a town whose fish are gone" {
  var player = Player.new(sea: 5)
  player.fish(largest_quota, seasons: 10)
  expect outlook_rows(player.open(:outlook))[4][4..] == ["100%", "0", "100%"]
  _ = player.open(:desk)
  ending = player.press(enter)
  expect ending.lines().any(line => line.contains("forecast") and line.contains(" springs of 11."))
}

test "the Outlook looks five seasons ahead, or to the end of the term, and then goes" {
  set_time_limit(120s)
  var player = Player.new(sea: 5)
  for year in 1961..=1985 {
    _ = player.press("m")
    screen = player.open(:outlook)
    rows = outlook_rows(screen)
    last = min(year + 5, 1986)
    expect screen.contains(
      "for {(last - year).with_noun("season", "seasons")}, to the spring of {last}"
    )
    if year == 1970 { expect rows[1][0] == "43,000" }
    if year == 1985 {
      expect rows[1][0] == "34,000" and rows[0][5..] == ["29", "0%"]
      expect side_panel_lines(screen)[..2] == ["Adult stock {rows[4][2]} t", "90% {rows[4][3]} t"]
    }

    // The legend has one dash, and the danger line always shows some.
    expect screen.count("╌") >= 3

    _ = player.open(:desk)
    _ = player.press(enter)
  }

  // The Ledger takes over the Outlook's digit.
  expect not player.screen().contains("Outlook") and player.press("5").contains("Swimming")
}

test "in every spring, each of the Outlook's rows has its quota's forecast" {
  set_time_limit(120s)
  var player = Player.new(sea: 4321)
  player.play_varied_term((edit at_desk) => {
    game = copy at_desk.app.game
    quotas = [
      0,
      game.break_even_quota(),
      game.scientists_quota(),
      game.skippers_quota(),
      game.quota,
    ]
    for at, row in outlook_rows(at_desk.open(:outlook)) {
      found = game.forecast(quotas[at], min(5, 1986 - game.fishery.year()))
      stock = found.stocks[found.stocks.size - 1]
      expect "{row[0]} {row[1]} t {row[2]} t {row[3]} t {row[4..].join(" ")}"
        == "{quotas[at].with_commas()} {amounts.tonnes(found.landings)} {amounts.tonnes(stock.best)} "
          + "{amounts.range(stock.low, stock.high)} {found.danger}% {found.boats} {found.town_dies}%"
    }

    _ = at_desk.open(:desk)
  })
}

test "in every spring, the Outlook charts my quota, and gives next spring and the young" {
  set_time_limit(120s)
  var player = Player.new(large_screen, 4321)
  player.play_varied_term((edit at_desk) => {
    game = copy at_desk.app.game
    year = game.fishery.year()
    stocks = [game.estimate()] + game.forecast(game.quota, min(5, 1986 - year)).stocks
    screen = at_desk.open(:outlook)
    var chart = Chart.new(screen, stocks.size, first: year, step: 1, margin: 2)
    chart.expect_level_on_top(100_000)
    chart.expect_line(stocks.map(stock => Int(stock.best)))
    chart.expect_band(stocks.map(stock => Int(stock.low)), stocks.map(stock => Int(stock.high)))

    panels = side_panel_lines(screen)
    expect panels[..3] == [
      "Adult stock {amounts.tonnes(stocks[1].best)}",
      "90% {amounts.range(stocks[1].low, stocks[1].high)}",
      "Hatched Likely 90% range",
    ]

    for at, class in game.young_classes() {
      range = "{amounts.fish(class.low)}–{amounts.fish(class.high)}"
      expect panels[3 + at] == "{year - 3 + at} {amounts.fish(class.best)} {range}"
    }

    _ = at_desk.open(:desk)
  })
}

test "a term ends the same way, whatever is looked at and tried on the Outlook" {
  set_time_limit(120s)
  var player = Player.new(sea: 5)
  player.finish_as_advised()
  ending = player.screen()
  for words in [
    "you landed 1,336,000 t, and kept 29 of 40 boats.",
    "the scientist's range in 27 springs of 30.",
    "forecast the year before in 23 springs of 25.",
    "Score 56:",
    "The scientist would have scored 58.",
  ] {
    expect ending.contains(words)
  }

  unseen = copy player.app.game
  _ = player.press("r")
  for _ in 0..25 {
    _ = player.open(:outlook)

    // This tries three other quotas before it takes the advice.
    _ = player.press("{up}b-m")
    _ = player.open(:desk)
    _ = player.press(enter)
  }

  expect player.screen() == ending
  expect player.app.game.estimates == unseen.estimates
  expect player.app.game.forecasts == unseen.forecasts
}
