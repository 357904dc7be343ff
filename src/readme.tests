import ./player { Player, enter, escape }
import ./screen_reader { has_line, side_panel_lines }

test "the example in README.md runs as shown" {
  set_time_limit(120s)
  var player = Player.at_briefing(sea: 7)
  expect player.screen().contains("take office")
  expect side_panel_lines(player.press(enter))[..2]
    == ["Adult stock 455,000 t", "90% 312,000–666,000 t"]
  expect side_panel_lines(player.press("s")).has("90% 375,000–511,000 t")
  expect player.press("m").contains("Quota  87,000 t")
  expect has_line(player.press("5"), "Your quota 87,000 87,000 206,000 34,000–744,000 33% 40 0%")
  _ = player.press(escape)
  desk = player.press(enter)
  expect desk.contains("1962 (2 of 25)") and side_panel_lines(desk).has("Advised quota 60,000 t")

  ending = player.press("m{enter}".repeat(24))
  for words in [
    "The herring are holding on. The town is smaller, but alive.",
    "kept 21 of 40 boats.",
    "Score 52:",
    "The scientist would have scored 68.",
  ] {
    expect ending.contains(words)
  }

  _ = player.press("q")
  expect player.session.has_quit()
}
