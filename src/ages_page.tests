import ./chart_reader { bar_height, expect_in_proportion }
import ./player { Player, enter, modest_quota }
import ./screen_reader { has_line }

test "a has the ages read and shows them, and a second look is free" {
  var player = Player.new()
  expect player.open(:ages).contains("No ages have been read")
  _ = player.open(:desk)
  expect player.press("a").contains("Ages of 60 fish landed in 1960")
  _ = player.open(:desk)
  expect player.press("a").contains("Ages of 60") and player.app.game.fishery.budget == 120_000
}

test "the bars for ages are the latest sample's, over the years in which its fish hatched" {
  var player = Player.new(each((80, 24), (132, 43)))
  player.set_quota(modest_quota)
  for year in 1961..1967 {
    screen = player.press("a")
    ages = player.app.game.fishery.logbook.spring.ages else panic("the ages were read")
    lines = screen.lines()
    foot = lines.find_where(line => line.starts_with("│ Age ")) else panic("there's no chart")
    columns = List.filled_by(10, at => 15 + 6 * at)
    expect columns.map(column => lines[foot].char_list()[column]) == "1234567890".char_list()
    expect_in_proportion(
      columns.map(column => bar_height(lines[2..foot], column)),
      ages.map(count => Int(count)),
    )
    expect has_line(screen, "Hatched {List.filled_by(10, at => "{year - 2 - at}").join(" ")}")
    _ = player.open(:desk)
    _ = player.press(enter)
  }
}
