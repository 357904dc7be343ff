import random
import ./chart_reader { Chart, large_screen }
import ./fishery { Fishery }
import ./player { Player, closure, down, enter, largest_quota, modest_quota, shift_tab }
import ./score_model { handbook_score, own_landings, true_stock }
import ./screen_reader { has_line }

fn comparison_row(name: Str, fishery: Fishery) -> Text {
  truths = true_stock(fishery)
  "{name} {truths.size - 5} {amounts.tonnes(own_landings(fishery))} {fishery.town().boats} "
    + "{amounts.tonnes(truths[truths.size - 1])} {handbook_score(fishery)}"
}

// Whether Compare's table has this manager's row in view.
fn has_row(screen: Str, name: Str) -> Bool { screen.contains("│ {name}  ") }

test "attempts at one sea are compared with each other and with the advisers" {
  var player = Player.new()
  player.finish_at(modest_quota)
  _ = player.press("r")
  player.fish(closure, seasons: 4)
  screen = player.open(:compare)
  expect screen.contains("The scientist") and screen.contains("The skippers")
  expect screen.lines().any(line => line.contains("Your attempt 1") and line.contains("875,000 t"))
  expect screen.contains("⠶ Your attempt 2   ● The scientist")
  expect player.press(down.repeat(3)).contains("⠶ Your attempt 2   ● Your attempt 1")
}

test "each adviser's term is one that a player could have had on the same sea" {
  set_time_limit(120s)
  var player = Player.new(large_screen, each(1, 4321))
  while not player.app.game.fishery.is_over() {
    year = player.app.game.fishery.year()
    if year % 2 == 0 { _ = player.press("s") }
    if year % 3 == 0 { player.buy_ages() }
    _ = player.press("m{enter}")
  }

  heeding = copy player.app.game.fishery
  _ = player.press("r")
  while not player.app.game.fishery.is_over() {
    player.app.game.quota = advice.skippers_quota(player.app.game.last_season())
    _ = player.press(enter)
  }

  greedy = copy player.app.game.fishery
  expect player.screen().contains("The scientist would have scored {handbook_score(heeding)}.")
  Chart.new(player.screen(), true_stock(greedy).size).expect_line(true_stock(greedy))

  var screen = player.open(:compare)
  for (name, fishery) in [
    ("The scientist", heeding),
    ("The skippers", greedy),
    ("Your attempt 2", greedy),
    ("Your attempt 1", heeding),
  ] {
    expect has_line(screen, comparison_row(name, fishery))
    chart = Chart.new(screen, max(true_stock(fishery).size, true_stock(greedy).size))
    chart.expect_line(true_stock(greedy))
    chart.expect_marks('●', true_stock(fishery).map(tonnes => some(tonnes)))
    screen = player.press(down)
  }
}

test "Compare opens with the attempt that I've just played in view, and any row can be chosen" {
  set_time_limit(300s)
  var player = Player.new(sea: 5)
  var names = Set.of(["The scientist", "The skippers"].map(name => "{name}"))
  for number in 1..=7 {
    if number > 1 { _ = player.press("r") }
    player.finish_at(largest_quota - 10_000 * (number - 1))
    screen = player.open(:compare)
    expect has_row(screen, "Your attempt {number}")
    row = comparison_row("Your attempt {number}", player.app.game.fishery)
    expect has_line(screen.replace("┃", " "), row)
    expect has_line(screen, "⠶ Your attempt {number} ● The scientist")
    names.add("Your attempt {number}")
  }

  var chosen = Set<Text>()
  for step in 0..9 {
    screen = player.press(if step == 0 { "" } else { down })
    for name in names {
      if has_line(screen, "⠶ Your attempt 7 ● {name}") and has_row(screen, name) {
        chosen.add(name)
      }
    }
  }

  expect chosen == names
}

test "the latest attempt is in view however many there are, whichever row was chosen before" {
  set_time_limit(300s)
  var player = Player.new(each((80, 24), (132, 43))), rng = random.new(1)
  for number in 1..=20 {
    player.finish_at(closure)
    screen = if number % 2 == 0 { player.open(:compare) } else { player.press(shift_tab) }
    expect has_row(screen, "Your attempt {number}") and has_row(screen, "The scientist")
    expect has_line(screen, "⠶ Your attempt {number} ● The scientist")
    _ = player.press(down.repeat(rng.below(number + 2)))
    _ = player.press("r")
  }
}
