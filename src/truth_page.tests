import ./chart_reader { Chart, large_screen }
import ./player { Player, closure, enter, largest_quota, left, modest_quota, opening_quota, right }
import ./score_model { handbook_marks, true_stock }
import ./screen_reader { figure, has_line }
import ./sea { Sea }
import ./world { Quota }

// A way to play a whole term.
type Policy = varied | advised | held(Quota)

fn Player.finish_by(edit self, policy: Policy) {
  match policy {
    :varied => @play_varied_term((edit _) => {})
    :advised => @finish_as_advised()
    :held(quota) => @finish_at(quota)
  }
}

// Steps back through the ending, and returns where each year says that the truth was, from 1957 on.
fn Player.read_places(edit self) -> List<Text> {
  var places = List<Text>()
  for year in reverse 1957..=@app.game.fishery.year() {
    screen = @screen()
    said = ["inside", "under", "over"].filter(place => {
      screen.contains("In {year} the truth was {place} the range")
    })

    expect said.size == 1 and not screen.contains("…")
    places.insert(0, said[0])
    _ = @press(left)
  }

  places
}

test "the ending sets each year's truth beside the estimate that the desk showed then" {
  var player = Player.new(), shown = List<Text>()
  player.set_quota(modest_quota)
  for _ in 0..25 {
    screen = player.press("s")
    shown.push(amounts.tonnes(player.app.game.estimate().best))
    expect screen.contains("{shown[shown.size - 1]} │")
    _ = player.press(enter)
  }

  expect player.screen().contains("In 25 seasons you landed 875,000 t")
  truth = player.app.game.fishery.truth() else panic("the term is over")
  for at, estimate in reverse shown {
    adults = amounts.tonnes(truth.adults[at + 4])
    expect player.press(left).contains("{1961 + at}: truly {adults}, estimated at {estimate}")
  }

  // The cursor stops at either end.
  expect player.press(left.repeat(9)).contains("1957: truly")
  expect player.press(right.repeat(40)).contains("1986: truly")
}

test "the ending draws the true stock over the estimates, and its figures agree" {
  set_time_limit(120s)
  (sea, policy) =
    each((1, Policy.varied), (4321, Policy.held(largest_quota)), (999_999, Policy.held(closure)))
  var player = Player.new(large_screen, sea), hits = 0
  player.finish_by(policy)
  screen = player.screen()
  fishery = copy player.app.game.fishery
  (truths, estimates) = (true_stock(fishery), scientist.estimates(fishery.logbook))
  chart = Chart.new(screen, truths.size)
  chart.expect_line(truths)
  chart.expect_marks('o', estimates.map(estimate => some(Int(estimate.best))))
  chart.expect_band(
    estimates.map(estimate => Int(estimate.low)),
    estimates.map(estimate => Int(estimate.high)),
  )

  for at, estimate in reverse estimates {
    expect player.screen().contains(
      "{1957 + at}: truly {amounts.tonnes(truths[at])}, estimated at "
        + "{amounts.tonnes(estimate.best)} ({amounts.range(estimate.low, estimate.high)})"
    )
    if estimate.low <= truths[at] <= estimate.high { hits += 1 }
    _ = player.press(left)
  }

  expect screen.contains("range in {hits} springs of {truths.size}.")
  (sea_mark, town_mark) = handbook_marks(fishery)
  expect screen.contains("Score {sea_mark * town_mark / 100}: sea {sea_mark}% × town {town_mark}%.")
}

test "a town that dies in the term's last season is scored as dead" {
  var player = Player.new(sea: 7)
  player.finish_at(opening_quota)
  for words in [
    "The herring are gone. The cannery has closed, and the town with it.",
    "In 25 seasons you landed 1,635,000 t, and kept 9 of 40 boats.",
    "Score 14: sea 29% × town 50%. The scientist would have scored 68.",
  ] {
    expect has_line(player.screen(), words)
  }
}

test "the ending says how the herring and a living town have fared" {
  (quota, words, boats, total) = each(
    (45_000, "The herring are holding on. The town is smaller, but alive.", 34, 74),
    (20_000, "The sea is full of herring. The town is a shadow of what it was.", 15, 34),
  )
  var player = Player.new(sea: 5)
  player.finish_at(quota)
  ending = player.screen()
  expect has_line(ending, words)
  expect ending.contains("kept {boats} of 40 boats.") and ending.contains("Score {total}:")
}

test "the ending's count can be checked by stepping through the years" {
  set_time_limit(120s)
  (sea, policy) = each((3, Policy.held(largest_quota)), (864_229, Policy.advised))
  var player = Player.new(sea: sea)
  player.finish_by(policy)
  ending = player.screen()
  places = player.read_places()
  inside = places.count(place => place == "inside")
  expect ending.contains("the scientist's range in {inside} springs of {places.size}.")
  if sea == 3 { expect places.size == 17 and inside < 17 }
}

test "each year says where the unrounded truth lay, and those inside are as many as the count" (
  sea: Sea,
  quota: Quota,
) {
  set_time_limit(300s)
  var player = Player.new(sea: sea)

  // The arrows can't reach a quota that isn't in whole thousands.
  player.app.game.quota = quota
  ending = player.press(enter.repeat(25))
  truths = true_stock(player.app.game.fishery)
  places = player.read_places()
  for at, estimate in scientist.estimates(player.app.game.fishery.logbook) {
    expect (places[at] == "under") == (truths[at] < estimate.low)
    expect (places[at] == "over") == (truths[at] > estimate.high)
  }

  inside = places.count(place => place == "inside")
  expect ending.contains("the scientist's range in {inside} springs of {places.size}.")
}

test "the ending counts the springs that were inside the range for the quota that was set" {
  set_time_limit(120s)
  var player = Player.new(sea: each(1, 4321, 999_999)), seen = Map<Int, Estimate>()

  // The second look at a spring comes after its research and its quota, and replaces the first.
  player.play_varied_term((edit at_desk) => {
    game = at_desk.app.game
    seen[game.fishery.year() + 1] = game.forecast(game.quota, game.seasons_ahead()).stocks[0]
  })

  truths = true_stock(player.app.game.fishery)
  hits = seen.count((year, range) => range.low <= truths[year - 1957] <= range.high)
  expect player.app.game.forecasts == seen.values()
  expect has_line(
    player.screen(),
    "It was inside the range forecast the year before in {hits} springs of {seen.size}.",
  )
}

test "a year's figures fit the ending, even if all four are over a million" {
  set_time_limit(120s)
  var player = Player.new(sea: 379), huge = 0
  player.finish_at(30_000)
  truths = true_stock(player.app.game.fishery)
  for at, estimate in reverse copy player.app.game.estimates {
    expect has_line(
      player.screen(),
      "┊ {1957 + at}: truly {amounts.tonnes(truths[at])}, estimated at "
        + "{amounts.tonnes(estimate.best)} ({amounts.range(estimate.low, estimate.high)})",
    )
    if min(truths[at], estimate.low) > 1_000_000 { huge += 1 }
    _ = player.press(left)
  }

  expect huge > 0
}

test "with a few hundred tonnes left, the ending still shows the scientist's doubt" {
  var player = Player.new(sea: 126)
  player.finish_at(opening_quota)
  line = player.screen().lines().first_where(line => line.contains("1971: truly"))
  range = (line else panic("the term ends in 1971")).cut('(').1 else panic("there's a range")
  ends = range.cut(' ').0.split_text("–").map(end => figure(end))
  expect ends[0] < ends[1] < 1000
}

test "a term in which the fish only just run out ends with its landings, score and true stock" {
  var player = Player.new(sea: 7236)
  player.finish_at(opening_quota)
  ending = player.screen()
  expect ending.contains("In 20 seasons you landed 1,234,000 t, and kept 9 of 40 boats.")
  expect ending.contains("Score 9:")
  expect player.press(left.repeat(7)).contains("1974: truly 44,000 t")
}
