import ./world { Quota }

fn at_fixed_quota(sea: Sea, quota: Quota) -> Attempt {
  var fishery = Fishery.new(sea)
  loop {
    if Attempt.of(fishery) is some(attempt) { return attempt }
    fishery.advance(quota)
  }
}

fn average_score(play: fn(Sea) -> Attempt) -> Int {
  List.filled_by(20, at => play(at + 1).score.total()).sum() / 20
}

test "only the player's own seasons are counted" {
  attempt = at_fixed_quota(1, 30_000)
  expect attempt.seasons == 25 and attempt.landed == 750_000
}

test "closing the fishery kills the town, and scores nothing" (sea: Sea) {
  attempt = at_fixed_quota(sea, 0)
  expect not attempt.town.is_alive() and attempt.score.total() == 0
}

test "the skippers empty the sea" {
  attempt = as_advised(each(1..=8), :skippers)
  expect attempt.final_adults() < 20_000 and attempt.score.total() < 25
}

test "heeding the evidence beats any fixed quota" {
  set_time_limit(480s)
  advised = average_score(sea => as_advised(sea, :scientist))
  for quota in 10_000..=100_000 by 10_000 {
    expect average_score(sea => at_fixed_quota(sea, quota)) < advised
  }
}

test "the player inherits a falling stock and, mostly, catch rates at their highest" {
  var falling = 0, records = 0
  for sea in 1..=200 {
    adults = at_fixed_quota(sea, 0).adults
    if adults[4] < adults[1] { falling += 1 }
    rates = Fishery.new(sea).logbook.past.map(year => year.season.tonnes_a_day)
    if rates.last() == rates.max() { records += 1 }
  }

  expect falling >= 195 and records >= 160
}
