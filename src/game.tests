test "the quota starts at last year's, and stays within its range" {
  var game = Game.new(1)
  expect game.quota == 85_000
  game.adjust_quota(-5000)
  expect game.quota == 80_000
  game.adjust_quota(-81_000)
  expect game.quota == 0
  game.adjust_quota(151_000)
  expect game.quota == 150_000
}

test "research revises this year's estimate at once, and no earlier one" {
  var game = Game.new(1)
  before = copy game.estimates
  game.buy(each(Research.all))
  expect game.estimates[..4] == before[..4] and game.estimates[4] != before[4]
}

test "a year is fished at the quota on the desk, which carries over" {
  var game = Game.new(1)
  game.quota = 42_000
  game.advance()
  expect game.last_season().landed == 42_000 and game.quota == 42_000
  expect game.fishery.year() == 1962 and game.estimates.size == 6
}
