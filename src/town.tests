test "what the cannery can't pack sells at half price" {
  expect sales(60_000, 200) == 12_000_000
  expect sales(70_000, 200) == 13_000_000
}

test "a full fleet breaks even on 50,000 tonnes at an ordinary price" {
  expect Town.new().after_season(50_000, 200) == Town.new()
}

test "savings carry the fleet through a lean year" {
  expect Town.new().after_season(25_000, 200) == Town { boats: 40, savings: 0 }
}

test "a loss that savings can't cover costs boats" {
  expect Town.new().after_season(24_999, 200) == Town { boats: 39, savings: 0 }
  expect Town.new().after_season(0, 200) == Town { boats: 33, savings: 0 }
}

test "good years fill the savings, but bring no boat back" {
  var town = Town.new().after_season(0, 200)
  for _ in 0..10 { town = town.after_season(100_000, 230) }
  expect town == Town { boats: 33, savings: 10_000_000 }
}

test "the fourth closed season in a row is the end of the town" {
  var town = Town.new()
  for _ in 0..3 { town = town.after_season(0, 200) }
  expect town.is_alive() and not town.after_season(0, 200).is_alive()
}
