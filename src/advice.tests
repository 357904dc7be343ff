test "the scientist advises a fifth of a stock that's surely safe" {
  expect scientists_quota(Estimate { low: 200_000, best: 304_000, high: 450_000 }) == 60_000
}

test "doubt lowers the advice, down to closing the fishery" {
  expect scientists_quota(Estimate { low: 130_000, best: 304_000, high: 700_000 }) == 30_000
  expect scientists_quota(Estimate { low: 90_000, best: 304_000, high: 900_000 }) == 0
}

test "the skippers always want more" {
  good = Season { quota: 85_000, landed: 85_000, tonnes_a_day: 38, boats: 40, boats_lost: 0 }
  expect skippers_quota(good) == 94_000
  expect skippers_quota(Season { ..good, landed: 0, boats_lost: 10 }) == 60_000
  expect skippers_quota(Season { ..good, landed: 150_000 }) == 150_000
}

test break_even_quota {
  40, 200 => 50_000
  40, 199 => 51_000
  40, 170 => 59_000
  34, 202 => 43_000
  12, 230 => 14_000
}
